#!/usr/bin/env python3
"""Checks just what fits in a given memory, by the rule in README.md."""
import contextlib
import time

from filling import TRY_LATER, copy_until_full, write_each_option
from harness import (LIST, accepted, ask, ask_each, connect, connect_many, copy, exit_code,
                     log_lines, machines, release, run_each, running, stop, text, write, write_on)
from samples import BARE, GATED, GATED_NAMES, lab_rules

FULL = "error=memory is full, so nothing was saved"


def give_a_freed_place_to_a_new_console():
    with running(lab_rules(), memory=16) as server, connect_many(3) as consoles:
        assert [ask(LIST, console) for console in consoles] == [machines([])] * 3
        with connect() as fourth, contextlib.suppress(ConnectionResetError):
            assert ask(LIST, fourth) == b""

        consoles.pop().close()
        time.sleep(1)
        with connect() as new:
            assert [ask(LIST, console) for console in [new] + consoles] == [machines([])] * 3
        stop(server)


def put_off_all_but_refusals():
    with running(GATED, memory=64) as server, connect() as console:
        write_each_option(GATED, console)
        assert copy_until_full(console)[-1] == "m81"
        put_off = [write("other", True), write_on("m1", "other", True), copy("m1", "m1")]
        ask_each(put_off, TRY_LATER, console)

        number_one = b"\x02\x02"
        assert ask(write("nope", True), console) == b"\xe1"
        assert ask(b"\x04" + text("m1") + text("other") + number_one, console) == b"\xe2"
        assert ask(copy("m0", "m 1"), console) == b"\xe3"
        stop(server)

    assert log_lines("error: ") == [
        f'copy failed {FULL} source="m0" machine="m82"',
        f'write failed option="other" {FULL}',
        f'write failed option="other" {FULL} machine="m1"',
        f'copy failed {FULL} source="m1" machine="m1"',
    ]


def check_memory_before_what_would_drop():
    assert exit_code(BARE, memory=48) == 1
    assert log_lines("memory is short") and not log_lines("would drop")
    assert exit_code(BARE, memory=256) == 2
    assert len(log_lines("would drop")) == 83_000


def release_until_a_write_fits():
    """There's room for 82,010 own values. It has 82,000, and a write needs room for 1,002 more."""
    with running(GATED, memory=64) as server, connect() as console:
        ask_each([release("m1", name) for name in GATED_NAMES[:991]], accepted([]), console)
        assert ask(write("other", True), console) == TRY_LATER
        assert ask(release("m1", GATED_NAMES[991]), console) == accepted([])
        assert ask(write("other", True), console) == accepted([])
        stop(server)


def fill_restart_and_make_room():
    """Each step goes on from the data that the one before it left."""
    put_off_all_but_refusals()
    check_memory_before_what_would_drop()
    release_until_a_write_fits()


run_each(give_a_freed_place_to_a_new_console, fill_restart_and_make_room)
