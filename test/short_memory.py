#!/usr/bin/env python3
"""Runs the built server with too little memory for its rules, its data or its consoles."""
import contextlib
import re
import time
from concurrent.futures import ThreadPoolExecutor

from filling import (GATED, TRY_LATER, choices, copy_until_full, let_in, own_each_choice,
                     running_or_refused, second_value, write_each_option)
from harness import (FETCH, LIST, accepted, ask, connect, exit_code, fetch_on, machine_settings,
                     machines, release, run_each, running, setting, stop, write, write_on)


def write_for_ten_seconds():
    replies = set()
    with connect() as console:
        for i in range(50):
            replies.add(ask(write(f"option_{i}", "choice_1"), console))
            time.sleep(0.2)
    return replies


def start_large_rules():
    for count, memory in [(40, 96), (40, 128), (16, 64), (4, 32)]:
        with running_or_refused(choices(count), memory) as server:
            if server:
                assert write_for_ten_seconds() <= {accepted([]), TRY_LATER}
                stop(server)

    with running(choices(40), memory=256) as server:
        assert write_for_ten_seconds() == {accepted([])}
        stop(server)


def release_on_a_full_store():
    """These come without a pause, so that snapshots do too. slow/releases.py takes its time."""
    rules = choices(4)
    own_each_choice(rules)
    with running(rules, memory=200) as server, connect() as console:
        names = copy_until_full(console)
        for i in range(500):
            assert ask(release("m1", f"option_{i}"), console) == accepted([])
        stop(server)

    with running(rules, memory=200) as server, connect() as console:
        assert ask(LIST, console) == machines(sorted(names))
        for i in range(500, 1000):
            assert ask(release("m1", f"option_{i}"), console) == accepted([])
        stop(server)


def start_with_less_memory():
    with running(GATED, memory=64) as server, connect() as console:
        write_each_option(GATED, console)
        names = copy_until_full(console)
        stop(server)

    for memory in [16, 24, 32, 40, 48]:
        with running_or_refused(GATED, memory) as server:
            if server:
                with connect() as console:
                    assert ask(FETCH, console)[:1] == b"\x81"
                    assert ask(LIST, console) == machines(sorted(names))
                stop(server)

    own = b"".join(setting(option["name"], True) + b"\1" for option in GATED[2:])
    with running(GATED, memory=64), connect() as console:
        assert ask(LIST, console) == machines(sorted(names))
        assert all(ask(fetch_on(name), console).endswith(own) for name in names)


def start_with_rules_that_add_own_values():
    """Each machine would keep 1,000 old defaults. The start that the refusal suggests has room."""
    hidden = [{**GATED[0], "default": False}] + GATED[1:]
    changed = hidden[:2] + [{**option, "default": True} for option in GATED[2:]]
    with running(hidden, memory=64) as server, connect() as console:
        for i in range(500):
            assert ask(write_on(f"m{i}", "gate", True), console) == accepted([])
        before = ask(fetch_on("m0"), console)
        stop(server)

    assert exit_code(changed, flags=["--drop-values"], memory=64) == 1
    wanted = re.search(r"memory is short: .* STET_MEMORY=(\d+)M", open("server.log").read())[1]
    with running(hidden, memory=64), connect() as console:
        assert ask(fetch_on("m0"), console) == before

    with running(changed, memory=wanted) as server, connect() as console:
        assert ask(fetch_on("m499"), console).endswith(setting("option_999", False) + b"\1")
        stop(server)


def fetch_at_once_from_a_full_store():
    rules = choices(2, width=100)
    options = [option["name"] for option in rules]
    shown = machine_settings(options, second_value(rules[0]), set(options))

    def fetch_ten_times(console):
        for _ in range(10):
            assert ask(fetch_on("m1"), console) in (shown, TRY_LATER), "no reply, or a wrong one"

    own_each_choice(rules)
    with running(rules, memory=200) as server, contextlib.ExitStack() as stack:
        consoles = let_in(stack, 2)
        assert len(consoles) == 2
        copy_until_full(consoles[0])
        for more in [0, 6]:
            consoles += let_in(stack, more)
            with ThreadPoolExecutor(8) as pool:
                list(pool.map(fetch_ten_times, consoles))

        assert ask(fetch_on("m1"), consoles[0]) == shown
        stop(server)


def keep_silent_consoles():
    """Newcomers to a full store are turned away, and take nobody's place."""
    with running(GATED, memory=64) as server, contextlib.ExitStack() as stack:
        consoles = [stack.enter_context(connect()) for _ in range(10)]
        time.sleep(6)
        assert let_in(stack, 3) == []
        assert all(ask(LIST, console) == machines([]) for console in consoles)
        stop(server)


run_each(start_large_rules, release_on_a_full_store, start_with_less_memory,
         start_with_rules_that_add_own_values, fetch_at_once_from_a_full_store,
         keep_silent_consoles)
