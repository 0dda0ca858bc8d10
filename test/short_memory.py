#!/usr/bin/env python3
"""Runs the built server with too little memory for its rules, its data or its consoles."""
import contextlib
import re
import time
from concurrent.futures import ThreadPoolExecutor

from filling import (TRY_LATER, copy_until_full, let_in, own_each_choice, running_or_refused,
                     show_each_choice, write_each_option)
from harness import (FETCH, LIST, accepted, ask, connect, connect_many, copy, exit_code, fetch_on,
                     machine_settings, machines, release, run_each, running, setting, stop, write,
                     write_on)
from samples import (FIRST, GATED, MACHINES, OTHER, USUAL, choices, long_names, second_value,
                     under_first)


def write_for_ten_seconds():
    replies = set()
    with connect() as console:
        for i in range(50):
            replies.add(ask(write(f"option_{i}", "choice_1"), console))
            time.sleep(0.2)
    return replies


def start_large_rules():
    for count, memory in [(40, 96), (40, 128), (16, 64), (4, 32)]:
        with running_or_refused(choices(count), memory) as server:
            if server:
                assert write_for_ten_seconds() <= {accepted([]), TRY_LATER}
                stop(server)

    with running(choices(40), memory=256) as server:
        assert write_for_ten_seconds() == {accepted([])}
        stop(server)


def release_on_a_full_store():
    """These come without a pause, so that snapshots do too. slow/releases.py takes its time."""
    rules = choices(4)
    own_each_choice(rules)
    with running(rules, memory=200) as server, connect() as console:
        names = copy_until_full(console)
        for i in range(500):
            assert ask(release("m1", f"option_{i}"), console) == accepted([])
        stop(server)

    with running(rules, memory=200) as server, connect() as console:
        assert ask(LIST, console) == machines(sorted(names))
        for i in range(500, 1000):
            assert ask(release("m1", f"option_{i}"), console) == accepted([])
        stop(server)


def release_when_memory_is_short():
    """One fleet write would give the machines a million own values, which don't fit."""
    names = long_names(1000)
    with running(under_first(names), memory=200), connect() as console:
        for name in names:
            assert ask(write(name, USUAL), console) == accepted([])
        for machine in MACHINES:
            assert ask(write_on(machine, FIRST, OTHER), console) == accepted([])
        assert ask(write(FIRST, USUAL), console) == TRY_LATER
        assert ask(release(MACHINES[0], FIRST), console) == accepted([])
        assert ask(LIST, console) == machines(MACHINES[1:])


def copy_until_memory_is_short():
    """The copy that doesn't fit is put off whole, and the store still starts with that memory."""
    names = long_names(9999)
    source = MACHINES[0]
    rules = under_first(names, default=USUAL)
    show_each_choice(rules, source)
    with running(rules, memory=400), connect() as console:
        count = 1
        while (reply := ask(copy(source, MACHINES[count]), console)) == accepted([]):
            count += 1
        assert reply == TRY_LATER and count > 10

    with running(rules, memory=400), connect() as console:
        assert ask(LIST, console) == machines(MACHINES[:count])
        assert ask(release(source, FIRST), console) == accepted(names)


def start_with_less_memory():
    with running(GATED, memory=64) as server, connect() as console:
        write_each_option(GATED, console)
        names = copy_until_full(console)
        stop(server)

    for memory in [16, 24, 32, 40, 48]:
        with running_or_refused(GATED, memory) as server:
            if server:
                with connect() as console:
                    assert ask(FETCH, console)[:1] == b"\x81"
                    assert ask(LIST, console) == machines(sorted(names))
                stop(server)

    own = b"".join(setting(option["name"], True) + b"\1" for option in GATED[2:])
    with running(GATED, memory=64), connect() as console:
        assert ask(LIST, console) == machines(sorted(names))
        assert all(ask(fetch_on(name), console).endswith(own) for name in names)


def start_with_rules_that_add_own_values():
    """Each machine would keep 1,000 old defaults. The start that the refusal suggests has room."""
    hidden = [{**GATED[0], "default": False}] + GATED[1:]
    changed = hidden[:2] + [{**option, "default": True} for option in GATED[2:]]
    with running(hidden, memory=64) as server, connect() as console:
        for i in range(500):
            assert ask(write_on(f"m{i}", "gate", True), console) == accepted([])
        before = ask(fetch_on("m0"), console)
        stop(server)

    assert exit_code(changed, flags=["--drop-values"], memory=64) == 1
    wanted = re.search(r"memory is short: .* STET_MEMORY=(\d+)M", open("server.log").read())[1]
    with running(hidden, memory=64), connect() as console:
        assert ask(fetch_on("m0"), console) == before

    with running(changed, memory=wanted) as server, connect() as console:
        assert ask(fetch_on("m499"), console).endswith(setting("option_999", False) + b"\1")
        stop(server)


def fetch_at_once_from_a_full_store():
    rules = choices(2, width=100)
    options = [option["name"] for option in rules]
    shown = machine_settings(options, second_value(rules[0]), set(options))

    def fetch_ten_times(console):
        for _ in range(10):
            assert ask(fetch_on("m1"), console) in (shown, TRY_LATER), "no reply, or a wrong one"

    own_each_choice(rules)
    with running(rules, memory=200) as server, contextlib.ExitStack() as stack:
        consoles = let_in(stack, 2)
        assert len(consoles) == 2
        copy_until_full(consoles[0])
        for more in [0, 6]:
            consoles += let_in(stack, more)
            with ThreadPoolExecutor(8) as pool:
                list(pool.map(fetch_ten_times, consoles))

        assert ask(fetch_on("m1"), consoles[0]) == shown
        stop(server)


def keep_silent_consoles():
    """Newcomers to a full store are turned away, and take nobody's place."""
    with running(GATED, memory=64) as server, connect_many(10) as consoles:
        time.sleep(6)
        with contextlib.ExitStack() as stack:
            assert let_in(stack, 3) == []
        assert all(ask(LIST, console) == machines([]) for console in consoles)
        stop(server)


run_each(start_large_rules, release_on_a_full_store, release_when_memory_is_short,
         copy_until_memory_is_short, start_with_less_memory, start_with_rules_that_add_own_values,
         fetch_at_once_from_a_full_store, keep_silent_consoles)
