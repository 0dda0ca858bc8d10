#!/usr/bin/env python3
"""Runs the built server with 1,000 machines, whose names and values are the longest."""
from concurrent.futures import ThreadPoolExecutor

from harness import (LIST, accepted, ask, connect, copy, exit_code, fetch_on, machine_settings,
                     machines, release, run_each, running, stop, write, write_on)

MACHINES = [f"m{i:099}" for i in range(1000)]
CONSOLES = 100
USUAL, OTHER = "u" * 100, "o" * 100
FIRST, SECOND = "first".ljust(100, "_"), "second".ljust(100, "_")


def option(name, needs=()):
    """It's visible when those that it needs have the other value, as each does by default."""
    rule = {"all_of": [{"equals": [each, OTHER]} for each in needs]}
    return {"name": name, "kind": {"choice": [USUAL, OTHER]}, "default": OTHER, "visible_when": rule}


def at_once(machine_names, request, reply):
    def ask_all(names):
        with connect() as console:
            for name in names:
                assert ask(request(name), console) == reply

    with ThreadPoolExecutor(CONSOLES) as pool:
        list(pool.map(ask_all, [machine_names[i::CONSOLES] for i in range(CONSOLES)]))


def log_lines(event):
    return [line.partition(event)[2].strip() for line in open("server.log") if event in line]


def gain_and_lose_many_own_values():
    """One fleet write gives every machine 100 own values, and another costs it them all."""
    names = [f"{i:0100}" for i in range(100)]
    rules = [option(FIRST), option(SECOND)] + [option(name, [FIRST, SECOND]) for name in names]
    with running(rules) as server, connect() as console:
        for name in names:
            assert ask(write(name, USUAL), console) == accepted([])
        at_once(MACHINES, lambda machine: write_on(machine, FIRST, OTHER), accepted([]))
        assert ask(write_on("another", FIRST, OTHER), console) == b"\xe4"
        at_once(MACHINES, lambda _: LIST, machines(MACHINES))
        assert ask(write(FIRST, USUAL), console) == accepted(names)
        stop(server)

    assert exit_code(rules[:2]) == 2
    assert log_lines("would drop") == [
        f'option="{name}" value="{USUAL}" machine="{machine}"'
        for machine in MACHINES for name in names
    ]

    with running(rules) as server, connect() as console:
        assert ask(write(SECOND, USUAL), console) == accepted([])
        stop(server)
    assert log_lines("option reset") == [
        f'option="{name}" was="{USUAL}" after_write_of="{SECOND}" machine="{machine}"'
        for machine in MACHINES for name in names
    ]


def use_the_most_options():
    names = [FIRST, SECOND] + [f"{i:0100}" for i in range(9998)]
    rules = [option(FIRST), option(SECOND, [FIRST])] + [option(name) for name in names[2:]]
    with running(rules), connect() as console:
        at_once(MACHINES, lambda machine: write_on(machine, SECOND, OTHER), accepted([]))
        at_once(MACHINES[:CONSOLES], fetch_on, machine_settings(names, OTHER, {SECOND}))
        assert ask(release(MACHINES[0], SECOND), console) == accepted([])
        assert ask(LIST, console) == machines(MACHINES[1:])
        assert ask(write(FIRST, USUAL), console) == accepted([])
        assert ask(LIST, console) == machines([])


def release_when_memory_is_short():
    """One fleet write would give the machines a million own values, which don't fit."""
    names = [f"{i:0100}" for i in range(1000)]
    rules = [option(FIRST)] + [option(name, [FIRST]) for name in names]
    with running(rules, memory=200), connect() as console:
        for name in names:
            assert ask(write(name, USUAL), console) == accepted([])
        for machine in MACHINES:
            assert ask(write_on(machine, FIRST, OTHER), console) == accepted([])
        assert ask(write(FIRST, USUAL), console) == b"\xf0"
        assert ask(release(MACHINES[0], FIRST), console) == accepted([])
        assert ask(LIST, console) == machines(MACHINES[1:])


def own_every_option(machine, names):
    """Has a machine keep defaults that new rules change, and returns those rules."""
    hidden = [{**option(FIRST), "default": USUAL}] + [option(name, [FIRST]) for name in names]
    with running(hidden) as server, connect() as console:
        assert ask(write_on(machine, FIRST, OTHER), console) == accepted([])
        stop(server)
    return [{**each, "default": USUAL} for each in hidden]


def copy_the_most_own_values():
    """Copies 10,000 own values to 20 machines at once, and then resets all but one by a copy."""
    names = [f"{i:0100}" for i in range(9999)]
    source, hider, *bench = MACHINES[:22]
    rules = own_every_option(source, names)
    with running(rules), connect() as console:
        at_once(bench, lambda machine: copy(source, machine), accepted([]))
        assert ask(write_on(hider, FIRST, USUAL), console) == accepted([])
        assert ask(copy(hider, source), console) == accepted(names)

    with running(rules), connect() as console:
        at_once(bench, fetch_on, machine_settings([FIRST] + names, OTHER, {FIRST, *names}))
        assert ask(fetch_on(source), console) == machine_settings([FIRST], USUAL, {FIRST})


def copy_until_memory_is_short():
    """The copy that doesn't fit is put off whole, and the store still starts with that memory."""
    names = [f"{i:0100}" for i in range(9999)]
    source = MACHINES[0]
    rules = own_every_option(source, names)
    with running(rules, memory=400), connect() as console:
        count = 1
        while (reply := ask(copy(source, MACHINES[count]), console)) == accepted([]):
            count += 1
        assert reply == b"\xf0" and count > 10

    with running(rules, memory=400), connect() as console:
        assert ask(LIST, console) == machines(MACHINES[:count])
        assert ask(release(source, FIRST), console) == accepted(names)


run_each(gain_and_lose_many_own_values, use_the_most_options, release_when_memory_is_short,
         copy_the_most_own_values, copy_until_memory_is_short)
