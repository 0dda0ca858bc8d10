#!/usr/bin/env python3
"""Runs the built server with 1,000 machines, whose names and values are the longest."""
from filling import show_each_choice
from harness import (LIST, accepted, ask, connect, connect_many, copy, exit_code, fetch_on,
                     log_lines, machine_settings, machines, release, run_each, running, spread,
                     stop, write, write_on)
from samples import FIRST, MACHINES, OTHER, SECOND, USUAL, long_names, long_option, under_first

CONSOLES = 100


def gain_and_lose_many_own_values():
    """One fleet write gives every machine 100 own values, and another costs it them all."""
    names = long_names(100)
    rules = [long_option(FIRST), long_option(SECOND)]
    rules += [long_option(name, [FIRST, SECOND]) for name in names]
    with running(rules) as server, connect() as console, connect_many(CONSOLES) as consoles:
        for name in names:
            assert ask(write(name, USUAL), console) == accepted([])
        spread([write_on(machine, FIRST, OTHER) for machine in MACHINES], accepted([]), consoles)
        assert ask(write_on("another", FIRST, OTHER), console) == b"\xe4"
        spread([LIST] * 1000, machines(MACHINES), consoles)
        assert ask(write(FIRST, USUAL), console) == accepted(names)
        stop(server)

    assert exit_code(rules[:2]) == 2
    assert log_lines("would drop") == [
        f'option="{name}" value="{USUAL}" machine="{machine}"'
        for machine in MACHINES for name in names
    ]

    with running(rules) as server, connect() as console:
        assert ask(write(SECOND, USUAL), console) == accepted([])
        stop(server)
    assert log_lines("option reset") == [
        f'option="{name}" was="{USUAL}" after_write_of="{SECOND}" machine="{machine}"'
        for machine in MACHINES for name in names
    ]


def use_the_most_options():
    names = [FIRST, SECOND] + long_names(9998)
    rules = under_first([SECOND]) + [long_option(name) for name in names[2:]]
    with running(rules), connect() as console, connect_many(CONSOLES) as consoles:
        spread([write_on(machine, SECOND, OTHER) for machine in MACHINES], accepted([]), consoles)
        shown = machine_settings(names, OTHER, {SECOND})
        spread([fetch_on(machine) for machine in MACHINES[:CONSOLES]], shown, consoles)
        assert ask(release(MACHINES[0], SECOND), console) == accepted([])
        assert ask(LIST, console) == machines(MACHINES[1:])
        assert ask(write(FIRST, USUAL), console) == accepted([])
        assert ask(LIST, console) == machines([])


def copy_the_most_own_values():
    """Copies 10,000 own values to 20 machines at once, and then resets all but one by a copy."""
    names = long_names(9999)
    source, hider, *bench = MACHINES[:22]
    rules = under_first(names, default=USUAL)
    show_each_choice(rules, source)
    with running(rules), connect() as console, connect_many(CONSOLES) as consoles:
        spread([copy(source, machine) for machine in bench], accepted([]), consoles)
        assert ask(write_on(hider, FIRST, USUAL), console) == accepted([])
        assert ask(copy(hider, source), console) == accepted(names)

    with running(rules), connect() as console, connect_many(CONSOLES) as consoles:
        shown = machine_settings([FIRST] + names, OTHER, {FIRST, *names})
        spread([fetch_on(machine) for machine in bench], shown, consoles)
        assert ask(fetch_on(source), console) == machine_settings([FIRST], USUAL, {FIRST})


run_each(gain_and_lose_many_own_values, use_the_most_options, copy_the_most_own_values)
