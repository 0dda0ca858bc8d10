#!/usr/bin/env python3
"""Gives a store with little memory far more own values than it can hold, a few at a time."""
from harness import (LIST, accepted, ask, ask_each, connect, connect_many, copy, fetch_on, flag,
                     machines, run_each, running, setting, spread, stop, write, write_on)
from samples import GATED_NAMES


def hide_a_million_own_values():
    rules = [flag("course", True), flag("advanced", True)]
    rules += [flag(name, False, "advanced") for name in GATED_NAMES]
    names = [f"m{i}" for i in range(981)]
    with running(rules, memory=64) as server, connect() as console, connect_many(8) as helpers:
        for round in range(49):
            targets = names[1 + 20 * round:][:20]
            assert ask(write("advanced", True), console) == accepted([])
            assert ask(write_on("m0", "course", False), console) == accepted([])

            # Several consoles share the writes, so that one sync of the disk serves for several.
            spread([write_on("m0", name, True) for name in GATED_NAMES], accepted([]), helpers)
            ask_each([copy("m0", name) for name in targets], accepted([]), console)
            assert ask(write("advanced", False), console) == accepted([])

        assert ask(LIST, console) == machines(sorted(names))
        shown = b"\x83\x02" + setting("course", False) + b"\1" + setting("advanced", False) + b"\0"
        for name in names:
            assert ask(fetch_on(name), console) == shown
        stop(server)


run_each(hide_a_million_own_values)
