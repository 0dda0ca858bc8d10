#!/usr/bin/env python3
"""Gives a store with little memory far more own values than it can hold, a few at a time."""
from concurrent.futures import ThreadPoolExecutor

from harness import (LIST, accepted, ask, connect, copy, fetch_on, flag, machines, run_each,
                     running, setting, stop, write, write_on)
from samples import GATED_NAMES


def ask_each(requests, console):
    for request in requests:
        assert ask(request, console) == accepted([]), request


def hide_a_million_own_values():
    rules = [flag("course", True), flag("advanced", True)]
    rules += [flag(name, False, "advanced") for name in GATED_NAMES]
    names = [f"m{i}" for i in range(981)]
    with running(rules, memory=64) as server, connect() as console:
        # Several consoles share the writes, so that one sync of the disk serves for several.
        helpers = [connect() for _ in range(8)]
        shares = [[write_on("m0", name, True) for name in GATED_NAMES[i::8]] for i in range(8)]
        for round in range(49):
            ask_each([write("advanced", True), write_on("m0", "course", False)], console)
            with ThreadPoolExecutor(8) as pool:
                list(pool.map(ask_each, shares, helpers))
            ask_each([copy("m0", name) for name in names[1 + 20 * round:][:20]], console)
            ask_each([write("advanced", False)], console)

        assert ask(LIST, console) == machines(sorted(names))
        shown = b"\x83\x02" + setting("course", False) + b"\1" + setting("advanced", False) + b"\0"
        for name in names:
            assert ask(fetch_on(name), console) == shown
        stop(server)


run_each(hide_a_million_own_values)
