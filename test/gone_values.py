#!/usr/bin/env python3
"""Gives a store with little memory far more own values than it can hold, a few at a time."""
from harness import (LIST, accepted, ask, connect, copy, fetch_on, flag, machines, run_each,
                     running, setting, stop, write, write_on)

OPTIONS = [f"option_{i}" for i in range(1000)]


def hide_a_million_own_values():
    rules = [flag("course", True), flag("advanced", True)]
    rules += [flag(name, False, "advanced") for name in OPTIONS]
    names = [f"m{i}" for i in range(981)]
    with running(rules, memory=64) as server, connect() as console:
        for round in range(49):
            requests = [write("advanced", True), write_on("m0", "course", False)]
            requests += [write_on("m0", name, True) for name in OPTIONS]
            requests += [copy("m0", name) for name in names[1 + 20 * round:][:20]]
            for request in requests + [write("advanced", False)]:
                assert ask(request, console) == accepted([]), f"round {round + 1}"

        assert ask(LIST, console) == machines(sorted(names))
        shown = b"\x83\x02" + setting("course", False) + b"\1" + setting("advanced", False) + b"\0"
        for name in names:
            assert ask(fetch_on(name), console) == shown
        stop(server)


run_each(hide_a_million_own_values)
