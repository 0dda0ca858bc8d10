#!/usr/bin/env python3
"""Each of 12 consoles gives 1,000 machines as many own values as fit, and takes them away again.
There are so many that the next can do the same before they've all been logged."""
import contextlib
import os
import sys
import time
from concurrent.futures import ThreadPoolExecutor

sys.path.append(os.path.join(os.path.dirname(os.path.abspath(__file__)), "../test"))
from filling import TRY_LATER, let_in
from harness import accepted, ask, copy, flag, running, stop, write, write_on

GROUPS = [[f"group_{i}_{j}_".ljust(100, "x") for j in range(832)] for i in range(12)]


def options_of(keeps, hides, *names):
    shown = {"all_of": [{"equals": [keeps, True]}, {"equals": [hides, True]}]}
    others = [{**flag(name, False), "visible_when": shown} for name in names]
    return [flag(keeps, True), flag(hides, True)] + others


rules = [option for group in GROUPS for option in options_of(*group)]
with running(rules, memory=1100) as server, contextlib.ExitStack() as stack:
    consoles = let_in(stack, len(GROUPS))
    assert len(consoles) == len(GROUPS)
    for keeps, _, *names in GROUPS:
        for request in [write_on("m0", keeps, True)] + [write(name, True) for name in names]:
            assert ask(request, consoles[0]) == accepted([])
    for i in range(1, 1000):
        assert ask(copy("m0", f"m{i}"), consoles[0]) == accepted([])

    with ThreadPoolExecutor(len(GROUPS)) as pool:
        losses = []
        for (keeps, hides, *names), console in zip(GROUPS, consoles):
            # This is only put off if it overtakes the last console's loss.
            replies = (ask(write(keeps, False), console) for _ in range(3))
            assert next((each for each in replies if each != TRY_LATER), None) == accepted(names)
            losses.append(pool.submit(ask, write(hides, False), console))
            time.sleep(0.1)
        assert [loss.result() for loss in losses] == [accepted([])] * len(GROUPS)
    stop(server)
