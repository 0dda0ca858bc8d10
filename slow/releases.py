#!/usr/bin/env python3
"""Fills a store by hand, and then releases five options a second for two minutes."""
import os
import sys
import time

sys.path.append(os.path.join(os.path.dirname(os.path.abspath(__file__)), "../test"))
from filling import copy_until_full, write_each_option
from harness import LIST, accepted, ask, connect, machines, release, running, stop
from samples import choices


def release_slowly(numbers, console):
    for i in numbers:
        assert ask(release("m1", f"option_{i}"), console) == accepted([])
        time.sleep(0.2)


rules = choices(4)
with running(rules, memory=200) as server, connect() as console:
    write_each_option(rules, console)
    names = copy_until_full(console)
    release_slowly(range(450), console)
    stop(server)

with running(rules, memory=200) as server, connect() as console:
    assert ask(LIST, console) == machines(sorted(names))
    release_slowly(range(450, 600), console)
    stop(server)
