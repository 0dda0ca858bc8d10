#!/usr/bin/env python3
"""Starts the built server at addresses that it can't use. A scene's network would allow them."""
from harness import FETCH, accepted, ask, connect, exit_code, running, settings, write

WIDE = [{"name": "delay", "kind": {"choice": ["short", "long"]}, "default": "short"}]
NARROW = [{"name": "delay", "kind": {"choice": ["short"]}, "default": "short"}]

with running(WIDE), connect() as console:
    assert ask(write("delay", "long"), console) == accepted([])

assert exit_code(NARROW, listen="192.0.2.1:0") == 1
with running(WIDE), connect() as console:
    assert ask(FETCH, console) == settings(["delay"], "long")
