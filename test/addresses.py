#!/usr/bin/env python3
"""Starts the built server at addresses that it can't use. A scene's network would allow them."""
import socket

from harness import FETCH, PORT, accepted, ask, connect, exit_code, running, settings, write

WIDE = [{"name": "delay", "kind": {"choice": ["short", "long"]}, "default": "short"}]
NARROW = [{"name": "delay", "kind": {"choice": ["short"]}, "default": "short"}]

with running(WIDE), connect() as console:
    assert ask(write("delay", "long"), console) == accepted([])

with socket.create_server(("127.0.0.1", PORT + 1)):
    for address, code in [
        ("192.0.2.1:0", 1),
        (f"192.0.2.1:{PORT}", 1),
        ("[2001:db8::1]:0", 1),
        (f"127.0.0.1:{PORT + 1}", 1),
        ("not-an-address:0", 2),
        (f"not-an-address:{PORT}", 2),
    ]:
        assert exit_code(NARROW, listen=address, flags=["--drop-values"]) == code, address
        with running(WIDE), connect() as console:
            assert ask(FETCH, console) == settings(["delay"], "long"), address
