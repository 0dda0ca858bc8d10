#!/usr/bin/env python3
"""Runs the built server at its limits, through a client that's written from README.md."""
import json
import os
import socket
import subprocess
import time
from concurrent.futures import ThreadPoolExecutor

PORT = int(os.environ["PORT"])
OPTIONS = 10_000
CONSOLES = 200
FETCH = b"\x01"
NAMES = [f"{i:0100}" for i in range(OPTIONS)]
USUAL, OTHER = "u" * 100, "o" * 100


def varint(n):
    return bytes([n]) if n < 128 else bytes([n & 127 | 128]) + varint(n >> 7)


def text(s):
    return varint(len(s)) + s.encode()


def setting(name, choice):
    return text(name) + b"\x03" + text(choice)


def write(name, choice):
    return b"\x02" + setting(name, choice)


def accepted(reset):
    return b"\x82" + varint(len(reset)) + b"".join(map(text, reset))


def settings(names, choice):
    return b"\x81" + varint(len(names)) + b"".join(setting(name, choice) for name in names)


def ask(request, console):
    console.write(len(request).to_bytes(4, "big") + request)
    console.flush()
    return console.read(int.from_bytes(console.read(4), "big"))


def connect():
    return socket.create_connection(("127.0.0.1", PORT), timeout=120).makefile("rwb")


def start(rules):
    with open("rules.json", "w") as file:
        json.dump(rules, file)
    command = [os.environ["PROGRAM"], "--listen", f"127.0.0.1:{PORT}", "--rules", "rules.json"]
    with open("server.log", "w") as log:
        return subprocess.Popen(command, stdout=subprocess.PIPE, stderr=log)


def serving(rules, check):
    """Runs `check` against a server, which is then killed."""
    began = time.monotonic()
    with start(rules) as server:
        try:
            assert server.stdout.readline().startswith(b"listening"), open("server.log").read()
            check(server)
        finally:
            server.kill()
    print(f"{check.__name__}: {time.monotonic() - began:.1f} s")


def chain(is_chained):
    """Each option is visible when the one before it isn't at its default. The last comes first."""
    rules = [{"name": name, "kind": {"choice": [USUAL, OTHER]}, "default": USUAL} for name in NAMES]
    for rule, before in zip(rules[1:], NAMES if is_chained else []):
        rule["visible_when"] = {"equals": [before, OTHER]}
    return rules[::-1]


def write_every_option(_server):
    def write_all(names):
        with connect() as console:
            for name in names:
                assert ask(write(name, OTHER), console) == accepted([])

    with ThreadPoolExecutor(CONSOLES) as pool:
        list(pool.map(write_all, [NAMES[i::CONSOLES] for i in range(CONSOLES)]))


def fetch_everything_at_once(_server):
    expected = settings(NAMES, OTHER)

    def fetch(_):
        with connect() as console:
            assert ask(FETCH, console) == expected

    with ThreadPoolExecutor(CONSOLES) as pool:
        list(pool.map(fetch, range(CONSOLES)))


def reset_the_whole_chain(server):
    with connect() as console:
        assert ask(write(NAMES[0], USUAL), console) == accepted(NAMES[1:])
        assert ask(write(NAMES[-1], OTHER), console) == b"\xe0"
        assert ask(FETCH, console) == settings(NAMES[:1], USUAL)
        assert ask(write("n" * 1018, "c"), console) == b"\xe1"  # This is 1,024 bytes.
        assert ask(write("n" * 1019, "c"), console) == b"\xff"
    server.terminate()
    assert server.wait(30) == 0
    assert open("server.log").read().count("option reset") == OPTIONS - 1


def reject_the_longest_cycle():
    rules = chain(True)
    rules[-1]["visible_when"] = {"equals": [NAMES[-1], OTHER]}
    with start(rules) as server:
        try:
            assert server.wait(60) == 2
        finally:
            server.kill()
    assert "in a cycle" in open("server.log").read()


serving(chain(False), write_every_option)
serving(chain(True), fetch_everything_at_once)
serving(chain(True), reset_the_whole_chain)
reject_the_longest_cycle()
