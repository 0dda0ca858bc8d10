#!/usr/bin/env python3
"""Runs the built server at its limits."""
import shutil
import subprocess
import time
from concurrent.futures import ThreadPoolExecutor

from harness import FETCH, accepted, ask, connect, exit_code, running, settings, start, write
from samples import OTHER, USUAL, long_names

OPTIONS = 10_000
CONSOLES = 200
NAMES = long_names(OPTIONS)


def serving(rules, check):
    """Runs `check` against a server, which is then killed."""
    began = time.monotonic()
    with running(rules, memory=12_000) as server:  # That many consoles need it.
        check(server)
    print(f"{check.__name__}: {time.monotonic() - began:.1f} s")


def chain(is_chained):
    """Each option is visible when the one before it isn't at its default. The last comes first."""
    rules = [{"name": name, "kind": {"choice": [USUAL, OTHER]}, "default": USUAL} for name in NAMES]
    for rule, before in zip(rules[1:], NAMES if is_chained else []):
        rule["visible_when"] = {"equals": [before, OTHER]}
    return rules[::-1]


def write_every_option(_server):
    def write_all(names):
        with connect() as console:
            for name in names:
                assert ask(write(name, OTHER), console) == accepted([])

    with ThreadPoolExecutor(CONSOLES) as pool:
        list(pool.map(write_all, [NAMES[i::CONSOLES] for i in range(CONSOLES)]))


def fetch_everything_at_once(_server):
    expected = settings(NAMES, OTHER)

    def fetch(_):
        with connect() as console:
            assert ask(FETCH, console) == expected

    with ThreadPoolExecutor(CONSOLES) as pool:
        list(pool.map(fetch, range(CONSOLES)))


def read_log_late(rules, flags):
    """Returns the exit code and log of a start whose log fills its pipe before anyone reads it."""
    with start(rules, flags=flags, stderr=subprocess.PIPE) as server, ThreadPoolExecutor() as pool:
        try:
            log = pool.submit(lambda: time.sleep(2) or server.stderr.read())
            if server.stdout.readline().startswith(b"listening"):
                server.terminate()
            return server.wait(60), log.result().decode().splitlines()
        finally:
            server.kill()


def refuse_to_drop_everything():
    code, log = read_log_late([], [])
    *listed, advice = [line for line in log if "drop" in line]
    assert code == 2 and "--drop-values" in advice
    assert listed == [
        f'error: new rules would drop option="{name}" value="{OTHER}"' for name in NAMES
    ]


def drop_everything_from_a_copy():
    shutil.copytree("data", "copy")
    code, log = read_log_late([], ["--data", "copy", "--drop-values"])
    assert code == 0
    assert [line for line in log if "drop" in line] == [
        f'warn: value dropped by new rules option="{name}" was="{OTHER}"' for name in NAMES
    ]


def reset_the_whole_chain(server):
    with connect() as console:
        assert ask(write(NAMES[0], USUAL), console) == accepted(NAMES[1:])
        assert ask(write(NAMES[-1], OTHER), console) == b"\xe0"
        assert ask(FETCH, console) == settings(NAMES[:1], USUAL)
        assert ask(write("n" * 1018, "c"), console) == b"\xe1"  # This is 1,024 bytes.
        assert ask(write("n" * 1019, "c"), console) == b"\xff"
    server.terminate()
    assert server.wait(30) == 0
    assert open("server.log").read().count("option reset") == OPTIONS - 1


def reject_the_longest_cycle():
    rules = chain(True)
    rules[-1]["visible_when"] = {"equals": [NAMES[-1], OTHER]}
    assert exit_code(rules) == 2
    assert "in a cycle" in open("server.log").read()


serving(chain(False), write_every_option)
serving(chain(True), fetch_everything_at_once)
refuse_to_drop_everything()
drop_everything_from_a_copy()
serving(chain(True), reset_the_whole_chain)
reject_the_longest_cycle()
