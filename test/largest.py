#!/usr/bin/env python3
"""Runs the built server at its limits."""
import shutil
import subprocess
import time
from concurrent.futures import ThreadPoolExecutor

from harness import (FETCH, accepted, ask, connect, connect_many, exit_code, run_each, running,
                     settings, spread, start, stop, write)
from samples import OTHER, USUAL, long_names

OPTIONS = 10_000
CONSOLES = 200
MEMORY = 12_000  # That many consoles need it.
NAMES = long_names(OPTIONS)


def chain(is_chained):
    """Each option is visible when the one before it isn't at its default. The last comes first."""
    rules = [{"name": name, "kind": {"choice": [USUAL, OTHER]}, "default": USUAL} for name in NAMES]
    for rule, before in zip(rules[1:], NAMES if is_chained else []):
        rule["visible_when"] = {"equals": [before, OTHER]}
    return rules[::-1]


def write_every_option():
    with running(chain(False), MEMORY), connect_many(CONSOLES) as consoles:
        spread([write(name, OTHER) for name in NAMES], accepted([]), consoles)


def fetch_everything_at_once():
    with running(chain(True), MEMORY), connect_many(CONSOLES) as consoles:
        spread([FETCH] * CONSOLES, settings(NAMES, OTHER), consoles)


def read_log_late(rules, flags):
    """Returns the exit code and log of a start whose log fills its pipe before anyone reads it."""
    with start(rules, flags=flags, stderr=subprocess.PIPE) as server, ThreadPoolExecutor() as pool:
        try:
            log = pool.submit(lambda: time.sleep(2) or server.stderr.read())
            if server.stdout.readline().startswith(b"listening"):
                server.terminate()
            return server.wait(60), log.result().decode().splitlines()
        finally:
            server.kill()


def refuse_to_drop_everything():
    code, log = read_log_late([], [])
    *listed, advice = [line for line in log if "drop" in line]
    assert code == 2 and "--drop-values" in advice
    assert listed == [
        f'error: new rules would drop option="{name}" value="{OTHER}"' for name in NAMES
    ]


def drop_everything_from_a_copy():
    shutil.copytree("data", "copy")
    code, log = read_log_late([], ["--data", "copy", "--drop-values"])
    assert code == 0
    assert [line for line in log if "drop" in line] == [
        f'warn: value dropped by new rules option="{name}" was="{OTHER}"' for name in NAMES
    ]


def reset_the_whole_chain():
    with running(chain(True), MEMORY) as server, connect() as console:
        assert ask(write(NAMES[0], USUAL), console) == accepted(NAMES[1:])
        assert ask(write(NAMES[-1], OTHER), console) == b"\xe0"
        assert ask(FETCH, console) == settings(NAMES[:1], USUAL)
        assert ask(write("n" * 1018, "c"), console) == b"\xe1"  # This is 1,024 bytes.
        assert ask(write("n" * 1019, "c"), console) == b"\xff"
        stop(server, timeout=30)
    assert open("server.log").read().count("option reset") == OPTIONS - 1


def write_drop_and_reset_the_most_options():
    """Each step goes on from the data that the one before it left."""
    write_every_option()
    fetch_everything_at_once()
    refuse_to_drop_everything()
    drop_everything_from_a_copy()
    reset_the_whole_chain()


def reject_the_longest_cycle():
    rules = chain(True)
    rules[-1]["visible_when"] = {"equals": [NAMES[-1], OTHER]}
    assert exit_code(rules) == 2
    assert "in a cycle" in open("server.log").read()


run_each(write_drop_and_reset_the_most_options, reject_the_longest_cycle)
