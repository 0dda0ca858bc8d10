#!/usr/bin/env python3
"""Sends SIGTERM to starts that drop values. In a scene, logging takes no time."""
import subprocess

from harness import accepted, ask, connect, copy, flag, run_each, running, start, stop, write_on

OPTIONS = [f"option_{i}" for i in range(1000)]
MACHINES = sorted(f"m{i}" for i in range(100))
BARE = [flag("gate", True), flag("other", False)]
GATED = BARE + [flag(name, False, "gate") for name in OPTIONS]
DROPPED = [f'warn: value dropped by new rules option="{name}" was="false"' for name in OPTIONS] + [
    f'warn: value dropped by new rules option="{name}" was="true" machine="{machine}"'
    for machine in MACHINES for name in OPTIONS
]


def save_own_values():
    with running(GATED) as server, connect() as console:
        for name in OPTIONS:
            assert ask(write_on("m0", name, True), console) == accepted([])
        for machine in MACHINES[1:]:
            assert ask(copy("m0", machine), console) == accepted([])
        stop(server)


def dropped_in(log):
    return [line for line in log.decode().splitlines() if "dropped" in line]


def stop_once_the_rules_have_changed():
    save_own_values()
    with start(BARE, flags=["--drop-values"], stderr=subprocess.PIPE) as server:
        try:
            assert any(b"rules changed" in line for line in server.stderr)
            server.terminate()
            dropped = dropped_in(server.stderr.read())
            assert dropped == DROPPED, f"the log named {len(dropped)} of {len(DROPPED)}"
            assert server.wait(60) == 0
        finally:
            server.kill()


run_each(stop_once_the_rules_have_changed)
