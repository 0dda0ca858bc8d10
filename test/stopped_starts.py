#!/usr/bin/env python3
"""Sends SIGTERM to starts that drop values. In a scene, logging takes no time."""
import shutil
import subprocess
import time

from filling import copy_until_full, write_each_option
from harness import ask, connect, fetch_on, run_each, running, setting, start, stop
from samples import BARE, GATED, GATED_NAMES

MACHINES = sorted(f"m{i}" for i in range(100))
DROPPED = [f'warn: value dropped by new rules option="{name}" was="false"' for name in GATED_NAMES]
DROPPED += [f'warn: value dropped by new rules option="{name}" was="true" machine="{machine}"'
            for machine in MACHINES for name in GATED_NAMES]


def save_own_values():
    with running(GATED) as server, connect() as console:
        write_each_option(GATED, console)
        assert sorted(copy_until_full(console, most=100)) == MACHINES
        stop(server)


def dropped_in(log):
    return [line for line in log.decode().splitlines() if "dropped" in line]


def stop_once_the_rules_have_changed():
    save_own_values()
    with start(BARE, flags=["--drop-values"], stderr=subprocess.PIPE) as server:
        try:
            assert any(b"rules changed" in line for line in server.stderr)
            server.terminate()
            dropped = dropped_in(server.stderr.read())
            assert dropped == DROPPED, f"the log named {len(dropped)} of {len(DROPPED)}"
            assert server.wait(60) == 0
        finally:
            server.kill()


def stop_after(seconds, unread_for=0):
    """Either the log names every setting, or it names none and none is gone."""
    shutil.rmtree("data")
    shutil.copytree("before", "data")
    with start(BARE, flags=["--drop-values"], stderr=subprocess.PIPE) as server:
        try:
            time.sleep(seconds)
            server.terminate()
            time.sleep(unread_for)
            dropped = dropped_in(server.stderr.read())
            server.wait(60)
        finally:
            server.kill()

    if dropped:
        assert dropped == DROPPED, f"after {seconds} s, the log named {len(dropped)}"
        return True

    own = b"".join(setting(name, True) + b"\1" for name in GATED_NAMES)
    with running(GATED), connect() as console:
        for machine in MACHINES:
            assert ask(fetch_on(machine), console).endswith(own), f"after {seconds} s, none"
    return False


def stop_at_each_moment():
    save_own_values()
    shutil.copytree("data", "before")

    # Each stop comes a little later, until ten have come too late to keep the values.
    seconds, late_stops = 0.002, 0
    while late_stops < 10:
        late_stops += stop_after(seconds)
        seconds *= 1.1

    # After SIGTERM, the runtime's log gives up on a reader that has paused for five seconds.
    while not stop_after(seconds, unread_for=7):
        seconds *= 2


run_each(stop_once_the_rules_have_changed, stop_at_each_moment)
