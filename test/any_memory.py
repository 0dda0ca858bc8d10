#!/usr/bin/env python3
"""Draws rules, and works a store as hard as it allows, in the least memory that it starts with and
in more. Give it seeds as arguments to try other rules."""
import contextlib
import random
import shutil
import sys
import time
from concurrent.futures import ThreadPoolExecutor

from filling import TRY_LATER, copy_until_full, let_in, own_each_choice, running_or_refused
from harness import FETCH, LIST, ask, copy, fetch_on, release, running, stop, write, write_on
from samples import choices, second_value

MOST_MACHINES = 999  # Small rules don't fill the memory. This leaves a place for "extra".


def draw_rules(rng):
    """The first option shows the others, at its second choice, which is its default."""
    count = rng.choice([30, 1100, 4100, 10_000])
    width = rng.choice([0, 17, 100])
    most = max(2, 3_000_000 // count // (width + 20))
    gate, *others = choices(min(most, rng.choice([2, 9, 65])), width, count)
    shown = {"equals": [gate["name"], second_value(gate)]}
    rule = {"all_of": [shown] * min(most // 2, rng.choice([1, 1, 9]))}
    return [{**gate, "default": second_value(gate)}] + [{**o, "visible_when": rule} for o in others]


def least_memory(rules):
    """Tries each size on a copy of the data as a kill left it, which takes the most to open."""
    low, high = 15, 527
    while high - low > 1:
        shutil.rmtree("data")
        shutil.copytree("killed", "data")
        middle = (low + high) // 2
        with running_or_refused(rules, middle) as server:
            if server:
                stop(server)
        low, high = (low, middle) if server else (middle, high)
    return high


def work(rules, names, console, rng, until):
    """Each request gets its reply, and only a write or a copy is put off."""
    gate = rules[0]["name"]
    while time.monotonic() < until:
        machine, option = rng.choice(names[1:] + ["extra"]), rng.choice(rules)
        for request, replies in rng.choice([
            [(FETCH, b"\x81"), (fetch_on(machine), b"\x83"), (LIST, b"\x84")],
            [(write_on(machine, option["name"], option["default"]), b"\x82\xe0\xf0")],
            [(release(machine, option["name"]), b"\x82\xe0")],
            [(copy("m0", machine), b"\x82\xf0"), (release(machine, gate), b"\x82")] * 3,
            [(write(gate, value), b"\x82\xf0") for value in rules[0]["kind"]["choice"][:2]],
        ]):
            reply = ask(request, console)
            assert reply and reply[0] in replies, f"{request[:1]} got {reply[:1] or 'no reply'}"


def fill_and_work(rules, memory, rng):
    with running(rules, memory) as server, contextlib.ExitStack() as stack:
        consoles = let_in(stack, 100)
        names = copy_until_full(consoles[0], MOST_MACHINES)

        # These leave their replies unread for a while, so the store has to hold them.
        late, busy = consoles[1::2], consoles[::2]
        for console in late:
            console.write((len(fetch_on("m0")).to_bytes(4, "big") + fetch_on("m0")) * 30)
            console.flush()

        # A fleet write can only cost the machines that follow the gate their own values.
        for name in names[1:]:
            assert ask(release(name, rules[0]["name"]), busy[0]) != TRY_LATER

        until = time.monotonic() + 4
        with ThreadPoolExecutor(100) as pool:
            rngs = [random.Random(rng.random()) for _ in busy]
            list(pool.map(lambda each, own: work(rules, names, each, own, until), busy, rngs))

        for console in late * 30:
            assert console.read(int.from_bytes(console.read(4), "big"))[:1] == b"\x83"
        copy_until_full(busy[0], MOST_MACHINES)
        listed = ask(LIST, busy[0])
        stop(server)

    assert "task stopped" not in open("server.log").read()
    with running(rules, memory) as server, contextlib.ExitStack() as stack:
        assert ask(LIST, let_in(stack, 1)[0]) == listed
        stop(server)
    print(f"  {memory}M: {len(names)} machines and {len(consoles)} consoles", flush=True)


for seed in map(int, sys.argv[1:] or [1, 5]):
    rng = random.Random(seed)
    rules = draw_rules(rng)
    print(f"seed {seed}: {len(rules)} options", flush=True)
    own_each_choice(rules)
    with running(rules), contextlib.ExitStack() as stack:
        ask(release("extra", rules[0]["name"]), let_in(stack, 1)[0])
    shutil.copytree("data", "killed")

    least = least_memory(rules)
    for memory in [least, least + rng.randrange(10, 150)]:
        fill_and_work(rules, memory, rng)
    shutil.rmtree("data")
    shutil.rmtree("killed")
