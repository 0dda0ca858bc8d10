"""Rules and names that several scripts use."""
import json
import os

from harness import flag

# A thousand flags that are visible when `gate` is on, and the same rules without them.
GATED_NAMES = [f"option_{i}" for i in range(1000)]
BARE = [flag("gate", True), flag("other", False)]
GATED = BARE + [flag(name, False, "gate") for name in GATED_NAMES]

# These are all as long as a name or a choice can be.
MACHINES = [f"m{i:099}" for i in range(1000)]
USUAL, OTHER = "u" * 100, "o" * 100
FIRST, SECOND = "first".ljust(100, "_"), "second".ljust(100, "_")


def lab_rules():
    with open(os.path.join(os.path.dirname(__file__), "../lab.json")) as file:
        return json.load(file)


def long_names(count):
    return [f"{i:0100}" for i in range(count)]


def long_option(name, needs=(), default=OTHER):
    """It's visible when those that it needs have the other value."""
    rule = {"all_of": [{"equals": [each, OTHER]} for each in needs]}
    return {"name": name, "kind": {"choice": [USUAL, OTHER]}, "default": default,
            "visible_when": rule}


def under_first(names, default=OTHER):
    """Returns the first option, and these under it."""
    return [long_option(FIRST, [], default)] + [long_option(n, [FIRST], default) for n in names]


def choices(count, width=0, options=10_000):
    names = [f"choice_{i}".ljust(width, "x") for i in range(count)]
    return [{"name": f"option_{i}".ljust(width, "x"), "kind": {"choice": names}, "default": names[0]}
            for i in range(options)]


def second_value(option):
    return True if option["kind"] == "flag" else option["kind"]["choice"][1]
