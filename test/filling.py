"""Rules and steps for the scripts that fill a store's memory."""
import contextlib

from harness import accepted, ask, connect, copy, flag, running, start, stop, write_on

TRY_LATER = b"\xf0"
GATED = [flag("gate", True), flag("other", False)]
GATED += [flag(f"option_{i}", False, "gate") for i in range(1000)]


def choices(count, width=0, options=10_000):
    names = [f"choice_{i}".ljust(width, "x") for i in range(count)]
    return [{"name": f"option_{i}".ljust(width, "x"), "kind": {"choice": names}, "default": names[0]}
            for i in range(options)]


def second_value(option):
    return True if option["kind"] == "flag" else option["kind"]["choice"][1]


def write_each_option(rules, console):
    for option in rules:
        if option["name"].startswith("option_"):
            assert ask(write_on("m0", option["name"], second_value(option)), console) == accepted([])


def own_each_choice(rules):
    """Saves every second choice as m0's own, much sooner than by writing each. It sees them as
    defaults under other rules, and keeps them when the rules change."""
    first = rules[0]
    shown = {"equals": [first["name"], second_value(first)]}
    others = [{**each, "default": second_value(each), "visible_when": shown} for each in rules[1:]]
    with running([{**first, "default": first["kind"]["choice"][0]}] + others) as server:
        with connect() as console:
            assert ask(write_on("m0", first["name"], second_value(first)), console) == accepted([])
        stop(server)
    with running(rules) as server:
        stop(server)


def copy_until_full(console, most=None):
    """Returns the machines that have own values."""
    names = ["m0"]
    while (reply := ask(copy("m0", f"m{len(names)}"), console)) == accepted([]):
        names.append(f"m{len(names)}")
        if len(names) == most:
            return names
    assert reply == TRY_LATER, reply
    return names


@contextlib.contextmanager
def running_or_refused(rules, memory, reason="memory is short"):
    """Gives a server that's listening, or None if its start was refused for lack of memory."""
    with start(rules, memory=memory) as server:
        try:
            if server.stdout.readline().startswith(b"listening"):
                yield server
            else:
                code, log = server.wait(60), open("server.log").read()
                assert code == 1 and reason in log, f"{memory}M: exit code {code}\n{log[-3000:]}"
                yield None
        finally:
            server.kill()


def let_in(stack, count):
    """Connects this many consoles, and returns those that get a reply to a first request."""
    consoles = []
    for _ in range(count):
        with contextlib.suppress(ConnectionError):
            console = connect()
            if ask(write_on("m0", "unknown", True), console) == b"\xe1":
                consoles.append(stack.enter_context(console))
    return consoles
