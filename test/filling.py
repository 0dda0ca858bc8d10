"""Steps for the scripts that fill a store's memory."""
import contextlib

from harness import accepted, ask, connect, copy, running, start, stop, write_on
from samples import second_value

TRY_LATER = b"\xf0"


def write_each_option(rules, console):
    for option in rules:
        if option["name"].startswith("option_"):
            assert ask(write_on("m0", option["name"], second_value(option)), console) == accepted([])


def show_each_choice(rules, machine):
    """Has a machine show every second choice, as the default of other rules. The next start with
    these rules makes them all its own, much sooner than writing each would."""
    first = rules[0]
    shown = {"equals": [first["name"], second_value(first)]}
    others = [{**each, "default": second_value(each), "visible_when": shown} for each in rules[1:]]
    with running([{**first, "default": first["kind"]["choice"][0]}] + others) as server:
        with connect() as console:
            request = write_on(machine, first["name"], second_value(first))
            assert ask(request, console) == accepted([])
        stop(server)


def own_each_choice(rules):
    """Saves every second choice as m0's own."""
    show_each_choice(rules, "m0")
    with running(rules) as server:
        stop(server)


def copy_until_full(console, most=None):
    """Returns the machines that have own values."""
    names = ["m0"]
    while (reply := ask(copy("m0", f"m{len(names)}"), console)) == accepted([]):
        names.append(f"m{len(names)}")
        if len(names) == most:
            return names
    assert reply == TRY_LATER, reply
    return names


@contextlib.contextmanager
def running_or_refused(rules, memory):
    """Gives a server that's listening, or None if its start was refused for lack of memory."""
    with start(rules, memory=memory) as server:
        try:
            if server.stdout.readline().startswith(b"listening"):
                yield server
            else:
                code, log = server.wait(60), open("server.log").read()
                is_refused = code == 1 and "memory is short" in log
                assert is_refused, f"{memory}M: exit code {code}\n{log[-3000:]}"
                yield None
        finally:
            server.kill()


def let_in(stack, count):
    """Connects this many consoles, and returns those that get a reply to a first request."""
    consoles = []
    for _ in range(count):
        with contextlib.suppress(ConnectionError):
            console = connect()
            if ask(write_on("m0", "unknown", True), console) == b"\xe1":
                consoles.append(stack.enter_context(console))
    return consoles
