"""Starts the built server, and talks to it through a client that's written from README.md."""
import contextlib
import json
import os
import shutil
import socket
import subprocess
import time
from concurrent.futures import ThreadPoolExecutor

PORT = int(os.environ["PORT"])
FETCH = b"\x01"
LIST = b"\x06"


def varint(n):
    return bytes([n]) if n < 128 else bytes([n & 127 | 128]) + varint(n >> 7)


def text(s):
    return varint(len(s)) + s.encode()


def flag(name, default, gate=None):
    rule = {"visible_when": {"equals": [gate, True]}} if gate else {}
    return {"name": name, "kind": "flag", "default": default, **rule}


def setting(name, value):
    """The value is a flag's or a choice."""
    return text(name) + (bytes([value]) if isinstance(value, bool) else b"\x03" + text(value))


def write(name, value):
    return b"\x02" + setting(name, value)


def fetch_on(machine):
    return b"\x03" + text(machine)


def write_on(machine, name, value):
    return b"\x04" + text(machine) + setting(name, value)


def release(machine, name):
    return b"\x05" + text(machine) + text(name)


def copy(source, target):
    return b"\x07" + text(source) + text(target)


def accepted(reset):
    return b"\x82" + varint(len(reset)) + b"".join(map(text, reset))


def machines(names):
    return b"\x84" + varint(len(names)) + b"".join(map(text, names))


def machine_settings(names, choice, own):
    flagged = (setting(name, choice) + bytes([name in own]) for name in names)
    return b"\x83" + varint(len(names)) + b"".join(flagged)


def settings(names, choice):
    return b"\x81" + varint(len(names)) + b"".join(setting(name, choice) for name in names)


def ask(request, console):
    console.write(len(request).to_bytes(4, "big") + request)
    console.flush()
    return console.read(int.from_bytes(console.read(4), "big"))


def connect():
    return socket.create_connection(("127.0.0.1", PORT), timeout=120).makefile("rwb")


@contextlib.contextmanager
def connect_many(count):
    with contextlib.ExitStack() as stack:
        yield [stack.enter_context(connect()) for _ in range(count)]


def ask_each(requests, reply, console):
    for request in requests:
        assert ask(request, console) == reply, request


def spread(requests, reply, consoles):
    """The consoles each make a share of the requests, all at once, and each gets this reply."""
    shares = [requests[i::len(consoles)] for i in range(len(consoles))]
    with ThreadPoolExecutor(len(consoles)) as pool:
        list(pool.map(lambda share, console: ask_each(share, reply, console), shares, consoles))


def start(rules, listen=f"127.0.0.1:{PORT}", flags=(), stderr=None, memory=None):
    """Its log goes to server.log, unless `stderr` says otherwise. `memory` is in MB."""
    with open("rules.json", "w") as file:
        json.dump(rules, file)
    command = [os.environ["PROGRAM"], "--listen", listen, "--rules", "rules.json"]
    env = {**os.environ, "STET_MEMORY": f"{memory}M"} if memory else None
    with open("server.log", "w") as log:
        return subprocess.Popen(
            [*command, *flags], stdout=subprocess.PIPE, stderr=stderr or log, env=env)


def exit_code(rules, **arguments):
    """Starts a server that should end by itself."""
    with start(rules, **arguments) as server:
        try:
            return server.wait(60)
        finally:
            server.kill()


@contextlib.contextmanager
def running(rules, memory=None):
    """Gives a server that's listening, and kills it afterward if it's still running."""
    with start(rules, memory=memory) as server:
        try:
            assert server.stdout.readline().startswith(b"listening"), open("server.log").read()
            yield server
        finally:
            server.kill()


def stop(server, timeout=60):
    server.terminate()
    assert server.wait(timeout) == 0, open("server.log").read()[-3000:]


def log_lines(event):
    """Returns the rest of each line of server.log that has this event."""
    return [line.partition(event)[2].strip() for line in open("server.log") if event in line]


def run_each(*checks):
    """Each check begins with no data."""
    for check in checks:
        began = time.monotonic()
        check()
        shutil.rmtree("data", ignore_errors=True)
        print(f"{check.__name__}: {time.monotonic() - began:.1f} s", flush=True)
