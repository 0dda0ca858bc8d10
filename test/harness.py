"""Starts the built server, and talks to it through a client that's written from README.md."""
import contextlib
import json
import os
import socket
import subprocess

PORT = int(os.environ["PORT"])
FETCH = b"\x01"
LIST = b"\x06"


def varint(n):
    return bytes([n]) if n < 128 else bytes([n & 127 | 128]) + varint(n >> 7)


def text(s):
    return varint(len(s)) + s.encode()


def setting(name, choice):
    return text(name) + b"\x03" + text(choice)


def write(name, choice):
    return b"\x02" + setting(name, choice)


def fetch_on(machine):
    return b"\x03" + text(machine)


def write_on(machine, name, choice):
    return b"\x04" + text(machine) + setting(name, choice)


def release(machine, name):
    return b"\x05" + text(machine) + text(name)


def copy(source, target):
    return b"\x07" + text(source) + text(target)


def accepted(reset):
    return b"\x82" + varint(len(reset)) + b"".join(map(text, reset))


def machines(names):
    return b"\x84" + varint(len(names)) + b"".join(map(text, names))


def machine_settings(names, choice, own):
    flagged = (setting(name, choice) + bytes([name in own]) for name in names)
    return b"\x83" + varint(len(names)) + b"".join(flagged)


def settings(names, choice):
    return b"\x81" + varint(len(names)) + b"".join(setting(name, choice) for name in names)


def ask(request, console):
    console.write(len(request).to_bytes(4, "big") + request)
    console.flush()
    return console.read(int.from_bytes(console.read(4), "big"))


def connect():
    return socket.create_connection(("127.0.0.1", PORT), timeout=120).makefile("rwb")


def start(rules, listen=f"127.0.0.1:{PORT}", flags=(), stderr=None):
    """Its log goes to server.log, unless `stderr` says otherwise."""
    with open("rules.json", "w") as file:
        json.dump(rules, file)
    command = [os.environ["PROGRAM"], "--listen", listen, "--rules", "rules.json"]
    with open("server.log", "w") as log:
        return subprocess.Popen([*command, *flags], stdout=subprocess.PIPE, stderr=stderr or log)


def exit_code(rules, **arguments):
    """Starts a server that should end by itself."""
    with start(rules, **arguments) as server:
        try:
            return server.wait(60)
        finally:
            server.kill()


@contextlib.contextmanager
def running(rules):
    """Gives a server that's listening, and kills it afterward if it's still running."""
    with start(rules) as server:
        try:
            assert server.stdout.readline().startswith(b"listening"), open("server.log").read()
            yield server
        finally:
            server.kill()
