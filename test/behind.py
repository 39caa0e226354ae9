#!/usr/bin/env python3
"""Runs the built broker with clients that are behind, on real sockets with the system's buffers."""
import os
import socket
import subprocess
import sys
import time

NAMES = ["owner", "camera", "saver", "valve", "viewer", "timer"]


class Broker:
    """A fresh broker, with the owner connected."""

    def __enter__(self):
        self.process = subprocess.Popen(
            [os.environ["PROGRAM"], "--listen", "127.0.0.1:0", "--first-id", "1"],
            env={**os.environ, "TOKENS": ",".join(f"{name}:{name}-0123456789abcdef" for name in NAMES)},
            stdout=subprocess.PIPE,
        )
        self.port = int(self.process.stdout.readline().rsplit(b":", 1)[1])
        self.owner = self.connect("owner")
        return self

    def __exit__(self, *_):
        self.process.kill()
        self.process.wait()

    def connect(self, name, *subscriptions):
        client = Client(socket.create_connection(("127.0.0.1", self.port), 20))
        assert client.ask(f"HELLO {name}-0123456789abcdef") == [f"OK {name}"]
        assert client.ask(*(f"SUB {each}" for each in subscriptions)) == ["OK"] * len(subscriptions)
        return client

    def notices(self):
        """Returns what the owner has been sent since the last call."""
        self.owner.send("PING")
        return list(iter(self.owner.read, "OK"))


class Client:
    def __init__(self, connection):
        self.socket, self.stream = connection, connection.makefile("rb")

    def send(self, *commands):
        self.socket.sendall("".join(f"{command}\n" for command in commands).encode("latin-1"))

    def read(self):
        """Returns the next line, or None at a clean end of the connection."""
        line = self.stream.readline().decode()
        assert line == "" or line.endswith("\n"), "the connection ended partway through a line"
        return line[:-1] if line else None

    def read_lines(self, count):
        return [self.read() for _ in range(count)]

    def ask(self, *commands):
        self.send(*commands)
        return self.read_lines(len(commands))


def a_script_that_caught_up_keeps_its_subscriptions(broker):
    timer, camera = broker.connect("timer", "tick normal", "rain normal"), broker.connect("camera")
    assert camera.ask("PUB rain heavy", *["PUB tick"] * 10_100) == ["OK 1"] * 10_101
    ids = [line.split()[1] for line in timer.read_lines(10_101)]
    replies = timer.ask(*(f"REACT {each} log" for each in ids[1:]))
    assert replies.count("OK 0 untraced") == 99 and replies.count("OK 0") == 10_001

    filters = ["/".join("+" if i >> bit & 1 else "a" for bit in range(7)) for i in range(100)]
    viewer = broker.connect("viewer", *(f"{each} low" for each in filters))
    for _ in range(200):
        assert camera.ask(*["PUB a/a/a/a/a/a/a"] * 100, "PUB tick") == ["OK 100"] * 100 + ["OK 1"]
        viewer.read_lines(10_000)
        assert timer.ask(f"REACT {timer.read().split()[1]} log") == ["OK 0"]

    assert timer.ask("REACT 1 log", "PING") == ["OK 0 untraced", "OK"]
    assert broker.notices() == [] and camera.ask("PUB rain") == ["OK 1"]


SCENARIOS = [
    a_script_that_caught_up_keeps_its_subscriptions,
]

# With arguments, this runs just the scenarios whose names contain one of them.
for scenario in SCENARIOS:
    if any(word in scenario.__name__ for word in sys.argv[1:] or [""]):
        started = time.monotonic()
        with Broker() as fresh:
            scenario(fresh)
        print(f"{scenario.__name__}: {time.monotonic() - started:.1f} s", flush=True)
