"""Starts the built broker, signs clients in and runs scenarios, for the scripts in this folder."""
import concurrent.futures
import os
import socket
import subprocess
import sys
import time


def token(name):
    return f"{name}-0123456789abcdef"


class Broker:
    """A fresh broker on a free port. It runs for the length of a `with`, and is then killed."""

    def __init__(self, names, *flags, timeout=20, log=None):
        self.timeout = timeout  # for each of its clients' reads and writes, in seconds
        self.process = subprocess.Popen(
            [os.environ["PROGRAM"], "--listen", "127.0.0.1:0", *flags],
            env={**os.environ, "TOKENS": ",".join(f"{name}:{token(name)}" for name in names)},
            stdout=subprocess.PIPE,
            stderr=log,
        )

    def __enter__(self):
        line = self.process.stdout.readline()
        if not line.startswith(b"listening on "):
            self.kill()
            raise AssertionError(f"the broker didn't start: {line}")
        self.port = int(line.rsplit(b":", 1)[1])
        return self

    def __exit__(self, *_):
        self.kill()

    def kill(self):
        self.process.kill()
        self.process.wait()

    def connect(self, name, *subscriptions):
        client = Client(socket.create_connection(("127.0.0.1", self.port), self.timeout))
        assert client.ask(f"HELLO {token(name)}") == [f"OK {name}"]
        assert client.ask(*(f"SUB {each}" for each in subscriptions)) == ["OK"] * len(subscriptions)
        return client


class Client:
    """A blocking connection, which reads nothing unless it's asked to."""

    def __init__(self, connection):
        self.socket, self.stream = connection, connection.makefile("rb")

    def send(self, *commands):
        """Sends Latin-1, so that a script can send a line that isn't UTF-8."""
        self.socket.sendall("".join(f"{command}\n" for command in commands).encode("latin-1"))

    def read(self):
        """Returns the next line, or None at a clean end of the connection."""
        line = self.stream.readline().decode()
        assert line == "" or line.endswith("\n"), "the connection ended partway through a line"
        return line[:-1] if line else None

    def read_lines(self, count):
        return [self.read() for _ in range(count)]

    def ask(self, *commands):
        self.send(*commands)
        return self.read_lines(len(commands))

    def list(self, command):
        """Returns the lines that follow an `OK n`."""
        return self.read_lines(int(self.ask(command)[0].removeprefix("OK ")))


def run_timed(run, scenario):
    started = time.monotonic()
    run(scenario)
    print(f"{scenario.__name__}: {time.monotonic() - started:.1f} s", flush=True)


def main(run, scenarios, slow=(), at_once=1):
    """Calls `run` on each scenario, or on those whose names contain one of the script's arguments.

    A slow one only runs if it's named, as the scripts in slow/ do.
    """
    if words := sys.argv[1:]:
        scenarios = [each for each in [*scenarios, *slow] if any(word in each.__name__ for word in words)]
    assert scenarios, "no scenario has such a name"
    with concurrent.futures.ProcessPoolExecutor(at_once) as pool:
        list(pool.map(run_timed, [run] * len(scenarios), scenarios))
