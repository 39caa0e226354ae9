#!/usr/bin/env python3
"""Runs the built broker with clients that are behind, on real sockets with the system's buffers."""
import contextlib
import subprocess
import threading
import time

import harness

NAMES = ["owner", "camera", "saver", "valve", "viewer", "timer"]
FRAME = "x" * 4_000

# Each of these 100 subscriptions matches a/a/a/a/a/a/a.
OVERLAPPING = ["/".join("+" if i >> bit & 1 else "a" for bit in range(7)) + " low" for i in range(100)]


class Broker(harness.Broker):
    """`run` connects its `owner`."""

    def notices(self):
        """Returns what the owner has been sent since the last call."""
        self.owner.send("PING")
        return list(iter(self.owner.read, "OK"))

    def memory(self):
        """Returns the broker's resident memory, in MB."""
        return int(subprocess.check_output(["ps", "-o", "rss=", "-p", str(self.process.pid)])) // 1_000


class Background(threading.Thread):
    """Runs a function in another thread."""

    def __init__(self, function):
        super().__init__(daemon=True)
        self.function, self.results = function, []
        self.start()

    def run(self):
        self.results.append(self.function())

    def result(self, timeout):
        self.join(timeout)
        assert self.results, "it failed, or took too long"
        return self.results[0]


def frame_lines(count):
    return [f"MSG {i + 1} camera camera {FRAME}" for i in range(count)]


def flood(camera, frames):
    """Publishes frames one at a time, and returns how many copies were counted."""
    return sum(int(camera.ask(f"PUB camera {FRAME}")[0].removeprefix("OK ")) for _ in range(frames))


def answer_frames(client, is_last):
    """Reads and answers on one blocking socket. Returns the lines that weren't replies."""
    lines = []
    while not (lines and is_last(lines[-1])):
        line = client.read()
        if line and line.endswith(FRAME):
            time.sleep(0.001)
            client.send(f"REACT {line.split(' ', 2)[1]} seen {FRAME}")
        if line != "OK 0":
            lines.append(line)
    return lines


def a_simple_script_gets_its_shutoff_in_a_flood(broker):
    valve, saver = broker.connect("valve", "shutoff essential", "camera low"), broker.connect("saver")
    script = Background(lambda: answer_frames(valve, lambda line: line.endswith(" now")))
    counted = flood(broker.connect("camera"), 3_000)
    assert saver.ask("PUB shutoff now") == ["OK 1"]

    lines, notices = script.result(10), broker.notices()
    assert notices == ["SLOW valve trimmed"] or (notices == [] and counted == 3_000)
    dropped = ["DROPPED camera"] * len(notices)
    assert lines == frame_lines(counted) + dropped + [f"MSG {counted + 1} shutoff shutoff now"]
    assert saver.ask("PUB shutoff again") == ["OK 1"]


def a_script_that_is_behind_sends_shutoffs_at_once(broker):
    valve, saver = broker.connect("valve", "zone/+ essential"), broker.connect("saver", "camera low")
    camera = broker.connect("camera")

    def film():
        camera.send(*[f"PUB camera {FRAME}"] * 500)
        while not is_over.wait(0.02):
            camera.send(f"PUB camera {FRAME}")

    def watch():
        lines = []
        while lines.count("OK 1") < 20:
            lines.append(saver.read())
            time.sleep(0.02)
        return lines

    is_over = threading.Event()
    filming, watching = Background(film), Background(watch)
    time.sleep(2)
    saver.send(*(f"PUB zone/{i} off" for i in range(20)))
    lines = Background(lambda: valve.read_lines(20)).result(2)
    assert [line.split(" ", 2)[2] for line in lines] == [f"zone/+ zone/{i} off" for i in range(20)]

    assert watching.result(30)[:500] == frame_lines(500)
    is_over.set()
    filming.result(5)
    assert broker.notices() == []


def a_simple_script_that_is_disconnected_gets_all_that_was_counted(broker):
    viewer = broker.connect("viewer", "camera low")
    counted = flood(broker.connect("camera"), 3_000)
    assert broker.notices() == ["SLOW viewer disconnected"]

    lines = Background(lambda: answer_frames(viewer, lambda line: line is None)).result(10)
    assert lines == frame_lines(counted) + ["BYE slow", None]
    assert broker.notices() == []


def read_slowly(client, remark):
    """Reads 20 KB a second to the end of the connection, and sends a line every five seconds."""
    heard, started, remarks = bytearray(), time.monotonic(), 0
    while more := client.socket.recv(2_000):
        heard += more
        time.sleep(max(started + len(heard) / 20_000 - time.monotonic(), 0))
        if time.monotonic() - started > 5 * (remarks + 1):
            client.send(remark)
            remarks += 1
    return heard.decode().splitlines()


def check_goodbye(broker, bad_line, farewell):
    valve = broker.connect("valve", "camera low", "shutoff essential")
    assert broker.owner.ask("SUB after low") == ["OK"]
    assert flood(broker.connect("camera"), 150) == 150
    assert broker.connect("saver").ask("PUB shutoff now") == ["OK 1"]

    valve.send(bad_line)
    assert read_slowly(valve, "PUB after") == frame_lines(150) + ["MSG 151 shutoff shutoff now", farewell]
    assert broker.notices() == []


def a_talking_valve_gets_all_before_bye_malformed(broker):
    check_goodbye(broker, "PUB temp 21°C", "BYE malformed")


def a_talking_valve_gets_all_before_bye_too_long(broker):
    check_goodbye(broker, "x" * 4_097, "BYE too_long")


def a_talking_valve_gets_the_largest_backlog(broker):
    valve = broker.connect("valve", "camera essential")
    counted = flood(broker.connect("camera"), 6_000)
    assert counted * len(FRAME) > 8_000_000 and broker.notices() == ["SLOW valve disconnected"]
    assert read_slowly(valve, "PING") == frame_lines(counted) + ["BYE slow"]


def a_million_pings_get_a_million_oks(broker):
    valve = broker.connect("valve")
    replies = Background(lambda: valve.stream.read(3_000_000))
    valve.socket.settimeout(60)
    valve.send(*["PING"] * 1_000_000)
    assert replies.result(60) == b"OK\n" * 1_000_000
    assert valve.ask("PING") == ["OK"] and broker.notices() == []


def check_memory_levels_off(broker, client, command):
    """Has a client keep sending a command, and never read."""
    def pester():
        with contextlib.suppress(OSError):
            while True:
                client.send(*[command] * 1_000)

    Background(pester)
    saver, sizes = broker.connect("saver"), []
    while len(sizes) < 6 or sizes[-1] > sizes[-6]:
        time.sleep(1)
        assert saver.ask("PING") == ["OK"]
        sizes.append(broker.memory())
        assert len(sizes) < 45 and sizes[-1] < 50, sizes


def memory_levels_off_if_a_client_never_reads(broker):
    check_memory_levels_off(broker, broker.connect("valve"), "PING")


def memory_levels_off_if_the_owner_never_reads_a_list(broker):
    viewer = broker.connect("viewer", *(f"{i} low" for i in range(100)))
    check_memory_levels_off(broker, broker.owner, "SUBS")
    assert viewer.ask("PING") == ["OK"]


def memory_levels_off_if_the_owner_never_reads_an_ok(broker):
    viewer = broker.connect("viewer", "x low")
    check_memory_levels_off(broker, broker.owner, "SUSPEND viewer x")
    assert viewer.ask("PING") + [viewer.read()] == ["SUSPENDED x", "OK"]


def memory_levels_off_if_a_client_keeps_signing_in_and_never_reads(broker):
    connections = []
    for _ in range(200):
        connections.append(broker.connect("valve", *OVERLAPPING))
        connections[-1].send(*[f"PUB a/a/a/a/a/a/a {FRAME}"] * 2)
        time.sleep(0.02)
    assert broker.memory() < 50


def a_script_that_caught_up_keeps_its_subscriptions(broker):
    timer, camera = broker.connect("timer", "tick normal", "rain normal"), broker.connect("camera")
    assert camera.ask("PUB rain heavy", *["PUB tick"] * 10_100) == ["OK 1"] * 10_101
    ids = [line.split()[1] for line in timer.read_lines(10_101)]
    replies = timer.ask(*(f"REACT {each} log" for each in ids[1:]))
    assert replies.count("OK 0 untraced") == 99 and replies.count("OK 0") == 10_001

    viewer = broker.connect("viewer", *OVERLAPPING)
    for _ in range(200):
        assert camera.ask(*["PUB a/a/a/a/a/a/a"] * 100, "PUB tick") == ["OK 100"] * 100 + ["OK 1"]
        viewer.read_lines(10_000)
        assert timer.ask(f"REACT {timer.read().split()[1]} log") == ["OK 0"]

    assert timer.ask("REACT 1 log", "PING") == ["OK 0 untraced", "OK"]
    assert broker.notices() == [] and camera.ask("PUB rain") == ["OK 1"]


SCENARIOS = [
    a_talking_valve_gets_all_before_bye_malformed,
    a_talking_valve_gets_all_before_bye_too_long,
    a_simple_script_that_is_disconnected_gets_all_that_was_counted,
    a_simple_script_gets_its_shutoff_in_a_flood,
    a_script_that_is_behind_sends_shutoffs_at_once,
    a_million_pings_get_a_million_oks,
    memory_levels_off_if_a_client_never_reads,
    memory_levels_off_if_the_owner_never_reads_a_list,
    memory_levels_off_if_the_owner_never_reads_an_ok,
    memory_levels_off_if_a_client_keeps_signing_in_and_never_reads,
    a_script_that_caught_up_keeps_its_subscriptions,
]

SLOW_SCENARIOS = [a_talking_valve_gets_the_largest_backlog]  # slow/largest_backlog.sh runs this.


def run(scenario):
    with Broker(NAMES, "--first-id", "1") as broker:
        broker.owner = broker.connect("owner")
        scenario(broker)


# Most of their time is spent waiting, so they run a few at once.
if __name__ == "__main__":
    harness.main(run, SCENARIOS, SLOW_SCENARIOS, at_once=4)
