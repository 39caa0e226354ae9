#!/usr/bin/env python3
"""Runs the built broker on real sockets, with scripts that react as fast as they can."""
import asyncio
import contextlib
import os
import re
import time

PORT = int(os.environ["PORT"])
NAMES = ["owner", "sensor", "valve", "logger"] + [f"script-{i}" for i in range(200)]
SUSPENDED_SCRIPTS = int(os.environ.get("SUSPENDED_SCRIPTS", 10))  # slow/suspend_all.sh makes it all 200.


def token(name):
    return f"{name}-0123456789abcdef"


class Client:
    """Answers each message with `copies` reactions on the topic `says`, and keeps the other lines.

    A {} in `says` stands for the last level of the message's topic.
    """

    def __init__(self, reader, writer, says, copies):
        self.writer = writer
        self.messages = {}  # each id's topic and payload
        self.lines = asyncio.Queue()
        self.task = asyncio.create_task(self.listen(reader, says, copies))

    async def listen(self, reader, says, copies):
        async for raw in reader:
            line = raw.decode().rstrip("\n")
            if not line.startswith("MSG "):
                self.lines.put_nowait(line)
                continue
            _, message_id, _, message = line.split(" ", 3)
            self.messages[message_id] = message
            if says:
                topic = says.format(message.split(" ")[0].split("/")[-1])
                self.writer.write(f"REACT {message_id} {topic} {message_id}\n".encode() * copies)

    async def ask(self, *commands):
        self.writer.write("".join(f"{command}\n" for command in commands).encode())
        return [await self.lines.get() for _ in commands]

    async def wait_for_messages(self, count):
        while len(self.messages) < count:
            await asyncio.sleep(0.01)


async def connect(name, *subscriptions, says=None, copies=1):
    client = Client(*await asyncio.open_connection("127.0.0.1", PORT), says, copies)
    assert await client.ask(f"HELLO {token(name)}") == [f"OK {name}"]
    replies = await client.ask(*(f"SUB {each}" for each in subscriptions))
    assert replies == ["OK"] * len(subscriptions), replies
    return client


async def settle(valve, published):
    """Waits until nothing more is published, and the valve has got all that was."""
    before = None
    while not before == len(valve.messages) == published():
        before = published()
        await asyncio.sleep(0.5)


async def read_report(owner, clients):
    """Returns a loop's headline, after checking its steps against what the clients received."""
    headline, previous, is_last = await owner.lines.get(), None, False
    while not is_last:
        _, position, name, _, _, message_id, message = (await owner.lines.get()).split(" ", 6)
        assert clients[name].messages[message_id] == message
        assert previous is None or message.endswith(f" {previous}")  # A payload is its cause's id.
        previous, is_last = message_id, len(set(position.split("/"))) == 1
    return headline


async def fight(starts, copies, kind):
    owner, sensor = await connect("owner"), await connect("sensor")
    valve = await connect("valve", "sprinklers/+ essential")
    saver = await connect("script-0", "sprinklers/on high", says="sprinklers/off", copies=copies)
    soil = await connect("script-1", "sprinklers/off low", says="sprinklers/on")
    assert await sensor.ask(*["PUB sprinklers/on dry"] * starts) == ["OK 2"] * starts

    while owner.lines.empty():
        await asyncio.sleep(0.01)
    await settle(valve, lambda: starts + len(saver.messages) * copies + len(soil.messages))
    headline = await read_report(owner, {"script-0": saver, "script-1": soil})
    assert headline == f"LOOP 1 {kind} suspended script-1 sprinklers/off", headline
    assert await owner.ask("PING") == ["OK"]

    # The more important script had the last word.
    assert list(valve.messages.values())[-1].startswith("sprinklers/off ")


async def a_fight_is_cut():
    await fight(starts=1, copies=1, kind="repeating")


async def a_multiplying_fight_is_cut():
    await fight(starts=1, copies=5, kind="multiplying")


async def a_fight_in_a_flood_is_cut():
    await fight(starts=30_000, copies=1, kind="repeating")


async def fight_through_a_valve(starts, copies, kind):
    owner, sensor = await connect("owner"), await connect("sensor")
    valve = await connect("valve", "set/+ essential", says="state/{}")
    saver = await connect("script-0", "state/on high", says="set/off", copies=copies)
    soil = await connect("script-1", "state/off normal", says="set/on")
    assert await sensor.ask(*["PUB set/on dry"] * starts) == ["OK 1"] * starts

    headline = await read_report(owner, {"valve": valve, "script-0": saver, "script-1": soil})
    assert headline == f"LOOP 1 {kind} suspended script-1 state/off", headline
    await settle(valve, lambda: starts + len(saver.messages) * copies + len(soil.messages))
    assert await owner.ask("PING") == ["OK"]
    assert list(valve.messages.values())[-1].startswith("set/off ")


async def a_multiplying_fight_through_a_valve_is_cut_once():
    await fight_through_a_valve(starts=1, copies=20, kind="multiplying")


async def a_flood_of_fights_through_a_valve_is_cut_once():
    await fight_through_a_valve(starts=30_000, copies=1, kind="repeating")


async def a_storm_of_echoes_is_stopped():
    owner, valve = await connect("owner"), await connect("valve", "news essential")
    scripts = [await connect(f"script-{i}", "news normal", says="news") for i in range(20)]
    assert await owner.ask("PUB news hello") == ["OK 21"]
    for _ in scripts:
        headline = await read_report(owner, {f"script-{i}": it for i, it in enumerate(scripts)})
        assert " multiplying suspended " in headline, headline
    await settle(valve, lambda: 1 + sum(len(script.messages) for script in scripts))
    assert await owner.ask("PING") == ["OK"]  # There was no SLOW line.


async def a_storm_of_150_echoes_ends_within_a_minute():
    valve, sensor = await connect("valve", "sprinklers/set essential"), await connect("sensor")
    streams = [await asyncio.open_connection("127.0.0.1", PORT) for _ in range(150)]
    for i, (reader, writer) in enumerate(streams):
        writer.write(f"HELLO {token(f'script-{i}')}\nSUB news normal\n".encode())
        assert await reader.readline() + await reader.readline() == f"OK script-{i}\nOK\n".encode()

    # A Client would be too slow, and would keep millions of messages.
    async def echo(reader, writer):
        while text := await reader.read(1 << 16):
            if not text.endswith(b"\n"):
                text += await reader.readline()
            ids = re.findall(rb"^MSG (\d+)", text, re.MULTILINE)
            writer.write(b"".join(b"REACT %b news\n" % each for each in ids))
            if re.search(rb"^(SUSPENDED news|DROPPED news|BYE slow)$", text, re.MULTILINE):
                return
        raise AssertionError("a script's connection ended without BYE slow")

    storm = asyncio.wait_for(asyncio.gather(*(echo(*each) for each in streams)), 60)
    storm = asyncio.create_task(storm)
    assert await sensor.ask("PUB news hello") == ["OK 150"]
    await asyncio.sleep(2)
    assert await sensor.ask("PUB sprinklers/set off") == ["OK 1"]
    await valve.wait_for_messages(1)
    await storm
    for _, writer in streams:
        writer.transport.abort()


async def an_essential_loop_keeps_going():
    owner = await connect("owner")
    valve = await connect("valve", "valve essential", says="valve")
    assert await owner.ask("PUB valve shut") == ["OK 1"]
    await valve.wait_for_messages(25_000)
    assert await read_report(owner, {"valve": valve}) == "LOOP 1 repeating uncut"
    assert await owner.ask("PING") == ["OK"]


async def the_largest_message_reaches_20_000_subscriptions():
    filters = ["/".join(["+" if i >> bit & 1 else "a" for bit in range(7)] + ["#"]) for i in range(100)]
    subscriptions = [f"{each} normal" for each in filters]
    scripts = [await connect(f"script-{i}", *subscriptions) for i in range(200)]
    sensor = await connect("sensor")
    command = f"PUB {'a/' * 63}ab ".ljust(4_096, "x")
    assert await sensor.ask(command) == ["OK 20000"]
    for script in scripts:
        await script.wait_for_messages(100)
        assert set(script.messages.values()) == {command.removeprefix("PUB ")}

    owner = await connect("owner")
    assert await owner.ask("SUBS") == ["OK 20000"]
    assert [await owner.lines.get() for _ in range(20_000)] == sorted(
        f"SUBSCRIPTION script-{i} {each} normal normal 8 200 active" for i in range(200) for each in filters
    )

    links = [f"script-{i} {each}" for i in range(SUSPENDED_SCRIPTS) for each in filters]
    for verb, notice, copies in [("SUSPEND", "SUSPENDED", 20_000 - len(links)), ("RESUME", "RESUMED", 20_000)]:
        assert await owner.ask(*(f"{verb} {each}" for each in links)) == ["OK"] * len(links)
        for script in scripts[:SUSPENDED_SCRIPTS]:
            assert [await script.lines.get() for _ in filters] == [f"{notice} {each}" for each in filters]
        assert await sensor.ask(f"PUB {'a/' * 7}a") + await owner.ask("LOOPS") == [f"OK {copies}", "OK 0"]


async def run(scenario):
    broker = await asyncio.create_subprocess_exec(
        os.environ["PROGRAM"], "--listen", f"127.0.0.1:{PORT}",
        env={**os.environ, "TOKENS": ",".join(f"{name}:{token(name)}" for name in NAMES)},
        stdout=asyncio.subprocess.PIPE,
    )
    try:
        assert (await broker.stdout.readline()).startswith(b"listening on ")
        started = time.monotonic()
        await asyncio.wait_for(scenario(), 120)
        print(f"{scenario.__name__}: {time.monotonic() - started:.1f} s")
        broker.terminate()
        assert await broker.wait() == 0
    finally:
        with contextlib.suppress(ProcessLookupError):
            broker.kill()


for each in [
    a_fight_is_cut,
    a_multiplying_fight_is_cut,
    a_fight_in_a_flood_is_cut,
    a_multiplying_fight_through_a_valve_is_cut_once,
    a_flood_of_fights_through_a_valve_is_cut_once,
    a_storm_of_echoes_is_stopped,
    a_storm_of_150_echoes_ends_within_a_minute,
    an_essential_loop_keeps_going,
    the_largest_message_reaches_20_000_subscriptions,
]:
    asyncio.run(run(each))
