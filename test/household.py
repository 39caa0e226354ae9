#!/usr/bin/env python3
"""Runs the built broker on real sockets, with scripts that react as fast as they can."""
import asyncio
import re

import harness

NAMES = ["owner", "sensor", "valve", "logger"] + [f"script-{i}" for i in range(200)]
LISTENING = set()  # This keeps each script going after its scenario, while the broker shuts down.


class Script:
    """Answers each message with `copies` reactions on the topic `says`, and keeps the other lines.

    A {} in `says` stands for the last level of the message's topic.
    """

    def __init__(self, reader, writer, says, copies):
        self.writer = writer
        self.messages = {}  # each id's topic and payload
        self.lines = asyncio.Queue()
        task = asyncio.create_task(self.listen(reader, says, copies))
        task.add_done_callback(LISTENING.discard)
        LISTENING.add(task)

    async def listen(self, reader, says, copies):
        async for raw in reader:
            line = raw.decode().rstrip("\n")
            if not line.startswith("MSG "):
                self.lines.put_nowait(line)
                continue
            _, message_id, _, message = line.split(" ", 3)
            self.messages[message_id] = message
            if says:
                topic = says.format(message.split(" ")[0].split("/")[-1])
                self.writer.write(f"REACT {message_id} {topic} {message_id}\n".encode() * copies)

    async def ask(self, *commands):
        self.writer.write("".join(f"{command}\n" for command in commands).encode())
        return [await self.lines.get() for _ in commands]

    async def wait_for_messages(self, count):
        while len(self.messages) < count:
            await asyncio.sleep(0.01)


async def open_streams(broker, name, *subscriptions):
    """Signs a client in, and hands its socket to asyncio. Nothing may be published to it meanwhile."""
    client = broker.connect(name, *subscriptions)
    client.stream.close()
    return await asyncio.open_connection(sock=client.socket)


async def connect(broker, name, *subscriptions, says=None, copies=1):
    return Script(*await open_streams(broker, name, *subscriptions), says, copies)


async def settle(valve, published):
    """Waits until nothing more is published, and the valve has got all that was."""
    before = None
    while not before == len(valve.messages) == published():
        before = published()
        await asyncio.sleep(0.5)


async def read_report(owner, clients):
    """Returns a loop's headline, after checking its steps against what the clients received."""
    headline, previous, is_last = await owner.lines.get(), None, False
    while not is_last:
        _, position, name, _, _, message_id, message = (await owner.lines.get()).split(" ", 6)
        assert clients[name].messages[message_id] == message
        assert previous is None or message.endswith(f" {previous}")  # A payload is its cause's id.
        previous, is_last = message_id, len(set(position.split("/"))) == 1
    return headline


async def fight(broker, starts, copies, kind):
    owner, sensor = await connect(broker, "owner"), await connect(broker, "sensor")
    valve = await connect(broker, "valve", "sprinklers/+ essential")
    saver = await connect(broker, "script-0", "sprinklers/on high", says="sprinklers/off", copies=copies)
    soil = await connect(broker, "script-1", "sprinklers/off low", says="sprinklers/on")
    assert await sensor.ask(*["PUB sprinklers/on dry"] * starts) == ["OK 2"] * starts

    while owner.lines.empty():
        await asyncio.sleep(0.01)
    await settle(valve, lambda: starts + len(saver.messages) * copies + len(soil.messages))
    headline = await read_report(owner, {"script-0": saver, "script-1": soil})
    assert headline == f"LOOP 1 {kind} suspended script-1 sprinklers/off", headline
    assert await owner.ask("PING") == ["OK"]

    # The more important script had the last word.
    assert list(valve.messages.values())[-1].startswith("sprinklers/off ")


async def a_fight_is_cut(broker):
    await fight(broker, starts=1, copies=1, kind="repeating")


async def a_multiplying_fight_is_cut(broker):
    await fight(broker, starts=1, copies=5, kind="multiplying")


async def a_fight_in_a_flood_is_cut(broker):
    await fight(broker, starts=30_000, copies=1, kind="repeating")


async def fight_through_a_valve(broker, starts, copies, kind):
    owner, sensor = await connect(broker, "owner"), await connect(broker, "sensor")
    valve = await connect(broker, "valve", "set/+ essential", says="state/{}")
    saver = await connect(broker, "script-0", "state/on high", says="set/off", copies=copies)
    soil = await connect(broker, "script-1", "state/off normal", says="set/on")
    assert await sensor.ask(*["PUB set/on dry"] * starts) == ["OK 1"] * starts

    headline = await read_report(owner, {"valve": valve, "script-0": saver, "script-1": soil})
    assert headline == f"LOOP 1 {kind} suspended script-1 state/off", headline
    await settle(valve, lambda: starts + len(saver.messages) * copies + len(soil.messages))
    assert await owner.ask("PING") == ["OK"]
    assert list(valve.messages.values())[-1].startswith("set/off ")


async def a_multiplying_fight_through_a_valve_is_cut_once(broker):
    await fight_through_a_valve(broker, starts=1, copies=20, kind="multiplying")


async def a_flood_of_fights_through_a_valve_is_cut_once(broker):
    await fight_through_a_valve(broker, starts=30_000, copies=1, kind="repeating")


async def a_storm_of_echoes_is_stopped(broker):
    owner, valve = await connect(broker, "owner"), await connect(broker, "valve", "news essential")
    scripts = [await connect(broker, f"script-{i}", "news normal", says="news") for i in range(20)]
    assert await owner.ask("PUB news hello") == ["OK 21"]
    for _ in scripts:
        headline = await read_report(owner, {f"script-{i}": it for i, it in enumerate(scripts)})
        assert " multiplying suspended " in headline, headline
    await settle(valve, lambda: 1 + sum(len(script.messages) for script in scripts))
    assert await owner.ask("PING") == ["OK"]  # There was no SLOW line.


async def a_storm_of_150_echoes_ends_within_a_minute(broker):
    valve, sensor = await connect(broker, "valve", "sprinklers/set essential"), await connect(broker, "sensor")
    streams = [await open_streams(broker, f"script-{i}", "news normal") for i in range(150)]

    # A Script would be too slow, and would keep millions of messages.
    async def echo(reader, writer):
        while text := await reader.read(1 << 16):
            if not text.endswith(b"\n"):
                text += await reader.readline()
            ids = re.findall(rb"^MSG (\d+)", text, re.MULTILINE)
            writer.write(b"".join(b"REACT %b news\n" % each for each in ids))
            if re.search(rb"^(SUSPENDED news|DROPPED news|BYE slow)$", text, re.MULTILINE):
                return
        raise AssertionError("a script's connection ended without BYE slow")

    storm = asyncio.wait_for(asyncio.gather(*(echo(*each) for each in streams)), 60)
    storm = asyncio.create_task(storm)
    assert await sensor.ask("PUB news hello") == ["OK 150"]
    await asyncio.sleep(2)
    assert await sensor.ask("PUB sprinklers/set off") == ["OK 1"]
    await valve.wait_for_messages(1)
    await storm
    for _, writer in streams:
        writer.transport.abort()


async def an_essential_loop_keeps_going(broker):
    owner = await connect(broker, "owner")
    valve = await connect(broker, "valve", "valve essential", says="valve")
    assert await owner.ask("PUB valve shut") == ["OK 1"]
    await valve.wait_for_messages(25_000)
    assert await read_report(owner, {"valve": valve}) == "LOOP 1 repeating uncut"
    assert await owner.ask("PING") == ["OK"]


async def the_largest_message_reaches_20_000_subscriptions(broker, suspended_scripts=10):
    filters = ["/".join(["+" if i >> bit & 1 else "a" for bit in range(7)] + ["#"]) for i in range(100)]
    subscriptions = [f"{each} normal" for each in filters]
    scripts = [await connect(broker, f"script-{i}", *subscriptions) for i in range(200)]
    sensor = await connect(broker, "sensor")
    command = f"PUB {'a/' * 63}ab ".ljust(4_096, "x")
    assert await sensor.ask(command) == ["OK 20000"]
    for script in scripts:
        await script.wait_for_messages(100)
        assert set(script.messages.values()) == {command.removeprefix("PUB ")}

    owner = await connect(broker, "owner")
    assert await owner.ask("SUBS") == ["OK 20000"]
    assert [await owner.lines.get() for _ in range(20_000)] == sorted(
        f"SUBSCRIPTION script-{i} {each} normal normal 8 200 active" for i in range(200) for each in filters
    )

    links = [f"script-{i} {each}" for i in range(suspended_scripts) for each in filters]
    for verb, notice, copies in [("SUSPEND", "SUSPENDED", 20_000 - len(links)), ("RESUME", "RESUMED", 20_000)]:
        assert await owner.ask(*(f"{verb} {each}" for each in links)) == ["OK"] * len(links)
        for script in scripts[:suspended_scripts]:
            assert [await script.lines.get() for _ in filters] == [f"{notice} {each}" for each in filters]
        assert await sensor.ask(f"PUB {'a/' * 7}a") + await owner.ask("LOOPS") == [f"OK {copies}", "OK 0"]


async def all_20_000_subscriptions_can_be_suspended(broker):
    await the_largest_message_reaches_20_000_subscriptions(broker, suspended_scripts=200)


SCENARIOS = [
    a_fight_is_cut,
    a_multiplying_fight_is_cut,
    a_fight_in_a_flood_is_cut,
    a_multiplying_fight_through_a_valve_is_cut_once,
    a_flood_of_fights_through_a_valve_is_cut_once,
    a_storm_of_echoes_is_stopped,
    a_storm_of_150_echoes_ends_within_a_minute,
    an_essential_loop_keeps_going,
    the_largest_message_reaches_20_000_subscriptions,
]

SLOW_SCENARIOS = [all_20_000_subscriptions_can_be_suspended]  # slow/suspend_all.sh runs this.


async def play_and_shut_down(broker, scenario):
    await asyncio.wait_for(scenario(broker), 120)
    broker.process.terminate()
    assert await asyncio.to_thread(broker.process.wait) == 0


def run(scenario):
    with harness.Broker(NAMES) as broker:
        asyncio.run(play_and_shut_down(broker, scenario))


if __name__ == "__main__":
    harness.main(run, SCENARIOS, SLOW_SCENARIOS)
