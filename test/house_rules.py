#!/usr/bin/env python3
"""Runs the built broker's house rules on a real disk, and at their largest."""
import json
import os
import pathlib
import resource
import subprocess

import harness

SCRIPTS = [f"script-{i}".ljust(64, "s") for i in range(200)]  # RULES then gives over 4 MiB.
FILTERS = [f"{i}".rjust(128, "t") for i in range(100)]


def start(folder):
    names = ["owner", "valve"] + SCRIPTS
    return harness.Broker(names, "--first-id", "1", "--data", folder, timeout=60, log=subprocess.PIPE)


def refuses_to_start(folder):
    broker = start(folder)
    try:
        output, log = broker.process.communicate(timeout=30)
    finally:
        broker.kill()
    return broker.process.returncode == 1 and output == b"" and b"can't use the rules" in log


def rules_outlast_a_kill_and_nonsense_is_left_alone():
    with start("new/rules") as broker:
        assert broker.connect("owner").ask("RANK valve x low", "ALLOW valve * 20 200") == ["OK", "OK"]
    with start("new/rules") as broker:
        assert broker.connect("owner").list("RULES") == ["RULE valve * - 20 200", "RULE valve x low - -"]
        assert refuses_to_start("new/rules")  # It's in use.

    [file] = pathlib.Path("new/rules").iterdir()
    file.write_text("nonsense")
    assert refuses_to_start("new/rules") and refuses_to_start(str(file))
    assert list(file.parent.iterdir()) == [file] and file.read_text() == "nonsense"


def a_refused_write_changes_nothing():
    with start("refusing") as broker:
        owner, valve = broker.connect("owner"), broker.connect("valve")
        assert valve.ask("SUB x essential") + owner.ask("RANK valve x low") == ["OK", "OK"]

        os.rename("refusing", "away")
        assert owner.ask("RANK valve * low") == ["ERR not_saved"]
        os.rename("away", "refusing")
        if hasattr(resource, "prlimit"):
            resource.prlimit(broker.process.pid, resource.RLIMIT_FSIZE, (0, 0))
            assert owner.ask("RANK valve * low") == ["ERR not_saved"]

        assert owner.list("RULES") == ["RULE valve x low - -"]
        assert owner.ask("PUB x") + valve.read_lines(1) == ["OK 1", "MSG 1 x x"]
    with start("refusing") as broker:
        assert broker.connect("owner").list("RULES") == ["RULE valve x low - -"]


def there_can_be_20_000_rules():
    # Saving these one at a time would write the whole file 20,000 times.
    rule = {"rank": "essential", "allowance": {"repeats": 100_000, "spread": 100_000}}
    links = sorted((client, each) for client in SCRIPTS for each in FILTERS)
    saved = [{"client": client, "scope": each, "rule": rule} for client, each in links]
    os.mkdir("largest")
    pathlib.Path("largest/rules.json").write_text(json.dumps({"rules": saved}))

    first = f"{SCRIPTS[0]} {FILTERS[0]}"
    with start("largest") as broker:
        replies = broker.connect("owner").ask(f"RANK {SCRIPTS[0]} * low", f"CLEAR {first}")
        assert replies == ["ERR too_many", "OK"]
    with start("largest") as broker:
        owner, script = broker.connect("owner"), broker.connect(SCRIPTS[0])
        assert owner.ask(f"RANK {first} essential", f"ALLOW {first} 100000 100000") == ["OK", "OK"]
        assert script.ask(*(f"SUB {each} low" for each in FILTERS)) == ["OK"] * 100

        terms = [f"{client} {each} {{}}essential 100000 100000" for client, each in links]
        assert owner.list("RULES") == [f"RULE {each.format('')}" for each in terms]
        assert owner.list("SUBS") == [f"SUBSCRIPTION {each.format('low ')} active" for each in terms[:100]]
        assert owner.ask(f"PUB {FILTERS[0]}") == ["OK 1"]


def a_chain_may_use_the_largest_allowance():
    with start("longest") as broker:
        owner, valve = broker.connect("owner"), broker.connect("valve")
        assert owner.ask("ALLOW valve x 100000 0") + valve.ask("SUB x low") == ["OK", "OK"]
        assert owner.ask("PUB x") + valve.read_lines(1) == ["OK 1", "MSG 1 x x"]
        for first in range(1, 100_001, 1_000):
            ids = range(first, first + 1_000)
            lines = valve.ask(*(f"REACT {each} x" for each in ids)) + valve.read_lines(1_000)
            assert lines == [line for each in ids for line in ("OK 1", f"MSG {each + 1} x x")]

        assert valve.ask("REACT 100001 x") + valve.read_lines(1) == ["OK 0", "SUSPENDED x"]


SCENARIOS = [
    rules_outlast_a_kill_and_nonsense_is_left_alone,
    a_refused_write_changes_nothing,
    there_can_be_20_000_rules,
    a_chain_may_use_the_largest_allowance,
]


def run(scenario):
    scenario()  # Each starts its own brokers.


if __name__ == "__main__":
    harness.main(run, SCENARIOS)
