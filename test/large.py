#!/usr/bin/env python3
"""Runs each command on 300,000 keystrokes from 30 browsers, and prints how long it takes."""
import json
import os
import random
import shutil
import subprocess
import time

NAMES = [f"student{number:02}" for number in range(30)]
KEYSTROKES_EACH = 10_000


def run(*arguments, edits=()):
    lines = "".join(json.dumps(edit) + "\n" for edit in edits).encode()
    start = time.monotonic()
    command = [os.environ["PROGRAM"], *arguments]
    output = subprocess.run(command, input=lines, stdout=subprocess.PIPE, check=True).stdout
    size = os.path.getsize(f"{arguments[0]}/journal")
    print(f"{' '.join(arguments[:2])}: {time.monotonic() - start:.2f} s, journal of {size} bytes")
    return output.decode()


# Everyone types a paragraph of their own at the same time, and one key in twenty is a backspace.
rng = random.Random(1)
paragraphs = {name: [] for name in NAMES}
edits = []
for prev in range(KEYSTROKES_EACH):
    for name, typed in paragraphs.items():
        edit = {"id": f"{name}:{prev + 1}", "prev": prev}
        if typed and rng.random() < 0.05:
            edit.update(type="delete", chars=[typed.pop()["id"]])
        else:
            after = typed[-1]["id"] if typed else None
            edit.update(type="insert", after=after, text=rng.choice("abcdefg \n"))
            typed.append(edit)
        edits.append(edit)


def rank(typed):
    name, tick = typed[0]["id"].split(":")
    return int(tick), name


in_order = sorted(paragraphs.values(), key=rank, reverse=True)
expected = "".join(edit["text"] for typed in in_order for edit in typed)

for store, batch in [("shuffled", rng.sample(edits, len(edits))), ("doc", edits)]:
    run(store, "init")
    run(store, "enroll", *NAMES)
    assert json.loads(run(store, "apply", edits=batch))["applied"] == len(edits)
    assert run(store, "text") == expected

assert json.loads(run("doc", "apply", edits=edits))["duplicates"] == len(edits)
assert run("doc", "snapshot") == run("shuffled", "snapshot")

# What an absent browser lacks is packed, and is enough to rebuild the text.
run("doc", "enroll", "absent")
lacking = [json.loads(line) for line in run("doc", "missing", "absent").splitlines()]
assert len(lacking) < len(edits) / 9
run("copy", "init")
run("copy", "enroll", *NAMES)
run("copy", "apply", edits=lacking)
assert run("copy", "text") == expected

last = KEYSTROKES_EACH
seen = [f"{name}:{last}" for name in NAMES]
acks = [{"type": "ack", "id": f"{name}:{last + 1}", "prev": last, "seen": seen} for name in NAMES]
run("doc", "apply", edits=acks)
run("doc", "compact")
assert json.loads(run("doc", "status"))["deleted"] == sum(edit["type"] == "delete" for edit in edits)

# The absent browser needn't be retired, if it says what it has. Saying so again writes nothing.
shutil.copytree("doc", "watched")
have = [f"--have={id}" for id in seen]
assert run("watched", "missing", "absent", *have, "--ack") == run("doc", "missing", "absent", *have)
size = os.path.getsize("watched/journal")
run("watched", "missing", "absent", *have, "--ack")
assert os.path.getsize("watched/journal") == size
run("watched", "compact")

run("doc", "retire", "absent")
assert run("watched", "snapshot") == run("doc", "snapshot")
assert json.loads(run("doc", "status"))["deleted"] == 0
assert run("doc", "text") == expected
assert os.path.getsize("doc/journal") < 3 * len(expected)

# Bob's first edit deletes a range that ends on a tick which Ann skipped, so all of his wait for hers.
far = {"type": "ack", "id": "ann:1000000", "prev": 0}
waiting = [
    {"type": "delete", "id": f"bob:{tick}", "prev": tick - 2, "chars": ["ann:1"]}
    for tick in range(2, 200_001, 2)
]
run("skipped", "init")
run("skipped", "enroll", "ann", "bob", "cy")
run("skipped", "apply", edits=waiting + [far])
assert [json.loads(line) for line in run("skipped", "missing", "cy").splitlines()] == [far] + waiting


def compacted_size(store, edits):
    run(store, "init")
    run(store, "enroll", "ann", "bob", "cy")
    run(store, "apply", edits=edits)
    run(store, "compact")
    return os.path.getsize(f"{store}/journal")


# Backspaces through one run take hardly any room, whether they come one by one or packed.
typed = {"type": "insert", "id": "ann:1", "prev": 0, "text": "x" * 10_000}
erase = {"type": "erase", "id": "ann:10001", "prev": 10_000, "from": "ann:10000", "to": "ann:1"}
backspaces = [
    {"type": "delete", "id": f"ann:{prev + 1}", "prev": prev, "chars": [f"ann:{20_000 - prev}"]}
    for prev in range(10_000, 20_000)
]
alone = compacted_size("typed", [typed])
for store, keys in [("singly", backspaces), ("packed", [erase]), ("both", backspaces[::2] + [erase])]:
    assert compacted_size(store, [typed, *keys]) < alone + 1000
    assert [json.loads(line) for line in run(store, "missing", "bob").splitlines()] == [typed, erase]
