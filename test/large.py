#!/usr/bin/env python3
"""Runs each command on 300,000 keystrokes from 30 browsers, and prints how long it takes."""
import json
import os
import random
import shutil

from program import create, timed

NAMES = [f"student{number:02}" for number in range(30)]
KEYSTROKES_EACH = 10_000

# Everyone types a paragraph of their own at the same time, and one key in twenty is a backspace.
rng = random.Random(1)
paragraphs = {name: [] for name in NAMES}
edits = []
for prev in range(KEYSTROKES_EACH):
    for name, typed in paragraphs.items():
        edit = {"id": f"{name}:{prev + 1}", "prev": prev}
        if typed and rng.random() < 0.05:
            edit.update(type="delete", chars=[typed.pop()["id"]])
        else:
            after = typed[-1]["id"] if typed else None
            edit.update(type="insert", after=after, text=rng.choice("abcdefg \n"))
            typed.append(edit)
        edits.append(edit)


def rank(typed):
    name, tick = typed[0]["id"].split(":")
    return int(tick), name


in_order = sorted(paragraphs.values(), key=rank, reverse=True)
expected = "".join(edit["text"] for typed in in_order for edit in typed)

for store, batch in [("shuffled", rng.sample(edits, len(edits))), ("doc", edits)]:
    create(store, *NAMES)
    assert json.loads(timed(store, "apply", edits=batch))["applied"] == len(edits)
    assert timed(store, "text") == expected

assert json.loads(timed("doc", "apply", edits=edits))["duplicates"] == len(edits)
assert timed("doc", "snapshot") == timed("shuffled", "snapshot")

# What an absent browser lacks is packed, and is enough to rebuild the text.
timed("doc", "enroll", "absent")
lacking = [json.loads(line) for line in timed("doc", "missing", "absent").splitlines()]
assert len(lacking) < len(edits) / 9
create("copy", *NAMES)
timed("copy", "apply", edits=lacking)
assert timed("copy", "text") == expected

last = KEYSTROKES_EACH
seen = [f"{name}:{last}" for name in NAMES]
acks = [{"type": "ack", "id": f"{name}:{last + 1}", "prev": last, "seen": seen} for name in NAMES]
timed("doc", "apply", edits=acks)
timed("doc", "compact")
assert json.loads(timed("doc", "status"))["deleted"] == sum(edit["type"] == "delete" for edit in edits)

# The absent browser needn't be retired, if it says what it has. Saying so again writes nothing.
shutil.copytree("doc", "watched")
have = [f"--have={id}" for id in seen]
without_flag = timed("doc", "missing", "absent", *have)
assert timed("watched", "missing", "absent", *have, "--ack") == without_flag
size = os.path.getsize("watched/journal")
timed("watched", "missing", "absent", *have, "--ack")
assert os.path.getsize("watched/journal") == size
timed("watched", "compact")

timed("doc", "retire", "absent")
assert timed("watched", "snapshot") == timed("doc", "snapshot")
assert json.loads(timed("doc", "status"))["deleted"] == 0
assert timed("doc", "text") == expected
assert os.path.getsize("doc/journal") < 3 * len(expected)
