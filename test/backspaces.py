#!/usr/bin/env python3
"""Backspaces through one run take hardly any room, whether they come one by one or packed."""
import json
import os

from program import create, timed


def compacted_size(store, edits):
    create(store, "ann", "bob", "cy")
    timed(store, "apply", edits=edits)
    timed(store, "compact")
    return os.path.getsize(f"{store}/journal")


typed = {"type": "insert", "id": "ann:1", "prev": 0, "text": "x" * 10_000}
erase = {"type": "erase", "id": "ann:10001", "prev": 10_000, "from": "ann:10000", "to": "ann:1"}
backspaces = [
    {"type": "delete", "id": f"ann:{prev + 1}", "prev": prev, "chars": [f"ann:{20_000 - prev}"]}
    for prev in range(10_000, 20_000)
]
alone = compacted_size("typed", [typed])
for store, keys in [("singly", backspaces), ("packed", [erase]), ("both", backspaces[::2] + [erase])]:
    assert compacted_size(store, [typed, *keys]) < alone + 1000
    lacking = timed(store, "missing", "bob").splitlines()
    assert [json.loads(line) for line in lacking] == [typed, erase]
