#!/usr/bin/env python3
"""A large edit that's waiting mustn't slow down the edits that go past it."""
import json
import resource
import tempfile

from program import create, run

COUNT = 40_000


def cpu_seconds():
    return resource.getrusage(resource.RUSAGE_CHILDREN).ru_utime


def cost(edits):
    store = tempfile.mkdtemp(dir=".")
    create(store, "ann", "bob", "cy", "dee")
    start = cpu_seconds()
    run(store, "apply", edits=edits)
    run(store, "missing", "dee")
    return cpu_seconds() - start


typed = [{"type": "insert", "id": f"ann:{at + 1}", "prev": at, "text": "x"} for at in range(COUNT)]
ids = [edit["id"] for edit in typed]
bobs = {"id": f"bob:{COUNT + 1}", "prev": 0}
cases = {
    "a delete that overtook the typing": [dict(bobs, type="delete", chars=ids), *typed],
    "the same, backwards": [dict(bobs, type="delete", chars=ids[::-1]), *typed],
    "an ack that overtook it": [dict(bobs, type="ack", seen=ids), *typed],
    "a delete that waits in missing": [
        {"type": "ack", "id": f"cy:{COUNT + 1}", "prev": 0},
        {"type": "delete", "id": "bob:2", "prev": 0, "chars": ["cy:1"] * COUNT},
        *typed,
    ],
}

alone = cost(typed)
costs = {name: cost(edits) for name, edits in cases.items()}
assert max(costs.values()) < 5 * alone + 0.5, (alone, costs)
