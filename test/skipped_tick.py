#!/usr/bin/env python3
"""Asks what's missing when 100,000 edits have to come after one with a higher ID."""
import json

from program import create, timed

# Bob's first edit deletes a range that ends on a tick which Ann skipped, so all of his wait for hers.
far = {"type": "ack", "id": "ann:1000000", "prev": 0}
waiting = [
    {"type": "delete", "id": f"bob:{tick}", "prev": tick - 2, "chars": ["ann:1"]}
    for tick in range(2, 200_001, 2)
]
create("skipped", "ann", "bob", "cy")
timed("skipped", "apply", edits=waiting + [far])
lacking = timed("skipped", "missing", "cy").splitlines()
assert [json.loads(line) for line in lacking] == [far] + waiting
