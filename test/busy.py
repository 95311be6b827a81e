#!/usr/bin/env python3
"""Readers that never pause mustn't keep a write waiting, nor writers a read."""
import contextlib
import functools
import json
import threading
import time

import program

COUNT = 40_000

# A command should take about a second at most. The rest is for a machine that's busy with more.
LIMIT = 10

run = functools.partial(program.run, "lesson")
timed = functools.partial(program.timed, "lesson", timeout=LIMIT)


def keystroke(name, prev):
    return {"type": "insert", "id": f"{name}:{prev + 1}", "prev": prev, "text": "x"}


@contextlib.contextmanager
def eight_loops(step):
    """Each calls `step` with its own number and how many calls it has made."""
    stop, failures = threading.Event(), []

    def loop(number):
        calls = 0
        try:
            while not stop.is_set():
                step(number, calls)
                calls += 1
        except Exception as failure:
            failures.append(failure)

    threads = [threading.Thread(target=loop, args=[number]) for number in range(8)]
    for thread in threads:
        thread.start()
    try:
        time.sleep(0.5)
        yield
    finally:
        stop.set()
        for thread in threads:
            thread.join()
    assert not failures, failures


program.create("lesson", "ann", "bob", *(f"student{number}" for number in range(8)))
run("apply", edits=[keystroke("ann", prev) for prev in range(COUNT)])

for name, flags in [("cy", []), ("dee", ["--ack"])]:
    print("while eight loops run missing", *flags)
    with eight_loops(lambda *_: run("missing", "bob", f"--have=ann:{COUNT}", *flags)):
        timed("enroll", name)
        assert json.loads(timed("apply", edits=[keystroke(name, 0)]))["applied"] == 1
        timed("missing", name, f"--have=ann:{COUNT}", "--ack")
        for command in [["compact"], ["retire", name], ["init"]]:
            timed(*command)


def watch(number, _):
    run("missing", f"student{number}", f"--have=ann:{typed}", "--ack")


print("while eight loops acknowledge each keystroke")
typed = COUNT
with eight_loops(watch):
    while typed < COUNT + 10:
        timed("apply", edits=[keystroke("ann", typed)])
        typed += 1


def type_or_compact(number, calls):
    run("apply", edits=[keystroke(f"student{number}", calls)])
    if number == 0:
        run("compact")


print("while eight loops write")
with eight_loops(type_or_compact):
    sizes = [len(timed("text")) for _ in range(10)]
assert sizes == sorted(sizes) and sizes[0] > COUNT, sizes
