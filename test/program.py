"""Runs the built program for the scripts in this folder."""
import json
import os
import subprocess
import time


def run(store, *arguments, edits=(), timeout=None, is_timed=False):
    """Returns what the command printed, and raises if it fails."""
    lines = "".join(json.dumps(edit) + "\n" for edit in edits).encode()
    command = [os.environ["PROGRAM"], store, *arguments]
    start = time.monotonic()
    done = subprocess.run(command, input=lines, stdout=subprocess.PIPE, check=True, timeout=timeout)
    if is_timed:
        seconds, size = time.monotonic() - start, os.path.getsize(f"{store}/journal")
        print(f"{store} {arguments[0]}: {seconds:.2f} s, journal of {size} bytes")
    return done.stdout.decode()


def timed(store, *arguments, **options):
    """Also prints how long the command took."""
    return run(store, *arguments, **options, is_timed=True)


def create(store, *browsers):
    run(store, "init")
    run(store, "enroll", *browsers)
