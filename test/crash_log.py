#!/usr/bin/env python3
"""Kills the built server while every instrument is busy, and counts what each run lacks in the log."""
import collections
import re
import time

from built_server import INSTRUMENTS, Server, join, log, step, wait_for

STEPS = 5_000


def statuses(engineer):
    return {each["status"] for each in engineer.listed("runs")}


with Server() as server:
    ann = join()
    sequence = ann.upload([step("*IDN?")] * STEPS)
    runs = [ann.start_run(sequence, {"a": i + 1}) for i in range(INSTRUMENTS)]

    time.sleep(0.5)
    assert "running" in statuses(ann)
    server.crash_and_restart()
    wait_for(lambda: statuses(ann) == {"passed"})

    # A shutdown loses nothing, and waits for the last turns to be logged.
    server.shut_down(seconds=60)

    lines = re.findall(r'(command|reply) text=".*" run="([^"]+)" step=(\d+)', log())
    assert len(set(lines)) == len(lines)
    counts = collections.Counter(run for _, run, _ in lines)
    missing = [2 * STEPS - counts[run] for run in runs]
    assert all(0 <= count <= 2 for count in missing), missing
