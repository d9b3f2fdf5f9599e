#!/usr/bin/env python3
"""Kills the built server while every instrument is busy, and counts what each run lacks in the log."""
import collections
import re
import time

from built_server import call, join, log, start, wait_for

STEPS, INSTRUMENTS = 5_000, 30


def statuses():
    return {each["status"] for each in call("GET", "/runs")["runs"]}


server = start()
try:
    join()
    steps = [{"role": "a", "command": "*IDN?"}] * STEPS
    sequence = call("POST", "/sequences", {"name": "busy", "steps": steps})["id"]
    orders = [{"sequence_id": sequence, "instruments": {"a": i + 1}} for i in range(INSTRUMENTS)]
    runs = [call("POST", "/runs", order)["id"] for order in orders]

    time.sleep(0.5)
    assert "running" in statuses()
    server.kill()
    server.wait()
    server = start()
    wait_for(lambda: statuses() == {"passed"})

    # A shutdown loses nothing, and waits for the last turns to be logged.
    server.terminate()
    assert server.wait(60) == 0

    lines = re.findall(r'(command|reply) text=".*" run="([^"]+)" step=(\d+)', log())
    assert len(set(lines)) == len(lines)
    counts = collections.Counter(run for _, run, _ in lines)
    missing = [2 * STEPS - counts[run] for run in runs]
    assert all(0 <= count <= 2 for count in missing), missing
finally:
    server.kill()
