#!/usr/bin/env python3
"""Five engineers queue more long runs than the built server's memory has room for."""
from built_server import call, start
from full_lab import add, long, queue, queue_for_five, reported_runs

server = start(STET_MEMORY="128M")
try:
    accepted = queue_for_five(seconds=2)
    first = next(iter(accepted))
    assert len(accepted[first]) == 25

    for engineer, runs in accepted.items():
        assert reported_runs(engineer) == dict.fromkeys(runs, "passed")
    for engineer, runs in accepted.items():
        for run in runs:
            call("DELETE", f"/runs/{run}", by=engineer)

    assert queue(first, add(first, "/sequences", long(20)), 1)
finally:
    server.kill()
