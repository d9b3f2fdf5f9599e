#!/usr/bin/env python3
"""Bo uploads sequences to the built server until he's refused, while Ann's long runs go on."""
from built_server import call, join, start
from full_lab import add, listed, long, queue, reported_runs

server = start(STET_MEMORY="200M")
try:
    ann, bo = join("ann@example.com"), join("bo@example.com")
    sequence = add(ann, "/sequences", long(15))
    runs = [queue(ann, sequence, address) for address in range(1, 12)]
    twelfth = queue(ann, add(ann, "/sequences", long(9000)), 12)

    uploaded = 0
    while add(bo, "/sequences", long(1)):
        uploaded += 1
    assert len(listed(bo, "sequences")) == uploaded > 0

    assert call("POST", f"/runs/{twelfth}/abort", by=ann)["status"] == "aborted"
    assert reported_runs(ann) == dict.fromkeys(runs, "passed") | {twelfth: "aborted"}

    # The lab is as full after a restart, until one sequence makes room for one more.
    server.kill()
    server.wait()
    server = start(STET_MEMORY="200M")
    assert not add(bo, "/sequences", long(1))
    call("DELETE", f"/sequences/{sequence}", by=ann)
    assert add(bo, "/sequences", long(1)) and not add(bo, "/sequences", long(1))
finally:
    server.kill()
