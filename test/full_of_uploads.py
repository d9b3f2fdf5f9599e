#!/usr/bin/env python3
"""Bo uploads sequences to the built server until he's refused, while Ann's long runs go on."""
from built_server import Server, join
from full_lab import long, reported_runs, try_run, try_upload

with Server(STET_MEMORY="200M") as server:
    ann, bo = join("ann@example.com"), join("bo@example.com")
    sequence = try_upload(ann, long(15))
    runs = [try_run(ann, sequence, {"a": address}) for address in range(1, 12)]
    twelfth = try_run(ann, try_upload(ann, long(9000)), {"a": 12})

    uploaded = 0
    while try_upload(bo, long(1)):
        uploaded += 1
    assert len(bo.listed("sequences")) == uploaded > 0

    assert ann.abort(twelfth) == "aborted"
    assert reported_runs(ann) == dict.fromkeys(runs, "passed") | {twelfth: "aborted"}

    # The lab is as full after a restart, until one sequence makes room for one more.
    server.crash_and_restart(STET_MEMORY="200M")
    assert not try_upload(bo, long(1))
    ann.call("DELETE", f"/sequences/{sequence}")
    assert try_upload(bo, long(1)) and not try_upload(bo, long(1))
