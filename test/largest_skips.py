#!/usr/bin/env python3
"""Takes the longest sequences through the built server, with nearly every step skipped."""
import json
import re
import time
import urllib.error

from built_server import call, join, log, start, wait_for

STEPS = 10_000


def upload(commands):
    steps = [{"role": "src"} | (it if isinstance(it, dict) else {"command": it}) for it in commands]
    return call("POST", "/sequences", {"name": "long", "steps": steps})["id"]


def start_run(sequence, skip, address=1):
    order = {"sequence_id": sequence, "instruments": {"src": address}, "skip": list(skip)}
    return call("POST", "/runs", order)["id"]


def refusal_of(sequence, skip):
    try:
        start_run(sequence, skip)
    except urllib.error.HTTPError as refusal:
        return refusal.code, json.load(refusal)
    raise AssertionError("the run was queued")


def totals_of(run):
    def has_ended():
        return any(each["id"] == run and "ended_at" in each for each in call("GET", "/runs")["runs"])

    wait_for(has_ended)
    return call("GET", f"/runs/{run}/report").splitlines()[3]


server = start()
try:
    join()

    queries = upload(["*IDN?"] * STEPS)
    run = start_run(queries, range(STEPS - 1, 0, -1))
    assert totals_of(run) == "Totals: 1 passed, 0 failed, 0 timed out, 0 aborted, 9999 skipped"
    shown = call("GET", f"/runs/{run}")
    assert shown["status"] == "passed" and shown["skip"] == list(range(1, STEPS))
    assert re.findall(rf'command text=".*" run="{run}" step=(\d+)', log()) == [str(STEPS)]

    # Each of these is refused only for its last numbers.
    sweep = upload(["SWEEP 3000"] + ["*WAI"] * (STEPS - 2) + ["*RST"])
    all_critical = upload([{"command": "*IDN?", "critical": True}] * STEPS)
    fetches = upload(["SWEEP 1", "*WAI"] + ["FETCH?"] * (STEPS - 2))
    for sequence, skip, error, reason in [
        (queries, [1] * 70_000 + [STEPS + 1], "bad_request", "which are 1 to 10000"),
        (queries, range(1, STEPS + 1), "bad_request", "at least one step"),
        (all_critical, range(1, STEPS), "bad_request", "step 1 is critical"),
        (fetches, range(1, STEPS), "bad_request", "step 10000 fetches the data of the sweep at step 1:"),
        (sweep, range(2, STEPS), "bad_request", "step 10000 could reach"),
        (sweep, range(2, STEPS + 1), "no_wait", "nothing waits for step 1,"),
    ]:
        status, said = refusal_of(sequence, skip)
        assert (status, said["error"]) == (400, error) and reason in said["message"], said
    assert len(call("GET", "/runs")["runs"]) == 1

    # A late abort finds only steps to skip, while an older run has the only worker.
    start_run(sweep, [], address=30)
    run = start_run(upload(["SWEEP 5", "*WAI"] + ["*IDN?"] * (STEPS - 2)), range(3, STEPS + 1))
    wait_for(lambda: f'command text="*WAI" run="{run}"' in log())
    server.kill()
    server.wait()
    server = start(WORKERS="1")
    time.sleep(5)
    assert call("POST", f"/runs/{run}/abort")["status"] == "passed"
    assert totals_of(run) == "Totals: 2 passed, 0 failed, 0 timed out, 0 aborted, 9998 skipped"

    # Skipped steps count toward the quota, which has room for 25 such runs.
    for _ in range(25 - 3):
        start_run(queries, range(1, STEPS))
    status, said = refusal_of(queries, range(1, STEPS))
    assert status == 409 and "250,000 steps" in said["message"], said
finally:
    server.kill()
