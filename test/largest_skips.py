#!/usr/bin/env python3
"""Takes the longest sequences through the built server, with nearly every step skipped."""
import time

from built_server import MOST_STEPS, Server, join, refusal_of, step, steps_sent

ALL_BUT_THE_LAST = range(1, MOST_STEPS)


def totals_of(engineer, run):
    return engineer.report(run).splitlines()[3]


with Server() as server:
    ann = join()

    queries = ann.upload([step("*IDN?")] * MOST_STEPS)
    run = ann.start_run(queries, {"a": 1}, reversed(ALL_BUT_THE_LAST))
    assert totals_of(ann, run) == "Totals: 1 passed, 0 failed, 0 timed out, 0 aborted, 9999 skipped"
    shown = ann.ended(run)
    assert shown["status"] == "passed" and shown["skip"] == list(ALL_BUT_THE_LAST)
    assert steps_sent(run) == [MOST_STEPS]

    # Each of these is refused only for its last numbers.
    sweep = ann.upload([step("SWEEP 3000")] + [step("*WAI")] * (MOST_STEPS - 2) + [step("*RST")])
    all_critical = ann.upload([step("*IDN?", critical=True)] * MOST_STEPS)
    fetches = ann.upload([step("SWEEP 1"), step("*WAI")] + [step("FETCH?")] * (MOST_STEPS - 2))
    for sequence, skip, error, reason in [
        (queries, [1] * 70_000 + [MOST_STEPS + 1], "bad_request", "which are 1 to 10000"),
        (queries, range(1, MOST_STEPS + 1), "bad_request", "at least one step"),
        (all_critical, ALL_BUT_THE_LAST, "bad_request", "step 1 is critical"),
        (fetches, ALL_BUT_THE_LAST, "bad_request", "step 10000 fetches the data of the sweep at step 1:"),
        (sweep, range(2, MOST_STEPS), "bad_request", "step 10000 could reach"),
        (sweep, range(2, MOST_STEPS + 1), "no_wait", "nothing waits for step 1,"),
    ]:
        refusal = refusal_of(ann.start_run, sequence, {"a": 1}, skip)
        assert (refusal.status, refusal.said["error"]) == (400, error) and reason in refusal.said["message"], refusal
    assert len(ann.listed("runs")) == 1

    # A late abort finds only steps to skip, while an older run has the only worker.
    ann.start_run(sweep, {"a": 30}, skip=[])
    sequence = ann.upload([step("SWEEP 5"), step("*WAI")] + [step("*IDN?")] * (MOST_STEPS - 2))
    run = ann.start_run(sequence, {"a": 1}, range(3, MOST_STEPS + 1))
    server.crash_during_wait(run, WORKERS="1")
    time.sleep(5)
    assert ann.abort(run) == "passed"
    assert totals_of(ann, run) == "Totals: 2 passed, 0 failed, 0 timed out, 0 aborted, 9998 skipped"

    # Skipped steps count toward the quota, which has room for 25 such runs.
    for _ in range(25 - 3):
        ann.start_run(queries, {"a": 1}, ALL_BUT_THE_LAST)
    refusal = refusal_of(ann.start_run, queries, {"a": 1}, ALL_BUT_THE_LAST)
    assert refusal.status == 409 and "250,000 steps" in refusal.said["message"], refusal
