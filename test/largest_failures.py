#!/usr/bin/env python3
"""Takes the longest sequences with limits and critical steps through the built server."""
import time

from built_server import LONG_ROLES, MOST_STEPS, RACK, WIDEST_FIELDS, Server, join, long_role, step, steps_reported

FIRST = LONG_ROLES[0]


def upload_and_read_back(engineer, steps):
    sequence = engineer.upload(steps)
    shown = engineer.call("GET", f"/sequences/{sequence}")["steps"]
    assert shown == [{"timeout_seconds": 3600} | each for each in steps]
    return sequence


def whole_report(engineer, run):
    report = engineer.report(run)
    assert steps_reported(report) == list(range(1, MOST_STEPS + 1))
    return report


with Server() as server:
    ann = join()

    # Every reading is out of limits.
    steps = [step("SWEEP 0.01", FIRST), step("*WAI", FIRST)] + [step("FETCH?", FIRST, min_volts=1)] * (MOST_STEPS - 2)
    run = ann.start_run(upload_and_read_back(ann, steps), {FIRST: 1})
    first_20 = ", ".join(str(number) for number in range(3, 23))
    assert f"\nLook at steps: {first_20} and 9978 more\n" in whole_report(ann, run)

    # The first step is critical and fails. Every field is as long as it can be.
    steps = [step("FETCH?", long_role(i), critical=True, **WIDEST_FIELDS) for i in range(MOST_STEPS)]
    run = ann.start_run(upload_and_read_back(ann, steps), RACK)
    assert whole_report(ann, run).count("| ABORTED after critical step 1 | not sent") == MOST_STEPS - 1
    assert [each["critical"] for each in ann.ended(run)["steps"]] == [True] * MOST_STEPS

    # A timeout drops the instrument of all but the last step, while an older run has the only worker.
    ann.start_run(upload_and_read_back(ann, [step("SWEEP 3000", FIRST), step("*WAI", FIRST)]), {FIRST: 30})
    roles = LONG_ROLES[:29]
    steps = [step("*RST", role) for role in roles] + [step("SWEEP 600", FIRST), step("*WAI", FIRST, timeout_seconds=5)]
    steps += [step("*RST", FIRST)] * (MOST_STEPS - len(steps) - 2)
    steps += [step("*RST", FIRST, critical=True), step("*RST", roles[1])]
    run = ann.start_run(upload_and_read_back(ann, steps), {role: RACK[role] for role in roles})
    server.crash_during_wait(run, WORKERS="1")
    time.sleep(5)
    assert ann.abort(run) == "timed_out"
    assert whole_report(ann, run).count("| ABORTED after critical step 9999 | not sent") == 1
