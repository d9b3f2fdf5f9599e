"""Helpers for the scripts that fill the built server's memory."""
import re

from built_server import LONG_ROLES, MOST_STEPS, WIDEST_FIELDS, Refusal, join, log, long_role, step


def widest(step_count, first_steps=()):
    """Every field is as long as it can be, and so is each step's result, which is an error."""
    rest = [step("FETCH?", long_role(i), **WIDEST_FIELDS) for i in range(len(first_steps), step_count)]
    return {"name": "\U0001f600" * 100, "steps": list(first_steps) + rest}


def holding_the_rack():
    return widest(MOST_STEPS, [step(command, LONG_ROLES[0]) for command in ["SWEEP 3000", "*WAI"]])


def long(seconds):
    return {"name": "long", "steps": [step(f"SWEEP {seconds}"), step("*WAI")] + [step("*IDN?")] * (MOST_STEPS - 2)}


def unless_full(action):
    try:
        return action()
    except Refusal as refusal:
        assert refusal.status == 507, refusal


def try_upload(engineer, body, headers={}):
    """Returns the new sequence's id, or None if there's no room for it."""
    return unless_full(lambda: engineer.call("POST", "/sequences", body, headers)["id"])


def try_run(engineer, sequence, instruments):
    """Returns the new run's id, or None if there's no room for it."""
    return unless_full(lambda: engineer.start_run(sequence, instruments))


def reported_runs(engineer):
    """Waits for all of an engineer's reports, checks that each came once, and returns the verdicts."""
    engineer.wait_for_every_email()
    verdicts = {it["id"]: it["status"] for it in engineer.listed("runs")}
    mailed = [run for run in re.findall(r' mail: +"Run: (\w+)', log()) if run in verdicts]
    assert sorted(mailed) == sorted(verdicts)
    return verdicts


def serve_five(seconds):
    """Five engineers each try to queue 25 long runs, and all that are accepted must pass and be emailed.

    Those are then deleted, which must make room for another. Returns how many each had accepted.
    """
    accepted = {join(f"engineer-{i}@example.com"): [] for i in range(5)}
    for i, (engineer, runs) in enumerate(accepted.items()):
        if sequence := try_upload(engineer, long(seconds)):
            runs += filter(None, [try_run(engineer, sequence, {"a": (25 * i + j) % 30 + 1}) for j in range(25)])
            engineer.call("DELETE", f"/sequences/{sequence}")
        assert engineer.listed("sequences") == []

    for engineer, runs in accepted.items():
        assert reported_runs(engineer) == dict.fromkeys(runs, "passed")
    for engineer, runs in accepted.items():
        for run in runs:
            engineer.call("DELETE", f"/runs/{run}")

    assert try_run(engineer, try_upload(engineer, long(20)), {"a": 1})
    return [len(runs) for runs in accepted.values()]
