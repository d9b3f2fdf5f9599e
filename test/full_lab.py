"""Helpers for the scripts that fill the built server's memory."""
import re
import urllib.error

from built_server import call, join, log, wait_for

ROLES = [f"instrument-with-a-long-name-{i:04}" for i in range(30)]
RACK = {role: i + 1 for i, role in enumerate(ROLES)}


def widest(step_count, first_steps=()):
    """Every field is as long as it can be, and so is each step's result, which is an error."""
    fields = {"command": "FETCH?", "timeout_seconds": 604799.999, "min_volts": -999.999, "max_volts": -999.999}
    steps = list(first_steps) + [{"role": ROLES[i % 30]} | fields for i in range(len(first_steps), step_count)]
    return {"name": "\U0001f600" * 100, "steps": steps}


def holding_the_rack():
    return widest(10_000, [{"role": ROLES[0], "command": command} for command in ["SWEEP 3000", "*WAI"]])


def long(seconds):
    commands = [f"SWEEP {seconds}", "*WAI"] + ["*IDN?"] * 9_998
    return {"name": "long", "steps": [{"role": "a", "command": it} for it in commands]}


def add(engineer, path, body, headers={}):
    """Returns the id of the new sequence or run, or None if there's no room for it."""
    try:
        return call("POST", path, body, engineer, headers)["id"]
    except urllib.error.HTTPError as refusal:
        assert refusal.code == 507, (refusal.code, refusal.read())


def queue(engineer, sequence, address):
    return add(engineer, "/runs", {"sequence_id": sequence, "instruments": {"a": address}})


def listed(engineer, kind):
    page = {"next": ""}
    found = []
    while "next" in page:
        page = call("GET", f"/{kind}?limit=200&from={page['next']}", by=engineer)
        found += page[kind]
    return found


def reported_runs(engineer):
    """Waits for all of an engineer's reports, checks that each came once, and returns the verdicts."""
    wait_for(lambda: all(it.get("report", {}).get("status") == "sent" for it in listed(engineer, "runs")))
    verdicts = {it["id"]: it["status"] for it in listed(engineer, "runs")}
    mailed = [run for run in re.findall(r' mail: +"Run: (\w+)', log()) if run in verdicts]
    assert sorted(mailed) == sorted(verdicts)
    return verdicts


def serve_five(seconds):
    """Five engineers each try to queue 25 long runs, and all that are accepted must pass and be emailed.

    Those are then deleted, which must make room for another. Returns how many each had accepted.
    """
    accepted = {join(f"engineer-{i}@example.com"): [] for i in range(5)}
    for i, (engineer, runs) in enumerate(accepted.items()):
        if sequence := add(engineer, "/sequences", long(seconds)):
            runs += filter(None, [queue(engineer, sequence, (25 * i + j) % 30 + 1) for j in range(25)])
            call("DELETE", f"/sequences/{sequence}", by=engineer)
        assert listed(engineer, "sequences") == []

    for engineer, runs in accepted.items():
        assert reported_runs(engineer) == dict.fromkeys(runs, "passed")
    for engineer, runs in accepted.items():
        for run in runs:
            call("DELETE", f"/runs/{run}", by=engineer)

    assert queue(engineer, add(engineer, "/sequences", long(20)), 1)
    return [len(runs) for runs in accepted.values()]
