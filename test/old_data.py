#!/usr/bin/env python3
"""Starts the built server on data that older builds saved.

Each build wrote its folder's data/, and gave the replies in its replies.json.
"""
import contextlib
import json
import os
import shutil
import tempfile
from pathlib import Path

from built_server import Server, log, log_in, step

HERE = Path(__file__).resolve().parent


@contextlib.contextmanager
def old_data(folder, zone, as_reported_today=lambda report: report):
    """Checks that the data reads as it did in the zone that its build had. Gives the server and Ann."""
    os.chdir(tempfile.mkdtemp(dir="."))
    shutil.copytree(HERE / folder / "data", "data")
    with Server(TIME_ZONE=zone) as server:
        ann = log_in()
        for path, before in json.loads((HERE / folder / "replies.json").read_text()).items():
            expected = as_reported_today(before) if path.endswith("/report") else json.loads(before)
            assert ann.call("GET", path) == expected, path
        yield server, ann


def run_through_a_crash(server, engineer, steps, skip=None):
    run = engineer.start_run(engineer.upload(steps), {"a": 1}, skip)
    server.crash_during_wait(run)
    return engineer.ended(run)


def is_logged(run, step_number):
    return f'run="{run["id"]}" step={step_number}' in log()


def with_steps_to_look_at(report):
    return report.replace("\nInstruments", "\nLook at steps: 4, 5\nInstruments")


# This build had no limits or critical steps. It was killed with one run ended, one in the middle of
# a wait, and one queued.
with old_data("before_limits", "Etc/GMT+8", with_steps_to_look_at) as (server, ann):
    queued, waiting, _ = [ann.ended(each["id"]) for each in ann.listed("runs")]
    assert queued["status"] == waiting["status"] == "passed"
    assert waiting["steps"][2]["reply"] == "9.000"

    # A critical step that's saved beside the old rows still stops its run after a crash.
    steps = [step("SETTLE 9,2"), step("*WAI"), step("MEAS?", max_volts=5, critical=True), step("*IDN?")]
    run = run_through_a_crash(server, ann, steps)
    reading, unsent = run["steps"][2:]
    assert (reading["result"], reading["reply"]) == ("failed", "9.000")
    assert unsent["aborted_by"] == "critical_step" and not is_logged(run, 4)

# This build couldn't skip steps. It was killed with one run ended, and one in the middle of a wait.
with old_data("before_skips", "Etc/GMT+10") as (server, ann):
    waiting = ann.ended(ann.listed("runs")[0]["id"])
    assert waiting["status"] == "passed" and waiting["steps"][2]["reply"] == "9.000"
    assert "skip" not in waiting

    # A skip that's saved beside the old rows still holds after a crash.
    steps = [step(it) for it in ["SETTLE 2,2", "*WAI", "SETTLE 9,0.1", "*WAI", "MEAS?"]]
    run = run_through_a_crash(server, ann, steps, skip=[3])
    assert run["status"] == "passed" and run["skip"] == [3]
    assert run["steps"][2]["result"] == "skipped" and not is_logged(run, 3)
    assert run["steps"][4]["reply"] == "2.000"
