#!/usr/bin/env python3
"""Starts the built server on data that was saved before there were limits and critical steps.

That build wrote before_limits/data, and gave the replies in before_limits/replies.json. It was
killed with one run ended, one in the middle of a wait, and one queued.
"""
import json
import shutil
from pathlib import Path

from built_server import call, log, log_in, start, wait_for

OLD = Path(__file__).parent / "before_limits"


def ended(run):
    return wait_for(lambda: "ended_at" in (shown := call("GET", f"/runs/{run}")) and shown)


shutil.copytree(OLD / "data", "data")
server = start(TIME_ZONE="Etc/GMT+8")  # as that build had
try:
    log_in()
    for path, before in json.loads((OLD / "replies.json").read_text()).items():
        if path.endswith("/report"):
            expected = before.replace("\nInstruments", "\nLook at steps: 4, 5\nInstruments")
            assert call("GET", path) == expected
        else:
            assert call("GET", path) == json.loads(before), path

    queued, waiting, _ = [ended(each["id"]) for each in call("GET", "/runs")["runs"]]
    assert queued["status"] == waiting["status"] == "passed"
    assert waiting["steps"][2]["reply"] == "9.000"

    # A critical step that's saved beside the old rows still stops its run after a crash.
    steps = [{"role": "src", "command": it} for it in ["SETTLE 9,2", "*WAI", "MEAS?", "*IDN?"]]
    steps[2] |= {"max_volts": 5, "critical": True}
    sequence = call("POST", "/sequences", {"name": "check", "steps": steps})["id"]
    run = call("POST", "/runs", {"sequence_id": sequence, "instruments": {"src": 1}})["id"]
    wait_for(lambda: f'command text="*WAI" run="{run}"' in log())
    server.kill()
    server.wait()
    server = start()

    reading, unsent = ended(run)["steps"][2:]
    assert (reading["result"], reading["reply"]) == ("failed", "9.000")
    assert unsent["aborted_by"] == "critical_step" and f'run="{run}" step=4' not in log()
finally:
    server.kill()
