#!/usr/bin/env python3
"""Starts the built server on data that was saved before steps could be skipped.

That build wrote before_skips/data, and gave the replies in before_skips/replies.json. It was killed
with one run ended, and one in the middle of a wait.
"""
import json
import shutil
from pathlib import Path

from built_server import call, log, log_in, start, wait_for

OLD = Path(__file__).parent / "before_skips"


def ended(run):
    return wait_for(lambda: "ended_at" in (shown := call("GET", f"/runs/{run}")) and shown)


shutil.copytree(OLD / "data", "data")
server = start(TIME_ZONE="Etc/GMT+10")  # as that build had
try:
    log_in()
    for path, before in json.loads((OLD / "replies.json").read_text()).items():
        assert call("GET", path) == (before if path.endswith("/report") else json.loads(before)), path

    waiting = ended(call("GET", "/runs")["runs"][0]["id"])
    assert waiting["status"] == "passed" and waiting["steps"][2]["reply"] == "9.000"
    assert "skip" not in waiting

    # A skip that's saved beside the old rows still holds after a crash.
    commands = ["SETTLE 2,2", "*WAI", "SETTLE 9,0.1", "*WAI", "MEAS?"]
    steps = [{"role": "src", "command": it} for it in commands]
    sequence = call("POST", "/sequences", {"name": "check", "steps": steps})["id"]
    run = call("POST", "/runs", {"sequence_id": sequence, "instruments": {"src": 1}, "skip": [3]})["id"]
    wait_for(lambda: f'command text="*WAI" run="{run}"' in log())
    server.kill()
    server.wait()
    server = start()

    shown = ended(run)
    assert shown["status"] == "passed" and shown["skip"] == [3]
    assert shown["steps"][2]["result"] == "skipped" and f'run="{run}" step=3' not in log()
    assert shown["steps"][4]["reply"] == "2.000"
finally:
    server.kill()
