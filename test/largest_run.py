#!/usr/bin/env python3
"""Takes the longest sequence, on the whole rack, through the built server to its email.

The server is killed in the middle of a wait.
"""
import json
import re
import urllib.error

from built_server import call, join, log, start, wait_for

STEPS, INSTRUMENTS = 10_000, 30


def role(index):
    return f"instrument-with-a-long-name-{index % INSTRUMENTS:04}"


server = start()
try:
    join()

    # Every sweep has its own role and a wait that's far away, but for the last two.
    commands = ["SWEEP 604800"] * (STEPS // 2 + 1) + ["*OPC?"] * (STEPS // 2 - 1)
    slip = [{"role": f"{i % (STEPS // 2 + 1):032}", "command": it} for i, it in enumerate(commands)]
    try:
        call("POST", "/sequences", {"name": "slip", "steps": slip})
        raise AssertionError("the upload was accepted")
    except urllib.error.HTTPError as refusal:
        said = json.load(refusal)
        assert (refusal.code, said["error"]) == (400, "no_wait"), said
        assert f"step 5000, on the role {4999:032}:" in said["message"], said

    steps = [{"role": role(0), "command": command} for command in ["SWEEP 3", "*WAI", "FETCH?"]]
    steps += [
        {"role": role(i), "command": "*OPC?", "timeout_seconds": 604800} for i in range(3, STEPS)
    ]
    sequence = call("POST", "/sequences", {"name": "n" * 100, "steps": steps})["id"]
    assert len(call("GET", f"/sequences/{sequence}")["steps"]) == STEPS

    order = {"sequence_id": sequence, "instruments": {role(i): i + 1 for i in range(INSTRUMENTS)}}
    run = call("POST", "/runs", order)["id"]
    aborted = call("POST", "/runs", order)["id"]
    assert call("POST", f"/runs/{aborted}/abort")["status"] == "aborted"

    wait_for(lambda: "*WAI" in log())
    server.kill()
    server.wait()
    server = start()

    def all_reported():
        return all(each.get("report", {}).get("status") == "sent" for each in call("GET", "/runs")["runs"])

    wait_for(all_reported)
    shown = call("GET", f"/runs/{run}")
    assert shown["status"] == "passed", shown["status"]
    assert [step["result"] for step in shown["steps"]] == ["passed"] * STEPS

    every_step = [str(number) for number in range(1, STEPS + 1)]
    assert re.findall(r"^Step (\d+) ", call("GET", f"/runs/{run}/report"), re.M) == every_step
    assert re.findall(rf'command text=".*" run="{run}" step=(\d+)', log()) == every_step
    assert log().count("Run passed: ") == 1

    call("DELETE", f"/runs/{run}")
    server.terminate()
    assert server.wait(30) == 0
finally:
    server.kill()
