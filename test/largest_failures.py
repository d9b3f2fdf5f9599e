#!/usr/bin/env python3
"""Takes the longest sequences with limits and critical steps through the built server."""
import re
import time

from built_server import call, join, log, start, wait_for

STEPS = 10_000


def role(index):
    return f"instrument-with-a-long-name-{index:04}"


def step(command, on=0, **fields):
    return {"role": role(on), "command": command} | fields


def start_run(steps, first_address=1):
    sequence = call("POST", "/sequences", {"name": "check", "steps": steps})["id"]
    shown = call("GET", f"/sequences/{sequence}")["steps"]
    assert shown == [{"timeout_seconds": 3600} | each for each in steps]

    roles = sorted({each["role"] for each in steps})
    instruments = {name: first_address + i for i, name in enumerate(roles)}
    return call("POST", "/runs", {"sequence_id": sequence, "instruments": instruments})["id"]


def report_of(run):
    def is_sent():
        (found,) = [each for each in call("GET", "/runs")["runs"] if each["id"] == run]
        return found.get("report", {}).get("status") == "sent"

    wait_for(is_sent)
    report = call("GET", f"/runs/{run}/report")
    assert re.findall(r"^Step (\d+) ", report, re.M) == [str(i + 1) for i in range(STEPS)]
    return report


server = start()
try:
    join()

    # Every reading is out of limits.
    run = start_run([step("SWEEP 0.01"), step("*WAI")] + [step("FETCH?", min_volts=1)] * (STEPS - 2))
    first_20 = ", ".join(str(number) for number in range(3, 23))
    assert f"\nLook at steps: {first_20} and 9978 more\n" in report_of(run)

    # The first step is critical and fails. Every field is as long as it can be.
    widest = {"timeout_seconds": 604799.999, "min_volts": -999.999, "max_volts": -999.999, "critical": True}
    run = start_run([step("FETCH?", on=i % 30, **widest) for i in range(STEPS)])
    assert report_of(run).count("| ABORTED after critical step 1 | not sent") == STEPS - 1
    assert [each["critical"] for each in call("GET", f"/runs/{run}")["steps"]] == [True] * STEPS

    # A timeout drops the instrument of all but the last step, while an older run has the only worker.
    start_run([step("SWEEP 3000"), step("*WAI")], first_address=30)
    steps = [step("*RST", on=i) for i in range(29)] + [step("SWEEP 600"), step("*WAI", timeout_seconds=5)]
    steps += [step("*RST")] * (STEPS - len(steps) - 2) + [step("*RST", critical=True), step("*RST", on=1)]
    run = start_run(steps)
    wait_for(lambda: f'command text="*WAI" run="{run}"' in log())
    server.kill()
    server.wait()
    server = start(WORKERS="1")
    time.sleep(5)
    assert call("POST", f"/runs/{run}/abort")["status"] == "timed_out"
    assert report_of(run).count("| ABORTED after critical step 9999 | not sent") == 1
finally:
    server.kill()
