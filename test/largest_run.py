#!/usr/bin/env python3
"""Takes the longest sequence, on the whole rack, through the built server to its email.

The server is killed in the middle of a wait.
"""
from built_server import MOST_STEPS, RACK, Server, join, log, long_role, refusal_of, step, steps_reported, steps_sent

with Server() as server:
    ann = join()

    # Every sweep has its own role and a wait that's far away, but for the last two.
    sweeps = MOST_STEPS // 2 + 1
    commands = ["SWEEP 604800"] * sweeps + ["*OPC?"] * (MOST_STEPS - sweeps)
    refusal = refusal_of(ann.upload, [step(it, f"{i % sweeps:032}") for i, it in enumerate(commands)])
    assert (refusal.status, refusal.said["error"]) == (400, "no_wait"), refusal
    assert f"step 5000, on the role {4999:032}:" in refusal.said["message"], refusal

    steps = [step(command, long_role(0)) for command in ["SWEEP 3", "*WAI", "FETCH?"]]
    steps += [step("*OPC?", long_role(i), timeout_seconds=604800) for i in range(3, MOST_STEPS)]
    sequence = ann.upload(steps, name="n" * 100)
    assert len(ann.call("GET", f"/sequences/{sequence}")["steps"]) == MOST_STEPS

    run = ann.start_run(sequence, RACK)
    assert ann.abort(ann.start_run(sequence, RACK)) == "aborted"
    server.crash_during_wait(run)

    ann.wait_for_every_email()
    shown = ann.ended(run)
    assert shown["status"] == "passed", shown["status"]
    assert [each["result"] for each in shown["steps"]] == ["passed"] * MOST_STEPS
    assert steps_reported(ann.report(run)) == steps_sent(run) == list(range(1, MOST_STEPS + 1))
    assert log().count("Run passed: ") == 1

    ann.call("DELETE", f"/runs/{run}")
    server.shut_down(seconds=30)
