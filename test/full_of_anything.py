#!/usr/bin/env python3
"""Whatever fills the built server's memory, every accepted run can end, be emailed, aborted and deleted.

Several engineers at once add one kind of thing until they're refused, while Ann's run holds the whole
rack. So nearly every step is still to get its result when the memory is at its fullest.
"""
import itertools
import multiprocessing
import os
import tempfile
from concurrent.futures import ThreadPoolExecutor

from built_server import RACK, Server, join
from full_lab import holding_the_rack, reported_runs, try_run, try_upload, widest


def runs_of(step_count):
    def fill(engineer):
        sequence = try_upload(engineer, widest(step_count))
        while sequence and try_run(engineer, sequence, RACK):
            pass

    return fill


def sequences(engineer):
    while try_upload(engineer, widest(2_000)):
        pass


def idempotency_keys(engineer):
    """A key and its reply outlast the sequence. A long sequence first leaves less for them to fill."""
    try_upload(engineer, widest(10_000))
    for i in itertools.count():
        sequence = try_upload(engineer, widest(1), {"Idempotency-Key": f"upload-{i}"})
        if not sequence:
            return
        engineer.call("DELETE", f"/sequences/{sequence}", headers={"Idempotency-Key": f"delete-{i}"})


FILLS = [runs_of(5_000), runs_of(30), sequences, idempotency_keys]


def try_fill(index):
    fill, port = FILLS[index], int(os.environ["PORT"]) + index
    os.environ.update(PORT=str(port), URL=f"http://127.0.0.1:{port}")
    os.chdir(tempfile.mkdtemp(dir="."))
    with Server(STET_MEMORY="64M"):
        ann, *others = engineers = [join(f"engineer-{i}@example.com") for i in range(5)]
        holding, waiting = [
            try_run(ann, try_upload(ann, steps), RACK)
            for steps in [holding_the_rack(), widest(10_000)]
        ]

        with ThreadPoolExecutor() as pool:
            list(pool.map(fill, others))

        assert ann.abort(holding) == "aborted"
        assert reported_runs(ann) == {holding: "aborted", waiting: "failed"}
        for engineer in others:
            assert set(reported_runs(engineer).values()) <= {"failed"}

        for engineer, kind in itertools.product(engineers, ["runs", "sequences"]):
            for each in engineer.listed(kind):
                engineer.call("DELETE", f"/{kind}/{each['id']}")
        assert try_upload(ann, widest(100))


# Each kind has its own process, folder and server.
trials = [multiprocessing.get_context("fork").Process(target=try_fill, args=[i]) for i in range(len(FILLS))]
for trial in trials:
    trial.start()
for trial in trials:
    trial.join()
assert not any(trial.exitcode for trial in trials)
