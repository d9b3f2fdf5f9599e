#!/usr/bin/env python3
"""Ann aborts and deletes long runs in a full lab, while Bo sends it many large uploads at once."""
import json
import threading
from concurrent.futures import ThreadPoolExecutor

from built_server import call, join, start
from full_lab import RACK, add, holding_the_rack, long, reported_runs

UPLOADERS = 64

server = start(STET_MEMORY="64M")
try:
    ann, bo = join("ann@example.com"), join("bo@example.com")
    sequence = add(ann, "/sequences", holding_the_rack())
    runs = [add(ann, "/runs", {"sequence_id": sequence, "instruments": RACK}) for _ in range(5)]
    while add(bo, "/sequences", long(1)):
        pass

    upload = json.dumps(holding_the_rack()).encode()  # Encoded once, so that the uploads overlap.
    is_over = threading.Event()

    def flood():
        # `add` fails unless an upload is accepted or gets 507.
        while not is_over.is_set():
            add(bo, "/sequences", upload)

    with ThreadPoolExecutor(UPLOADERS + len(runs)) as pool:
        floods = [pool.submit(flood) for _ in range(UPLOADERS)]
        try:
            is_over.wait(2)
            list(pool.map(lambda run: call("POST", f"/runs/{run}/abort", by=ann), runs))
            assert reported_runs(ann) == dict.fromkeys(runs, "aborted")
            list(pool.map(lambda run: call("DELETE", f"/runs/{run}", by=ann), runs))
        finally:
            is_over.set()

    for each in floods:
        each.result()
finally:
    server.kill()
