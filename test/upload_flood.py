#!/usr/bin/env python3
"""Ann aborts and deletes long runs in a full lab, while Bo sends it many large uploads at once."""
import json
import threading
from concurrent.futures import ThreadPoolExecutor

from built_server import RACK, Server, join
from full_lab import holding_the_rack, long, reported_runs, try_run, try_upload

UPLOADERS = 64

with Server(STET_MEMORY="64M"):
    ann, bo = join("ann@example.com"), join("bo@example.com")
    sequence = try_upload(ann, holding_the_rack())
    runs = [try_run(ann, sequence, RACK) for _ in range(5)]
    while try_upload(bo, long(1)):
        pass

    upload = json.dumps(holding_the_rack()).encode()  # Encoded once, so that the uploads overlap.
    is_over = threading.Event()

    def flood():
        # `try_upload` fails unless an upload is accepted or gets 507.
        while not is_over.is_set():
            try_upload(bo, upload)

    with ThreadPoolExecutor(UPLOADERS + len(runs)) as pool:
        floods = [pool.submit(flood) for _ in range(UPLOADERS)]
        try:
            is_over.wait(2)
            list(pool.map(ann.abort, runs))
            assert reported_runs(ann) == dict.fromkeys(runs, "aborted")
            list(pool.map(lambda run: ann.call("DELETE", f"/runs/{run}"), runs))
        finally:
            is_over.set()

    for each in floods:
        each.result()
