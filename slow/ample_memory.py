#!/usr/bin/env python3
"""With 1 GiB of memory, the built server takes all of five engineers' 125 long runs.

It takes minutes. Run it in an empty folder, with PROGRAM, PORT and URL set as for those in test/.
"""
import sys
from pathlib import Path

sys.path.append(str(Path(__file__).resolve().parent.parent / "test"))
from built_server import start
from full_lab import queue_for_five, reported_runs

server = start(STET_MEMORY="1G")
try:
    for engineer, runs in queue_for_five(seconds=20).items():
        assert len(runs) == 25 and reported_runs(engineer) == dict.fromkeys(runs, "passed")
finally:
    server.kill()
