#!/usr/bin/env python3
"""Five engineers queue 125 long runs. With 128M the first one's are accepted, and with 1G all are.

It takes minutes. Run it in an empty folder, with PROGRAM, PORT and URL set as for those in test/.
"""
import os
import sys
import tempfile
from pathlib import Path

sys.path.append(str(Path(__file__).resolve().parent.parent / "test"))
from built_server import Server
from full_lab import serve_five

for memory, accepted in [("128M", [25, 0, 0, 0, 0]), ("1G", [25] * 5)]:
    os.chdir(tempfile.mkdtemp(dir="."))
    with Server(STET_MEMORY=memory):
        assert serve_five(seconds=20) == accepted
