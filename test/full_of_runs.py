#!/usr/bin/env python3
"""Five engineers queue more long runs than the built server's memory has room for.

slow/five_engineers.py does this with more memory.
"""
from built_server import Server
from full_lab import serve_five

with Server(STET_MEMORY="80M"):
    # The lab has room for 14 of the longest, and the sequence is one of them.
    assert serve_five(seconds=2) == [13, 0, 0, 0, 0]
