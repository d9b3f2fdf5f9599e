#!/usr/bin/env python3
"""Starts the built server with each of several bad settings. It must say which, and save nothing."""
import os
import subprocess

from built_server import MAIL_SETTINGS

for name, value in [
    ("WORKERS", "0"),
    ("WORKERS", "31"),
    ("MORNING_HOUR", "12"),
    ("TIME_ZONE", "Mars/Base"),
    ("MAIL_FROM", None),
]:
    settings = {key: it for key, it in (os.environ | MAIL_SETTINGS | {name: value}).items() if it is not None}
    server = subprocess.run([os.environ["PROGRAM"]], env=settings, capture_output=True, text=True, timeout=30)
    assert server.returncode == 2 and name in server.stderr, (name, server)
    assert not os.path.exists("data"), name
