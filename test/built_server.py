"""Helpers for the scripts that drive the built server. It's found by PROGRAM, and listens at URL."""
import json
import os
import re
import subprocess
import time
import urllib.request

ANN = {"email": "ann@example.com", "password": "a long password"}
token = ""


def start(**more_settings):
    # Choose a zone in which it's about 06:00 now, so that the report goes out at once.
    hours_ahead = (6 - time.gmtime().tm_hour + 11) % 24 - 11
    settings = {
        "SMTP": "log",
        "MAIL_FROM": "rack@example.com",
        "TIME_ZONE": f"Etc/GMT{-hours_ahead:+d}",
        "MORNING_HOUR": "0",
    }
    with open("server.log", "a") as log_file:
        server = subprocess.Popen(
            [os.environ["PROGRAM"]],
            env=os.environ | settings | more_settings,
            stdout=subprocess.PIPE,
            stderr=log_file,
        )
    assert server.stdout.readline().startswith(b"ready"), log()
    return server


def log():
    with open("server.log") as log_file:
        return log_file.read()


def call(method, path, body=None, by=None, headers={}):
    """`by` is an engineer's token. Without it, the caller is whoever last joined or logged in."""
    data = body if body is None or isinstance(body, bytes) else json.dumps(body, indent=4).encode()
    request = urllib.request.Request(os.environ["URL"] + path, data, headers, method=method)
    request.add_header("Content-Type", "application/json")
    if by or token:
        request.add_header("Authorization", f"Bearer {by or token}")
    with urllib.request.urlopen(request, timeout=60) as reply:
        text = reply.read().decode()
        return json.loads(text) if "json" in reply.headers.get("Content-Type", "") else text


def wait_for(find):
    deadline = time.monotonic() + 300
    while not (found := find()):
        assert time.monotonic() < deadline, log()[-2000:]
        time.sleep(0.2)
    return found


def join(email=ANN["email"]):
    global token
    logged = len(log())
    call("POST", "/join-code", {"email": email})
    code = wait_for(lambda: re.search(r"within an hour: ([\w-]{14})", log()[logged:]))[1]
    token = call("POST", "/join", ANN | {"email": email, "code": code})["token"]
    return token


def log_in():
    global token
    token = call("POST", "/login", ANN)["token"]
