"""Helpers for the scripts that drive the built server. It's found by PROGRAM, and listens at URL."""
import json
import os
import re
import subprocess
import time
import urllib.error
import urllib.request

MOST_STEPS, INSTRUMENTS = 10_000, 30
PASSWORD = "a long password"
MAIL_SETTINGS = {"SMTP": "log", "MAIL_FROM": "rack@example.com"}


class Server:
    """Runs the server in the current folder, until the end of its `with` block."""

    def __init__(self, **settings):
        self._start(settings)

    def __enter__(self):
        return self

    def __exit__(self, *_):
        self._kill()

    def crash_and_restart(self, **settings):
        """It starts with these settings, and not those that it had."""
        self._kill()
        self._start(settings)

    def crash_during_wait(self, run, **settings):
        wait_for(lambda: f'command text="*WAI" run="{run}"' in log())
        self.crash_and_restart(**settings)

    def shut_down(self, seconds):
        self._process.terminate()
        assert self._process.wait(seconds) == 0

    def _start(self, settings):
        # Choose a zone in which it's about 06:00 now, so that a report goes out at once.
        hours_ahead = (6 - time.gmtime().tm_hour + 11) % 24 - 11
        morning = {"TIME_ZONE": f"Etc/GMT{-hours_ahead:+d}", "MORNING_HOUR": "0"}
        with open("server.log", "a") as log_file:
            self._process = subprocess.Popen(
                [os.environ["PROGRAM"]],
                env=os.environ | MAIL_SETTINGS | morning | settings,
                stdout=subprocess.PIPE,
                stderr=log_file,
            )
        assert self._process.stdout.readline().startswith(b"ready"), log()

    def _kill(self):
        self._process.kill()
        self._process.wait()


def log():
    with open("server.log") as log_file:
        return log_file.read()


def steps_sent(run):
    """The numbers of the run's steps whose commands are in the log."""
    return [int(it) for it in re.findall(rf'command text=".*" run="{run}" step=(\d+)', log())]


def wait_for(find):
    deadline = time.monotonic() + 300
    while not (found := find()):
        assert time.monotonic() < deadline, log()[-2000:]
        time.sleep(0.2)
    return found


class Refusal(Exception):
    """A reply whose status is an error. `said` is its body."""

    def __init__(self, status, said):
        super().__init__(status, said)
        self.status, self.said = status, said


def refusal_of(action, *arguments):
    try:
        action(*arguments)
    except Refusal as refusal:
        return refusal
    raise AssertionError("it wasn't refused")


def _send(method, path, body, headers={}):
    def read(reply):
        text = reply.read().decode()
        return json.loads(text) if "json" in reply.headers.get("Content-Type", "") else text

    data = body if body is None or isinstance(body, bytes) else json.dumps(body, indent=4).encode()
    headers = {"Content-Type": "application/json"} | headers
    request = urllib.request.Request(os.environ["URL"] + path, data, headers, method=method)
    try:
        with urllib.request.urlopen(request, timeout=60) as reply:
            return read(reply)
    except urllib.error.HTTPError as reply:
        raise Refusal(reply.code, read(reply)) from None


class Engineer:
    """Someone who is signed in. Sequences and runs are named by their ids."""

    def __init__(self, token):
        self._authorization = {"Authorization": f"Bearer {token}"}

    def call(self, method, path, body=None, headers={}):
        return _send(method, path, body, self._authorization | headers)

    def upload(self, steps, name="check"):
        return self.call("POST", "/sequences", {"name": name, "steps": steps})["id"]

    def start_run(self, sequence, instruments, skip=None):
        order = {"sequence_id": sequence, "instruments": instruments}
        return self.call("POST", "/runs", order if skip is None else order | {"skip": list(skip)})["id"]

    def abort(self, run):
        """Returns the run's verdict."""
        return self.call("POST", f"/runs/{run}/abort")["status"]

    def listed(self, kind):
        """All of their "runs" or "sequences", newest first."""
        page = {"next": ""}
        found = []
        while "next" in page:
            page = self.call("GET", f"/{kind}?limit=200&from={page['next']}")
            found += page[kind]
        return found

    def ended(self, run):
        """Waits for the run to end, and returns it with its steps."""
        wait_for(lambda: any(it["id"] == run and "ended_at" in it for it in self.listed("runs")))
        return self.call("GET", f"/runs/{run}")

    def report(self, run):
        """Waits for the run's email to go, and returns its text."""
        wait_for(lambda: any(it["id"] == run and is_emailed(it) for it in self.listed("runs")))
        return self.call("GET", f"/runs/{run}/report")

    def wait_for_every_email(self):
        wait_for(lambda: all(is_emailed(it) for it in self.listed("runs")))


def is_emailed(run):
    return run.get("report", {}).get("status") == "sent"


def steps_reported(report):
    return [int(it) for it in re.findall(r"^Step (\d+) ", report, re.M)]


def join(email="ann@example.com"):
    logged = len(log())
    _send("POST", "/join-code", {"email": email})
    code = wait_for(lambda: re.search(r"within an hour: ([\w-]{14})", log()[logged:]))[1]
    return Engineer(_send("POST", "/join", {"email": email, "password": PASSWORD, "code": code})["token"])


def log_in(email="ann@example.com"):
    return Engineer(_send("POST", "/login", {"email": email, "password": PASSWORD})["token"])


# Each of these roles is as long as a role can be, and RACK gives them all their instruments.
LONG_ROLES = [f"instrument-with-a-long-name-{i:04}" for i in range(INSTRUMENTS)]
RACK = {role: i + 1 for i, role in enumerate(LONG_ROLES)}

# These fields are as long as they can be, too.
WIDEST_FIELDS = {"timeout_seconds": 604799.999, "min_volts": -999.999, "max_volts": -999.999}


def step(command, role="a", **fields):
    return {"role": role, "command": command} | fields


def long_role(index):
    """Goes round the rack."""
    return LONG_ROLES[index % INSTRUMENTS]
