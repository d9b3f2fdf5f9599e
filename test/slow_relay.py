#!/usr/bin/env python3
"""Ann aborts a long run in a full lab, while the relay keeps the longest reports waiting."""
import itertools
import os
import re
import socketserver
import ssl
import subprocess
import threading
import time

from built_server import LONG_ROLES, Server, join, log, wait_for
from full_lab import long, try_run, try_upload, widest

subprocess.run(
    "openssl req -x509 -newkey rsa:2048 -nodes -keyout key.pem -out cert.pem -days 1 -subj /CN=relay"
    " -addext subjectAltName=IP:127.0.0.1 -addext basicConstraints=CA:FALSE".split(),
    check=True,
    capture_output=True,
)
tls = ssl.SSLContext(ssl.PROTOCOL_TLS_SERVER)
tls.load_cert_chain("cert.pem", "key.pem")
may_answer = threading.Event()
reported = []


class Relay(socketserver.BaseRequestHandler):
    def handle(self):
        with self.request.makefile("rb") as lines:
            for answer in [b"220 ready", b"250-relay\r\n250 STARTTLS"]:
                self.request.sendall(answer + b"\r\n")
                lines.readline()
        self.request.sendall(b"220 go ahead\r\n")

        with tls.wrap_socket(self.request, server_side=True) as peer, peer.makefile("rb") as lines:
            for answer in [b"250 relay", b"250 sender ok", b"250 recipient ok", b"354 go ahead"]:
                lines.readline()
                peer.sendall(answer + b"\r\n")
            mail = b"".join(iter(lines.__next__, b".\r\n")).replace(b"=\r\n", b"").decode()
            if run := re.search(r"^Run: (\w+)", mail, re.M):
                reported.append(run[1])
                may_answer.wait()
            else:
                with open("server.log", "a") as log_file:  # `join` looks for its code there.
                    log_file.write(mail)
            peer.sendall(b"250 queued\r\n")


relay = socketserver.ThreadingTCPServer(("127.0.0.1", 0), Relay)
relay.daemon_threads = True
threading.Thread(target=relay.serve_forever, daemon=True).start()

smtp = f"127.0.0.1:{relay.server_address[1]}"
with Server(STET_MEMORY="80M", SMTP=smtp, SSL_CERT_FILE=os.path.abspath("cert.pem")):
    ann = join()
    sequence = try_upload(ann, long(3000))
    waiting = try_run(ann, sequence, {"a": 30})
    ann.call("DELETE", f"/sequences/{sequence}")

    on_one_role = [step | {"role": LONG_ROLES[0]} for step in widest(10_000)["steps"]]
    sequence = try_upload(ann, {"name": "wide", "steps": on_one_role})
    tries = (try_run(ann, sequence, {LONG_ROLES[0]: address}) for address in itertools.count(1))
    runs = list(itertools.takewhile(bool, tries))
    assert len(runs) >= 8

    wait_for(lambda: sum("ended_at" in each for each in ann.listed("runs")) == len(runs))
    time.sleep(2)
    assert reported and ann.abort(waiting) == "aborted"

    may_answer.set()
    ann.wait_for_every_email()
    assert sorted(reported) == sorted(runs + [waiting]) and "ran out of memory" not in log()
