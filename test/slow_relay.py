#!/usr/bin/env python3
"""Ann aborts a long run in a full lab, while the relay keeps the longest reports waiting."""
import itertools
import os
import re
import socketserver
import ssl
import subprocess
import threading
import time

from built_server import call, join, log, start, wait_for
from full_lab import ROLES, add, listed, long, queue, widest

subprocess.run(
    "openssl req -x509 -newkey rsa:2048 -nodes -keyout key.pem -out cert.pem -days 1 -subj /CN=relay"
    " -addext subjectAltName=IP:127.0.0.1 -addext basicConstraints=CA:FALSE".split(),
    check=True,
    capture_output=True,
)
tls = ssl.SSLContext(ssl.PROTOCOL_TLS_SERVER)
tls.load_cert_chain("cert.pem", "key.pem")
may_answer = threading.Event()
reported = []


class Relay(socketserver.BaseRequestHandler):
    def handle(self):
        with self.request.makefile("rb") as lines:
            for answer in [b"220 ready", b"250-relay\r\n250 STARTTLS"]:
                self.request.sendall(answer + b"\r\n")
                lines.readline()
        self.request.sendall(b"220 go ahead\r\n")

        with tls.wrap_socket(self.request, server_side=True) as peer, peer.makefile("rb") as lines:
            for answer in [b"250 relay", b"250 sender ok", b"250 recipient ok", b"354 go ahead"]:
                lines.readline()
                peer.sendall(answer + b"\r\n")
            mail = b"".join(iter(lines.__next__, b".\r\n")).replace(b"=\r\n", b"").decode()
            if run := re.search(r"^Run: (\w+)", mail, re.M):
                reported.append(run[1])
                may_answer.wait()
            else:
                with open("server.log", "a") as log_file:  # `join` looks for its code there.
                    log_file.write(mail)
            peer.sendall(b"250 queued\r\n")


relay = socketserver.ThreadingTCPServer(("127.0.0.1", 0), Relay)
relay.daemon_threads = True
threading.Thread(target=relay.serve_forever, daemon=True).start()

smtp = f"127.0.0.1:{relay.server_address[1]}"
server = start(STET_MEMORY="80M", SMTP=smtp, SSL_CERT_FILE=os.path.abspath("cert.pem"))
try:
    ann = join()
    sequence = add(ann, "/sequences", long(3000))
    waiting = queue(ann, sequence, 30)
    call("DELETE", f"/sequences/{sequence}")

    on_one_role = [step | {"role": ROLES[0]} for step in widest(10_000)["steps"]]
    sequence = add(ann, "/sequences", {"name": "wide", "steps": on_one_role})
    orders = ({"sequence_id": sequence, "instruments": {ROLES[0]: i}} for i in itertools.count(1))
    runs = list(itertools.takewhile(bool, (add(ann, "/runs", order) for order in orders)))
    assert len(runs) >= 8

    wait_for(lambda: sum("ended_at" in each for each in listed(ann, "runs")) == len(runs))
    time.sleep(2)
    assert reported and call("POST", f"/runs/{waiting}/abort")["status"] == "aborted"

    may_answer.set()
    wait_for(lambda: all(each["report"]["status"] == "sent" for each in listed(ann, "runs")))
    assert sorted(reported) == sorted(runs + [waiting]) and "ran out of memory" not in log()
finally:
    server.kill()
