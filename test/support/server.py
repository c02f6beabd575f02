"""What the scripts share: the built server, and a member who is signed in to it."""
import json
import os
import subprocess
import time
import urllib.request
import uuid
from contextlib import contextmanager

PASSWORD = "a-long-test-password"
URL = os.environ["URL"]


class Member:
    def __init__(self, email):
        self.opener = urllib.request.build_opener(urllib.request.HTTPCookieProcessor())
        self.call("account/sign_in", email=email, password=PASSWORD)

    def call(self, export, **arguments):
        headers = {"Content-Type": "application/json", "Idempotency-Key": str(uuid.uuid4()), "Origin": URL}
        request = urllib.request.Request(f"{URL}/_calls/{export}", json.dumps(arguments).encode(), headers)
        with self.opener.open(request, timeout=60) as reply:
            return json.loads(reply.read() or "null")


def wait_for_server():
    for _ in range(300):
        try:
            return urllib.request.urlopen(f"{URL}/healthz").close()
        except OSError:
            time.sleep(0.1)
    raise SystemExit("the server didn't start")


@contextmanager
def serving():
    settings = {"ADMIN_EMAIL": "secretary@example.com", "ADMIN_PASSWORD": PASSWORD}
    server = subprocess.Popen([os.environ["PROGRAM"]], env={**os.environ, **settings})
    try:
        wait_for_server()
        yield
    finally:
        server.terminate()
        server.wait()
