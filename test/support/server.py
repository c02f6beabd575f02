"""The built server, the data that it starts on, and a member who is signed in to it."""
import json
import os
import shutil
import subprocess
import tarfile
import time
import urllib.error
import urllib.request
import uuid
from contextlib import contextmanager
from pathlib import Path

PASSWORD = "a-long-test-password"
SECRETARY = "secretary@example.com"
URL = os.environ["URL"]


class Member:
    def __init__(self, email):
        self.opener = urllib.request.build_opener(urllib.request.HTTPCookieProcessor())
        self.call("account/sign_in", email=email, password=PASSWORD)

    def call(self, export, **arguments):
        headers = {"Content-Type": "application/json", "Idempotency-Key": str(uuid.uuid4()), "Origin": URL}
        request = urllib.request.Request(f"{URL}/_calls/{export}", json.dumps(arguments).encode(), headers)
        with self.opener.open(request, timeout=60) as reply:
            return json.loads(reply.read() or "null")


@contextmanager
def refused(reason):
    """Expects the call inside to get a 400 that gives this reason."""
    try:
        yield
    except urllib.error.HTTPError as refusal:
        body = refusal.read().decode()
        assert refusal.code == 400 and reason in body, (refusal.code, body)
    else:
        raise SystemExit(f"it wasn't refused with: {reason}")


def unpack_earlier_data(name):
    """Replaces the server's data with what an earlier release saved, which is in this folder."""
    shutil.rmtree("data", ignore_errors=True)
    os.mkdir("data", 0o700)
    with tarfile.open(Path(__file__).parent / f"{name}.tar.gz") as saved:
        saved.extractall("data")


def wait_for_server():
    for _ in range(300):
        try:
            return urllib.request.urlopen(f"{URL}/healthz").close()
        except OSError:
            time.sleep(0.1)
    raise SystemExit("the server didn't start")


@contextmanager
def serving():
    settings = {"ADMIN_EMAIL": SECRETARY, "ADMIN_PASSWORD": PASSWORD}
    server = subprocess.Popen([os.environ["PROGRAM"]], env={**os.environ, **settings})
    try:
        wait_for_server()
        yield
    finally:
        server.terminate()
        server.wait()
