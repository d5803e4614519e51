"""Starts the built server for a script, and calls it as its admin."""
import contextlib
import http.cookiejar
import json
import os
import subprocess
import time
import urllib.request
import uuid

URL = os.environ["URL"]
ADMIN = {"email": "admin@example.com", "password": "a-long-test-password"}
cookies = http.cookiejar.CookieJar()
browser = urllib.request.build_opener(urllib.request.HTTPCookieProcessor(cookies))


def call(export, **arguments):
    headers = {"content-type": "application/json", "origin": URL, "idempotency-key": uuid.uuid4().hex}
    request = urllib.request.Request(f"{URL}/_calls/{export}", json.dumps(arguments).encode(), headers)
    with browser.open(request, timeout=30) as reply:
        return json.loads(reply.read() or "null")


@contextlib.contextmanager
def server():
    settings = {**os.environ, "ADMIN_EMAIL": ADMIN["email"], "ADMIN_PASSWORD": ADMIN["password"]}
    process = subprocess.Popen([os.environ["PROGRAM"]], env=settings, stderr=subprocess.DEVNULL)
    try:
        for _ in range(300):
            with contextlib.suppress(OSError):
                browser.open(f"{URL}/healthz").close()
                break
            time.sleep(0.1)
        call("account/sign_in", **ADMIN)
        yield
    finally:
        process.terminate()
        process.wait()
