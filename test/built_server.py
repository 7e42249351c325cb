"""What the scripts share: starting the built server, and calling it."""
import contextlib
import http.cookiejar
import json
import os
import re
import socket
import subprocess
import time
import urllib.request

PASSWORD = "a-long-password"

with socket.socket() as probe:
    probe.bind(("127.0.0.1", 0))
    PORT = probe.getsockname()[1]
SITE = f"http://127.0.0.1:{PORT}"


class Client:
    def __init__(self, email=None):
        cookies = urllib.request.HTTPCookieProcessor(http.cookiejar.CookieJar())
        self.opener = urllib.request.build_opener(urllib.request.ProxyHandler({}), cookies)
        if email:
            self.call("account/sign_in", email=email, password=PASSWORD)

    def call(self, export, /, **arguments):
        headers = {"content-type": "application/json", "origin": SITE}
        request = urllib.request.Request(f"{SITE}/_calls/{export}", json.dumps(arguments).encode(), headers)
        return json.loads(self.opener.open(request, timeout=60).read() or "null")


def wait_for(find):
    deadline = time.monotonic() + 60
    while time.monotonic() < deadline:
        with contextlib.suppress(OSError):
            if found := find():
                return found
        time.sleep(0.05)
    raise TimeoutError


@contextlib.contextmanager
def timed(label):
    start = time.monotonic()
    yield
    print(f"{label}: {time.monotonic() - start:.3f} s")


@contextlib.contextmanager
def server(folder):
    settings = {"PORT": str(PORT), "DATA": f"{folder}/data", "SMTP": "log"}
    settings |= {"ADMIN_EMAIL": "admin@example.com", "ADMIN_PASSWORD": PASSWORD}
    with open(f"{folder}/log", "a") as log:
        process = subprocess.Popen([os.environ["PROGRAM"]], env=os.environ | settings, stdout=log, stderr=log)
    try:
        with timed("starting"):
            wait_for(lambda: Client().opener.open(f"{SITE}/healthz", timeout=5))
        yield Client("admin@example.com")
    finally:
        process.kill()
        process.wait()


def invite(admin, name):
    admin.call("people/invite", name=name, email=f"{name}@example.com", role="coworker")


def joined(admin, folder, name):
    with open(f"{folder}/log") as log:
        log.read()
        invite(admin, name)
        code = wait_for(lambda: re.search(r"/reset#([\w.-]+)", log.read()))[1]
    Client().call("reset/set_password", code=code, password=PASSWORD)
    return Client(f"{name}@example.com")
