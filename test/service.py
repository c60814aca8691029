"""Runs the built program for the scripts beside this, and calls it as an accountant."""
import json
import os
import subprocess
import time
import urllib.error
import urllib.request

ADMIN = "an admin token for this script"


def call(token, method, path, body=None):
    request = urllib.request.Request(
        os.environ["URL"] + path,
        data=None if body is None else json.dumps(body).encode(),
        method=method,
        headers={"authorization": f"Bearer {token}", "content-type": "application/json"},
    )
    try:
        with urllib.request.urlopen(request, timeout=60) as reply:
            return json.loads(reply.read() or "null")
    except urllib.error.HTTPError as error:
        raise SystemExit(f"{method} {path}: {error.code} {error.read()}")


class Customer:
    """Adds a customer. Each method takes a path below theirs."""

    def __init__(self, token, name, tan):
        self.token = token
        added = call(token, "POST", "/customers", {"name": name, "tan": tan})
        self.base = f"/customers/{added['id']}"

    def get(self, path):
        return call(self.token, "GET", self.base + path)

    def post(self, path, **body):
        return call(self.token, "POST", self.base + path, body)

    def timed_post(self, what, path, **body):
        return timed(what, lambda: self.post(path, **body))

    def patch(self, **body):
        return call(self.token, "PATCH", self.base, body)

    def delete(self, path):
        return call(self.token, "DELETE", self.base + path)


def timed(what, action):
    start = time.monotonic()
    result = action()
    print(f"{time.monotonic() - start:6.2f} s  {what}", flush=True)
    return result


def wait_until_up():
    for _ in range(600):
        try:
            return urllib.request.urlopen(os.environ["URL"] + "/healthz").close()
        except OSError:
            time.sleep(0.1)
    raise SystemExit("the server didn't start")


def open_office():
    account = call(ADMIN, "POST", "/accounts", {"name": "asha", "role": "accountant"})
    token = call(ADMIN, "POST", f"/accounts/{account['id']}/token")["token"]
    call(token, "POST", "/rates", {"section": "194J", "percent": 10, "starts_on": "2020-04-01"})
    return token


def serve(*scenes):
    with open("server.log", "w") as log:
        settings = {**os.environ, "ADMIN_TOKEN": ADMIN}
        server = subprocess.Popen([os.environ["PROGRAM"]], env=settings, stderr=log)
        try:
            wait_until_up()
            accountant = open_office()
            for scene in scenes:
                scene(accountant)
        finally:
            server.terminate()
            server.wait()
