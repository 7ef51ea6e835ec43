"""Starts the built program for a script, and calls it."""
import contextlib
import json
import os
import subprocess
import time
import urllib.error
import urllib.request

PORT = int(os.environ["PORT"])
PASSWORD = "a long password for tests"


def call(method, path, token=None, body=None, port=PORT):
    headers = {"Content-Type": "application/json"}
    if token:
        headers["Authorization"] = f"Bearer {token}"
    data = None if body is None else json.dumps(body).encode()
    request = urllib.request.Request(f"http://127.0.0.1:{port}{path}", data, headers, method=method)
    try:
        reply = urllib.request.urlopen(request, timeout=60)
    except urllib.error.HTTPError as refusal:
        reply = refusal
    with reply:
        return reply.status, json.load(reply)


def ok(method, path, token=None, body=None, port=PORT):
    status, reply = call(method, path, token, body, port)
    assert status in (200, 201), (method, path, status, reply)
    return reply


def log_in(path, name):
    return ok("POST", path, body={"name": name, "password": PASSWORD})["token"]


def new_guest():
    return ok("POST", "/guests")["token"]


@contextlib.contextmanager
def server(port=PORT):
    env = dict(os.environ, PORT=str(port), ADMIN_NAME="admin", ADMIN_PASSWORD=PASSWORD)
    with open(f"server-{port}.log", "w+") as log:
        process = subprocess.Popen([os.environ["PROGRAM"]], env=env, stdout=log, stderr=log)
        try:
            wait_until_up(process, port)
            yield
        except BaseException:
            log.seek(0)
            print(log.read()[-2000:])
            raise
        finally:
            process.kill()
            process.wait()


def wait_until_up(process, port):
    deadline = time.monotonic() + 60
    while True:
        try:
            return call("GET", "/cart", port=port)
        except OSError:
            assert process.poll() is None and time.monotonic() < deadline, "the server didn't start"
            time.sleep(0.1)
