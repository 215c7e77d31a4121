"""Runs the built server and calls it, for the scripts beside this file."""
import http.client
import json
import os
import subprocess
import time
from contextlib import closing, contextmanager

PASSWORD = "the dealer's long password"


def begin(token, method, path, body=None, within=120):
    """Sends a request, and returns its connection without waiting for the reply."""
    connection = http.client.HTTPConnection("127.0.0.1", os.environ["PORT"], timeout=within)
    headers = {"content-type": "application/json"} if body else {}
    if token:
        headers["authorization"] = f"Bearer {token}"
    connection.request(method, path, body and json.dumps(body), headers)
    return connection


def send(token, method, path, body=None, within=120):
    try:
        with closing(begin(token, method, path, body, within)) as connection:
            reply = connection.getresponse()
            return reply.status, reply.read()
    except TimeoutError:
        raise AssertionError(f"no reply within {within} s to {method} {path[:100]}") from None


def call(token, method, path, body=None, within=120, status=200):
    got, text = send(token, method, path, body, within)
    assert got == status, (method, path[:100], got, text[:200])
    return text and json.loads(text)


def log_in(name):
    return call(None, "POST", "/login", {"name": name, "password": PASSWORD})["token"]


def wait_for(server):
    for _ in range(600):
        assert server.poll() is None, "the server stopped"
        try:
            if send(None, "GET", "/healthz")[0] == 200:
                return
        except OSError:
            pass
        time.sleep(0.1)
    raise AssertionError("the server didn't start")


@contextmanager
def running(**settings):
    settings = {**os.environ, "DEALER_NAME": "dealer", "DEALER_PASSWORD": PASSWORD, **settings}
    with open("server.log", "w") as log:
        server = subprocess.Popen([os.environ["PROGRAM"]], env=settings, stdout=log, stderr=log)
        try:
            wait_for(server)
            yield
        finally:
            server.terminate()
            server.wait()
