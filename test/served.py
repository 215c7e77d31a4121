"""Runs the built server and calls it, for the scripts beside this file."""
import http.client
import json
import os
import select
import subprocess
import threading
import time
from contextlib import contextmanager

PASSWORD = "the dealer's long password"
PORT = int(os.environ["PORT"])
TIRE = {"size": "225/45R17", "brand": "Nokian", "tread_mm": 6, "load_index": 94, "date_code": "2324", "rack": "A1"}


class Idle(threading.local):
    """Each thread reuses its connections, since a new one for every call could use up the machine's ports."""

    def __init__(self):
        self.by_port = {}


idle = Idle()


def connect(port, within):
    kept = idle.by_port.pop(port, None)
    # An idle connection only has something to read if the server has closed it.
    if kept and kept.sock and not select.select([kept.sock], [], [], 0)[0]:
        kept.sock.settimeout(within)
        return kept
    return http.client.HTTPConnection("127.0.0.1", port, timeout=within)


def begin(token, method, path, body=None, within=120, port=PORT):
    """Sends a request, and returns its connection without waiting for the reply."""
    connection = connect(port, within)
    headers = {"content-type": "application/json"} if body else {}
    if token:
        headers["authorization"] = f"Bearer {token}"
    connection.request(method, path, body and json.dumps(body), headers)
    return connection


def send(token, method, path, body=None, within=120, port=PORT):
    try:
        connection = begin(token, method, path, body, within, port)
        reply = connection.getresponse()
        text = reply.read()
    except TimeoutError:
        raise AssertionError(f"no reply within {within} s to {method} {path[:100]}") from None
    idle.by_port[port] = connection
    return reply.status, text


def call(token, method, path, body=None, within=120, status=200):
    got, text = send(token, method, path, body, within)
    assert got == status, (method, path[:100], body, got, text[:200])
    return text and json.loads(text)


def log_in(name):
    return call(None, "POST", "/login", {"name": name, "password": PASSWORD})["token"]


def new_shop(dealer, name):
    """Returns the shop's id and a key for it."""
    shop = call(dealer, "POST", "/partners", {"name": name}, status=201)["id"]
    asked = {"label": "till", "password": PASSWORD}
    return shop, call(dealer, "POST", f"/partners/{shop}/keys", asked, status=201)["key"]


def wait_for(server, port):
    for _ in range(600):
        assert server.poll() is None, "the server stopped"
        try:
            if send(None, "GET", "/healthz", port=port)[0] == 200:
                return
        except OSError:
            pass
        time.sleep(0.1)
    raise AssertionError("the server didn't start")


@contextmanager
def running(port=PORT, **settings):
    settings = {**os.environ, "PORT": str(port), "DEALER_NAME": "dealer", "DEALER_PASSWORD": PASSWORD, **settings}
    with open("server.log", "a") as log:
        server = subprocess.Popen([os.environ["PROGRAM"]], env=settings, stdout=log, stderr=log)
        try:
            wait_for(server, port)
            yield
        finally:
            server.terminate()
            server.wait()
