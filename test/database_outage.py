#!/usr/bin/env python3
"""Cuts the built server off from its database in each way, idle and busy, and watches /healthz."""
import os
import socket
import threading
import time
from concurrent.futures import ThreadPoolExecutor
from contextlib import ExitStack, closing, contextmanager, suppress
from urllib.parse import urlsplit

from served import PORT, begin, log_in, running, send

URL = urlsplit(os.environ["DATABASE_URL"])
RELAY = ("127.0.0.1", PORT + 1)


def in_background(work, *arguments):
    threading.Thread(target=work, args=arguments, daemon=True).start()


def hang_up(end):
    with suppress(OSError):
        end.shutdown(socket.SHUT_RDWR)


class Relay:
    """Stands between the server and the database."""

    def __init__(self):
        self.ends, self.lost, self.flowing = [], set(), threading.Event()
        self.flowing.set()
        self.listen()

    def listen(self):
        self.listener = socket.create_server(RELAY)
        in_background(self.accept, self.listener)

    def accept(self, listener):
        with suppress(OSError):
            while True:
                server = listener.accept()[0]
                database = socket.create_connection((URL.hostname, URL.port))
                self.ends += [server, database]
                in_background(self.pass_on, server, database)
                in_background(self.pass_on, database, server)

    def pass_on(self, source, sink):
        with suppress(OSError):
            while data := source.recv(65536):
                self.flowing.wait()
                if source not in self.lost:
                    sink.sendall(data)
        self.flowing.wait()
        hang_up(sink)

    @contextmanager
    def refusing(self):
        hang_up(self.listener)
        self.listener.close()
        for end in self.ends:
            hang_up(end)
        yield
        self.listen()

    @contextmanager
    def frozen(self):
        self.flowing.clear()
        yield
        self.flowing.set()

    @contextmanager
    def failing_over(self):
        """Afterward new connections work, but the old ones stay open and silent for good."""
        with self.frozen():
            yield
            self.lost.update(self.ends)


def expect_health(status):
    """It has to come within five seconds, and then stay."""
    began = time.monotonic()
    while (got := send(None, "GET", "/healthz", within=5)[0]) != status and time.monotonic() - began < 5:
        time.sleep(0.1)
    assert got == status and time.monotonic() - began < 5, f"no {status} within 5 s"
    time.sleep(0.3)
    assert send(None, "GET", "/healthz", within=5)[0] == status


relay = Relay()
login = URL.netloc.rpartition("@")[0]
with running(DATABASE_URL=URL._replace(netloc=f"{login}@{RELAY[0]}:{RELAY[1]}").geturl()):
    dealer = log_in("dealer")
    for outage in [relay.refusing, relay.frozen, relay.failing_over]:
        for waiting in [0, 40]:
            print(f"{outage.__name__}, with {waiting} searches waiting", flush=True)

            # This leaves the server with many open connections.
            with ThreadPoolExecutor(16) as pool:
                list(pool.map(lambda _: send(dealer, "GET", "/tires"), range(64)))

            with ExitStack() as searches:
                with outage():
                    for _ in range(waiting):
                        searches.enter_context(closing(begin(dealer, "GET", "/tires")))
                    expect_health(503)
                expect_health(200)
