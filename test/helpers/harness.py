"""Starts the built server and talks to it, for the scripts in test/.

Each is run in an empty folder, with the program's path in PROGRAM and a free port in PORT.
"""
import os
import socket
import subprocess
from concurrent.futures import ThreadPoolExecutor
from contextlib import contextmanager

PORT = int(os.environ["PORT"])
WRITERS = 50
TOKEN = "cora-has-a-long-token"


@contextmanager
def running_server(wrapper=(), **settings):
    server = subprocess.Popen(
        [*wrapper, os.environ["PROGRAM"], "--listen", f"127.0.0.1:{PORT}"],
        env={**os.environ, "TOKENS": f"cora:{TOKEN}", "COORDINATORS": "cora", **settings},
        stdout=subprocess.PIPE,
    )
    try:
        assert server.stdout.readline().startswith(b"listening"), "the server didn't start"
        yield server
    finally:
        server.kill()
        server.wait()


class Stranger:
    """A connection that hasn't signed in."""

    def __init__(self):
        self.socket = socket.create_connection(("127.0.0.1", PORT), timeout=60)
        self.lines = self.socket.makefile("r")

    def __enter__(self):
        return self

    def __exit__(self, *_):
        self.lines.close()
        self.socket.close()

    def read(self):
        line = self.lines.readline()
        assert line.endswith("\n"), "the server closed the connection"
        return line[:-1]

    def send(self, request):
        self.socket.sendall(f"{request}\n".encode())

    def ask(self, request):
        self.send(request)
        return self.read()

    def listing(self, request):
        reply = self.ask(request)
        assert reply.startswith("OK "), (request, reply)
        return [self.read() for _ in range(int(reply.removeprefix("OK ")))]


class Client(Stranger):
    def __init__(self):
        super().__init__()
        assert self.ask(f"AUTH {TOKEN}") == "OK cora"


def send_together(exchanges):
    """Shares out (request, expected reply) pairs among many connections."""

    def send(share):
        client = Client()
        for request, expected in share:
            reply = client.ask(request)
            assert reply == expected, (request, reply)

    with ThreadPoolExecutor(WRITERS) as pool:
        list(pool.map(send, [exchanges[i::WRITERS] for i in range(WRITERS)]))
