"""Starts the built server and talks to it, for the scripts in test/.

Each is run in an empty folder, with the program's path in PROGRAM and a free port in PORT.
"""
import multiprocessing
import os
import socket
import subprocess
import time
from contextlib import ExitStack, contextmanager

PORT = int(os.environ["PORT"])
WALKERS = 50
TOKEN = "cora-has-a-long-token"


@contextmanager
def running_server(wrapper=(), **settings):
    server = subprocess.Popen(
        [*wrapper, os.environ["PROGRAM"], "--listen", f"127.0.0.1:{PORT}"],
        env={**os.environ, "TOKENS": f"cora:{TOKEN}", "COORDINATORS": "cora", **settings},
        stdout=subprocess.PIPE,
    )
    try:
        assert server.stdout.readline().startswith(b"listening"), "the server didn't start"
        yield server
    finally:
        server.kill()
        server.wait()


def stop_cleanly(server):
    """The next server then loads a snapshot. After a kill, it replays the log."""
    server.terminate()
    assert server.wait(30) == 0


def side_by_side(*checks):
    """Runs the checks at the same time, each with a process, a folder and a port of its own."""

    def run(number, check):
        global PORT
        PORT += number
        os.mkdir(check.__name__)
        os.chdir(check.__name__)
        check()

    fork = multiprocessing.get_context("fork")
    processes = [fork.Process(target=run, args=each) for each in enumerate(checks)]
    for process in processes:
        process.start()
    for process in processes:
        process.join()
    assert all(process.exitcode == 0 for process in processes), "a check failed"


class Stranger:
    """A connection that hasn't signed in."""

    def __init__(self):
        self.socket = socket.create_connection(("127.0.0.1", PORT), timeout=60)
        self.lines = self.socket.makefile("r")

    def __enter__(self):
        return self

    def __exit__(self, *_):
        self.lines.close()
        self.socket.close()

    def read(self):
        line = self.lines.readline()
        assert line.endswith("\n"), "the server closed the connection"
        return line[:-1]

    def send(self, request):
        self.socket.sendall(f"{request}\n".encode())

    def ask(self, request):
        self.send(request)
        return self.read()

    def listing(self, request):
        reply = self.ask(request)
        assert reply.startswith("OK "), (request, reply)
        return [self.read() for _ in range(int(reply.removeprefix("OK ")))]


class Client(Stranger):
    def __init__(self):
        super().__init__()
        assert self.ask(f"AUTH {TOKEN}") == "OK cora"


@contextmanager
def many_walkers():
    with ExitStack() as stack:
        yield [stack.enter_context(Client()) for _ in range(WALKERS)]


def send_all(walkers, requests):
    """Shares the requests out, and returns their replies in order."""
    replies = []
    for start in range(0, len(requests), 1_000):
        batch = requests[start:start + 1_000]
        for first, walker in enumerate(walkers[:len(batch)]):
            walker.send("\n".join(batch[first::len(walkers)]))
        replies += [walkers[index % len(walkers)].read() for index in range(len(batch))]
    return replies


def check_replies(exchanges):
    """Takes (request, expected reply) pairs, and has many walkers send them."""
    with many_walkers() as walkers:
        replies = send_all(walkers, [request for request, _ in exchanges])
    for (request, expected), reply in zip(exchanges, replies):
        assert reply == expected, (request, reply)


def catch_up(watcher, heard, current):
    """Reads pushes until the latest line for each transect is the current one."""
    latest = {line.split()[1]: line for line in heard}
    wanted = {line.split()[1]: line for line in current}
    while latest != wanted:
        line = watcher.read()
        latest[line.split()[1]] = line


@contextmanager
def timed(what, under=float("inf")):
    """Prints how many seconds the block took, which have to be `under` that many."""
    start = time.monotonic()
    yield
    elapsed = time.monotonic() - start
    print(f"{what}: {elapsed:.3f} s")
    assert elapsed < under, what


def numbered(prefix, how_many):
    return [f"{prefix}{number}" for number in range(how_many)]


def long_name(number):
    """No name may be longer than this."""
    return f"{number:064}"
