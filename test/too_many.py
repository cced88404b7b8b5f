#!/usr/bin/env python3
"""Sends more clients to the built server than its memory can serve, and then retracts a survey."""
import resource
import shutil
import time
from contextlib import ExitStack, contextmanager

from harness import TOKEN, Client, Stranger, running_server
from memory import define, fill, numbered

TRANSECTS = numbered("t", 340)


@contextmanager
def filled_server(surveys=None):
    shutil.rmtree("data", ignore_errors=True)
    with running_server(STET_MEMORY="64M"):
        define(TRANSECTS)
        fill(TRANSECTS, surveys=surveys)
        yield


def arrive(stack, how_many):
    """One at a time, they sign in or are turned away. Yields those who got in."""
    for _ in range(how_many):
        client = stack.enter_context(Stranger())
        reply = client.ask(f"AUTH {TOKEN}")
        assert reply in ["OK cora", "ERR try_again"], reply
        if reply == "OK cora":
            yield client


def expect_an_answer():
    """The server may need a moment to see that a crowd has gone."""
    for _ in range(100):
        with ExitStack() as stack:
            for client in arrive(stack, 1):
                assert client.listing("RATES t0")[0].startswith("RATE t0 ")
                return
        time.sleep(0.1)
    assert False, "nobody can sign in"


def check_retraction(researchers, strangers=0):
    with ExitStack() as stack:
        coordinator = stack.enter_context(Client())
        watchers = []
        for watcher in arrive(stack, researchers):
            assert len(watcher.listing("WATCH")) == len(TRANSECTS)
            watchers.append(watcher)
        assert len(watchers) >= min(researchers, 100), len(watchers)
        for _ in range(strangers):
            stack.enter_context(Stranger())

        assert coordinator.ask("RETRACT cora/s1") == f"OK {len(TRANSECTS)}"
        rates = coordinator.listing("RATES")
        for watcher in watchers:
            assert [watcher.read() for _ in TRANSECTS] == rates

    expect_an_answer()


def main():
    _, most_files = resource.getrlimit(resource.RLIMIT_NOFILE)
    resource.setrlimit(resource.RLIMIT_NOFILE, (most_files, most_files))

    with filled_server():
        check_retraction(480)
    with filled_server(surveys=300):
        check_retraction(1_024)
    with filled_server():
        check_retraction(20, strangers=1_200)


main()
