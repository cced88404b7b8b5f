#!/usr/bin/env python3
"""Sends more clients to the built server than its memory can serve, and then retracts a survey."""
import random
import resource
import time
from concurrent.futures import ThreadPoolExecutor
from contextlib import ExitStack

from helpers.filling import crossing, fill, fresh_server
from helpers.harness import TOKEN, Client, Stranger, catch_up, numbered

TRANSECTS = numbered("t", 340)

# These take the most memory: the longest lines, and the longest listings that don't wait for it.
WATCHES = [
    "WATCH",
    "FOLLOW - -",
    "WATCH " + " ".join(TRANSECTS * 2),
    "WATCH" + " t0" * 1_363,
    "FOLLOW - - " + " ".join(TRANSECTS[:160]),
    "FOLLOW - -" + " t0" * 1_362,
]

# A client sends one of these, and never reads a reply.
BACKLOGS = [
    "RATES\n" * 200,
    ("RATES" + " t0" * 1_363 + "\n") * 20,
    (crossing("s0", 0, "t0") + "\n") * 2_000,
    "RATES" + " t0" * 1_000,
]


def arrive(stack, how_many, stop_when_full=False):
    """One at a time, they sign in or are turned away. Yields those who got in."""
    for _ in range(how_many):
        client = stack.enter_context(Stranger())
        reply = client.ask(f"AUTH {TOKEN}")
        assert reply in ["OK cora", "ERR try_again"], reply
        if reply == "OK cora":
            yield client
        elif stop_when_full:
            return


def expect_an_answer():
    """The server may need a moment to see that a crowd has gone."""
    for _ in range(100):
        with ExitStack() as stack:
            for client in arrive(stack, 1):
                assert client.listing("RATES t0")[0].startswith("RATE t0 ")
                return
        time.sleep(0.1)
    assert False, "nobody can sign in"


def check_retraction(researchers, strangers=0):
    with ExitStack() as stack:
        coordinator = stack.enter_context(Client())
        watchers = []
        for watcher in arrive(stack, researchers):
            assert len(watcher.listing("WATCH")) == len(TRANSECTS)
            watchers.append(watcher)
        assert len(watchers) >= min(researchers, 100), len(watchers)
        for _ in range(strangers):
            stack.enter_context(Stranger())

        assert coordinator.ask("RETRACT cora/s1") == f"OK {len(TRANSECTS)}"
        rates = coordinator.listing("RATES")
        for watcher in watchers:
            assert [watcher.read() for _ in TRANSECTS] == rates

    expect_an_answer()


def check_crowd(requests, survey):
    """Clients come until they're turned away, and each sends the next of `requests`."""
    with ExitStack() as stack:
        coordinator = stack.enter_context(Client())
        watchers = []
        for client, request in zip(arrive(stack, len(requests), stop_when_full=True), requests):
            if request in WATCHES:
                watchers.append((client, request, client.listing(request)))
            else:
                client.socket.sendall(request.encode())

        assert coordinator.ask(f"REDATE cora/{survey} 2020-01-01") == f"OK {len(TRANSECTS)}"
        assert coordinator.ask(f"RETRACT cora/{survey}") == f"OK {len(TRANSECTS)}"
        current = {
            watch: coordinator.listing(watch.replace("WATCH", "RATES").replace("FOLLOW", "TRENDS"))
            for watch in set(requests) & set(WATCHES)
        }
        with ThreadPoolExecutor(50) as pool:
            list(pool.map(lambda each: catch_up(each[0], each[2], current[each[1]]), watchers))

    expect_an_answer()


def main():
    _, most_files = resource.getrlimit(resource.RLIMIT_NOFILE)
    resource.setrlimit(resource.RLIMIT_NOFILE, (most_files, most_files))

    with fresh_server(TRANSECTS, "64M"):
        fill(TRANSECTS)
        check_retraction(480)
    with fresh_server(TRANSECTS, "64M"):
        fill(TRANSECTS, surveys=300)
        check_retraction(1_024)
    with fresh_server(TRANSECTS, "64M"):
        fill(TRANSECTS)
        check_retraction(20, strangers=1_200)

        # A crowd of each kind of client comes in turn, and then some mixed ones.
        kinds = WATCHES + BACKLOGS
        generator = random.Random(1)
        crowds = [[kind] * 1_000 for kind in kinds]
        crowds += [generator.choices(kinds, k=1_000) for _ in range(3)]
        for number, crowd in enumerate(crowds):
            check_crowd(crowd, f"s{number + 2}")


main()
