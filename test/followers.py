#!/usr/bin/env python3
"""Times trends on the built server, with 200 transects of 500 surveys each, and 50 followers."""
import random
import time
from concurrent.futures import ThreadPoolExecutor
from contextlib import contextmanager

from helpers.exact import date_of, trend_words
from helpers.harness import Client, running_server, send_together

TRANSECTS = 200
SURVEYS = 500
FOLLOWERS = 50


@contextmanager
def within_a_second(what):
    start = time.monotonic()
    yield
    elapsed = time.monotonic() - start
    print(f"{what}: {elapsed:.3f} s")
    assert elapsed < 1, what


def crossing(survey, day, transect, centimetres):
    return f"CROSS {survey} {date_of(day)} t{transect} {centimetres / 100:.2f} 0", f"OK {centimetres}"


def period(follower):
    """Each is different, and they all include day 6,000."""
    return 20 * follower, 12_000 - 20 * follower


def arguments(follower):
    return " ".join(str(date_of(day)) for day in period(follower))


def catch_up(follower, heard, current):
    """Reads pushes until the follower's latest line for each transect is the current one."""
    latest = {line.split()[1]: line for line in heard}
    wanted = {line.split()[1]: line for line in current}
    while latest != wanted:
        line = follower.read()
        latest[line.split()[1]] = line


def main():
    generator = random.Random(1)
    points = [
        [(25 * survey, 9_000 - 5 * survey + generator.randrange(900)) for survey in range(SURVEYS)]
        for _ in range(TRANSECTS)
    ]

    with running_server():
        walker = Client()
        for transect in range(TRANSECTS):
            assert walker.ask(f"TRANSECT t{transect} 0 0 100 0") == "OK"
        send_together([
            crossing(f"s{day}", day, transect, centimetres)
            for transect in range(TRANSECTS)
            for day, centimetres in points[transect]
        ])

        with within_a_second("TRENDS"):
            lines = walker.listing("TRENDS - -")
        assert len(lines) == TRANSECTS
        for transect in range(0, TRANSECTS, 20):
            assert lines[transect] == f"TREND t{transect} {trend_words(points[transect])}"

        # The followers all arrive at once, and then each has every line to work out again.
        followers = [Client() for _ in range(FOLLOWERS)]
        for number, follower in enumerate(followers):
            follower.send(f"FOLLOW {arguments(number)}")
        with within_a_second("a crossing, as the followers arrive"):
            assert walker.ask("CROSS outside 2025-01-01 t0 50 0") == "OK 5000"

        heard = []
        for follower in followers:
            assert follower.read() == f"OK {TRANSECTS}"
            heard.append([follower.read() for _ in range(TRANSECTS)])

        assert walker.ask("RETRACT cora/s6000") == f"OK {TRANSECTS}"
        for transect in range(0, TRANSECTS, 20):
            request, reply = crossing("late", 6_000, transect, 5_000)
            with within_a_second("a crossing, after a retraction from every transect"):
                assert walker.ask(request) == reply

        # Some periods have both of these dates, and the others only one.
        assert walker.ask(f"REDATE cora/s5000 {date_of(510)}") == f"OK {TRANSECTS}"
        with within_a_second("a crossing, after a correction on every transect"):
            assert walker.ask("CROSS outside 2025-01-01 t1 50 0") == "OK 5000"

        current = [walker.listing(f"TRENDS {arguments(number)}") for number in range(FOLLOWERS)]
        with ThreadPoolExecutor(FOLLOWERS) as pool:
            list(pool.map(catch_up, followers, heard, current))

        surviving = [point for point in points[0] if point[0] != 6_000] + [(6_000, 5_000)]
        surviving = [(510 if day == 5_000 else day, centimetres) for day, centimetres in surviving]
        for number, lines in enumerate(current):
            first, last = period(number)
            within = [(day, centimetres) for day, centimetres in surviving if first <= day <= last]
            assert lines[0] == f"TREND t0 {trend_words(within)}"


main()
