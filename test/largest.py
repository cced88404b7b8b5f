#!/usr/bin/env python3
"""Runs the built server at its quotas, with many clients, and checks it against exact fractions.

It's run in an empty folder, with the program's path in PROGRAM and a free port in PORT.
"""
import random
import time
from contextlib import contextmanager
from datetime import date, timedelta
from fractions import Fraction

from harness import Client, running_server, send_together

TRANSECTS = 10_000
SURVEYS = 20_000
WATCHERS = 50


@contextmanager
def timed(what):
    start = time.monotonic()
    yield
    print(f"{what}: {time.monotonic() - start:.3f} s")


def name(number):
    return f"{number:064}"


# Every transect is 500 m long, and goes 3 m east for each 4 m north.
def position(transect, centimetres):
    easting = 400_000_000 + transect * 20_000 + 6 * centimetres
    northing = 6_000_000_000 + 8 * centimetres
    return f"{easting / 1000:.3f} {northing / 1000:.3f}"


def crossing(survey, day, transect, centimetres):
    when = date(1990, 1, 1) + timedelta(days=day)
    request = f"CROSS {survey} {when} {name(transect)} {position(transect, centimetres)}"
    return request, f"OK {centimetres}"


def yearly(centimetres_per_day):
    exact = centimetres_per_day * Fraction("3652.5")
    return int(exact + Fraction(1 if exact > 0 else -1, 2))


def mean_on(wanted, points):
    distances = [centimetres for day, centimetres in points if day == wanted]
    return Fraction(sum(distances), len(distances))


def rate_words(points):
    """The points are (day, centimetres) pairs."""
    first, last = min(points)[0], max(points)[0]
    end_point = (mean_on(last, points) - mean_on(first, points)) / (last - first)
    mean_day = Fraction(sum(day for day, _ in points), len(points))
    covariance = sum((day - mean_day) * centimetres for day, centimetres in points)
    variance = sum((day - mean_day) ** 2 for day, _ in points)
    return f"{yearly(end_point)} {yearly(covariance / variance)}"


def main():
    generator = random.Random(1)

    # There are two surveys a day, so that they all fit between 1990 and today.
    points = [(n // 2, 45_000 - 2 * n + generator.randrange(3_000)) for n in range(SURVEYS)]
    surveys = [crossing(name(n), day, 0, cm) for n, (day, cm) in enumerate(points)]
    generator.shuffle(surveys)
    expected = [f"RATE {name(0)} {SURVEYS} {rate_words(points)}"]
    expected += [f"RATE {name(transect)} 0 - -" for transect in range(1, TRANSECTS)]

    with running_server():
        with timed(f"defining {TRANSECTS} transects"):
            send_together([
                (f"TRANSECT {name(t)} {position(t, 0)} {position(t, 50_000)}", "OK")
                for t in range(TRANSECTS)
            ])

        client = Client()
        assert client.ask("TRANSECT another 0 0 1 1") == "ERR full"
        with timed("one survey of every transect"):
            send_together([crossing("bad", 12_000, t, 49_999) for t in range(TRANSECTS)])

        watchers = [Client() for _ in range(WATCHERS)]
        for watcher in watchers:
            assert len(watcher.listing("WATCH")) == TRANSECTS

        with timed("retracting it"):
            assert client.ask("RETRACT cora/bad") == f"OK {TRANSECTS}"
        with timed(f"{SURVEYS} surveys of one transect, with {WATCHERS} watchers"):
            send_together(surveys)
        assert client.ask(crossing("another", 0, 0, 0)[0]) == "ERR full"
        with timed("a stray crossing, a mistyped retraction and one that's ahead"):
            stray = f"CROSS another 1990-01-01 {name(0)} 80400000 -54000000"
            assert client.ask(stray) == "ERR off_line 10000000000"
            assert client.ask("RETRACT cora/another") == "ERR no_such_survey"
            assert client.ask("RETRACT cora/another AHEAD") == "OK 0"

        for watcher in watchers:
            while watcher.read() != expected[0]:
                pass

    # That server was killed, so the next one replays its log. The one after loads a snapshot.
    for _ in range(2):
        with running_server() as server:
            client = Client()
            with timed("RATES"):
                assert sorted(client.listing("RATES")) == expected
            with timed("HISTORY"):
                history = client.listing(f"HISTORY {name(0)}")
            assert [int(line.split()[3]) for line in history] == [cm for _, cm in points]
            assert history[999].endswith(" " + rate_words(points[:1_000]))

            server.terminate()
            assert server.wait(30) == 0


main()
