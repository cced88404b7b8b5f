#!/usr/bin/env python3
"""Times trends on the built server, with 200 transects of 500 surveys each, and 50 followers."""
import random
from concurrent.futures import ThreadPoolExecutor

from helpers.exact import date_of, trend_words
from helpers.harness import Client, catch_up, check_replies, running_server, timed

TRANSECTS = 200
SURVEYS = 500
FOLLOWERS = 50


def crossing(survey, day, transect, centimetres):
    return f"CROSS {survey} {date_of(day)} t{transect} {centimetres / 100:.2f} 0", f"OK {centimetres}"


def period(follower):
    """Each is different, and they all include day 6,000."""
    return 20 * follower, 12_000 - 20 * follower


def arguments(follower):
    return " ".join(str(date_of(day)) for day in period(follower))


def main():
    generator = random.Random(1)
    points = [
        [(25 * survey, 9_000 - 5 * survey + generator.randrange(900)) for survey in range(SURVEYS)]
        for _ in range(TRANSECTS)
    ]

    with running_server():
        walker = Client()
        for transect in range(TRANSECTS):
            assert walker.ask(f"TRANSECT t{transect} 0 0 100 0") == "OK"
        check_replies([
            crossing(f"s{day}", day, transect, centimetres)
            for transect in range(TRANSECTS)
            for day, centimetres in points[transect]
        ])

        with timed("TRENDS", under=1):
            lines = walker.listing("TRENDS - -")
        assert len(lines) == TRANSECTS
        for transect in range(0, TRANSECTS, 20):
            assert lines[transect] == f"TREND t{transect} {trend_words(points[transect])}"

        # The followers all arrive at once, and then each has every line to work out again.
        followers = [Client() for _ in range(FOLLOWERS)]
        for number, follower in enumerate(followers):
            follower.send(f"FOLLOW {arguments(number)}")
        with timed("a crossing, as the followers arrive", under=1):
            assert walker.ask("CROSS outside 2025-01-01 t0 50 0") == "OK 5000"

        heard = []
        for follower in followers:
            assert follower.read() == f"OK {TRANSECTS}"
            heard.append([follower.read() for _ in range(TRANSECTS)])

        assert walker.ask("RETRACT cora/s6000") == f"OK {TRANSECTS}"
        for transect in range(0, TRANSECTS, 20):
            request, reply = crossing("late", 6_000, transect, 5_000)
            with timed("a crossing, after a retraction from every transect", under=1):
                assert walker.ask(request) == reply

        # Some periods have both of these dates, and the others only one.
        assert walker.ask(f"REDATE cora/s5000 {date_of(510)}") == f"OK {TRANSECTS}"
        with timed("a crossing, after a correction on every transect", under=1):
            assert walker.ask("CROSS outside 2025-01-01 t1 50 0") == "OK 5000"

        current = [walker.listing(f"TRENDS {arguments(number)}") for number in range(FOLLOWERS)]
        with ThreadPoolExecutor(FOLLOWERS) as pool:
            list(pool.map(catch_up, followers, heard, current))

        surviving = [point for point in points[0] if point[0] != 6_000] + [(6_000, 5_000)]
        surviving = [(510 if day == 5_000 else day, centimetres) for day, centimetres in surviving]
        for number, lines in enumerate(current):
            first, last = period(number)
            within = [(day, centimetres) for day, centimetres in surviving if first <= day <= last]
            assert lines[0] == f"TREND t0 {trend_words(within)}"


main()
