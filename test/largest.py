#!/usr/bin/env python3
"""Runs the built server at its quotas, with many clients, and checks it against exact fractions."""
import random

from helpers.exact import date_of, rate_words, trend_words
from helpers.harness import Client, check_replies, long_name, running_server, stop_cleanly, timed

TRANSECTS = 10_000
SURVEYS = 20_000
WATCHERS = 50
FOLLOWERS = 10


# Every transect is 500 m long, and goes 3 m east for each 4 m north.
def position(transect, centimetres):
    easting = 400_000_000 + transect * 20_000 + 6 * centimetres
    northing = 6_000_000_000 + 8 * centimetres
    return f"{easting / 1000:.3f} {northing / 1000:.3f}"


def crossing(survey, day, transect, centimetres):
    where = f"{long_name(transect)} {position(transect, centimetres)}"
    return f"CROSS {survey} {date_of(day)} {where}", f"OK {centimetres}"


def main():
    generator = random.Random(1)

    # There are two surveys a day, so that they all fit between 1990 and today.
    points = [(n // 2, 45_000 - 2 * n + generator.randrange(3_000)) for n in range(SURVEYS)]
    surveys = [crossing(long_name(n), day, 0, cm) for n, (day, cm) in enumerate(points)]
    surveys[0] = crossing(long_name(0), 12_000, 0, points[0][1])  # This date is corrected later.
    generator.shuffle(surveys)
    expected = [f"RATE {long_name(0)} {SURVEYS} {rate_words(points)}"]
    expected += [f"RATE {long_name(transect)} 0 - -" for transect in range(1, TRANSECTS)]
    trends = [f"TREND {long_name(0)} {trend_words(points)}"]
    trends += [f"TREND {long_name(transect)} 0 - - - - - short" for transect in range(1, TRANSECTS)]

    with running_server():
        with timed(f"defining {TRANSECTS} transects"):
            check_replies([
                (f"TRANSECT {long_name(t)} {position(t, 0)} {position(t, 50_000)}", "OK")
                for t in range(TRANSECTS)
            ])

        client = Client()
        assert client.ask("TRANSECT another 0 0 1 1") == "ERR full"
        with timed("one survey of every transect"):
            check_replies([crossing("bad", 12_000, t, 49_999) for t in range(TRANSECTS)])

        watchers = [Client() for _ in range(WATCHERS)]
        for watcher in watchers:
            assert len(watcher.listing("WATCH")) == TRANSECTS

        followers = [Client() for _ in range(FOLLOWERS)]
        for follower in followers:
            assert len(follower.listing("FOLLOW - -")) == TRANSECTS

        with timed("correcting its date"):
            assert client.ask("REDATE cora/bad 2020-01-01") == f"OK {TRANSECTS}"
        for follower in followers:
            for _ in range(TRANSECTS):
                assert follower.read().endswith(" 1 2020-01-01 2020-01-01 - - - short")

        with timed("retracting it"):
            assert client.ask("RETRACT cora/bad") == f"OK {TRANSECTS}"
        with timed(f"{SURVEYS} surveys of one transect, with watchers and followers"):
            check_replies(surveys)
        assert client.ask(crossing("another", 0, 0, 0)[0]) == "ERR full"
        with timed("correcting a survey of the full transect"):
            assert client.ask(f"REDATE cora/{long_name(0)} {date_of(0)}") == "OK 1"
        with timed("a stray crossing, a mistyped retraction and one that's ahead"):
            stray = f"CROSS another 1990-01-01 {long_name(0)} 80400000 -54000000"
            assert client.ask(stray) == "ERR off_line 10000000000"
            assert client.ask("RETRACT cora/another") == "ERR no_such_survey"
            assert client.ask("RETRACT cora/another AHEAD") == "OK 0"

        for watcher in watchers:
            while watcher.read() != expected[0]:
                pass
        for follower in followers:
            while follower.read() != trends[0]:
                pass

    # That server was killed, so the next one replays its log. The one after loads a snapshot.
    for _ in range(2):
        with running_server() as server:
            client = Client()
            with timed("RATES"):
                assert sorted(client.listing("RATES")) == expected
            with timed("TRENDS"):
                assert sorted(client.listing("TRENDS - -")) == trends
            with timed("HISTORY"):
                history = client.listing(f"HISTORY {long_name(0)}")
            assert [int(line.split()[3]) for line in history] == [cm for _, cm in points]
            assert history[999].endswith(" " + rate_words(points[:1_000]))

            stop_cleanly(server)


main()
