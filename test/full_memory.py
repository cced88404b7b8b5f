#!/usr/bin/env python3
"""Fills the built server's memory with crossings, and checks that they can still be read."""
from collections import Counter

from helpers.exact import date_of
from helpers.filling import fill, fresh_server
from helpers.harness import Client, numbered

TRANSECTS = numbered("t", 1_000)


def name_of(survey):
    return f"{survey:032}"


def history(surveys):
    return [
        f"SURVEY cora/{name_of(survey)} {date_of(survey)} 5000 {'0 0' if survey else '- -'}"
        for survey in range(surveys)
    ]


def rates(counts):
    return sorted(f"RATE {transect} {count} 0 0" for transect, count in counts.items())


def trends(counts, first):
    return sorted(
        f"TREND {transect} {count - first} {date_of(first)} {date_of(count - 1)} 0 0 0 short"
        for transect, count in counts.items()
    )


def main():
    with fresh_server(TRANSECTS, "128M"):
        surveys = fill(TRANSECTS, name_of)
        counts = Counter(transect for crossed in surveys.values() for transect in crossed)

        # Every kind of listing still fits, both for one transect and for all.
        researcher = Client()
        for transect, count in counts.items():
            assert researcher.listing(f"HISTORY {transect}") == history(count)
        for command in ["RATES", "WATCH"]:
            assert researcher.listing(f"{command} t0") == [f"RATE t0 {counts['t0']} 0 0"]
            assert sorted(researcher.listing(command)) == rates(counts)
        follower = Client()
        for command in ["TRENDS", "FOLLOW"]:
            assert sorted(follower.listing(f"{command} - -")) == trends(counts, 0)

        # So does a retraction, and the news of it.
        assert Client().ask(f"RETRACT cora/{name_of(0)}") == f"OK {len(TRANSECTS)}"
        news = [researcher.read() for _ in TRANSECTS]
        assert sorted(news) == rates({transect: count - 1 for transect, count in counts.items()})
        assert sorted(follower.read() for _ in TRANSECTS) == trends(counts, 1)

        # And so does a correction, which moves the first date that's left on to the next.
        assert Client().ask(f"REDATE cora/{name_of(1)} {date_of(2)}") == f"OK {len(TRANSECTS)}"
        assert sorted(follower.read() for _ in TRANSECTS) == sorted(
            line.replace(str(date_of(1)), str(date_of(2))) for line in trends(counts, 1)
        )


main()
