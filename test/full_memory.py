#!/usr/bin/env python3
"""Fills the built server's memory with crossings, and checks that they can still be read."""
from concurrent.futures import ThreadPoolExecutor
from datetime import date, timedelta

from helpers.harness import WRITERS, Client, running_server, send_together

TRANSECTS = 1_000


def date_of(survey):
    return date(1990, 1, 1) + timedelta(days=survey)


def name_of(survey):
    return f"{survey:032}"


def fill():
    """Surveys every transect until there's no room. Returns how many surveys each one took."""

    def walk(transects):
        client = Client()
        counts = dict.fromkeys(transects, 0)
        while True:
            client.send("\n".join(
                f"CROSS {name_of(survey)} {date_of(survey)} t{transect} 50 0"
                for transect, survey in counts.items()
            ))
            replies = [client.read() for _ in transects]
            assert set(replies) <= {"OK 5000", "ERR full"}, replies
            for transect, reply in zip(transects, replies):
                counts[transect] += reply == "OK 5000"
            if "ERR full" in replies:
                return counts

    with ThreadPoolExecutor(WRITERS) as pool:
        shares = pool.map(walk, [range(first, TRANSECTS, WRITERS) for first in range(WRITERS)])
        return {transect: count for share in shares for transect, count in share.items()}


def history(surveys):
    return [
        f"SURVEY cora/{name_of(survey)} {date_of(survey)} 5000 {'0 0' if survey else '- -'}"
        for survey in range(surveys)
    ]


def rates(counts):
    return sorted(f"RATE t{transect} {count} 0 0" for transect, count in counts.items())


def trends(counts, first):
    return sorted(
        f"TREND t{transect} {count - first} {date_of(first)} {date_of(count - 1)} 0 0 0 short"
        for transect, count in counts.items()
    )


def main():
    with running_server(STET_MEMORY="128M"):
        send_together([(f"TRANSECT t{t} 0 0 100 0", "OK") for t in range(TRANSECTS)])
        counts = fill()

        # Every kind of listing still fits, both for one transect and for all.
        researcher = Client()
        for transect, count in counts.items():
            assert researcher.listing(f"HISTORY t{transect}") == history(count)
        for command in ["RATES", "WATCH"]:
            assert researcher.listing(f"{command} t0") == [f"RATE t0 {counts[0]} 0 0"]
            assert sorted(researcher.listing(command)) == rates(counts)
        follower = Client()
        for command in ["TRENDS", "FOLLOW"]:
            assert sorted(follower.listing(f"{command} - -")) == trends(counts, 0)

        # So does a retraction, and the news of it.
        assert Client().ask(f"RETRACT cora/{name_of(0)}") == f"OK {TRANSECTS}"
        news = [researcher.read() for _ in range(TRANSECTS)]
        assert sorted(news) == rates({transect: count - 1 for transect, count in counts.items()})
        assert sorted(follower.read() for _ in range(TRANSECTS)) == trends(counts, 1)

        # And so does a correction, which moves the first date that's left on to the next.
        assert Client().ask(f"REDATE cora/{name_of(1)} {date_of(2)}") == f"OK {TRANSECTS}"
        assert sorted(follower.read() for _ in range(TRANSECTS)) == sorted(
            line.replace(str(date_of(1)), str(date_of(2))) for line in trends(counts, 1)
        )


main()
