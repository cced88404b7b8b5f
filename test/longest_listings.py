#!/usr/bin/env python3
"""Fills the built server's memory, and asks for its longest listings."""
from contextlib import ExitStack
from itertools import count

from helpers.filling import crossing, fill, fresh_server
from helpers.harness import TOKEN, Client, Stranger, long_name, many_walkers, numbered, send_all


def check_history():
    with fresh_server(numbered("t", 20), "64M"):
        fill(numbered("t", 20))
        client = Client()
        surveys = int(client.listing("RATES t0")[0].split()[2])
        assert surveys >= 8_000, surveys
        for _ in range(3):
            assert len(client.listing("HISTORY t0")) == surveys


def check_trends():
    with fresh_server(numbered("t", 10_000), "128M"):
        fill(numbered("t", 10_000))
        client = Client()
        for _ in range(3):
            assert len(client.listing("TRENDS - -")) == 10_000


def fill_with_lone_crossings(transects):
    """Each crossing is a survey of its own."""
    with many_walkers() as walkers:
        for first in count(0, 1_000):
            numbers = range(first, first + 1_000)
            requests = [crossing(f"s{n}", n, transects[n % len(transects)]) for n in numbers]
            if "ERR full" in send_all(walkers, requests):
                return


def fill_around_a_full_transect(transects):
    fill(transects[:1], long_name, surveys=20_000)
    fill(transects[1:])


def check_every_listing(transects, fill_up):
    """Every other connection that the server will take is following, but asks for nothing."""
    with fresh_server(transects, "64M"), ExitStack() as stack:
        fill_up(transects)
        client = stack.enter_context(Client())
        while (follower := stack.enter_context(Stranger())).ask(f"AUTH {TOKEN}") == "OK cora":
            follower.listing("FOLLOW - - " + " ".join(transects[:50]))

        surveys = int(client.listing(f"RATES {transects[0]}")[0].split()[2])
        repeats = 4_080 // (len(transects[0]) + 1)
        listings = {f"HISTORY {transects[0]}": surveys}
        for command in ["RATES", "TRENDS - -", "WATCH", "FOLLOW - -"]:
            listings[command] = len(transects)
            listings[command + f" {transects[0]}" * repeats] = repeats
        for request, lines in listings.items():
            assert len(client.listing(request)) == lines


def main():
    check_history()
    check_trends()

    # These have the longest listings that the quotas allow, and the largest jumps as tables grow.
    check_every_listing([long_name(t) for t in range(10_000)], fill_around_a_full_transect)
    check_every_listing(numbered("t", 8), lambda transects: fill(transects, long_name))
    check_every_listing(numbered("t", 3_000), lambda transects: fill(transects, "{:049}".format))
    check_every_listing(numbered("t", 10), fill_with_lone_crossings)


main()
