#!/usr/bin/env python3
"""Fills the built server's memory, and sends it what it already has."""
from helpers.filling import crossing, fill, fresh_server
from helpers.harness import Client, many_walkers, numbered, running_server, send_all, stop_cleanly

TRANSECTS = numbered("t", 340)


def main():
    with fresh_server(TRANSECTS, "64M"):
        surveys = fill(TRANSECTS)

        client = Client()
        assert client.ask("CROSS s0 1990-01-01 t0 50 0") == "OK 5000"
        assert client.ask("TRANSECT t0 0 0 100 0") == "OK"
        assert client.ask("CROSS new 2020-01-01 t0 50 0") == "ERR full"

        rates = client.listing("RATES")

    repeats = [
        crossing(survey, number, transect)
        for number, survey in enumerate(surveys)
        if number % 10 == 0 and surveys[survey] == TRANSECTS
        for transect in TRANSECTS
    ]

    # With a lower limit, it's well past full. Many walkers resend every tenth survey at once. That
    # server was killed, so the next one replays its log, and the one after loads a snapshot.
    for _ in range(2):
        with running_server(STET_MEMORY="48M") as server, many_walkers() as walkers:
            assert set(send_all(walkers, repeats)) == {"OK 5000"}
            assert walkers[0].ask("CROSS new 2020-01-01 t0 50 0") == "ERR full"
            assert walkers[0].listing("RATES") == rates
            stop_cleanly(server)


main()
