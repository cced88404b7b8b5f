#!/usr/bin/env python3
"""Fills the built server's memory, and sends it what it already has."""
from harness import Client, running_server
from memory import define, fill, numbered

TRANSECTS = numbered("t", 340)


def main():
    with running_server(STET_MEMORY="64M"):
        define(TRANSECTS)
        fill(TRANSECTS)

        client = Client()
        assert client.ask("CROSS s0 1990-01-01 t0 50 0") == "OK 5000"
        assert client.ask("TRANSECT t0 0 0 100 0") == "OK"
        assert client.ask("CROSS new 2020-01-01 t0 50 0") == "ERR full"


main()
