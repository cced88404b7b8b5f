#!/usr/bin/env python3
"""Fills the built server's memory, and asks for its longest listings."""
import shutil
from contextlib import contextmanager

from harness import Client, running_server
from memory import define, fill, numbered


@contextmanager
def server_with(transects, limit):
    shutil.rmtree("data", ignore_errors=True)
    with running_server(STET_MEMORY=limit):
        define(transects)
        yield


def check_history():
    with server_with(numbered("t", 20), "64M"):
        fill(numbered("t", 20))
        client = Client()
        surveys = int(client.listing("RATES t0")[0].split()[2])
        assert surveys >= 8_000, surveys
        for _ in range(3):
            assert len(client.listing("HISTORY t0")) == surveys


def check_trends():
    with server_with(numbered("t", 10_000), "128M"):
        fill(numbered("t", 10_000))
        client = Client()
        for _ in range(3):
            assert len(client.listing("TRENDS - -")) == 10_000


def main():
    check_history()
    check_trends()


main()
