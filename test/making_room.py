#!/usr/bin/env python3
"""Fills the built server's memory, retracts surveys, and sees how much room that has made."""
from helpers.filling import define, fill, numbered, retract
from helpers.harness import running_server


def main():
    with running_server(STET_MEMORY="128M"):
        define(numbered("t", 1_000) + numbered("u", 1_000))
        flood = fill(numbered("t", 1_000))
        retract(flood)
        again = fill(numbered("u", 1_000), "r{}".format)

    first, second = sum(flood.values()), sum(again.values())
    print(f"{first} crossings, and then {second}")
    assert first >= 400_000 and second >= 0.9 * first, (first, second)


main()
