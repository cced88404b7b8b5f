#!/usr/bin/env python3
"""Checks that a restart makes little more room than retractions have, whatever they've emptied."""
import random
import shutil

from helpers.filling import define, fill, numbered, retract
from helpers.harness import running_server

OTHERS = numbered("u", 100)


def check(how_many, is_retracted):
    shutil.rmtree("data", ignore_errors=True)
    transects = numbered("t", how_many)
    with running_server(STET_MEMORY="32M") as server:
        define(transects + OTHERS)
        random.Random(1).shuffle(transects)  # That scatters what's freed.
        flood = fill(transects)
        retract({survey: flood[survey] for n, survey in enumerate(flood) if is_retracted(n)})
        before = sum(fill(OTHERS, "r{}".format).values())
        server.terminate()
        assert server.wait(30) == 0

    with running_server(STET_MEMORY="32M"):
        after = sum(fill(OTHERS, "q{}".format).values())

    print(f"{sum(flood.values())} crossings, then {before}, and {after} more after a restart")
    assert after <= before / 9, (how_many, before, after)


def main():
    check(10, lambda n: n >= 100)
    check(200, lambda n: n % 4 != 0)
    check(200, lambda n: n % 2 != 0)
    check(2_000, lambda n: n >= 4)
    check(2_000, lambda n: True)


main()
