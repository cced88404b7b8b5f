#!/usr/bin/env python3
"""Fills the built server's memory, retracts surveys, and sees how much room that has made."""
import random

from helpers.filling import fill, fresh_server, retract
from helpers.harness import numbered, running_server, side_by_side, stop_cleanly


def size_of(surveys):
    return sum(len(crossed) for crossed in surveys.values())


def check_room_for_others():
    """Retracting everything makes room for nearly as many crossings of other transects."""
    transects, others = numbered("t", 1_000), numbered("u", 1_000)
    with fresh_server(transects + others, "128M"):
        flood = fill(transects)
        retract(flood)
        again = fill(others, "r{}".format)

    first, second = size_of(flood), size_of(again)
    print(f"{first} crossings, and then {second}")
    assert first >= 400_000 and second >= 0.9 * first, (first, second)


def check_against_a_restart(how_many, is_retracted):
    """A restart makes little more room than the retractions have, whatever they've emptied."""
    transects, others = numbered("t", how_many), numbered("u", 100)
    with fresh_server(transects + others, "32M") as server:
        random.Random(1).shuffle(transects)  # That scatters what's freed.
        flood = fill(transects)
        retract({survey: flood[survey] for n, survey in enumerate(flood) if is_retracted(n)})
        before = size_of(fill(others, "r{}".format))
        stop_cleanly(server)

    with running_server(STET_MEMORY="32M"):
        after = size_of(fill(others, "q{}".format))

    print(f"{size_of(flood)} crossings, then {before}, and {after} more after a restart")
    assert after <= before / 9, (how_many, before, after)


def check_restarts():
    check_against_a_restart(10, lambda n: n >= 100)
    check_against_a_restart(200, lambda n: n % 4 != 0)
    check_against_a_restart(200, lambda n: n % 2 != 0)
    check_against_a_restart(2_000, lambda n: n >= 4)
    check_against_a_restart(2_000, lambda n: True)


# One after the other, these would take over a minute.
side_by_side(check_room_for_others, check_restarts)
