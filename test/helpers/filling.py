"""Fills the built server's memory, for the scripts in test/."""
import shutil
from contextlib import contextmanager
from itertools import count

from helpers.exact import date_of
from helpers.harness import Client, many_walkers, running_server, send_all


def define(transects):
    with Client() as coordinator:
        replies = send_all([coordinator], [f"TRANSECT {name} 0 0 100 0" for name in transects])
    assert set(replies) == {"OK"}, set(replies)


@contextmanager
def fresh_server(transects, memory):
    """Runs a server that has these transects and no other data, with this limit on its memory."""
    shutil.rmtree("data", ignore_errors=True)
    with running_server(STET_MEMORY=memory) as server:
        define(transects)
        yield server


def crossing(survey, number, transect):
    """The dates begin again after 35 years, so that none is in the future."""
    return f"CROSS {survey} {date_of(number % 13_000)} {transect} 50 0"


def fill(transects, name_of="s{}".format, surveys=None):
    """Surveys the transects that many times, or else until there's no room.

    Returns the transects on which each survey was accepted.
    """
    accepted = {}
    with many_walkers() as walkers:
        at_once = max(1, 200 // len(transects))
        for first in count(0, at_once):
            numbers = [n for n in range(first, first + at_once) if surveys is None or n < surveys]
            requests = [crossing(name_of(n), n, t) for n in numbers for t in transects]
            replies = send_all(walkers, requests)
            assert set(replies) <= {"OK 5000", "ERR full"}, set(replies)
            for index, number in enumerate(numbers):
                own = replies[index * len(transects):(index + 1) * len(transects)]
                crossed = [name for name, reply in zip(transects, own) if reply == "OK 5000"]
                if crossed:
                    accepted[name_of(number)] = crossed
            if not numbers or "ERR full" in replies:
                assert surveys is None or not numbers, "there wasn't room for that many"
                return accepted


def retract(surveys):
    """Takes each survey's transects, as `fill` returns them."""
    with Client() as coordinator:
        replies = send_all([coordinator], [f"RETRACT cora/{survey}" for survey in surveys])
    assert replies == [f"OK {len(crossed)}" for crossed in surveys.values()]
