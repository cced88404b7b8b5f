"""Fills the built server's memory, for the scripts in test/."""
from contextlib import ExitStack
from itertools import count

from helpers.exact import date_of
from helpers.harness import Client

WALKERS = 50


def numbered(prefix, how_many):
    return [f"{prefix}{number}" for number in range(how_many)]


def define(transects):
    with Client() as coordinator:
        replies = send_all([coordinator], [f"TRANSECT {name} 0 0 100 0" for name in transects])
    assert set(replies) == {"OK"}, set(replies)


def crossing(survey, number, transect):
    """The dates begin again after 35 years, so that none is in the future."""
    return f"CROSS {survey} {date_of(number % 13_000)} {transect} 50 0"


def send_all(walkers, requests):
    """Shares the requests out, and returns their replies in order."""
    replies = []
    for start in range(0, len(requests), 1_000):
        batch = requests[start:start + 1_000]
        for first, walker in enumerate(walkers[:len(batch)]):
            walker.send("\n".join(batch[first::len(walkers)]))
        replies += [walkers[index % len(walkers)].read() for index in range(len(batch))]
    return replies


def fill(transects, name_of="s{}".format, surveys=None):
    """Surveys the transects that many times, or else until there's no room.

    Returns how many crossings each survey had accepted.
    """
    accepted = {}
    with ExitStack() as stack:
        walkers = [stack.enter_context(Client()) for _ in range(WALKERS)]
        at_once = max(1, 200 // len(transects))
        for first in count(0, at_once):
            numbers = [n for n in range(first, first + at_once) if surveys is None or n < surveys]
            requests = [crossing(name_of(n), n, t) for n in numbers for t in transects]
            replies = send_all(walkers, requests)
            assert set(replies) <= {"OK 5000", "ERR full"}, set(replies)
            for index, number in enumerate(numbers):
                own = replies[index * len(transects):(index + 1) * len(transects)]
                accepted[name_of(number)] = own.count("OK 5000")
            if not numbers or "ERR full" in replies:
                assert surveys is None or not numbers, "there wasn't room for that many"
                return {survey: crossings for survey, crossings in accepted.items() if crossings}


def retract(surveys):
    """Takes each survey's number of crossings, as `fill` returns them."""
    with Client() as coordinator:
        replies = send_all([coordinator], [f"RETRACT cora/{survey}" for survey in surveys])
    assert replies == [f"OK {crossings}" for crossings in surveys.values()]
