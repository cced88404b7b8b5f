#!/usr/bin/env python3
"""Retracts many surveys at once on the built server, all dated outside a follower's period."""
from contextlib import ExitStack

from helpers.filling import define, fill
from helpers.harness import Client, numbered, running_server, send_all

TRANSECTS = numbered("t", 200)
COORDINATORS = 16

# Whether the follower falls behind is a matter of timing, so this is tried several times.
FLOODS = "srqponml"


def main():
    with running_server(), ExitStack() as stack:
        define(TRANSECTS)
        coordinators = [stack.enter_context(Client()) for _ in range(COORDINATORS)]
        kept = [f"CROSS k{yy} 20{yy}-04-01 {name} 50 0" for yy in (12, 16, 20) for name in TRANSECTS]
        assert set(send_all(coordinators, kept)) == {"OK 5000"}

        for prefix in FLOODS:
            flood = fill(TRANSECTS, f"{prefix}{{}}".format, surveys=60)
            with Client() as follower:
                assert len(follower.listing("FOLLOW 2010-01-01 -")) == len(TRANSECTS)
                replies = send_all(coordinators, [f"RETRACT cora/{survey}" for survey in flood])
                assert replies == ["OK 200"] * 60, replies

                # Any news is sent before the second of these is read.
                for _ in range(2):
                    assert follower.listing("RATES t0") == ["RATE t0 3 0 0"]


main()
