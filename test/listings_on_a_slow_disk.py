#!/usr/bin/env python3
"""Has a crowd read long listings at once, from a built server with a slow disk and little memory.

The server holds each listing until the changes before it are on disk, and all of them don't fit.
"""
import os
import shutil
import socket
import subprocess
from concurrent.futures import ThreadPoolExecutor

from helpers.harness import Client, check_replies, long_name, running_server

TRANSECTS = 10_000
SURVEYS = 10_000
RESEARCHERS = 100

# This makes each sync take 200 ms. With -D, the process that it starts is the server itself.
SLOW_DISK = [
    "strace", "-D", "-f", "--seccomp-bpf", "-o", os.devnull,
    "-e", "trace=fsync,fdatasync", "-e", "inject=fsync,fdatasync:delay_exit=200000",
]


def rates(surveys):
    """Every transect has that many surveys, and the first also has the ones for its history."""
    return [f"RATE {long_name(t)} {surveys + (0 if t else SURVEYS)} - -" for t in range(TRANSECTS)]


def trends():
    """These are the lines once only the first transect has surveys."""
    empty = [f"TREND {long_name(t)} 0 - - - - - short" for t in range(1, TRANSECTS)]
    return [f"TREND {long_name(0)} {SURVEYS} 2020-01-01 2020-01-01 - - - short", *empty]


def expect_all(researchers, lines):
    """The transects were defined in no fixed order, so this compares the lines once sorted."""
    size = sum(len(line) + 1 for line in lines)

    def expect(researcher):
        received = researcher.lines.read(size).splitlines()
        assert sorted(received) == lines, received[:1]

    with ThreadPoolExecutor(RESEARCHERS) as pool:
        list(pool.map(expect, researchers))


def main():
    with running_server():
        names = [long_name(t) for t in range(TRANSECTS)]
        check_replies([(f"TRANSECT {each} 0 0 100 0", "OK") for each in names])
        check_replies([(f"CROSS bad 2020-01-01 {each} 50 0", "OK 5000") for each in names])
        check_replies([
            (f"CROSS {long_name(survey)} 2020-01-01 {long_name(0)} 50 0", "OK 5000")
            for survey in range(SURVEYS)
        ])

    with running_server(SLOW_DISK, STET_MEMORY="64M"):
        coordinator = Client()
        researchers = [Client() for _ in range(RESEARCHERS)]
        for researcher in researchers:
            researcher.send("WATCH")
            expect_all([researcher], [f"OK {TRANSECTS}", *rates(1)])

        coordinator.send("RETRACT cora/bad")
        expect_all(researchers, rates(0))
        assert coordinator.read() == f"OK {TRANSECTS}"

        # Each kind of listing is asked for while another command is waiting for the disk.
        history = [f"SURVEY cora/{long_name(n)} 2020-01-01 5000 - -" for n in range(SURVEYS)]
        listings = {"RATES": rates(0), "WATCH": rates(0), f"HISTORY {long_name(0)}": history}
        listings |= {"TRENDS - -": trends(), "FOLLOW - -": trends()}
        for request, lines in listings.items():
            coordinator.send("RETRACT cora/unsent AHEAD")
            for researcher in researchers:
                researcher.send(request)
            expect_all(researchers, [f"OK {len(lines)}", *lines])
            assert coordinator.read() == "OK 0"

        # A client that has finished sending, as with `nc -N`, still gets its turn.
        readers = [Client() for _ in range(RESEARCHERS // 5)]
        coordinator.send("RETRACT cora/unsent AHEAD")
        for reader in readers:
            reader.send("RATES")
            reader.socket.shutdown(socket.SHUT_WR)
        expect_all(readers, [f"OK {TRANSECTS}", *rates(0)])


if shutil.which("strace") and subprocess.run([*SLOW_DISK, "true"]).returncode == 0:
    main()
else:
    with open(os.environ["SKIP_FILE"], "w") as reason:
        reason.write("it needs strace to slow the disk down")
