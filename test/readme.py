#!/usr/bin/env python3
"""Runs README.md's examples in order on the built server, each on a connection of its own."""
import re
from contextlib import ExitStack
from pathlib import Path

from helpers.harness import Stranger, catch_up, running_server

README = (Path(__file__).parent.parent / "README.md").read_text()


def run_example(client, example):
    for line in example.splitlines():
        shown = line.strip()
        if shown.startswith("> "):
            client.send(shown.removeprefix("> "))
        else:
            reply = client.read()
            assert reply == shown, (shown, reply)


def main():
    settings = dict(re.findall(r"(TOKENS|COORDINATORS)=(\S+)", README))
    examples = re.findall(r"^    > .*\n(?:    .*\n)*", README, re.MULTILINE)
    assert len(examples) >= 4, examples

    with running_server(**settings), ExitStack() as stack:
        clients = [stack.enter_context(Stranger()) for _ in examples]
        for number, example in enumerate(examples):
            run_example(clients[number], example)

            # The first example's watcher is sent the line that ends the second.
            if number == 1:
                catch_up(clients[0], [], [example.splitlines()[-1].strip()])


main()
