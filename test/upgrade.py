#!/usr/bin/env python3
"""Opens the folders in old_data/, which earlier versions saved at a clean stop.

The expected answers are what those versions gave.
"""
import shutil
from pathlib import Path

from helpers.exact import trend_words
from helpers.harness import Client, running_server, stop_cleanly

HISTORY = [
    "SURVEY cora/reset 1980-01-06 5000 - -",
    "SURVEY cora/spring-20 2020-04-01 5600 149 149",
    "SURVEY cora/spring-24 2024-04-01 5000 0 61",
    "SURVEY cora/stray 2025-04-01 1000 -884 -329",
]
POINTS = [(-3_648, 5_000), (11_048, 5_600), (12_509, 5_000), (12_874, 1_000)]


def use_old_data(folder):
    shutil.rmtree("data", ignore_errors=True)
    shutil.copytree(Path(__file__).parent / "old_data" / folder, "data")


def check_before_off_line():
    """This is from the last version without `off_line` and `early_date`.

    It has a crossing that's 950 m to one side, one from 1980, a survey that was retracted after it
    arrived, and one that was retracted before.
    """
    use_old_data("before_off_line")

    # The second server loads what the first one saved.
    for _ in range(2):
        with running_server() as server:
            client = Client()
            for survey in ["bad", "unsent"]:
                request = f"CROSS {survey} 2022-04-01 north-1 431230 5612040"
                assert client.ask(request) == "ERR retracted"
                assert client.ask(f"RETRACT cora/{survey}") == "OK 0"

            # What was accepted then is refused now, but it still counts.
            assert client.ask("CROSS stray 2025-04-01 north-1 431966 5611438") == "ERR off_line 95000"
            assert client.ask("CROSS reset 1980-01-06 north-1 431230 5612040") == "ERR early_date"

            assert client.listing("RATES") == ["RATE north-1 4 -884 -329"]
            assert client.listing("HISTORY north-1") == HISTORY
            assert client.listing("TRENDS - -") == [f"TREND north-1 {trend_words(POINTS)}"]
            assert client.listing("TRENDS - 1989-12-31") == [
                "TREND north-1 1 1980-01-06 1980-01-06 - - - short"
            ]
            stop_cleanly(server)

    with running_server():
        client = Client()

        # The survey from 1980 can be corrected, but can't go back.
        assert client.ask("REDATE cora/reset 1990-01-01") == "OK 1"
        assert client.ask("REDATE cora/reset 1980-01-06") == "ERR early_date"
        assert client.ask("CROSS reset 1980-01-06 north-1 431230 5612040") == "ERR early_date"
        corrected = [(0, 5_000), *POINTS[1:]]
        assert client.listing("TRENDS - -") == [f"TREND north-1 {trend_words(corrected)}"]

        for survey in ["stray", "reset"]:
            assert client.ask(f"RETRACT cora/{survey}") == "OK 1"
        assert client.listing("RATES") == ["RATE north-1 2 -1500 -1500"]


def check_with_a_correction():
    """The owner's case. Survey s was corrected from 2006 to 2016, and u was retracted ahead."""
    use_old_data("with_a_correction")
    with running_server():
        client = Client()
        assert client.listing("RATES a") == ["RATE a 2 -1000 -1000"]
        assert client.ask("CROSS s 2006-04-01 b 50 50") == "OK 5000"
        assert client.listing("HISTORY b") == ["SURVEY cora/s 2016-04-01 5000 - -"]
        assert client.ask("CROSS u 2020-04-01 a 50 0") == "ERR retracted"


check_before_off_line()
check_with_a_correction()
