#!/usr/bin/env python3
"""Has the built program, $PROGRAM, report on a very long event: first a correction that spoils its
last round, and then an older copy of the file that takes away every result.
"""
import json
import os
import time

from desk import Desk

BOARDS = int(os.environ.get("BOARDS", 250))
ROUNDS = int(os.environ.get("ROUNDS", 40))
LEFT, END, ESCAPE = b"\x1b[D", b"\x1b[F", b"\x1b"


def round_of(shift, outcome):
    boards = [{"first": at, "second": BOARDS + (at + shift) % BOARDS} for at in range(BOARDS)]
    return {"lineup": {"boards": boards}, "outcomes": [outcome] * BOARDS, "scores": [0] * 2 * BOARDS}


def write_file(rounds):
    players = [{"name": f"P{number}"} for number in range(2 * BOARDS)]
    with open("event.json", "w") as file:
        json.dump({"players": players, "rounds": rounds}, file)


def press(desk, keys, *awaited):
    start = time.monotonic()
    desk.type(keys)
    desk.wait_for(*awaited)
    print(f"{awaited[0]} {time.monotonic() - start:.2f} s")


# The last round repeats the first, which nobody turned up for.
played = [round_of(shift, "draw") for shift in range(1, ROUNDS - 1)]
write_file([round_of(0, "both_absent"), *played, round_of(0, None)])

with Desk("event.json") as desk:
    press(desk, LEFT * ROUNDS + b"1", f"Round {ROUNDS}: P0–P{BOARDS} is now a rematch.")
    press(desk, ESCAPE, "quit")

    write_file([])
    count = f"The desk had {BOARDS * (ROUNDS - 1):,} results"
    press(desk, b"d", count, f"P0 beat P{BOARDS}.", "scroll")
    press(desk, END, f"Round {ROUNDS - 1}: P{BOARDS - 1} drew with")
