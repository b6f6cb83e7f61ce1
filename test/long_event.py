#!/usr/bin/env python3
"""Has the built program, $PROGRAM, report on a very long event: first a correction that spoils its
last round, and then an older copy of the file that takes away every result.
"""
import fcntl
import json
import os
import pty
import select
import struct
import subprocess
import termios
import time

BOARDS = int(os.environ.get("BOARDS", 250))
ROUNDS = int(os.environ.get("ROUNDS", 40))
LEFT, END, ESCAPE = b"\x1b[D", b"\x1b[F", b"\x1b"


def round_of(shift, outcome):
    boards = [{"first": at, "second": BOARDS + (at + shift) % BOARDS} for at in range(BOARDS)]
    return {"lineup": {"boards": boards}, "outcomes": [outcome] * BOARDS, "scores": [0] * 2 * BOARDS}


def write_file(rounds):
    players = [{"name": f"P{number}"} for number in range(2 * BOARDS)]
    with open("event.json", "w") as file:
        json.dump({"players": players, "rounds": rounds}, file)


def press(keys, *awaited):
    start, screen = time.monotonic(), b""
    os.write(keyboard, keys)
    while not all(words.encode() in screen for words in awaited):
        assert select.select([keyboard], [], [], 60)[0], f"it didn't show {awaited}, but {screen}"
        screen += os.read(keyboard, 4096)

    print(f"{awaited[0]} {time.monotonic() - start:.2f} s")


# The last round repeats the first, which nobody turned up for.
played = [round_of(shift, "draw") for shift in range(1, ROUNDS - 1)]
write_file([round_of(0, "both_absent"), *played, round_of(0, None)])

keyboard, terminal = pty.openpty()
fcntl.ioctl(terminal, termios.TIOCSWINSZ, struct.pack("4H", 24, 80, 0, 0))
desk = subprocess.Popen([os.environ["PROGRAM"], "event.json"], stdin=terminal, stdout=terminal)
os.close(terminal)
try:
    press(b"", "Standings")
    press(LEFT * ROUNDS + b"1", f"Round {ROUNDS}: P0–P{BOARDS} is now a rematch.")
    press(ESCAPE, "quit")

    write_file([])
    press(b"d", f"The desk had {BOARDS * (ROUNDS - 1):,} results", f"P0 beat P{BOARDS}.", "scroll")
    press(END, f"Round {ROUNDS - 1}: P{BOARDS - 1} drew with")
finally:
    desk.kill()
    desk.wait()
