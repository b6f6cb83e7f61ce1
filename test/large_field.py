#!/usr/bin/env python3
"""Has the built program, $PROGRAM, pair a field far larger than any club's, round after round.

Each round is checked against the spec's rules from the saved file alone.
"""
import fcntl
import json
import os
import pty
import random
import struct
import subprocess
import termios
import time

PLAYERS = int(os.environ.get("PLAYERS", 501))
ROUNDS = int(os.environ.get("ROUNDS", 9))


def run_desk(keys):
    """Types the keys once the desk is on the screen, and waits for it to quit."""
    keyboard, terminal = pty.openpty()
    fcntl.ioctl(terminal, termios.TIOCSWINSZ, struct.pack("4H", 24, 80, 0, 0))
    desk = subprocess.Popen([os.environ["PROGRAM"], "club.json"], stdin=terminal, stdout=terminal)
    os.close(terminal)

    screen = b""
    while b"Standings" not in screen:
        screen += os.read(keyboard, 4096)

    os.write(keyboard, keys)
    try:
        while os.read(keyboard, 4096):
            pass
    except OSError:
        pass  # On Linux, this is how a read says that the program has closed the terminal.

    os.close(keyboard)
    assert desk.wait() == 0


rng = random.Random(1)
club = {"players": [{"name": f"Player {number}"} for number in range(PLAYERS)], "rounds": []}
met, had_bye = set(), set()
for number in range(ROUNDS):
    with open("club.json", "w") as file:
        json.dump(club, file)

    start = time.monotonic()
    run_desk(b"pwwc\rq")
    print(f"round {number + 1}: {time.monotonic() - start:.2f} s")

    with open("club.json") as file:
        club = json.load(file)
    assert len(club["rounds"]) == number + 1
    lineup = club["rounds"][-1]["lineup"]
    games = {frozenset(board.values()) for board in lineup["boards"]}
    byes = [lineup["bye"]] if "bye" in lineup else []
    seated = [player for board in lineup["boards"] for player in board.values()]
    assert sorted(seated + byes) == list(range(PLAYERS))
    assert met.isdisjoint(games) and had_bye.isdisjoint(byes)

    met.update(games)
    had_bye.update(byes)
    club["rounds"][-1]["outcomes"] = rng.choices(["first_won", "draw", "second_won"], k=len(games))
