#!/usr/bin/env python3
"""Has the built program, $PROGRAM, pair a field far larger than any club's, round after round.

Each round is checked against the spec's rules and the side limit, from the saved file alone. The last
few have forfeits and players who are away, and each of those is taken back and confirmed again.
"""
import fcntl
import json
import os
import pty
import random
import struct
import subprocess
import termios
import time

PLAYERS = int(os.environ.get("PLAYERS", 501))
ROUNDS = int(os.environ.get("ROUNDS", 9))
ROUNDS_WITH_ABSENCES = 4
PLAYED = ["first_won", "draw", "second_won"]
FORFEITS = ["first_by_forfeit", "second_by_forfeit", "both_absent"]


def run_desk(keys):
    """Types the keys once the desk is on the screen, and waits for it to quit."""
    keyboard, terminal = pty.openpty()
    fcntl.ioctl(terminal, termios.TIOCSWINSZ, struct.pack("4H", 24, 80, 0, 0))
    desk = subprocess.Popen([os.environ["PROGRAM"], "club.json"], stdin=terminal, stdout=terminal)
    os.close(terminal)

    screen = b""
    while b"Standings" not in screen:
        screen += os.read(keyboard, 4096)

    os.write(keyboard, keys)
    try:
        while os.read(keyboard, 4096):
            pass
    except OSError:
        pass  # On Linux, this is how a read says that the program has closed the terminal.

    os.close(keyboard)
    assert desk.wait() == 0


rng = random.Random(1)
club = {"players": [{"name": f"Player {number}"} for number in range(PLAYERS)], "rounds": []}
met, had_bye = set(), set()
sides = [[] for _ in range(PLAYERS)]  # Each game is 1 as first, and -1 as second.
for number in range(ROUNDS + ROUNDS_WITH_ABSENCES):
    has_absences = number >= ROUNDS
    away = rng.sample(range(PLAYERS), PLAYERS // 10) if has_absences else []
    club["marks"] = [{"player": player, "round": number} for player in away]
    with open("club.json", "w") as file:
        json.dump(club, file)

    start = time.monotonic()
    run_desk(b"pwwc\ru\rpc\rwwq" if has_absences else b"pwwc\rq")
    print(f"round {number + 1}: {time.monotonic() - start:.2f} s")

    with open("club.json") as file:
        club = json.load(file)
    assert len(club["rounds"]) == number + 1
    lineup = club["rounds"][-1]["lineup"]
    games = [frozenset(board.values()) for board in lineup["boards"]]
    byes = [lineup["bye"]] if "bye" in lineup else []
    seated = [player for board in lineup["boards"] for player in board.values()]
    assert club["rounds"][-1]["away"] == sorted(away) and club["marks"] == []
    assert sorted(seated + byes + away) == list(range(PLAYERS))
    assert met.isdisjoint(games) and had_bye.isdisjoint(byes)

    for board in lineup["boards"]:
        for player, side in (board["first"], 1), (board["second"], -1):
            assert sides[player][-2:] != [side, side] and sum(sides[player]) * side < 2

    outcomes = rng.choices(PLAYED + FORFEITS if has_absences else PLAYED, k=len(games))
    met.update(game for game, outcome in zip(games, outcomes) if outcome in PLAYED)
    had_bye.update(byes)
    for board, outcome in zip(lineup["boards"], outcomes):
        if outcome in PLAYED:
            sides[board["first"]].append(1)
            sides[board["second"]].append(-1)

    club["rounds"][-1]["outcomes"] = outcomes
