#!/usr/bin/env python3
"""Has the built program, $PROGRAM, pair a field far larger than any club's, round after round.

Each round is checked against the spec's rules and the side limit, from the saved file alone. The last
few have forfeits and players who are away, and each of those is taken back and confirmed again.
"""
import json
import os
import random
import time

from desk import Desk

PLAYERS = int(os.environ.get("PLAYERS", 501))
ROUNDS = int(os.environ.get("ROUNDS", 9))
ROUNDS_WITH_ABSENCES = 4
PLAYED = ["first_won", "draw", "second_won"]
FORFEITS = ["first_by_forfeit", "second_by_forfeit", "both_absent"]

rng = random.Random(1)
club = {"players": [{"name": f"Player {number}"} for number in range(PLAYERS)], "rounds": []}
met, had_bye = set(), set()
sides = [[] for _ in range(PLAYERS)]  # Each game is 1 as first, and -1 as second.
for number in range(ROUNDS + ROUNDS_WITH_ABSENCES):
    has_absences = number >= ROUNDS
    away = rng.sample(range(PLAYERS), PLAYERS // 10) if has_absences else []
    club["marks"] = [{"player": player, "round": number} for player in away]
    with open("club.json", "w") as file:
        json.dump(club, file)

    start = time.monotonic()
    with Desk("club.json") as desk:
        desk.type(b"pwwc\ru\rpc\rwwq" if has_absences else b"pwwc\rq")
        assert desk.exit_code() == 0
    print(f"round {number + 1}: {time.monotonic() - start:.2f} s")

    with open("club.json") as file:
        club = json.load(file)
    assert len(club["rounds"]) == number + 1
    lineup = club["rounds"][-1]["lineup"]
    games = [frozenset(board.values()) for board in lineup["boards"]]
    byes = [lineup["bye"]] if "bye" in lineup else []
    seated = [player for board in lineup["boards"] for player in board.values()]
    assert club["rounds"][-1]["away"] == sorted(away) and club["marks"] == []
    assert sorted(seated + byes + away) == list(range(PLAYERS))
    assert met.isdisjoint(games) and had_bye.isdisjoint(byes)

    for board in lineup["boards"]:
        for player, side in (board["first"], 1), (board["second"], -1):
            assert sides[player][-2:] != [side, side] and sum(sides[player]) * side < 2

    outcomes = rng.choices(PLAYED + FORFEITS if has_absences else PLAYED, k=len(games))
    met.update(game for game, outcome in zip(games, outcomes) if outcome in PLAYED)
    had_bye.update(byes)
    for board, outcome in zip(lineup["boards"], outcomes):
        if outcome in PLAYED:
            sides[board["first"]].append(1)
            sides[board["second"]].append(-1)

    club["rounds"][-1]["outcomes"] = outcomes
