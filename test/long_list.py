#!/usr/bin/env python3
"""Pastes very long lists into the built program, $PROGRAM, and checks that each is saved whole."""
import json
import threading
import time

from desk import Desk


def names_saved_from(paste, path):
    keys = b"a\x1b[200~" + paste.encode() + b"\x1b[201~\r\x03"
    with Desk(path) as desk:
        # The desk draws while the paste is still arriving, so this has to read meanwhile.
        typist = threading.Thread(target=desk.type, args=[keys])
        typist.start()
        assert desk.exit_code() == 130
        typist.join()

    with open(path) as file:
        return [player["name"] for player in json.load(file)["players"]]


start = time.monotonic()
many = [f"Maria Fernandez-Castellanos {number}" for number in range(20_000)]
assert names_saved_from("\r\n".join(many), "many.json") == many
print(f"{len(many)} names: {time.monotonic() - start:.2f} s")

# Left to itself, term_ui hands over a paste of more than 16 MiB in pieces.
padding = (" " * 1023 + "\r") * 17 * 1024
assert names_saved_from(f"Ann\rBo\r{padding}Cy\rDee", "padded.json") == ["Ann", "Bo", "Cy", "Dee"]
print(f"and a paste of 17 MiB: {time.monotonic() - start:.2f} s")
