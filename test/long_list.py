#!/usr/bin/env python3
"""Pastes very long lists into the built program, $PROGRAM, and checks that each is saved whole."""
import fcntl
import json
import os
import pty
import struct
import subprocess
import termios
import threading
import time


def names_saved_from(paste, path):
    keyboard, terminal = pty.openpty()
    fcntl.ioctl(terminal, termios.TIOCSWINSZ, struct.pack("4H", 24, 80, 0, 0))
    desk = subprocess.Popen([os.environ["PROGRAM"], path], stdin=terminal, stdout=terminal)
    os.close(terminal)

    screen = b""
    while b"Standings" not in screen:
        screen += os.read(keyboard, 4096)

    def type_keys():
        with open(keyboard, "wb", closefd=False) as keys:
            keys.write(b"a\x1b[200~" + paste.encode() + b"\x1b[201~\r\x03")

    typist = threading.Thread(target=type_keys)
    typist.start()
    try:
        while os.read(keyboard, 4096):
            pass
    except OSError:
        pass  # On Linux, this is how a read says that the program has closed the terminal.

    typist.join()
    os.close(keyboard)
    assert desk.wait() == 130
    with open(path) as file:
        return [player["name"] for player in json.load(file)["players"]]


start = time.monotonic()
many = [f"Maria Fernandez-Castellanos {number}" for number in range(20_000)]
assert names_saved_from("\r\n".join(many), "many.json") == many
print(f"{len(many)} names: {time.monotonic() - start:.2f} s")

# Left to itself, term_ui hands over a paste of more than 16 MiB in pieces.
padding = (" " * 1023 + "\r") * 17 * 1024
assert names_saved_from(f"Ann\rBo\r{padding}Cy\rDee", "padded.json") == ["Ann", "Bo", "Cy", "Dee"]
print(f"and a paste of 17 MiB: {time.monotonic() - start:.2f} s")
