"""Runs the built program, $PROGRAM, on a terminal of 80 by 24, for the scripts beside this one."""
import fcntl
import os
import pty
import select
import struct
import subprocess
import termios


class Desk:
    """In a `with`, this waits until the desk is on the screen, and ends it afterward."""

    def __init__(self, path):
        self.keyboard, terminal = pty.openpty()
        fcntl.ioctl(terminal, termios.TIOCSWINSZ, struct.pack("4H", 24, 80, 0, 0))
        command = [os.environ["PROGRAM"], path]
        self.process = subprocess.Popen(command, stdin=terminal, stdout=terminal)
        os.close(terminal)

    def __enter__(self):
        self.wait_for("Standings")
        return self

    def __exit__(self, *_):
        self.process.kill()
        self.process.wait()
        os.close(self.keyboard)

    def type(self, keys):
        with open(self.keyboard, "wb", closefd=False) as keyboard:
            keyboard.write(keys)

    def wait_for(self, *awaited):
        """Reads what the desk draws until it has drawn each of these."""
        screen = b""
        while not all(words.encode() in screen for words in awaited):
            is_ready = select.select([self.keyboard], [], [], 60)[0]
            assert is_ready, f"it didn't show {awaited}, but {screen}"
            screen += os.read(self.keyboard, 4096)

    def exit_code(self):
        """Reads to the end, since the desk can't exit while its terminal's buffer is full."""
        try:
            while os.read(self.keyboard, 4096):
                pass
        except OSError:
            pass  # On Linux, this is how a read says that the program has closed the terminal.

        return self.process.wait()
