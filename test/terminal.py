"""Runs the built program on a terminal of 80 by 24, for the scripts beside this file."""
import json
import os
import pty
import select
import subprocess
import termios
import time


class Form:
    """The form, open on this visit and these rows of the two tables, for one `with` block."""

    def __init__(self, visit, kits, weather, seconds_per_step):
        os.mkdir("visit")
        with open("visit/visit.json", "w") as file:
            json.dump(visit, file)
        with open("kits.csv", "w") as file:
            print("name,price_ksh,panel_w,battery_wh,output_w", *kits, sep="\n", file=file)
        with open("weather.csv", "w") as file:
            print("name,10,11,12,13", *weather, sep="\n", file=file)

        self.seconds_per_step = seconds_per_step
        self.terminal, child_end = pty.openpty()
        termios.tcsetwinsize(child_end, (24, 80))
        command = [os.environ["PROGRAM"], "visit", "--kits", "kits.csv", "--weather", "weather.csv"]
        self.process = subprocess.Popen(command, stdin=child_end, stdout=child_end, stderr=child_end)

    def __enter__(self):
        return self

    def __exit__(self, *_):
        self.process.kill()
        self.process.wait()

    def press(self, keys, expected):
        """Types the keys, and waits until the form draws the expected text."""
        os.write(self.terminal, keys)
        deadline = time.monotonic() + self.seconds_per_step
        shown = b""
        while expected not in shown:
            time_left = max(deadline - time.monotonic(), 0)
            assert self.has_output(time_left), f"it didn't show {expected}: {shown}"
            shown += os.read(self.terminal, 65536)

    def write_quote(self):
        """Presses w on the Quote screen, and returns what's then in quote.txt."""
        self.press(b"w", b"The quote is in quote.txt")
        with open("visit/quote.txt") as file:
            return file.read()

    def quit(self):
        """Presses q, and returns the exit code."""
        os.write(self.terminal, b"q")

        # Keep reading, since it can't end while the terminal's buffer is full.
        while self.process.poll() is None:
            if self.has_output(0.1):
                os.read(self.terminal, 65536)
        return self.process.returncode

    def has_output(self, seconds):
        return bool(select.select([self.terminal], [], [], seconds)[0])
