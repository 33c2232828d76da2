#!/usr/bin/env python3
"""Quotes 200 essentials that could all move, with 100 kits and 365 test days, in a few seconds."""
import json
import os
import pty
import select
import subprocess
import termios
import time

# Only the last battery lasts the night, so every other kit's timetable fails late.
with open("kits.csv", "w") as kits:
    kits.write("name,price_ksh,panel_w,battery_wh,output_w\n")
    for n in range(1, 101):
        kits.write(f"Kit {n},{n * 1000},100000,{19000 if n == 100 else 18000 + n},1000\n")

with open("weather.csv", "w") as weather:
    weather.write("name,10,11,12,13\nclear,900,900,900,900\n")

# Each is on for 23 hours. Moving one of them to noon leaves 19 in the dark, in place of 20.
appliances = [
    {"name": f"Thing {n}", "watts": 5, "hours": "13-12", "could_move_to": "12-13", "is_essential": True}
    for n in range(200)
]
os.mkdir("visit")
with open("visit/visit.json", "w") as visit:
    json.dump({"appliances": appliances, "test_days": ["clear"] * 365}, visit)

terminal, child_end = pty.openpty()
termios.tcsetwinsize(child_end, (24, 80))
command = [os.environ["PROGRAM"], "visit", "--kits", "kits.csv", "--weather", "weather.csv"]
form = subprocess.Popen(command, stdin=child_end, stdout=child_end, stderr=child_end)


# Each step takes under half a second. With a whole trial for every hour, the quote took 20.
def press(keys, expected):
    os.write(terminal, keys)
    deadline = time.monotonic() + 8
    shown = b""
    while expected not in shown:
        time_left = max(deadline - time.monotonic(), 0)
        assert select.select([terminal], [], [], time_left)[0], f"it didn't show {expected}: {shown}"
        shown += os.read(terminal, 65536)


def written_quote():
    press(b"4", b"SOLAR KIT QUOTE")
    press(b"w", b"The quote is in quote.txt")
    with open("visit/quote.txt") as quote:
        return quote.read()


try:
    press(b"", b"No listed kit carries")
    quote = written_quote()
    assert "You could buy Kit 100," in quote
    assert quote.count("Instead of 13:00-12:00.\n") == 200
    press(b"s", b"29 of 160 characters")

    # Kit 1's battery has 18 dark hours for each.
    press(b"3c", b"Chosen: Kit 1,")
    assert written_quote().count("Instead of 13:00-12:00. 1 hour fewer.\n") == 200
    press(b"s", b"150 of 160 characters")
finally:
    form.kill()
    form.wait()
