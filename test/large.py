#!/usr/bin/env python3
"""Shows every screen for 100 appliances, 100 kits and 30 test days, from tables in files."""
import json
import os
import pty
import select
import subprocess
import termios

with open("kits.csv", "w") as kits:
    kits.write("name,price_ksh,panel_w,battery_wh,output_w\n")
    for n in range(1, 101):
        kits.write(f"Kit {n},{n * 1000},{n * 1000},{n * 1000},{n * 20}\n")

with open("weather.csv", "w") as weather:
    weather.write("name,10,11,12,13\nclear,900,900,900,900\nmist,200,200,200,200\n")

appliances = [
    {"name": f"Thing {n}", "watts": 5, "hours": f"{5 + n % 3}-9, {17 + n % 6}-{n % 4}", "is_essential": n % 2 == 0}
    for n in range(100)
]
os.mkdir("visit")
with open("visit/visit.json", "w") as visit:
    json.dump({"appliances": appliances, "test_days": ["clear", "mist"] * 15}, visit)

terminal, child_end = pty.openpty()
termios.tcsetwinsize(child_end, (24, 80))
command = [os.environ["PROGRAM"], "visit", "--kits", "kits.csv", "--weather", "weather.csv"]
form = subprocess.Popen(command, stdin=child_end, stdout=child_end, stderr=child_end)


def press(keys, expected):
    os.write(terminal, keys)
    shown = b""
    while expected not in shown:
        assert select.select([terminal], [], [], 30)[0], f"it didn't show {expected}: {shown}"
        shown += os.read(terminal, 65536)


try:
    # The 50 essentials draw 250 W at once, and Kit 13 is the first whose output covers that.
    press(b"", b"Recommended: Kit 13,")
    press(b"2", b"Day 12, mist")
    press(b"3", b"The lights go out")
    press(b"4", b"SOLAR KIT QUOTE")
    press(b"s", b"of 160 characters")
    press(b"w", b"The quote is in quote.txt")
    os.write(terminal, b"q")
    while form.poll() is None:
        if select.select([terminal], [], [], 0.1)[0]:
            os.read(terminal, 65536)
    assert form.returncode == 0
finally:
    form.kill()

with open("visit/quote.txt") as quote:
    assert sum(line.startswith("- Thing") for line in quote) == 100
