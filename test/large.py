#!/usr/bin/env python3
"""Shows every screen for 100 appliances, 100 kits and 30 test days, from tables in files."""
from terminal import Form

kits = [f"Kit {n},{n * 1000},{n * 1000},{n * 1000},{n * 20}" for n in range(1, 101)]
weather = ["clear,900,900,900,900", "mist,200,200,200,200"]
appliances = [
    {"name": f"Thing {n}", "watts": 5, "hours": f"{5 + n % 3}-9, {17 + n % 6}-{n % 4}", "is_essential": n % 2 == 0}
    for n in range(100)
]
visit = {"appliances": appliances, "test_days": ["clear", "mist"] * 15}

with Form(visit, kits, weather, seconds_per_step=30) as form:
    # The 50 essentials draw 250 W at once, and Kit 13 is the first whose output covers that.
    form.press(b"", b"Recommended: Kit 13,")
    form.press(b"2", b"Day 12, mist")
    form.press(b"3", b"The lights go out")
    form.press(b"4", b"SOLAR KIT QUOTE")
    form.press(b"s", b"of 160 characters")
    assert form.write_quote().count("\n- Thing") == 100
    assert form.quit() == 0
