#!/usr/bin/env python3
"""Quotes 200 essentials that could all move, with 100 kits and 365 test days, in a few seconds."""
from terminal import Form

# Only the last battery lasts the night, so every other kit's timetable fails late.
kits = [f"Kit {n},{n * 1000},100000,{19000 if n == 100 else 18000 + n},1000" for n in range(1, 101)]
weather = ["clear,900,900,900,900"]

# Each is on for 23 hours. Moving one of them to noon leaves 19 in the dark, in place of 20.
appliances = [
    {"name": f"Thing {n}", "watts": 5, "hours": "13-12", "could_move_to": "12-13", "is_essential": True}
    for n in range(200)
]
visit = {"appliances": appliances, "test_days": ["clear"] * 365}

# Each step takes under half a second. With a whole trial for every hour, the quote took 20.
with Form(visit, kits, weather, seconds_per_step=8) as form:
    form.press(b"", b"No listed kit carries")
    form.press(b"4", b"SOLAR KIT QUOTE")
    quote = form.write_quote()
    assert "You could buy Kit 100," in quote
    assert quote.count("Instead of 13:00-12:00.\n") == 200
    form.press(b"s", b"29 of 160 characters")

    # Kit 1's battery has 18 dark hours for each.
    form.press(b"3c", b"Chosen: Kit 1,")
    form.press(b"4", b"SOLAR KIT QUOTE")
    assert form.write_quote().count("Instead of 13:00-12:00. 1 hour fewer.\n") == 200
    form.press(b"s", b"150 of 160 characters")
