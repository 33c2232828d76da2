// Tests of the whole program, on the fake machine of main.fakes. Those of saving are in
// visit_file.tests, quote_file.tests and upkeep.tests, and those of the tables in supplied.tests.
import ./kits
import ./readers
import ./weather

with main

// Starting and ending.

test "q quits, and the terminal is put back" {
  // If the q were lost, the program would rightly keep running.
  run_as_written()
  Stdin.after(2s, "q")
  expect main() == 0 and Terminal.mode is :normal
  expect Stdout.out.contains("Roof is shaded")
}

test "Ctrl-C isn't a success, but it saves" {
  run_as_written()
  Stdin.after(1s, "l18-22\r\x03")
  expect main() == 130 and saved_names() == ["Lamp"]
}

test "the visit is saved and the terminal is put back after SIGTERM" {
  run_as_written()  // If the signal were lost, the program would rightly keep running.
  Stdin.after(990ms, "l18-22\r")
  Signals.after(1s, :term)
  _ = main()
  expect Terminal.mode is :normal and Signals.exit_signal == :term
  expect saved_names() == ["Lamp"]
}

test "the visit is saved if the terminal goes away" {
  run_as_written()
  Stdin.input = copy "l18-22\r".bytes
  Stdin.stays_open = false
  _ = main()
  expect saved_names() == ["Lamp"]
}

test "it says so if there's no terminal" {
  Terminal.attached = false
  expect main() == 1 and Log.lines.any(line => line.contains("can't use the terminal"))
}

test "a folder that can't be made stops the program before anything is typed" {
  run_as_written()
  io.save("amina", "shopping list")
  expect main() == 1 and Log.lines.any(line => line.contains("can't use the visit's folder"))
  expect Fs.files["amina"] == "shopping list"
}

// From the keys to the quote.

test "the example in README.md runs as shown" {
  run_as_written()
  expect screen_after("cAmina\rl18-22\r").contains("Recommended: Taa 10, KSh 6,500")
  expect screen_after("t19-23\r3").contains("► Taa 10 KSh 6,500 stays on overload at 19:00")
  expect screen_after("4w").contains("quote.txt is up to date")
  expect readers.between(io.read_text("amina/quote.txt"), "\n", "\n\nHOW IT WAS TESTED") == """
    For Amina

    Taa 10: KSh 6,500
    10 W panel, 35 Wh battery, up to 15 W at once
    This is the cheapest of our kits that keeps your essential appliances on
    through the test days.

    WHAT IT CAN RUN, ALL TOGETHER, EVERY DAY
    - Lamp, 3 W, 18:00-22:00 (essential)
    The lights stay on, and the battery never falls below 63%.

    WHAT IT CANNOT RUN AS WELL
    - Television, 30 W, 19:00-23:00 (extra)
      The lights go out at 19:00 on day 1 (sunny), when 33 W is needed at once
      and the kit gives only 15 W. The habit that makes the difference is the
      Television from 19:00 to 23:00. Go without it and the lights stay on.

    To run everything, you would need Nyumba 100, at KSh 48,000.
    """
}

test "a visit carries on where it was, and w writes its quote" {
  run_as_written()
  Stdin.after(1s, "l18-22\rq")
  expect main() == 0 and not Fs.files.has("amina/quote.txt")
  Stdin.after(1s, "p12-14\r4wq")
  expect main() == 0 and saved_names() == ["Lamp", "Phone"]
  expect Fs.files["amina/quote.txt"].contains("Taa 10: KSh 6,500")
}

// The simulated clock starts just after 09:00 UTC on 1 March, which is noon in Kenya.
test "the quote has the date in Kenya when the form was opened" {
  run_as_written()
  (delay, date) = each((11h + 30m, "2027-03-01"), (12h + 30m, "2027-03-02"))
  _ = tasks.sleep(delay)
  Stdin.after(1h, "l18-22\r4wq")
  expect main() == 0 and io.read_text("amina/quote.txt").starts_with("SOLAR KIT QUOTE, {date}")
}

const amina_keys = "cAmina\rl18-22\x1b[B\x152\rp19-21\x1b[B\x152\r"

test "s shows the message and its length, which is a sample unless both tables are supplied" {
  run_as_written()
  io.save("kits.csv", kits.sample_table)
  io.save("days.csv", weather.sample_table)
  (options, first_word, length) =
    each(("", "SAMPLE", 101), ("--kits kits.csv --weather days.csv", "Solar", 100))
  Env.arguments = "amina {options}".words().map(word => copy word)
  expect screen_after("{amina_keys}4s").contains(
    "{first_word} quote for Amina: Nyumba 50, KSh 27,500. "
      + "The lights stay on with Lamp x2 18-22; Phone x2 19-21. {length} of 160 characters"
  )
}

test "w writes the full quote while the message shows" {
  run_as_written()
  screen = screen_after("{amina_keys}4sw")
  expect screen.contains("101 of 160 characters") and screen.contains("quote.txt is up to date")
  written = io.read_text("amina/quote.txt")
  expect written.starts_with("SOLAR KIT QUOTE")

  screen_again = screen_after("4sws")
  expect screen_again.contains("SOLAR KIT QUOTE") and not screen_again.contains("160 characters")
  expect screen_after("4w").contains("quote.txt is up to date")
  expect io.read_text("amina/quote.txt") == written and file_names() == ["quote.txt", "visit.json"]
}

const no_hours = "Refrigerator is essential, but has no hours."

test "nothing is recommended or quoted while an essential has no hours, even with a kit chosen" {
  run_as_written()
  _ = screen_after("l18-22\rr\x15\re{each("", "3c")}")
  for keys in ["1", "2", "3", "4", "4s", "4w"] {
    screen = screen_after(keys)
    expect screen.contains(no_hours) and not screen.contains("►")
    expect not screen.contains("QUOTE") and not screen.contains("160 characters")
  }

  expect file_names() == ["visit.json"]
}

test "an essential with no hours stops holding up the quote once it has some, or is an extra" {
  run_as_written()
  (keys, offered) = each(("\r0-24\r", "Familia 200: KSh 89,000"), ("e", "Taa 10: KSh 6,500"))
  expect not screen_after("l18-22\rr\x15\re{keys}4w").contains(no_hours)
  page = io.read_text("amina/quote.txt")
  expect page.contains(offered) and page.contains("Not tested: Refrigerator") == (keys == "e")
}
