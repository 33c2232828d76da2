// Runs the whole program with tables from files.
import ./main as program { file_names, screen_after }
import ./readers

with program

test "the supplied tables take the place of the samples" {
  run_as_written()
  io.save("kits.csv", "\u{feff}name,price_ksh,panel_w,battery_wh,output_w\r\nJua,999,40,12,3\r\n")
  io.save("days.csv", "name,12\nmist,400\nclear,900\n")
  Env.arguments = ["amina", "--kits", "kits.csv", "--weather", "days.csv"]
  Stdin.after(1s, "l18-22\r4wq")
  expect program.main() == 0
  page = io.read_text("amina/quote.txt")
  expect page.contains("Jua: KSh 999")
    and page.contains("mist, mist")
    and not page.contains("sample")
}

test "a table that's missing or wrong stops the program" {
  run_as_written()
  Env.arguments = ["amina", each("--kits", "--weather"), "table.csv"]
  expect program.main() == 1 and Log.lines.any(line => line.contains("can't read a table"))
  io.save("table.csv", "name\n")
  expect program.main() == 1
    and Log.lines.any(line => line.contains("table.csv: the table has no rows"))
}

test "a price that's changed while the form is open counts only once it's reopened" {
  run_as_written()
  io.save("kits.csv", kits.sample_table)
  Env.arguments = ["amina", "--kits", "kits.csv"]
  Stdin.after(1s, "l18-22\r")
  screen = screen_after(
    "4w",
    () => io.save("kits.csv", kits.sample_table.replace("Taa 10,6500", "Taa 10,7500")),
  )
  expect screen.contains("Taa 10: KSh 6,500") and screen.contains("quote.txt is up to date")
  expect io.read_text("amina/quote.txt").contains("Taa 10: KSh 6,500")

  reopened = screen_after("4")
  expect reopened.contains("Taa 10: KSh 7,500") and reopened.contains("quote.txt is out of date")
}

test "a choice is saved by name, and outlasts a table that lacks it" {
  run_as_written()
  down = "\x1b[B"
  _ = screen_after("l18-22{down}\x152\rp19-21{down}\x152{down.repeat(4)}9-17\r4w")
  given = io.read_text("amina/quote.txt")
  expect given.contains("Nyumba 50: KSh 27,500")
  expect screen_after("3\x1b[Ac4").contains("quote.txt is out of date")

  expect screen_after("").contains("Chosen: Taa 20, KSh 12,900")
  expect screen_after("{down}{down}\r").contains("Could move to 9-17")

  io.save("kits.csv", kits.sample_table.replace("Taa 20", "Taa 25"))
  Env.arguments = ["amina", "--kits", "kits.csv"]
  screen = screen_after("4w")
  expect screen.contains("The chosen kit isn't in the table: Taa 20")
  expect screen.contains("nothing to quote without the chosen kit")
  expect file_names() == ["quote.txt", "visit.json"] and io.read_text("amina/quote.txt") == given

  Env.arguments = ["amina"]
  expect screen_after("").contains("Chosen: Taa 20, KSh 12,900")
  cleared = screen_after("3\x1b[Ac4")
  expect cleared.contains("quote.txt is up to date") and not cleared.contains("Chosen")
}

// The notice of samples.

test "a table that isn't supplied is still called a sample" {
  run_as_written()
  (option, contents) = each(("--kits", kits.sample_table), ("--weather", weather.sample_table))
  io.save("table.csv", contents)
  Env.arguments = ["amina", option, "table.csv"]
  Stdin.after(1s, "l18-22\r4wq")
  expect program.main() == 0
  page = io.read_text("amina/quote.txt")
  expect page.contains("prices are samples") == (option != "--kits")
  expect page.contains("figures are samples") == (option != "--weather")
}

test "every screen says which tables are samples" {
  run_as_written()
  io.save("kits.csv", kits.sample_table)
  io.save("days.csv", weather.sample_table)
  (options, expected) = each(
    ("", "SAMPLE KITS AND WEATHER"),
    ("--kits kits.csv", "SAMPLE WEATHER"),
    ("--weather days.csv", "SAMPLE KITS"),
    ("--kits kits.csv --weather days.csv", ""),
  )
  Env.arguments = "amina {options}".words().map(word => copy word)
  expect readers.sample_notice(screen_after("l18-22\r{each(1..=4)}")) == expected
}

// Sunlight at night.

// Supplies the sample weather's columns 07 to 17 under these headings, between other cells.
fn supply_weather(headings: Str, before: Str = "", after: Str = "") {
  rows = weather.sample_table.lines()[1..].map(line => {
    cells = line.split(',').list()
    "{cells[0]},{before}{cells[2..13].join(",")}{after}\n"
  })

  io.save("days.csv", "name,{headings}\n{rows.join("")}")
  Env.arguments = ["amina", "--weather", "days.csv"]
}

const security_light_keys = "oSecurity light\t19-6\t\t4\re"

test "a weather table that's headed on the 12-hour clock is refused" {
  run_as_written()
  supply_weather("7,8,9,10,11,12,1,2,3,4,5")
  Stdin.after(1s, "{security_light_keys}q")
  expect program.main() == 1
  expect Log.lines.any(
    line => line.ends_with(
      "days.csv: line 2: column 1 has sunlight at night; hours are Kenyan time, on the 24-hour clock"
    )
  )
}

test "a weather table on the 24-hour clock opens, even with columns for the night" {
  run_as_written()
  if each(false, true) {
    supply_weather(
      List.filled_by(24, hour => "{hour}").join(","),
      "0,0,0,0,0,10,0,",
      ",0,10,0,0,0,0",
    )
  } else {
    supply_weather("7,8,9,10,11,12,13,14,15,16,17")
  }

  expect screen_after(security_light_keys).contains("Recommended: Nyumba 50")
}
