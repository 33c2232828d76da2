// These tests run the real main on a fake terminal. Time is simulated, so waiting takes no time.
import file_details
import random
import tasks
import ./fixtures
import ./kits
import ./quote
import ./readers
import ./visit { Visit }
import ./weather

with main

test "q quits, and the terminal is put back" {
  // If the q were lost, the program would rightly keep running.
  run_as_written()
  Stdin.after(2s, "q")
  expect main() == 0 and Terminal.mode is :normal
  expect Stdout.out.contains("Roof is shaded")
}

test "Ctrl-C isn't a success, but it saves" {
  run_as_written()
  Stdin.after(1s, "l18-22\r\x03")
  expect main() == 130 and saved_names() == ["Lamp"]
}

test "the visit is saved and the terminal is put back after SIGTERM" {
  run_as_written()  // If the signal were lost, the program would rightly keep running.
  Stdin.after(990ms, "l18-22\r")
  Signals.after(1s, :term)
  _ = main()
  expect Terminal.mode is :normal and Signals.exit_signal == :term
  expect saved_names() == ["Lamp"]
}

test "it says so if there's no terminal" {
  Terminal.attached = false
  expect main() == 1 and Log.lines.any(line => line.contains("can't use the terminal"))
}

test "a visit carries on where it was, and w writes its quote" {
  run_as_written()
  Stdin.after(1s, "l18-22\rq")
  expect main() == 0 and not Fs.files.has("amina/quote.txt")
  Stdin.after(1s, "p12-14\r4wq")
  expect main() == 0 and saved_names() == ["Lamp", "Phone"]
  expect Fs.files["amina/quote.txt"].contains("Taa 10: KSh 6,500")
}

test "a failed save is shown, and the visit is printed at the end" {
  run_as_written()
  Fs.free_bytes = 0
  Stdin.after(1s, "l18-22\r4w")
  Stdin.after(2s, "q")
  expect main() == 1 and Stdout.out.contains(`"hours": "18-22"`)
  expect Stdout.out.contains("The visit isn't saved")
    and Stdout.out.contains("The quote isn't saved")
}

test "a file that can't be used is left alone" {
  run_as_written()
  contents = each(
    "shopping list",
    `{"test_days": []}`,
    `{"test_days": ["snow"]}`,
    `{"test_days": ["sunny"], "shade": "9-25"}`,
    `{"test_days": ["sunny"], "from_a_later_version": 1}`,
  )
  io.make_folders("amina")
  io.save("amina/visit.json", contents)
  Stdin.after(1s, "l18-22\rq")
  expect main() == 1 and Fs.files["amina/visit.json"] == contents
}

test "the supplied tables take the place of the samples" {
  run_as_written()
  io.save("kits.csv", "\u{feff}name,price_ksh,panel_w,battery_wh,output_w\r\nJua,999,40,12,3\r\n")
  io.save("days.csv", "name,12\nmist,400\nclear,900\n")
  Env.arguments = ["amina", "--kits", "kits.csv", "--weather", "days.csv"]
  Stdin.after(1s, "l18-22\r4wq")
  expect main() == 0
  page = io.read_text("amina/quote.txt")
  expect page.contains("Jua: KSh 999")
    and page.contains("mist, mist")
    and not page.contains("sample")
}

test "a table that's missing or wrong stops the program" {
  run_as_written()
  Env.arguments = ["amina", each("--kits", "--weather"), "table.csv"]
  expect main() == 1 and Log.lines.any(line => line.contains("can't read a table"))
  io.save("table.csv", "name\n")
  expect main() == 1 and Log.lines.any(line => line.contains("table.csv: the table has no rows"))
}

test "the visit is saved if the terminal goes away" {
  run_as_written()
  Stdin.input = copy "l18-22\r".bytes
  Stdin.stays_open = false
  _ = main()
  expect saved_names() == ["Lamp"]
}

test "a visit that can't be read isn't taken for a new one" {
  run_as_written()
  Stdin.after(1s, "l18-22\rq")
  expect main() == 0
  Fs.denied = ["amina/visit.json"]
  Stdin.after(1s, "t19-23\rq")
  expect main() == 1 and Log.lines.any(line => line.contains("can't read the visit"))
  Fs.denied = []
  expect saved_names() == ["Lamp"]
}

test "a folder that can't be made stops the program before anything is typed" {
  run_as_written()
  io.save("amina", "shopping list")
  expect main() == 1 and Log.lines.any(line => line.contains("can't use the visit's folder"))
  expect Fs.files["amina"] == "shopping list"
}

// A save can fail after its file is in place, so the file may hold a change that's since been
// undone.
test "a change that's undone after a failed save is undone in the file too" {
  run_as_written()
  Stdin.after(1s, "l18-22\rq")
  expect main() == 0

  // Opening the folder is one change to the disk, and a save is six more.
  step = each(1..=6)
  Fs.failing_changes = [step]
  Stdin.after(1s, "t19-23\r")
  Stdin.after(1300ms, "dyq")
  expect main() == 0 and saved_names() == ["Lamp"]

  // The second step only copies the file's permissions, and the save succeeds without them.
  expect Stdout.out.contains("The visit isn't saved") == (step != 2)
}

test "a power cut during a save leaves the visit as it was, or as it is now" {
  run_as_written()
  Stdin.after(1s, "l18-22\rq")
  expect main() == 0
  Disk.power_loss_after = each(0..8)
  Stdin.after(1s, "t19-23\rq")
  is_told_of_loss = main() != 0
  Disk.restart(each(0..6))
  expect saved_names() == ["Lamp", "Television"] or (is_told_of_loss and saved_names() == ["Lamp"])
}

test "quote.txt changes only at w on the quote's screen" {
  run_as_written()
  Stdin.after(1s, "l18-22\rw2w3w4q")
  expect main() == 0 and not Fs.files.has("amina/quote.txt")
  Stdin.after(1s, "4w1t19-23\rew4q")
  expect main() == 0 and not io.read_text("amina/quote.txt").contains("Television")
  Stdin.after(1s, "4wq")
  expect main() == 0 and io.read_text("amina/quote.txt").contains("Television")
}

// The simulated clock starts just after 09:00 UTC on 1 March, which is noon in Kenya.
test "the quote has the date in Kenya when the form was opened" {
  run_as_written()
  (delay, date) = each((11h + 30m, "2027-03-01"), (12h + 30m, "2027-03-02"))
  _ = tasks.sleep(delay)
  Stdin.after(1h, "l18-22\r4wq")
  expect main() == 0 and io.read_text("amina/quote.txt").starts_with("SOLAR KIT QUOTE, {date}")
}

test "a table that isn't supplied is still called a sample" {
  run_as_written()
  (option, contents) = each(("--kits", kits.sample_table), ("--weather", weather.sample_table))
  io.save("table.csv", contents)
  Env.arguments = ["amina", option, "table.csv"]
  Stdin.after(1s, "l18-22\r4wq")
  expect main() == 0
  page = io.read_text("amina/quote.txt")
  expect page.contains("prices are samples") == (option != "--kits")
  expect page.contains("figures are samples") == (option != "--weather")
}

const other_visit = `{"customer": "Baraka", "test_days": ["sunny"]}`

test "a visit whose folder is renamed isn't saved over the one that takes its old name" {
  run_as_written()
  Stdin.after(1s, "l18-22\r")
  Stdin.after(2s, "t19-23\r4wq")
  (code, _) = run_while(() => {
    io.rename("amina", "embu")
    io.make_folders("amina")
    io.save("amina/visit.json", other_visit)
  })

  expect Fs.files["amina/visit.json"] == other_visit and not Fs.files.has("amina/quote.txt")
  expect code == 0 and Fs.files["embu/visit.json"].contains("Television")
  expect Fs.files["embu/quote.txt"].contains("Television")
}

test "a visit that's copied in while the form is open isn't saved over" {
  run_as_written()
  Stdin.after(1s, "l18-22\r")
  Stdin.after(2s, "t19-23\r")
  Stdin.after(3s, "q")
  (code, _) = run_while(() => io.save("amina/visit.json", other_visit))
  expect Fs.files["amina/visit.json"] == other_visit
  expect Stdout.out.contains("The visit isn't saved")
  expect code == 1 and Stdout.out.contains(`"hours": "19-23"`)
}

// The file changes after one save, and before another that comes on the timer or as the form ends.
test "whatever else is put in visit.json stays, and the form's own visit isn't lost either" {
  run_as_written()
  Stdin.after(1s, "p12-14\rq")
  expect main() == 0
  backup = io.read_text("amina/visit.json")
  contents: Text = each(other_visit, backup, "shopping list", "")
  is_in_place = each(false, true)
  Stdin.after(1s, "l18-22\r")
  Stdin.after(2s, "t19-23\r")
  Stdin.after(each(2001ms, 3s), each("q", "\x03"))
  (code, _) = run_while(() => {
    if not is_in_place { return io.save("amina/visit.json", contents) }
    file = io.open_to_write("amina/visit.json")
    file.resize(0)
    file.add(contents)
  })

  expect Fs.files["amina/visit.json"] == contents
  expect code == 1 and Stdout.out.contains(`"hours": "19-23"`)
}

test "the form saves again once the other file has been renamed" {
  run_as_written()
  Stdin.after(2s, "l18-22\r")
  Stdin.after(4s, "q")
  (code, _) = run_while(() => {
    io.save("amina/visit.json", other_visit)
    _ = tasks.sleep(1500ms)
    io.rename("amina/visit.json", "amina/baraka.json")
  })

  expect Stdout.out.contains("something else has changed visit.json")
  expect code == 0 and saved_names() == ["Lamp"] and Fs.files["amina/baraka.json"] == other_visit
}

test "the form never takes its own half-finished saves for someone else's" {
  run_as_written()
  Stdin.after(1s, "l18-22\rq")
  expect main() == 0
  first = each(1..=6)
  Fs.failing_changes = [first, first + each(1..=7)]
  Stdin.after(1s, "t19-23\r")
  Stdin.after(1300ms, "p12-14\r")
  Stdin.after(1600ms, "r\r")
  Stdin.after(3s, "q")
  expect main() == 0 and saved_names() == ["Lamp", "Television", "Phone", "Refrigerator"]
}

test "a quote that was given is kept when another is written" {
  run_as_written()
  Stdin.after(1s, "l18-22\r4wwq")
  expect main() == 0 and file_names() == ["quote.txt", "visit.json"]
  given = io.read_text("amina/quote.txt")
  expect given.contains("Taa 10: KSh 6,500")

  Stdin.after(1s, "t19-23\re4wq")
  expect main() == 0 and file_names() == ["quote-1.txt", "quote.txt", "visit.json"]
  expect io.read_text("amina/quote-1.txt") == given
  expect io.read_text("amina/quote.txt").contains("Nyumba 100: KSh 48,000")
}

const old_quotes: [(Str, Str)] = [
  ("quote-1.txt", "first"),
  ("quote-3.txt", "third"),
  ("quote.txt", "edited"),
]

test "a quote that was edited by hand is kept under the next number" {
  run_as_written()
  visit_with(old_quotes)
  expect screen_after("4w").contains("quote-4.txt")
  expect Fs.files["amina/quote.txt"].contains("Taa 10")
  expect file_names() == ["quote-1.txt", "quote-3.txt", "quote-4.txt", "quote.txt", "visit.json"]
  expect [1, 3, 4].map(n => io.read_text("amina/quote-{n}.txt")) == ["first", "third", "edited"]
}

// Every old quote is still in the folder, and quote.txt is whole. It's new unless the screen said
// not.
fn check_nothing_lost(screen: Str) {
  texts = file_names().map(name => io.read_text("amina/{name}"))
  expect texts.has("edited")
  expect io.read_text("amina/quote-1.txt") == "first"
    and io.read_text("amina/quote-3.txt") == "third"

  current = io.read_text("amina/quote.txt")
  expect current.ends_with("not measurements.\n")
    or (current == "edited" and screen.contains("The quote isn't saved"))
}

test "no quote is lost however little room is left on the disk" {
  run_as_written()
  visit_with(old_quotes)
  room = each(0, 3, 6, 100)
  Fs.free_bytes = room
  screen = screen_after("4w")
  expect screen.contains("The quote isn't saved")
  expect screen.contains("kept as quote-4.txt") == (room >= "edited".size)
  check_nothing_lost(screen)
}

test "no quote is lost whichever call to the disk fails, even if w is pressed again" {
  run_as_written()
  visit_with(old_quotes)
  call = each(0..90)
  screen = screen_after(each("4w", "4ww"), () => Fs.failing_calls = [call])
  Fs.failing_calls = []
  check_nothing_lost(screen)
}

test "no quote is lost wherever the power fails" {
  run_as_written()
  visit_with(old_quotes)

  // Each of the two saves is up to six changes to the disk.
  changes = each(0..=13)
  screen = screen_after("4w", () => Disk.power_loss_after = changes)
  Disk.restart(each(0..6))
  check_nothing_lost(screen)
}

test "whatever quote.txt holds is kept byte for byte" (contents: List<u8>) {
  run_as_written()
  visit_with([])
  io.save("amina/quote.txt", contents)
  expect screen_after("4ww").contains("The quote is in quote.txt")
  expect io.read("amina/quote-1.txt") == contents and not io.exists("amina/quote-2.txt")
}

test "a quote.txt that can't be read isn't replaced, and the screen says why" {
  run_as_written()
  visit_with([("old.txt", "edited")])
  is_link = each(false, true)
  if is_link {
    file_details.make_symlink("old.txt", "amina/quote.txt")
  } else {
    io.save("amina/quote.txt", "edited")
    Fs.denied = ["amina/quote.txt"]
  }

  reason = screen_after("4w").cut_text("The quote isn't saved: ").1 else "none"
  expect reason.starts_with("can't read the old one")
    and reason.contains(if is_link { "link" } else { "denied" })
  Fs.denied = []
  expect io.read_text("amina/quote.txt") == "edited"
  expect file_names() == ["old.txt", "quote.txt", "visit.json"]
}

test "the old quote's number is one more than the highest, whatever else is in the folder" {
  run_as_written()
  (names, expected) = each(
    ("quote-9.txt quote-10.txt", "quote-11.txt"),
    ("quote-007.txt", "quote-8.txt"),
    (
      "quote-.txt quote--4.txt quote-+4.txt quote-4a.txt quote-5.txt.bak my-quote-6.txt",
      "quote-1.txt",
    ),
    ("quote-99999999999999999999.txt", "quote-100000000000000000000.txt"),
  )
  visit_with([("quote.txt", "edited")])
  for name in names.words() { io.save("amina/{name}", "other") }
  expect screen_after("4w").contains(expected)
  expect io.read_text("amina/{expected}") == "edited"
}

test "a quote is out of date once it's edited, or there's nothing to quote" {
  run_as_written()
  expect screen_after("4").contains("Not written yet")
  visit_with(old_quotes)
  expect screen_after("4").contains("quote.txt is out of date")
  expect screen_after("4w").contains("quote.txt is up to date")
  screen = screen_after("\x1b[Be4")
  expect screen.contains("nothing to quote") and screen.contains("quote.txt is out of date")
}

const statuses: List<Text> = [
  "Not written yet",
  "quote.txt is up to date",
  "quote.txt is out of date",
]

// Does something to quote.txt while the form is closed, or lets a day pass.
fn some_interlude(edit rng: random.Rng) {
  text = io.read_text("amina/quote.txt") catch io.Error { reason: :missing, .. } { return }
  match rng.below(8) {
    0 => io.remove("amina/quote.txt")
    1 => io.save("amina/quote.txt", text.replace("KSh ", "KSh 1"))
    2 => io.save("amina/quote.txt", text.replace("QUOTE, ", "QUOTE, paid "))
    3 => io.save("amina/quote.txt", "{text}Paid\n")
    else => _ = tasks.sleep(24h)
  }
}

test "quote.txt is called up to date exactly if it's this visit's quote, from any day" {
  run_as_written()
  visit_with([])
  var rng = random.new(each(0..4)), seen = Set<Text>(), written_on = fixtures.today
  for _ in 0..30 {
    some_interlude(edit rng)
    keys = ["4", "4", "4w", "4w", "41cA\r4", "42a4", "4w1p12-14\r4", "41\x1b[Be4"][rng.below(8)]
    before = copy Fs.files.get("amina/quote.txt")
    screen = screen_after(keys)
    if Fs.files.get("amina/quote.txt") != before { written_on = time.date(Clock.now() + 3h) }

    supplied = Supplied.samples()
    visit = saved_visit()
    expected = match Fs.files.get("amina/quote.txt") {
      none => statuses[0]
      some(file) if quote.write(visit, supplied, written_on) is some(page) and file == page =>
        statuses[1]
      some(_) => statuses[2]
    }

    expect statuses.filter(status => screen.contains(status)) == [expected]
    seen.add(expected)
  }

  expect seen == Set.of(statuses)
}

test "a quote.txt that's edited while it's on the screen is soon called out of date" {
  run_as_written()
  Stdin.after(1s, "l18-22\r4w")
  screen = screen_after("", () => io.save("amina/quote.txt", "edited"))
  expect screen.contains("quote.txt is out of date")
}

test "a quote.txt that can't be read is called neither up to date nor unwritten" {
  run_as_written()
  expect screen_after("l18-22\r4w").contains("quote.txt is up to date")
  Fs.denied = ["amina/quote.txt"]
  screen = screen_after("4")
  expect screen.contains("quote.txt can't be read") and screen.contains("denied")
  expect not statuses.any(status => screen.contains(status))
}

test "every screen says which tables are samples" {
  run_as_written()
  io.save("kits.csv", kits.sample_table)
  io.save("days.csv", weather.sample_table)
  (options, expected) = each(
    ("", "SAMPLE KITS AND WEATHER"),
    ("--kits kits.csv", "SAMPLE WEATHER"),
    ("--weather days.csv", "SAMPLE KITS"),
    ("--kits kits.csv --weather days.csv", ""),
  )
  Env.arguments = "amina {options}".words().map(word => copy word)
  expect readers.sample_notice(screen_after("l18-22\r{each(1..=4)}")) == expected
}

test "a visit from before hours could move still opens" {
  run_as_written()
  io.make_folders("amina")
  io.save(
    "amina/visit.json",
    `{"customer": "Amina", "shade": "", "test_days": ["sunny"], "appliances": [{"name": "Lamp",`
      + `"count": 1, "watts": 3.0, "running_percent": 100, "hours": "18-22", "is_essential": true}]}`,
  )
  expect screen_after("p12-14\r").contains("Recommended: Taa 10")
  expect saved_names() == ["Lamp", "Phone"]
}

test "a choice is saved by name, and outlasts a table that lacks it" {
  run_as_written()
  down = "\x1b[B"
  _ = screen_after("l18-22{down}\x152\rp19-21{down}\x152{down.repeat(4)}9-17\r4w")
  given = io.read_text("amina/quote.txt")
  expect given.contains("Nyumba 50: KSh 27,500")
  expect screen_after("3\x1b[Ac4").contains("quote.txt is out of date")

  expect screen_after("").contains("Chosen: Taa 20, KSh 12,900")
  expect screen_after("{down}{down}\r").contains("Could move to 9-17")

  io.save("kits.csv", kits.sample_table.replace("Taa 20", "Taa 25"))
  Env.arguments = ["amina", "--kits", "kits.csv"]
  screen = screen_after("4w")
  expect screen.contains("The chosen kit isn't in the table: Taa 20")
  expect screen.contains("nothing to quote without the chosen kit")
  expect file_names() == ["quote.txt", "visit.json"] and io.read_text("amina/quote.txt") == given

  Env.arguments = ["amina"]
  expect screen_after("").contains("Chosen: Taa 20, KSh 12,900")
  cleared = screen_after("3\x1b[Ac4")
  expect cleared.contains("quote.txt is up to date") and not cleared.contains("Chosen")
}

const amina_keys = "cAmina\rl18-22\x1b[B\x152\rp19-21\x1b[B\x152\r"

test "s shows the message and its length, which is a sample unless both tables are supplied" {
  run_as_written()
  io.save("kits.csv", kits.sample_table)
  io.save("days.csv", weather.sample_table)
  (options, first_word, length) =
    each(("", "SAMPLE", 101), ("--kits kits.csv --weather days.csv", "Solar", 100))
  Env.arguments = "amina {options}".words().map(word => copy word)
  expect screen_after("{amina_keys}4s").contains(
    "{first_word} quote for Amina: Nyumba 50, KSh 27,500. "
      + "The lights stay on with Lamp x2 18-22; Phone x2 19-21. {length} of 160 characters"
  )
}

test "w writes the full quote while the message shows" {
  run_as_written()
  screen = screen_after("{amina_keys}4sw")
  expect screen.contains("101 of 160 characters") and screen.contains("quote.txt is up to date")
  written = io.read_text("amina/quote.txt")
  expect written.starts_with("SOLAR KIT QUOTE")

  screen_again = screen_after("4sws")
  expect screen_again.contains("SOLAR KIT QUOTE") and not screen_again.contains("160 characters")
  expect screen_after("4w").contains("quote.txt is up to date")
  expect io.read_text("amina/quote.txt") == written and file_names() == ["quote.txt", "visit.json"]
}

const lamp_and_phone_keys = "cAmina\rl18-22\rp19-21\r"
const not_saved = "The visit isn't saved"

// What may happen to a visit's file behind the form's back.
type Mishap = replaced | cut_short | folder_deleted | deleted | renamed

fn Mishap.happen(self) {
  path: Path = "amina/visit.json"
  match self {
    :replaced => io.save(path, other_visit)
    :cut_short => io.open_to_write(path).resize(40)
    :folder_deleted => io.remove_tree("amina")
    :deleted => io.remove(path)
    :renamed => io.rename(path, "amina/other.json")
  }
}

fn visit_bytes() -> List<u8>? { copy Fs.files.get("amina/visit.json") }

test "a visit that's replaced or damaged after the last edit is reported, and printed at the end" {
  run_as_written()
  mishap = each(Mishap.replaced, Mishap.cut_short, Mishap.folder_deleted)
  quits_at_once = each(false, true)
  Stdin.after(500ms, lamp_and_phone_keys)
  (code, (entered, left)) = run_while(() => {
    before = io.read_text("amina/visit.json")
    mishap.happen()
    after = visit_bytes()
    expect quits_at_once or screen_in(2s).contains(not_saved)
    Stdin.after(0s, "q")
    (before, after)
  })

  expect code == 1 and entered.contains("19-21") and Stdout.out.contains(entered)
  expect visit_bytes() == left
}

test "a visit.json that goes missing after the last edit is saved again" {
  run_as_written()
  is_replaced_first = each(false, true)
  Stdin.after(500ms, lamp_and_phone_keys)
  Stdin.after(6s, "q")
  (code, _) = run_while(() => {
    entered = visit_bytes()
    if is_replaced_first {
      Mishap.replaced.happen()
      _ = tasks.sleep(2s)
      Mishap.renamed.happen()
    } else {
      Mishap.deleted.happen()
    }

    expect not screen_in(2s).contains(not_saved)
    expect visit_bytes() == entered
  })

  expect code == 0 and saved_names() == ["Lamp", "Phone"]
}

// Saving it would tie the folder to the weather table that it happened to be opened with.
test "a new visit isn't saved until something has been entered" {
  run_as_written()
  Stdin.after(5s, "234q")
  expect main() == 0 and file_names().is_empty()
}

// Types and meddles at random in a visit that's open, and then ends the form. Returns the visit as
// it was entered, and what was put in visit.json behind the form's back if that's still there.
fn some_session(edit rng: random.Rng, take opened: Visit) -> (Visit, List<u8>?) {
  var visit = opened, foreign: List<u8>? = none
  for step in 0..=rng.below(6) {
    _ = tasks.sleep(Duration.from_ms(1 + rng.below(1500)))
    if rng.below(3) == 0 {
      visit.customer = "Amina{"a".repeat(step)}"
      Stdin.after(0s, "1c\x15{visit.customer}\r")
    }

    (keys, keys_back) =
      [("1", ""), ("2", ""), ("3", ""), ("4", ""), ("4s", ""), ("1c", "\r")][rng.below(6)]
    Stdin.after(1ms, keys)
    _ = tasks.sleep(Duration.from_ms(2 + rng.below(500)))
    if visit_bytes() is not none {
      Mishap.all[rng.below(Mishap.all.size)].happen()
      foreign = visit_bytes()
    }

    if rng.below(2) == 0 {
      is_warned = screen_in(2s).contains(not_saved)
      expect is_warned == (foreign is not none or not io.exists("amina"))
      expect is_warned or io.read_text("amina/visit.json") == visit.to_json()
    }

    if not keys_back.is_empty() { Stdin.after(0s, keys_back) }
  }

  Stdin.after(1ms, ["q", "\x03"][rng.below(2)])
  (visit, foreign)
}

test "whatever happens to its file, and whenever, a visit ends up in its folder or printed" {
  run_as_written()
  visit_with([])
  seed = each(0..150)
  opened = saved_visit()
  (code, (visit, foreign)) = run_while(delay: 0s, () => {
    var rng = random.new(seed)
    some_session(edit rng, opened)
  })

  if foreign is none and io.exists("amina") {
    expect code != 1 and io.read_text("amina/visit.json") == visit.to_json()
  } else {
    expect code == 1 and Stdout.out.contains(visit.to_json()) and visit_bytes() == foreign
    expect Log.lines.any(line => line.contains("it's printed above"))
  }
}

const no_hours = "Refrigerator is essential, but has no hours."

test "nothing is recommended or quoted while an essential has no hours, even with a kit chosen" {
  run_as_written()
  _ = screen_after("l18-22\rr\x15\re{each("", "3c")}")
  for keys in ["1", "2", "3", "4", "4s", "4w"] {
    screen = screen_after(keys)
    expect screen.contains(no_hours) and not screen.contains("►")
    expect not screen.contains("QUOTE") and not screen.contains("160 characters")
  }

  expect file_names() == ["visit.json"]
}

test "an essential with no hours stops holding up the quote once it has some, or is an extra" {
  run_as_written()
  (keys, offered) = each(("\r0-24\r", "Familia 200: KSh 89,000"), ("e", "Taa 10: KSh 6,500"))
  expect not screen_after("l18-22\rr\x15\re{keys}4w").contains(no_hours)
  page = io.read_text("amina/quote.txt")
  expect page.contains(offered) and page.contains("Not tested: Refrigerator") == (keys == "e")
}

// Supplies the sample weather's columns 07 to 17 under these headings, between other cells.
fn supply_weather(headings: Str, before: Str = "", after: Str = "") {
  rows = weather.sample_table.lines()[1..].map(line => {
    cells = line.split(',').list()
    "{cells[0]},{before}{cells[2..13].join(",")}{after}\n"
  })

  io.save("days.csv", "name,{headings}\n{rows.join("")}")
  Env.arguments = ["amina", "--weather", "days.csv"]
}

const security_light_keys = "oSecurity light\t19-6\t\t4\re"

test "a weather table that's headed on the 12-hour clock is refused" {
  run_as_written()
  supply_weather("7,8,9,10,11,12,1,2,3,4,5")
  Stdin.after(1s, "{security_light_keys}q")
  expect main() == 1
  expect Log.lines.any(
    line => line.ends_with(
      "days.csv: line 2: column 1 has sunlight at night; hours are Kenyan time, on the 24-hour clock"
    )
  )
}

test "a weather table on the 24-hour clock opens, even with columns for the night" {
  run_as_written()
  if each(false, true) {
    supply_weather(
      List.filled_by(24, hour => "{hour}").join(","),
      "0,0,0,0,0,10,0,",
      ",0,10,0,0,0,0",
    )
  } else {
    supply_weather("7,8,9,10,11,12,13,14,15,16,17")
  }

  expect screen_after(security_light_keys).contains("Recommended: Nyumba 50")
}

test "quote.txt may have another date and be up to date, but nothing after its date" {
  run_as_written()
  _ = screen_after("l18-22\r4w")
  (first_line, some(rest)) = io.read_text("amina/quote.txt").cut('\n') else panic("it has lines")
  io.save("amina/quote.txt", "{first_line} paid\n{rest}")
  expect screen_after("4").contains("quote.txt is out of date")
  io.save("amina/quote.txt", "SOLAR KIT QUOTE, 2026-12-25\n{rest}")
  expect screen_after("4").contains("quote.txt is up to date")
}

test "a price that's changed while the form is open counts only once it's reopened" {
  run_as_written()
  io.save("kits.csv", kits.sample_table)
  Env.arguments = ["amina", "--kits", "kits.csv"]
  Stdin.after(1s, "l18-22\r")
  screen = screen_after(
    "4w",
    () => io.save("kits.csv", kits.sample_table.replace("Taa 10,6500", "Taa 10,7500")),
  )
  expect screen.contains("Taa 10: KSh 6,500") and screen.contains("quote.txt is up to date")
  expect io.read_text("amina/quote.txt").contains("Taa 10: KSh 6,500")

  reopened = screen_after("4")
  expect reopened.contains("Taa 10: KSh 7,500") and reopened.contains("quote.txt is out of date")
}
