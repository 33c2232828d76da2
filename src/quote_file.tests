// Runs the whole program, and looks at what becomes of quote.txt.
import file_details
import random
import tasks
import time
import ./fixtures
import ./main as program { file_names, saved_visit, screen_after, visit_with }
import ./quote
import ./supplied { Supplied }

with program

const old_quotes: [(Str, Str)] = [
  ("quote-1.txt", "first"),
  ("quote-3.txt", "third"),
  ("quote.txt", "edited"),
]

// Writing a quote, and keeping the old one.

test "quote.txt changes only at w on the quote's screen" {
  run_as_written()
  Stdin.after(1s, "l18-22\rw2w3w4q")
  expect program.main() == 0 and not Fs.files.has("amina/quote.txt")
  Stdin.after(1s, "4w1t19-23\rew4q")
  expect program.main() == 0 and not io.read_text("amina/quote.txt").contains("Television")
  Stdin.after(1s, "4wq")
  expect program.main() == 0 and io.read_text("amina/quote.txt").contains("Television")
}

test "a quote that was given is kept when another is written" {
  run_as_written()
  Stdin.after(1s, "l18-22\r4wwq")
  expect program.main() == 0 and file_names() == ["quote.txt", "visit.json"]
  given = io.read_text("amina/quote.txt")
  expect given.contains("Taa 10: KSh 6,500")

  Stdin.after(1s, "t19-23\re4wq")
  expect program.main() == 0 and file_names() == ["quote-1.txt", "quote.txt", "visit.json"]
  expect io.read_text("amina/quote-1.txt") == given
  expect io.read_text("amina/quote.txt").contains("Nyumba 100: KSh 48,000")
}

test "a quote that was edited by hand is kept under the next number" {
  run_as_written()
  visit_with(old_quotes)
  expect screen_after("4w").contains("quote-4.txt")
  expect Fs.files["amina/quote.txt"].contains("Taa 10")
  expect file_names() == ["quote-1.txt", "quote-3.txt", "quote-4.txt", "quote.txt", "visit.json"]
  expect [1, 3, 4].map(n => io.read_text("amina/quote-{n}.txt")) == ["first", "third", "edited"]
}

test "the old quote's number is one more than the highest, whatever else is in the folder" {
  run_as_written()
  (names, expected) = each(
    ("quote-9.txt quote-10.txt", "quote-11.txt"),
    ("quote-007.txt", "quote-8.txt"),
    (
      "quote-.txt quote--4.txt quote-+4.txt quote-4a.txt quote-5.txt.bak my-quote-6.txt",
      "quote-1.txt",
    ),
    ("quote-99999999999999999999.txt", "quote-100000000000000000000.txt"),
  )
  visit_with([("quote.txt", "edited")])
  for name in names.words() { io.save("amina/{name}", "other") }
  expect screen_after("4w").contains(expected)
  expect io.read_text("amina/{expected}") == "edited"
}

test "whatever quote.txt holds is kept byte for byte" (contents: List<u8>) {
  run_as_written()
  visit_with([])
  io.save("amina/quote.txt", contents)
  expect screen_after("4ww").contains("The quote is in quote.txt")
  expect io.read("amina/quote-1.txt") == contents and not io.exists("amina/quote-2.txt")
}

test "a quote.txt that can't be read isn't replaced, and the screen says why" {
  run_as_written()
  visit_with([("old.txt", "edited")])
  is_link = each(false, true)
  if is_link {
    file_details.make_symlink("old.txt", "amina/quote.txt")
  } else {
    io.save("amina/quote.txt", "edited")
    Fs.denied = ["amina/quote.txt"]
  }

  reason = screen_after("4w").cut_text("The quote isn't saved: ").1 else "none"
  expect reason.starts_with("can't read the old one")
    and reason.contains(if is_link { "link" } else { "denied" })
  Fs.denied = []
  expect io.read_text("amina/quote.txt") == "edited"
  expect file_names() == ["old.txt", "quote.txt", "visit.json"]
}

// When the disk or the power fails.

// Every old quote is still in the folder, and quote.txt is whole. It's new unless the screen said
// not.
fn check_nothing_lost(screen: Str) {
  texts = file_names().map(name => io.read_text("amina/{name}"))
  expect texts.has("edited")
  expect io.read_text("amina/quote-1.txt") == "first"
    and io.read_text("amina/quote-3.txt") == "third"

  current = io.read_text("amina/quote.txt")
  expect current.ends_with("not measurements.\n")
    or (current == "edited" and screen.contains("The quote isn't saved"))
}

test "no quote is lost however little room is left on the disk" {
  run_as_written()
  visit_with(old_quotes)
  room = each(0, 3, 6, 100)
  Fs.free_bytes = room
  screen = screen_after("4w")
  expect screen.contains("The quote isn't saved")
  expect screen.contains("kept as quote-4.txt") == (room >= "edited".size)
  check_nothing_lost(screen)
}

test "no quote is lost whichever call to the disk fails, even if w is pressed again" {
  run_as_written()
  visit_with(old_quotes)
  call = each(0..90)
  screen = screen_after(each("4w", "4ww"), () => Fs.failing_calls = [call])
  Fs.failing_calls = []
  check_nothing_lost(screen)
}

test "no quote is lost wherever the power fails" {
  run_as_written()
  visit_with(old_quotes)

  // Each of the two saves is up to six changes to the disk.
  changes = each(0..=13)
  screen = screen_after("4w", () => Disk.power_loss_after = changes)
  Disk.restart(each(0..6))
  check_nothing_lost(screen)
}

// Whether quote.txt is up to date.

const statuses: List<Text> = [
  "Not written yet",
  "quote.txt is up to date",
  "quote.txt is out of date",
]

test "a quote is out of date once it's edited, or there's nothing to quote" {
  run_as_written()
  expect screen_after("4").contains("Not written yet")
  visit_with(old_quotes)
  expect screen_after("4").contains("quote.txt is out of date")
  expect screen_after("4w").contains("quote.txt is up to date")
  screen = screen_after("\x1b[Be4")
  expect screen.contains("nothing to quote") and screen.contains("quote.txt is out of date")
}

test "quote.txt may have another date and be up to date, but nothing after its date" {
  run_as_written()
  _ = screen_after("l18-22\r4w")
  (first_line, some(rest)) = io.read_text("amina/quote.txt").cut('\n') else panic("it has lines")
  io.save("amina/quote.txt", "{first_line} paid\n{rest}")
  expect screen_after("4").contains("quote.txt is out of date")
  io.save("amina/quote.txt", "SOLAR KIT QUOTE, 2026-12-25\n{rest}")
  expect screen_after("4").contains("quote.txt is up to date")
}

test "a quote.txt that's edited while it's on the screen is soon called out of date" {
  run_as_written()
  Stdin.after(1s, "l18-22\r4w")
  screen = screen_after("", () => io.save("amina/quote.txt", "edited"))
  expect screen.contains("quote.txt is out of date")
}

test "a quote.txt that can't be read is called neither up to date nor unwritten" {
  run_as_written()
  expect screen_after("l18-22\r4w").contains("quote.txt is up to date")
  Fs.denied = ["amina/quote.txt"]
  screen = screen_after("4")
  expect screen.contains("quote.txt can't be read") and screen.contains("denied")
  expect not statuses.any(status => screen.contains(status))
}

// Does something to quote.txt while the form is closed, or lets a day pass.
fn some_interlude(edit rng: random.Rng) {
  text = io.read_text("amina/quote.txt") catch io.Error { reason: :missing, .. } { return }
  match rng.below(8) {
    0 => io.remove("amina/quote.txt")
    1 => io.save("amina/quote.txt", text.replace("KSh ", "KSh 1"))
    2 => io.save("amina/quote.txt", text.replace("QUOTE, ", "QUOTE, paid "))
    3 => io.save("amina/quote.txt", "{text}Paid\n")
    else => _ = tasks.sleep(24h)
  }
}

test "quote.txt is called up to date exactly if it's this visit's quote, from any day" {
  run_as_written()
  visit_with([])
  var rng = random.new(each(0..4)), seen = Set<Text>(), written_on = fixtures.today
  for _ in 0..30 {
    some_interlude(edit rng)
    keys = ["4", "4", "4w", "4w", "41cA\r4", "42a4", "4w1p12-14\r4", "41\x1b[Be4"][rng.below(8)]
    before = copy Fs.files.get("amina/quote.txt")
    screen = screen_after(keys)
    if Fs.files.get("amina/quote.txt") != before { written_on = time.date(Clock.now() + 3h) }

    supplied = Supplied.samples()
    visit = saved_visit()
    expected = match Fs.files.get("amina/quote.txt") {
      none => statuses[0]
      some(file) if quote.write(visit, supplied, written_on) is some(page) and file == page =>
        statuses[1]
      some(_) => statuses[2]
    }

    expect statuses.filter(status => screen.contains(status)) == [expected]
    seen.add(expected)
  }

  expect seen == Set.of(statuses)
}
