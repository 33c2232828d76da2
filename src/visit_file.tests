// Runs the whole program, and looks at what becomes of the visit.
import random
import tasks
import ./main as program {
  file_names, run_while, saved_names, saved_visit, screen_after, screen_in, visit_with,
}

with program

const other_visit = `{"customer": "Baraka", "test_days": ["sunny"]}`

const lamp_and_phone_keys = "cAmina\rl18-22\rp19-21\r"
const not_saved = "The visit isn't saved"

// Opening a visit.

test "any visit reads back as it was saved" (visit: Visit) {
  expect json.decode_saved<Visit>(visit.to_json()) == visit
}

test "a visit from before hours could move still opens" {
  run_as_written()
  io.make_folders("amina")
  io.save(
    "amina/visit.json",
    `{"customer": "Amina", "shade": "", "test_days": ["sunny"], "appliances": [{"name": "Lamp",`
      + `"count": 1, "watts": 3.0, "running_percent": 100, "hours": "18-22", "is_essential": true}]}`,
  )
  expect screen_after("p12-14\r").contains("Recommended: Taa 10")
  expect saved_names() == ["Lamp", "Phone"]
}

// Saving it would tie the folder to the weather table that it happened to be opened with.
test "a new visit isn't saved until something has been entered" {
  run_as_written()
  Stdin.after(5s, "234q")
  expect program.main() == 0 and file_names().is_empty()
}

test "a file that can't be used is left alone" {
  run_as_written()
  contents = each(
    "shopping list",
    `{"test_days": []}`,
    `{"test_days": ["snow"]}`,
    `{"test_days": ["sunny"], "shade": "9-25"}`,
    `{"test_days": ["sunny"], "from_a_later_version": 1}`,
  )
  io.make_folders("amina")
  io.save("amina/visit.json", contents)
  Stdin.after(1s, "l18-22\rq")
  expect program.main() == 1 and Fs.files["amina/visit.json"] == contents
}

test "a visit that can't be read isn't taken for a new one" {
  run_as_written()
  Stdin.after(1s, "l18-22\rq")
  expect program.main() == 0
  Fs.denied = ["amina/visit.json"]
  Stdin.after(1s, "t19-23\rq")
  expect program.main() == 1 and Log.lines.any(line => line.contains("can't read the visit"))
  Fs.denied = []
  expect saved_names() == ["Lamp"]
}

// When the disk or the power fails.

test "a failed save is shown, and the visit is printed at the end" {
  run_as_written()
  Fs.free_bytes = 0
  Stdin.after(1s, "l18-22\r4w")
  Stdin.after(2s, "q")
  expect program.main() == 1 and Stdout.out.contains(`"hours": "18-22"`)
  expect Stdout.out.contains("The visit isn't saved")
    and Stdout.out.contains("The quote isn't saved")
}

// A save can fail after its file is in place, so the file may hold a change that's since been
// undone.
test "a change that's undone after a failed save is undone in the file too" {
  run_as_written()
  Stdin.after(1s, "l18-22\rq")
  expect program.main() == 0

  // Opening the folder is one change to the disk, and a save is six more.
  step = each(1..=6)
  Fs.failing_changes = [step]
  Stdin.after(1s, "t19-23\r")
  Stdin.after(1300ms, "dyq")
  expect program.main() == 0 and saved_names() == ["Lamp"]

  // The second step only copies the file's permissions, and the save succeeds without them.
  expect Stdout.out.contains("The visit isn't saved") == (step != 2)
}

test "the form never takes its own half-finished saves for someone else's" {
  run_as_written()
  Stdin.after(1s, "l18-22\rq")
  expect program.main() == 0
  first = each(1..=6)
  Fs.failing_changes = [first, first + each(1..=7)]
  Stdin.after(1s, "t19-23\r")
  Stdin.after(1300ms, "p12-14\r")
  Stdin.after(1600ms, "r\r")
  Stdin.after(3s, "q")
  expect program.main() == 0 and saved_names() == ["Lamp", "Television", "Phone", "Refrigerator"]
}

test "a power cut during a save leaves the visit as it was, or as it is now" {
  run_as_written()
  Stdin.after(1s, "l18-22\rq")
  expect program.main() == 0
  Disk.power_loss_after = each(0..8)
  Stdin.after(1s, "t19-23\rq")
  is_told_of_loss = program.main() != 0
  Disk.restart(each(0..6))
  expect saved_names() == ["Lamp", "Television"] or (is_told_of_loss and saved_names() == ["Lamp"])
}

// When something else changes the file or its folder.

test "a visit whose folder is renamed isn't saved over the one that takes its old name" {
  run_as_written()
  Stdin.after(1s, "l18-22\r")
  Stdin.after(2s, "t19-23\r4wq")
  (code, _) = run_while(() => {
    io.rename("amina", "embu")
    io.make_folders("amina")
    io.save("amina/visit.json", other_visit)
  })

  expect Fs.files["amina/visit.json"] == other_visit and not Fs.files.has("amina/quote.txt")
  expect code == 0 and Fs.files["embu/visit.json"].contains("Television")
  expect Fs.files["embu/quote.txt"].contains("Television")
}

test "a visit that's copied in while the form is open isn't saved over" {
  run_as_written()
  Stdin.after(1s, "l18-22\r")
  Stdin.after(2s, "t19-23\r")
  Stdin.after(3s, "q")
  (code, _) = run_while(() => io.save("amina/visit.json", other_visit))
  expect Fs.files["amina/visit.json"] == other_visit
  expect Stdout.out.contains("The visit isn't saved")
  expect code == 1 and Stdout.out.contains(`"hours": "19-23"`)
}

// The file changes after one save, and before another that comes on the timer or as the form ends.
test "whatever else is put in visit.json stays, and the form's own visit isn't lost either" {
  run_as_written()
  Stdin.after(1s, "p12-14\rq")
  expect program.main() == 0
  backup = io.read_text("amina/visit.json")
  contents: Text = each(other_visit, backup, "shopping list", "")
  is_in_place = each(false, true)
  Stdin.after(1s, "l18-22\r")
  Stdin.after(2s, "t19-23\r")
  Stdin.after(each(2001ms, 3s), each("q", "\x03"))
  (code, _) = run_while(() => {
    if not is_in_place { return io.save("amina/visit.json", contents) }
    file = io.open_to_write("amina/visit.json")
    file.resize(0)
    file.add(contents)
  })

  expect Fs.files["amina/visit.json"] == contents
  expect code == 1 and Stdout.out.contains(`"hours": "19-23"`)
}

test "the form saves again once the other file has been renamed" {
  run_as_written()
  Stdin.after(2s, "l18-22\r")
  Stdin.after(4s, "q")
  (code, _) = run_while(() => {
    io.save("amina/visit.json", other_visit)
    _ = tasks.sleep(1500ms)
    io.rename("amina/visit.json", "amina/baraka.json")
  })

  expect Stdout.out.contains("something else has changed visit.json")
  expect code == 0 and saved_names() == ["Lamp"] and Fs.files["amina/baraka.json"] == other_visit
}

// What may happen to a visit's file behind the form's back.
type Mishap = replaced | cut_short | folder_deleted | deleted | renamed

fn Mishap.happen(self) {
  path: Path = "amina/visit.json"
  match self {
    :replaced => io.save(path, other_visit)
    :cut_short => io.open_to_write(path).resize(40)
    :folder_deleted => io.remove_tree("amina")
    :deleted => io.remove(path)
    :renamed => io.rename(path, "amina/other.json")
  }
}

fn visit_bytes() -> List<u8>? { copy Fs.files.get("amina/visit.json") }

test "a visit that's replaced or damaged after the last edit is reported, and printed at the end" {
  run_as_written()
  mishap = each(Mishap.replaced, Mishap.cut_short, Mishap.folder_deleted)
  quits_at_once = each(false, true)
  Stdin.after(500ms, lamp_and_phone_keys)
  (code, (entered, left)) = run_while(() => {
    before = io.read_text("amina/visit.json")
    mishap.happen()
    after = visit_bytes()
    expect quits_at_once or screen_in(2s).contains(not_saved)
    Stdin.after(0s, "q")
    (before, after)
  })

  expect code == 1 and entered.contains("19-21") and Stdout.out.contains(entered)
  expect visit_bytes() == left
}

test "a visit.json that goes missing after the last edit is saved again" {
  run_as_written()
  is_replaced_first = each(false, true)
  Stdin.after(500ms, lamp_and_phone_keys)
  Stdin.after(6s, "q")
  (code, _) = run_while(() => {
    entered = visit_bytes()
    if is_replaced_first {
      Mishap.replaced.happen()
      _ = tasks.sleep(2s)
      Mishap.renamed.happen()
    } else {
      Mishap.deleted.happen()
    }

    expect not screen_in(2s).contains(not_saved)
    expect visit_bytes() == entered
  })

  expect code == 0 and saved_names() == ["Lamp", "Phone"]
}

// Types and meddles at random in a visit that's open, and then ends the form. Returns the visit as
// it was entered, and what was put in visit.json behind the form's back if that's still there.
fn some_session(edit rng: random.Rng, take opened: Visit) -> (Visit, List<u8>?) {
  var visit = opened, foreign: List<u8>? = none
  for step in 0..=rng.below(6) {
    _ = tasks.sleep(Duration.from_ms(1 + rng.below(1500)))
    if rng.below(3) == 0 {
      visit.customer = "Amina{"a".repeat(step)}"
      Stdin.after(0s, "1c\x15{visit.customer}\r")
    }

    (keys, keys_back) =
      [("1", ""), ("2", ""), ("3", ""), ("4", ""), ("4s", ""), ("1c", "\r")][rng.below(6)]
    Stdin.after(1ms, keys)
    _ = tasks.sleep(Duration.from_ms(2 + rng.below(500)))
    if visit_bytes() is not none {
      Mishap.all[rng.below(Mishap.all.size)].happen()
      foreign = visit_bytes()
    }

    if rng.below(2) == 0 {
      is_warned = screen_in(2s).contains(not_saved)
      expect is_warned == (foreign is not none or not io.exists("amina"))
      expect is_warned or io.read_text("amina/visit.json") == visit.to_json()
    }

    if not keys_back.is_empty() { Stdin.after(0s, keys_back) }
  }

  Stdin.after(1ms, ["q", "\x03"][rng.below(2)])
  (visit, foreign)
}

test "whatever happens to its file, and whenever, a visit ends up in its folder or printed" {
  run_as_written()
  visit_with([])
  seed = each(0..150)
  opened = saved_visit()
  (code, (visit, foreign)) = run_while(delay: 0s, () => {
    var rng = random.new(seed)
    some_session(edit rng, opened)
  })

  if foreign is none and io.exists("amina") {
    expect code != 1 and io.read_text("amina/visit.json") == visit.to_json()
  } else {
    expect code == 1 and Stdout.out.contains(visit.to_json()) and visit_bytes() == foreign
    expect Log.lines.any(line => line.contains("it's printed above"))
  }
}
