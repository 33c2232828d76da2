// Tests of saving that watch an open form as time passes, or open several at once. They run main as
// a process on a simulated machine, which can't share a file with the fakes of main.fakes.
import server/scenarios {
  HostProcess, becomes_true, main_host, power_loss, read_file, run_command, start_command, wait,
}
import ./main as program
import ./readers

fn screen(form: HostProcess) -> Text { readers.screen_of(form.terminal_output().bytes) }

fn press(form: HostProcess, keys: Str, expected: Str) {
  form.type_text(keys)
  expect becomes_true(1s, () => screen(form).contains(expected))
}

fn saved_text() -> Text { read_file("amina/visit.json") else "" }

// Saving while the form is open.

test "a change is saved in a quarter of a second, even while the next is being typed"
    with scenarios {
  scenarios.run(program.main, autostart: false, () => {
    form = start_command("amina", has_terminal: true)
    press(form, "", "Roof is shaded")
    form.type_text("l18-22\rc")
    for letter in ["A", "m", "i", "n", "a", " "] {
      wait(50ms)
      form.type_text(letter)
    }

    expect saved_text().contains("Lamp") and not saved_text().contains("Amina")
    form.type_text("\rq")
    expect form.wait_for_exit(1s) == 0 and saved_text().contains(`"Amina"`)
  })
}

test "what was entered a second before a power cut is still there" with scenarios {
  scenarios.run(program.main, autostart: false, () => {
    press(start_command("amina", has_terminal: true), "l18-22\r", "Recommended")
    wait(1s)
    power_loss()
    form = start_command("amina", has_terminal: true)
    press(form, "", "Recommended: Taa 10")
    form.type_text("q")
    expect form.wait_for_exit(1s) == 0
  })
}

test "a failed save is shown until a later one succeeds, with no key pressed" with scenarios {
  scenarios.run(program.main, autostart: false, () => {
    form = start_command("amina", has_terminal: true)
    press(form, "", "Roof is shaded")
    main_host().edit_disk(disk => disk.free_bytes = 0)
    press(form, "l18-22\r", "The visit isn't saved")
    for key in ["2", "3", "4"] {
      form.type_text(key)
      wait(1s)
      expect screen(form).contains("The visit isn't saved")
    }

    main_host().edit_disk(disk => disk.free_bytes = 1_000_000)
    wait(1s)
    expect saved_text().contains("Lamp") and not screen(form).contains("isn't saved")
    form.type_text("q")
    expect form.wait_for_exit(1s) == 0
  })
}

test "the quote's screen says whether quote.txt is up to date, also on the next day"
    with scenarios {
  scenarios.run(program.main, autostart: false, () => {
    form = start_command("amina", has_terminal: true)
    press(form, "l18-22\r4", "Not written yet")
    press(form, "ww", "quote.txt is up to date")
    press(form, "1t19-23\re4", "quote.txt is out of date")
    press(form, "w", "quote.txt is up to date")
    expect screen(form).contains("quote-1.txt")
    form.type_text("q")
    expect form.wait_for_exit(1s) == 0

    wait(24h)
    reopened = start_command("amina", has_terminal: true)
    press(reopened, "4", "quote.txt is up to date")
    expect screen(reopened).contains("SOLAR KIT QUOTE, 2027-03-02")
    reopened.type_text("q")
    expect reopened.wait_for_exit(1s) == 0
  })
}

// Several windows.

test "a visit can't be open in two windows" with scenarios {
  scenarios.run(program.main, autostart: false, () => {
    first = start_command("amina", has_terminal: true)
    press(first, "l18-22\r", "Recommended")
    second = run_command("amina", has_terminal: true)
    expect second.exit_code == 1
    press(first, "t19-23\r", "Television")
    first.type_text("q")
    expect first.wait_for_exit(1s) == 0
    expect read_file("amina/visit.json") is some(saved) and saved.contains("Television")
  })
}

test "of three windows that open a visit at once, one gets it" with scenarios {
  scenarios.run(program.main, autostart: false, () => {
    forms = [0, 1, 2].map(_ => start_command("amina", has_terminal: true))
    wait(1s)
    expect forms.count(form => screen(form).contains("Roof is shaded")) == 1
    for form in forms {
      is_open = screen(form).contains("Roof is shaded")
      if is_open { form.type_text("l18-22\rq") }
      expect form.wait_for_exit(1s) == if is_open { 0 } else { 1 }
    }

    expect saved_text().contains("Lamp")
  })
}
