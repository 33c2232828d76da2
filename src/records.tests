// These tests run the real main on a simulated machine.
import extra/tui
import server/scenarios {
  HostProcess, becomes_true, power_loss, read_file, run_command, start_command, wait,
}
import ./main as program

fn press(form: HostProcess, keys: Str, expected: Str) {
  form.type_text(keys)
  expect becomes_true(1s, () => {
    var pane = tui.Pane.new(80, 24, 0)
    _ = pane.push(form.terminal_output().bytes)
    pane.frame(0).text().contains(expected)
  })
}

test "any visit reads back as it was saved" (visit: Visit) {
  expect json.decode_saved<Visit>(visit.to_json()) == visit
}

test "a visit can't be open in two windows" with scenarios {
  scenarios.run(program.main, autostart: false, () => {
    first = start_command("amina", has_terminal: true)
    press(first, "l18-22\r", "Recommended")
    second = run_command("amina", has_terminal: true)
    expect second.exit_code == 1
    press(first, "t19-23\r", "Television")
    first.type_text("q")
    expect first.wait_for_exit(1s) == 0
    expect read_file("amina/visit.json") is some(saved) and saved.contains("Television")
  })
}

test "what was entered a second before a power cut is still there" with scenarios {
  scenarios.run(program.main, autostart: false, () => {
    press(start_command("amina", has_terminal: true), "l18-22\r", "Recommended")
    wait(1s)
    power_loss()
    form = start_command("amina", has_terminal: true)
    press(form, "", "Recommended: Taa 10")
    form.type_text("q")
    expect form.wait_for_exit(1s) == 0
  })
}
