// Types into the built program, PROGRAM, on a terminal of its own, and watches what it draws.
import exec
import io
import net
import settings
import tasks
import extra/tui

// Opens the visit in ./visit, and quits after the steps. Each types some keys and waits for a text.
fn play(steps: [(Str, Str)]) {
  program = settings.program("PROGRAM") else panic("PROGRAM isn't set")
  options = exec.Start {
    input: :terminal,
    output: :terminal,
    rows: 24,
    columns: 80,
    input_permit: exec.any_input(),
  }

  :started(child) = exec.start("{program} visit", options) else panic("it didn't start")
  terminal = Exec.stream(child, :input) else panic("it has no terminal")
  var screen = tui.Pane.new(80, 24, 0)
  wait_for(terminal, edit screen, "Roof is shaded")
  for (keys, expected) in steps {
    terminal.add(keys.bytes)
    wait_for(terminal, edit screen, expected)
  }

  terminal.add("q".bytes)

  // Read to the end, since it can't end while the terminal's buffer is full.
  while tasks.limit_waits(30s, () => terminal.next()) is not none {}
  if not exec.wait_for_end(child) is :exited(0) { panic("it didn't end cleanly") }
}

// Plays the program's output on `screen`, which is a terminal emulator, until that shows `text`.
fn wait_for(terminal: net.Conn, edit screen: tui.Pane, text: Str) {
  while not screen.frame(0).text().contains(text) {
    output = tasks.limit_waits(30s, () => terminal.next()) catch _ { none }
    _ = screen.push(output else panic("it didn't show {text}, but {screen.frame(0).text()}"))
  }
}

fn main() {
  play([("l18-22\r", "Recommended: Taa 10"), ("l23-3\r", "Recommended: Taa 20")])
  play([("4", "Taa 20: KSh 12,900"), ("w", "The quote is in quote.txt")])
  quote = io.read_text("visit/quote.txt")
  if not quote.contains("Lamp, 3 W, 23:00-03:00") { panic("the quote is wrong: {quote}") }
}
