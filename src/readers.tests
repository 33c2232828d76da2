// Reads screens, pages and advice as a customer would, knowing only their words.
import extra/tui
import ./appliances { Appliance }
import ./fixtures { at }
import ./hours { Hours }

// Returns the text after the first `opening`, as far as the next `closing`.
pub fn between(text: Str, opening: Str, closing: Str) -> Str {
  rest = text.cut_text(opening).1 else panic("{opening} isn't in: {text}")
  rest.cut_text(closing).0
}

pub fn unwrapped(text: Str) -> Text { text.words().list().join(" ") }

// The hours that this part of an unwrapped page gives an appliance, if it lists that name.
pub fn listed_hours(part: Str, name: Str) -> Hours? {
  row = try part.cut_text("- {name}, ").1
  ranges = between(row, " W, ", " (").cut_text(", running").0
  at(if ranges == "all day and night" { "0-24" } else { ranges })
}

// The household of a customer who knows only the words "the APPLIANCE from HH:00 to HH:00" and
// "the always-on APPLIANCE", and what the rest of the text says to do about that habit.
pub fn obeying(household: [Appliance], named_habit: Str, text: Str) -> List<Appliance> {
  is_always_on = named_habit.starts_with("the always-on ")
  var from = if is_always_on { "0" } else { between(named_habit, " from ", ":") }
  var to = if is_always_on { "24" } else { between(named_habit, " to ", ":") }
  if text.contains("Wait until ") { to = between(text, "Wait until ", ":") }
  if text.contains("Switch it off at ") { from = between(text, "Switch it off at ", ":") }

  var changed = copy household
  edit item = changed.first_where(item => named_habit.contains(item.name)) else panic("it's named")
  for span in at("{from}-{to}").spans() { item.hours = item.hours.minus(span) }
  changed
}

// The household of a customer who does what the text says will keep the lights on.
pub fn taking_advice(household: [Appliance], text: Str) -> List<Appliance> {
  if text.contains("Go without the extras") { return household.filter(item => item.is_essential) }
  if text.contains(" altogether") {
    title = between(text, "Go without the ", " altogether")
    return household.filter(item => item.title() != title)
  }

  obeying(household, between(text, "makes the difference is ", "."), text)
}

// What a terminal of 80 by 24 shows after this output.
pub fn screen_of(output: [u8]) -> Text {
  var pane = tui.Pane.new(80, 24, 0)
  _ = pane.push(output)
  pane.frame(0).text()
}

// Returns the line that has this text, with single spaces between its words.
pub fn line_with(screen: Str, text: Str) -> Text {
  unwrapped(screen.lines().first_where(line => line.contains(text)) else "")
}

// Returns the first character of each hour's cell, from dawn, on the line that has this text.
pub fn cells_on(screen: Str, text: Str) -> List<Char> {
  line = screen.lines().first_where(line => line.contains(text)) else panic("{text} is shown")
  chars = line.char_list()
  List.filled_by(24, elapsed => chars[30 + 2 * elapsed])
}

// Returns the fullest notice of sample tables that's on a screen, or "" if there's none.
pub fn sample_notice(screen: Str) -> Text {
  notices: List<Text> = ["SAMPLE KITS AND WEATHER", "SAMPLE KITS", "SAMPLE WEATHER", "SAMPLE"]
  notices.first_where(notice => screen.contains(notice)) else ""
}
