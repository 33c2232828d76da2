// Tests of the whole form, and of the Quote screen. Each part of the view has its own.
import random
import ./fixtures { essential, extra, lamp, long_name, television, two_lamps, two_phones }
import ./form_driver { Form, down, end, erase_line, escape, home, right, up }
import ./generators
import ./quote
import ./readers { line_with, unwrapped }
import ./visit { Visit }

// Any keys.

// The view would undo an event that panicked, but a Session doesn't, so a panic fails this test.
test "no keys or clicks break the form" (choices: List<u8>) {
  var form = Form([lamp, television])
  _ = form.press("")
  for choice in choices {
    events = form.session.active_events()
    form.session.send_event(events[choice % events.size])
    _ = form.press("")
    expect form.app.row <= form.app.visit.appliances.size
    expect form.app.day < form.app.visit.test_days.size

    // What w would write is always for the visit as it is now.
    current = quote.write(form.app.visit, form.app.supplied, fixtures.today)
    expect form.app.quote == if form.app.screen is :quote { current } else { none }
    if form.app.message is some(text) {
      expect form.app.screen is :quote and text == message.write(form.app.visit, form.app.supplied)
    }
  }
}

test "every screen can be drawn at any size, with any appliance" (
  columns: u8,
  rows: u8,
  item: Appliance,
) {
  var form = Form([lamp, item])
  form.session.resize((Int(columns), Int(rows)))
  for keys in ["2", "3", "4", "s", "1", "{down}{down}", "\r", escape, "d"] { _ = form.press(keys) }
}

// Does one thing to a visit, and returns the keys that would do it from the Home screen.
fn some_change(edit visit: Visit, edit rng: random.Rng) -> Text {
  index = rng.below(visit.appliances.size)
  day = rng.below(visit.test_days.size)
  on_row = "{home}{down.repeat(index + 1)}"
  on_day = "2{home}{down.repeat(day)}"
  item = generators.some_household(edit rng)[1]
  match rng.below(9) {
    0 => {
      visit.appliances.push(item)
      "o{fields_of(item)}{if item.is_essential { " " } else { "" }}\r"
    }
    1 => {
      before = replace(edit visit.appliances[index], item)
      tick = if item.is_essential == before.is_essential { "" } else { " " }
      "{on_row}\r{up}{fields_of(item)}{tick}\r"
    }
    2 => "{on_row}\r{up}{fields_of(item)} {escape}"
    3 if visit.appliances.size > 1 => {
      _ = visit.appliances.remove(index)
      "{on_row}dy"
    }
    4 => {
      visit.appliances[index].is_essential = not visit.appliances[index].is_essential
      "{on_row}e"
    }
    5 => {
      visit.shade = item.hours
      "{home}\r{erase_line}{item.hours}\r"
    }
    6 => {
      visit.test_days[day] = match visit.test_days[day] {
        "sunny" => "partly cloudy"
        "partly cloudy" => "cloudy"
        else => "sunny"
      }

      "{on_day}{right}1"
    }
    7 if visit.test_days.size > 1 => {
      _ = visit.test_days.remove(day)
      "{on_day}d1"
    }
    else => {
      visit.test_days.insert(day + 1, visit.test_days[day])
      "{on_day}a1"
    }
  }
}

// Types over each field from the name down, and stops on the tick box.
fn fields_of(item: Appliance) -> Text {
  values: List<Text> = [
    item.name,
    "{item.hours}",
    "{item.count}",
    "{item.watts}",
    "{item.running_percent}",
  ]
  values.map(value => "{erase_line}{value}{down}").join("")
}

test "each change reaches the visit, and nothing else in it changes" {
  var rng = random.new(each(0..6)), form = Form([lamp, television])
  var expected = copy form.app.visit
  for _ in 0..20 {
    _ = form.press(some_change(edit expected, edit rng))
    expect form.app.visit == expected and form.app.dialog is none
  }
}

// What every screen shows.

test "the recommendation follows every change" {
  var form = Form()
  expect form.press("").contains("Add an essential appliance")
  expect form.press("l18-22\r").contains("Recommended: Taa 10, KSh 6,500")
  expect form.press("t19-23\r").contains("Recommended: Taa 10, KSh 6,500")
  expect form.press("e").contains("Recommended: Nyumba 100, KSh 48,000")
  expect form.press("oIron\t7-8\t\t1000\re").contains("No listed kit carries the essentials")
}

test "the shade counts on every screen" {
  var form = Form([essential("Lamp", 3, "18-23"), extra("Radio", 2, "1-3")])
  expect line_with(form.press("3"), "► Taa 10") == "► Taa 10 KSh 6,500 stays on stays on"
  expect form.press("1\r6-19\r").contains("Recommended: Taa 20")
  expect form.press("3").contains("Taa 20: 20 W panel")

  screen = form.press(up)
  expect line_with(screen, "Taa 10") == "Taa 10 KSh 6,500 flat day 3, 19:00 flat night 2, 01:00"
  expect line_with(screen, "Taa 20") == "► Taa 20 KSh 12,900 test days only test days only"
  expect screen.contains("between 01:00 and 02:00 in the night after day 2 (cloudy)")
  expect line_with(screen, "Day 3")
    == "Day 3, cloudy ________________________xxxxxxxxxx____xxxx______"
  expect line_with(form.press("e"), "Day 3")
    == "Day 3, cloudy ▂▂▂▂▂▂▂▂▂▂▂▂▂▂▂▂▂▂▂▂▂▂▂▂▁▁xxxxxxxx______________"
  expect form.press("4").contains("Taa 20: KSh 12,900")
}

test "the last day of a long test counts on every screen" {
  var form = Form([essential("Lamp", 6, "18-23")])
  form.app.visit.test_days = List.filled(400, "sunny")
  expect form.press("").contains("Recommended: Taa 10")
  form.app.visit.test_days.push("cloudy")
  expect form.press("").contains("Recommended: Taa 20")
  expect line_with(form.press("3"), "Taa 10")
    == "Taa 10 KSh 6,500 flat day 401, 20:00 flat day 401, 20:00"
  expect form.press("4").contains("Taa 20: KSh 12,900")
}

test "the first essential with no hours is named, and a long name doesn't hide the reason" {
  var form = Form([extra("Fan", 9, ""), essential(long_name, 3, ""), essential("Phone", 5, "")])
  line = line_with(form.press("{each(1..=4)}"), "is essential")
  expect line.starts_with("Jua Home") and line.ends_with("bundle is essential, but has no hours.")
}

test "every screen shows the chosen kit as well as the recommended one" {
  var form = Form([two_lamps, two_phones])
  screen = form.press("3{up}c{each(1..=4)}")
  expect line_with(screen, "Chosen") == "Chosen: Taa 20, KSh 12,900"
  expect screen.contains("Recommended: Nyumba 50, KSh 27,500") and screen.contains("q quit")
  expect form.press("1{down}{down}").contains("Phone (2): 19:00-21:00")
  expect form.app.visit.appliances == [two_lamps, two_phones]
}

test "a choice that the table lacks is kept and shown until another kit is chosen" {
  var form = Form([lamp])
  form.app.visit.chosen_kit = "Taa 15"
  expect form.press("{each(1..=4)}").contains("The chosen kit isn't in the table: Taa 15")
  expect form.app.visit.chosen_kit == "Taa 15"
  expect form.press("3c").contains("Chosen: Taa 10")
}

test "no keys, boxes or crowding hide the notice of samples" (choices: List<u8>) {
  set_time_limit(120s)
  var form = Form(List.filled(25, Appliance { ..lamp, name: "Lamp ".repeat(60) }) + [television])
  form.app.visit.test_days = List.filled(25, "cloudy")
  form.app.save_failure = "The visit isn't saved. ".repeat(10)
  expect readers.sample_notice(form.press("")) == "SAMPLE KITS AND WEATHER"
  for choice in choices.first_items(30) {
    events = form.session.active_events()
    form.session.send_event(events[choice % events.size])
    expect readers.sample_notice(form.press("")) == "SAMPLE KITS AND WEATHER"
  }
}

// The Quote screen.

test "the quote is for the visit as it is now" {
  var form = Form()
  expect form.press("4").contains("nothing to quote")
  expect form.press("1l18-22\r4").contains("Taa 10: KSh 6,500")
  expect form.press("1t19-23\re4").contains("Nyumba 100: KSh 48,000")
  expect form.press(down.repeat(10)).contains("The kits and prices are samples")
}

test "a long quote can be read to its end" {
  var form = Form([lamp] + List.filled(20, television))
  expect form.press("4").contains("SOLAR KIT QUOTE")
  expect form.press(end).contains("The sunlight figures are samples")
}

test "s switches between the full quote and its message, and the screen opens on the full one" {
  var form = Form([lamp])
  full = form.press("4")
  expect full.contains("SOLAR KIT QUOTE") and full.contains("s text message")
  screen = form.press("s")
  expect screen.contains("\nSAMPLE quote: Taa 10, KSh 6,500. The lights stay on with Lamp 18-22.")
  expect screen.contains("68 of 160 characters") and screen.contains("s full quote")
  expect not screen.contains("SOLAR KIT QUOTE")
  expect form.press(each("s", "14", "24", "34", "4")) == full
}

test "s does nothing with nothing to quote, or on another screen" {
  (household, choice, keys) = each(
    (List<Appliance>(), "", "4"),
    (List.filled(1, lamp), "Taa 15", "4"),
    (List.filled(1, lamp), "", "4s{each(1..=3)}"),
  )
  var form = Form(household)
  form.app.visit.chosen_kit = appliances.Name.of(choice)
  before = form.press(keys)
  expect form.press("s") == before and not before.contains("text message")
}

test "all of a message shows at 80 by 24, however wide its letters and crowded the screen" {
  var form = Form([lamp])
  name = each("a", "光", "光 ", "a-", "{"光".repeat(20)} ").repeat(each(4, 20, 87, 200)) + "X"
  form.app.supplied.kits[0].name = name
  _ = form.press("3c4")
  form.app.quote_notice =
    "The quote isn't saved: the disk is full.\nThe old one is kept as quote-1.txt."
  form.app.quote_file = :out_of_date
  form.app.save_failure = "The visit isn't saved. ".repeat(10)
  screen = form.press("s")
  text = form.app.message else panic("it's shown")
  expect screen.words().list().join("").contains(text.replace(" ", ""))
  expect screen.contains("\n{text.char_count()} of 160 characters")
}

test "a message wraps only at its spaces, so that a price or a range of hours is copied whole" {
  var form = Form([two_lamps, two_phones])
  form.app.visit.customer = "A".repeat(each(1..=60))
  screen = form.press("4s")
  expect unwrapped(screen).contains(form.app.message else "none")
}
