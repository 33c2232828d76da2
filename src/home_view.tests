import ./fixtures { at, essential, lamp, television }
import ./form_driver { Form, down, left, right, some_form, up }
import ./readers { cells_on, line_with }

test "an empty form says how to start" {
  var form = Form()
  expect form.press("").contains("Press l, p, t or r")
  expect not form.press("l18-22\r").contains("Press l, p, t or r")
}

test "a night's use is one bar on the grid" {
  var form = Form([essential("Yard lamp", 1.5, "22-2")])
  screen = form.press(down)
  expect screen.contains("06    09    12    15    18    21    00    03")
  expect screen.contains(
    "* Yard lamp             1.5 W · · · · · · · · · · · · []· · · ████████· · · ·"
  )
  expect screen.contains("[18:00] Yard lamp: 22:00-02:00, 6 Wh a day")
}

fn marks_of(marked: Hours) -> List<Char> {
  List.filled_by(24, elapsed => if marked.has((6 + elapsed) % 24) { '█' } else { '·' })
}

test "the grid shows the shade, and each appliance's hours and whether it's essential" {
  var form = some_form(each(0..10))
  visit = copy form.app.visit
  screen = form.press("")
  for item in visit.appliances {
    expect cells_on(screen, item.name) == marks_of(item.hours)
    expect line_with(screen, item.name).starts_with("*") == item.is_essential
  }

  expect cells_on(form.press(down), "Roof is shaded") == marks_of(visit.shade)
}

test "Space marks and clears the hour at the cursor" {
  var form = Form([lamp, television])
  _ = form.press("{left} {left} {down}{down}{up}{right} {right} ")
  expect form.app.visit.shade == at("16-18")
  expect form.app.visit.appliances[0].hours == at("17-18, 19-22")
  expect form.app.visit.appliances[1] == television
}

test "the cursor wraps past midnight, and marks the hour that it's drawn at" {
  var form = Form([lamp])
  screen = form.press("{down}{right.repeat(7)} ")
  expect form.app.visit.appliances[0].hours == at("18-22, 1-2")
  expect line_with(screen, "* Lamp").ends_with("████████· · · []· · · ·")
}

test "e changes whether an appliance is essential" {
  var form = Form([lamp, television])
  _ = form.press("e{down}e{down}e")
  expect form.app.visit.appliances.map(appliance => appliance.is_essential) == [false, true]
}
