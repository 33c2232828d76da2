import ./fixtures { at, essential, extra, lamp, television }
import ./form_driver { Form, down, erase_line, escape, up }

// An appliance's box.

test "a letter, the hours and Enter add an appliance" {
  var form = Form()
  _ = form.press("l18-22\rt19-23\r")
  expect form.app.visit.appliances == [lamp, television] and form.app.row == 2
}

test "an appliance with no preset starts at its name" {
  var form = Form()
  _ = form.press("oRadio\t6-8\t\t4\r")
  expect form.app.visit.appliances == [extra("Radio", 4, "6-8")]
}

test "every field of an appliance can be changed" {
  var form = Form([lamp])
  _ = form.press("{down}\r, 5-6{up} quiet{down}{down}2{down}.5{down}{erase_line}50{down} {up}\r")
  expect form.app.visit.appliances
    == [Appliance { ..extra("Lamp quiet", 3.5, "18-22, 5-6"), count: 12, running_percent: 50 }]
}

test "the hours that an appliance could move to are its last field, and start empty" {
  var form = Form()
  screen = form.press("l18-22")
  expect screen.cut_text("Essential:").1 is some(rest) and rest.contains("Could move to")
  _ = form.press("\r")
  expect form.app.visit.appliances == [lamp] and lamp.could_move_to == at("")

  _ = form.press("\r{down.repeat(5)}9-17\r")
  expect form.app.visit.appliances == [Appliance { ..lamp, could_move_to: at("9-17") }]
  expect form.press("\r{down.repeat(5)}pm\r").contains("Use whole hours for Could move to")
  _ = form.press("{erase_line}\r")
  expect form.app.visit.appliances == [lamp]
}

test "Enter accepts an appliance from the Essential tick box" {
  var form = Form()
  _ = form.press("t19-22{down.repeat(4)} \r")
  expect form.app.visit.appliances == [essential("Television", 30, "19-22")]
  expect form.app.dialog is none
}

test "Enter accepts an appliance once, or explains its mistake, from any field" {
  moves = down.repeat(each(0..7))
  var form = Form()
  _ = form.press("t19-23{moves}\r")
  expect form.app.visit.appliances == [television] and form.app.dialog is none
  expect form.press("t7pm{moves}\r").contains("Use whole hours")
  expect form.app.visit.appliances == [television]
}

test "the box is ready for the next appliance after one is added from the tick box" {
  var form = Form()
  _ = form.press("t19-22{down.repeat(4)} \rl18-22\roRadio\t6-8\t\t4\r")
  expect form.app.visit.appliances
    == [essential("Television", 30, "19-22"), lamp, extra("Radio", 4, "6-8")]
}

test "a mistake is explained, and changes nothing" {
  var form = Form([lamp])
  expect form.press("{down}\rx\r").contains("Use whole hours")
  expect not form.press(escape).contains("Use whole hours")
  expect form.app.visit.appliances == [lamp] and form.app.dialog is none
}

// The other boxes.

test "the shade and the customer are typed" {
  var form = Form()
  expect form.press("\r6-9, 16-19\rcWanjikũ, Embu\r").contains("Customer: Wanjikũ, Embu")
  expect form.app.visit.shade == at("6-9, 16-19")
}

test "shade that can't be read is refused, and the old shade is kept" {
  var form = Form()
  expect form.press("\r6-9\r\r, 4pm\r").contains("Use whole hours")
  _ = form.press(escape)
  expect form.app.visit.shade == at("6-9")
}

test "a box opens on what it's about" {
  var form = Form([lamp, television])
  expect form.press("{down}d").contains("Remove Lamp, used 18:00-22:00?")
  _ = form.press("{escape}cAmina\rc, Embu\r")
  expect form.app.visit.customer == "Amina, Embu"
}

test "an appliance is removed only after y" {
  var form = Form([lamp, television])
  expect form.press("d{down}{down}d").contains("Remove Television, used 19:00-23:00?")
  _ = form.press(escape)
  expect form.app.visit.appliances == [lamp, television]
  _ = form.press("dy")
  expect form.app.visit.appliances == [lamp] and form.app.row == 1
}

test "Enter doesn't confirm a removal" {
  var form = Form([lamp])
  expect form.press("{down}d\r").contains("Remove Lamp")
  expect form.app.visit.appliances == [lamp]
}
