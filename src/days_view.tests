import ./form_driver { Form, down, left, right }

test "the test days are chosen from the weather table" {
  var form = Form()
  expect form.press("2").contains("Day 3, cloudy")
  _ = form.press("{right}a{left}{left}{down}{down}d")
  expect form.app.visit.test_days == ["partly cloudy", "cloudy", "cloudy"]
}

test "the last test day can't be deleted" {
  var form = Form()
  _ = form.press("2ddddd")
  expect form.app.visit.test_days == ["cloudy"]
}

test "shade is drawn over the sunlight" {
  var form = Form()
  expect form.press("\r6-9\r2").contains("░░░░░░▅▅▇▇▇▇██▇▇▇▇▅▅▄▄▂▂▁▁· ")
}
