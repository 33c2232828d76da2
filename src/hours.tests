fn listed(text: Str) -> List<Int>? {
  hours = try Hours.read(text)
  var on = List<Int>()
  for hour in 0..24 {
    if hours.has(hour) { on.push(hour) }
  }

  on
}

test "a range that crosses midnight has every hour once" {
  expect listed("22-2") == [0, 1, 22, 23]
  expect listed("22-24, 0-2") == [0, 1, 22, 23]
  expect listed("22-2, 23-1, 1-2") == [0, 1, 22, 23]
  expect listed("23-0") == [23] and listed("24-1") == [0]
  expect Hours.read("0-24")?.count() == 24
}

test "spaces, leading zeros and :00 are allowed" {
  expect listed(" 05:00 - 07:00 ,18-19, ") == [5, 6, 18]
  expect listed("") == []
}

test "what isn't a clear range of whole hours is refused" {
  text = each("6-6", "24-0", "18", "18-", "-3", "18-25", "18:30-20", "6pm-9pm", "1-2-3", "1-2 3-4")
  expect Hours.read(text) is none
}

test "a night is one span, and spans start from dawn" {
  hours =
    Hours.between(22, 0).plus(Span.between(0, 2)).plus(Span.between(5, 7)).plus(Span.between(9, 10))
  expect hours.in_words() == "09:00-10:00, 22:00-02:00, 05:00-07:00"
  expect "{Hours.between(18, 0)}" == "18-24" and "{Hours.between(7, 7)}" == "0-24"
  expect Hours.between(7, 7).in_words() == "all day and night"
}

test "any hours read back from their text" (hours: Hours) {
  expect Hours.read("{hours}") == hours
  expect hours.spans().sum(span => span.length) == hours.count()
}

test "every range that can be typed has the hours that a clock passes through" {
  for from in 0..=25 {
    for to in 0..=25 {
      text = "{from}-{to}"
      if from > 24 or to > 24 or from == to or text == "24-0" {
        expect Hours.read(text) is none
        continue
      }

      var passed: List<Int> = [from % 24], hour = (from + 1) % 24
      while hour != to % 24 {
        passed.push(hour)
        hour = (hour + 1) % 24
      }

      expect listed(text) == passed.sorted()
    }
  }
}

test "the words on a quote give the same hours" (hours: Hours) {
  words = hours.in_words().replace("all day and night", "0-24").replace("no hours", "")
  expect Hours.read(words) == hours
}
