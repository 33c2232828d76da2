fn problem(text: Str) -> Text {
  _ = parse(text) catch e { return e.message }
  "none"
}

test "an hour without a column is dark" {
  [day] = parse("name,12:00,07\nbright,900,100\n") else panic("it has one row")
  expect day.name == "bright" and day.sunlight[12] == 900 and day.sunlight[7] == 100
  expect day.total_sunlight() == 1000
}

test "the sample table runs from sunny to cloudy" {
  days = parse(sample_table)
  expect sunniest(days).name == "sunny" and dullest(days).name == "cloudy"
}

test "a mistake in the table is reported" {
  expect problem("name\nx\n") == "there are no columns for hours"
  expect problem("name,noon\nx,1\n") == "column noon isn't an hour from 0 to 23"
  expect problem("name,24\nx,1\n") == "column 24 isn't an hour from 0 to 23"
  expect problem("name,7,07\nx,1,2\n") == "hour 7 has two columns"
  expect problem("name,12\nx,1501\n") == "line 2: column 12 must be a whole number from 0 to 1,500"
}

const night = [20, 21, 22, 23, 0, 1, 2, 3, 4]

test "the least sunlight at night is refused, on any row, with its line and column" {
  hour = each(0..24)
  column = hours.clock(hour)
  expect problem("name,{column}\ndark,0\nfaint,1\n")
    == if night.has(hour) {
      "line 3: column {column} has sunlight at night; hours are Kenyan time, on the 24-hour clock"
    } else {
      "none"
    }
}

test "each hour of each day is read into its place" (drawn: [[Sunlight; 24]; 3]) {
  var table = drawn
  for edit sunlight in table {
    for hour in night { sunlight[hour] = 0 }
  }

  var text = "name"
  for hour in reverse 0..24 { text.add(",{hour}") }
  for row, sunlight in table {
    text.add("\nday {row},{sunlight.reversed().map(level => "{level}").join(",")}")
  }

  expect parse(text) == [0, 1, 2].map(row => Day { name: "day {row}", sunlight: table[row] })
}

test "the sunniest and dullest days are judged by the whole day" {
  days =
    parse("name,9,12,15\nfair,300,300,300\nbrief,0,800,0\nlong,400,400,400\nhazy,290,290,290\n")
  expect sunniest(days).name == "long" and dullest(days).name == "brief"
}
