// The kinds of day that a kit can be tested on.
import csv
import ./hours { Hour }
import ./tables { BadTable }

// Sunlight at the top of the atmosphere is about 1,400 watts per square meter.
const max_sunlight = 1500

// An hour's average, in watts per square meter.
pub type Sunlight = Int where 0 <= it <= max_sunlight

// `sunlight` is indexed by the hour on the clock.
pub data Day { name: Text, sunlight: [Sunlight; 24] }

pub const sample_table: Str = embed "../tables/weather.csv"

// Besides `name`, the table has a column for each hour that has any light.
pub fn parse(text: Str) -> List<Day> {
  // No kit is ever tested on sunlight between 20:00 and 05:00.
  claim if succeeds {
    every day in result {
      every hour in 0..24 { day.sunlight[hour] == 0 or 5 <= hour <= 19 }
    }
  }

  var days = List<Day>()
  tables.each_row(text, (name, row) => days.push(Day { name, sunlight: read_sunlight(row) }))
  days
}

fn read_sunlight(row: csv.Reader) -> [Sunlight; 24] {
  var sunlight: [Sunlight; 24] = [0; 24], seen = Set<Hour>()
  for column in row.names {
    if column == "name" { continue }
    hour = read_hour(column)
      else fail BadTable { message: "column {column} isn't an hour from 0 to 23" }
    if seen.has(hour) { fail BadTable { message: "hour {hour} has two columns" } }
    seen.add(hour)
    sunlight[hour] = tables.number(row, column, 0, max_sunlight)
    if sunlight[hour] > 0 and is_night(hour) {
      fail tables.bad_row(
        row,
        "column {column} has sunlight at night; hours are Kenyan time, on the 24-hour clock",
      )
    }
  }

  if seen.is_empty() { fail BadTable { message: "there are no columns for hours" } }
  sunlight
}

fn is_night(hour: Hour) -> Bool { hour is 20..=23 | 0..=4 }

fn read_hour(column: Str) -> Hour? {
  Hour.of(try column.trim().trim_suffix(":00").parse_digits(10))
}

fn Day.total_sunlight(self) -> Int { @sunlight.sum() }

pub fn sunniest(days: [Day]) -> Day {
  days.max_by(day => day.total_sunlight()) else panic("a table has at least one row")
}

pub fn dullest(days: [Day]) -> Day {
  days.min_by(day => day.total_sunlight()) else panic("a table has at least one row")
}
