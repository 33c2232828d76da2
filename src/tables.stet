// What the supplied CSV tables have in common.
import csv
import unicode

// Says what's wrong with a table, in words for whoever maintains it.
pub data BadTable { message: Text }

// Calls `read_row` for each row below the header, with the name in its `name` column. A table needs
// at least one row, and each row needs a name of its own.
pub fn each_row(text: Str, read_row: fn(Str, csv.Reader) fails BadTable) fails BadTable {
  var reader = csv.named_reader(text, ',') catch e { fail BadTable { message: "{e}" } }
  var names = Set<Text>()
  while reader.next() catch e { fail BadTable { message: "{e}" } } {
    name = cell(reader, "name")
    if name.is_empty() or name.chars.any(char => char.is_unsafe_to_print()) {
      fail bad_row(reader, "the name must be one line of text")
    }

    if names.has(name) { fail bad_row(reader, "{name} is listed twice") }
    names.add(name)
    read_row(name, reader)
  }

  if names.is_empty() { fail BadTable { message: "the table has no rows" } }
}

// Reads the whole number in a column of the current row.
pub fn number(row: csv.Reader, column: Str, low: Int, high: Int) -> Int fails BadTable {
  claim if succeeds { low <= result <= high }

  if cell(row, column).to_int() is some(value) and low <= value <= high { return value }
  range = "{low.with_commas()} to {high.with_commas()}"
  fail bad_row(row, "column {column} must be a whole number from {range}")
}

fn cell(row: csv.Reader, column: Str) -> Text fails BadTable {
  unicode.trim(row.get(column) else fail BadTable { message: "there's no column called {column}" })
}

pub fn bad_row(row: csv.Reader, problem: Str) -> BadTable {
  BadTable { message: "line {row.line}: {problem}" }
}
