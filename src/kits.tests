const header = "name,price_ksh,panel_w,battery_wh,output_w\n"

fn problem(text: Str) -> Text {
  _ = parse(text) catch e { return e.message }
  "none"
}

test "columns are found by name, and others are ignored" {
  text = "output_w,name,sku,battery_wh,panel_w,price_ksh\r\n15,\"Taa, small\",x1, 35 ,10,6500\r\n"
  expect parse(text) == [
    Kit {
      name: "Taa, small",
      price: 6500,
      panel_watts: 10,
      battery_watt_hours: 35,
      output_watts: 15,
    },
  ]
}

test "the sample table can be read" { expect parse(sample_table).size == 6 }

test "a mistake in the table is reported with its line" {
  expect problem(header) == "the table has no rows"
  expect problem("name,price_ksh\nA,1\n") == "there's no column called panel_w"
  expect problem("{header}A,1,1,1,1\nA,2,2,2,2\n") == "line 3: A is listed twice"
  expect problem("{header} ,1,1,1,1\n") == "line 2: the name must be one line of text"
  expect problem("{header}\"A\nB\",1,1,1,1\n") == "line 2: the name must be one line of text"
  expect problem("{header}A,1,{each("0", "-5", "1.5", "", "1000001")},1,1\n")
    == "line 2: column panel_w must be a whole number from 1 to 1,000,000"
}

test "a row that's cut short is refused" { expect problem("{header}A,1,1\n") != "none" }

test "a price with a bare comma is refused, and doesn't shift the other columns" {
  expect problem("{header}A,6,500,10,35,15\n").contains("a different number of cells")
  expect problem("price_ksh,{header}1,A,1,1,1,1\n").contains("two columns have the same name")
}

test "every row of a long table is read, in its order" {
  var text = copy header
  for row in 1..=500 {
    text.add("Kit {row},{1_000_000_001 - row},{row},{row + 1},{1_000_001 - row}\n")
  }

  expect parse(text) == List.filled_by(500, index => Kit {
    name: "Kit {index + 1}",
    price: 1_000_000_000 - index,
    panel_watts: index + 1,
    battery_watt_hours: index + 2,
    output_watts: 1_000_000 - index,
  })
}
