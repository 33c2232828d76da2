// All that the agent enters about one home.
import ./appliances { Appliance, is_one_line }
import ./hours { Hours }
import ./weather { Day }

pub type Customer = Text where is_one_line(it), "must be one line of text"

// The names of rows in the weather table, in the order that they're tested.
pub type TestDays = List<Text> where it.size > 0, "must have at least one day"

pub data Visit {
  customer: Customer = "",
  appliances: List<Appliance> = [],
  shade: Hours = Hours.new(),
  test_days: TestDays,
}

// A new visit is tested on a good day, and then on two bad ones.
pub fn Visit.new(table: [Day]) -> Visit {
  dullest = weather.dullest(table).name
  Visit { test_days: [weather.sunniest(table).name, dullest, dullest] }
}
