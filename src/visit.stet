// All that the agent enters about one home.
import json { Json }
import ./appliances { Appliance, Name, is_one_line }
import ./hours { Hours }
import ./kits { Kit }
import ./trial { Conditions }
import ./weather { Day }

pub type Customer = Text where is_one_line(it), "must be one line of text"

// The names of rows in the weather table, in the order that they're tested.
pub type TestDays = List<Text> where it.size > 0, "must have at least one day"

pub data Visit {
  customer: Customer = "",
  appliances: List<Appliance> = [],
  shade: Hours = Hours.new(),
  test_days: TestDays,
  // It's kept by name, since the visit may be opened with another table.
  chosen_kit: Name? = none,
}

// What the customer has chosen. `kit` has a position in the table.
pub type Choice = undecided | unlisted(Name) | kit(Size)

pub Visit is Json { is_saved = true }

pub fn Visit.to_json(self) -> Text { "{json.pretty(json.encode(self))}\n" }

// A new visit is tested on a good day, and then on two bad ones.
pub fn Visit.new(table: [Day]) -> Visit {
  claim result.unknown_day(table) is none

  dullest = weather.dullest(table).name
  Visit { test_days: [weather.sunniest(table).name, dullest, dullest] }
}

// A saved visit may have been made with another weather table.
pub fn Visit.unknown_day(self, table: [Day]) -> Text? {
  claim (result is none) == every name in @test_days {
    any day in table { day.name == name }
  }

  @test_days.first_where(name => not table.any(day => day.name == name))
}

pub fn Visit.choice(self, table: [Kit]) -> Choice {
  claim match result {
    :undecided => @chosen_kit is none
    :unlisted(name) => @chosen_kit == name and every kit in table { kit.name != name }
    :kit(index) => index < table.size and @chosen_kit is some(name) and table[index].name == name
  }

  name = @chosen_kit else return :undecided
  :kit(table.find_where(kit => kit.name == name) else return :unlisted(name))
}

pub fn Visit.conditions(self, table: [Day]) -> Conditions {
  // The kits are tested in the shade that was entered, and on every test day in its turn.
  claim result.shade == @shade and result.days.size == @test_days.size
  claim every index, day in result.days { day.name == @test_days[index] and table.has(day) }

  days = @test_days.map(name => table[position_of(name, table)])
  Conditions { days, shade: @shade }
}

// Moves a test day on to the weather that's `step` rows further down the table.
pub fn Visit.change_weather(edit self, day: Size, step: Int, table: [Day]) {
  row = (position_of(@test_days[day], table) + step).floor_mod(table.size)
  @test_days[day] = table[row].name
}

fn position_of(name: Str, table: [Day]) -> Size {
  table.find_where(day => day.name == name) else panic("every test day is in the weather table")
}
