// Sample values that several modules' tests share.
import time
import ./appliances { Appliance, Name, Watts }
import ./hours { Hours }
import ./kits { Kit, Rating, Shillings }
import ./trial { Conditions }
import ./visit { Visit }
import ./weather { Day, Sunlight }

pub const today = time.Date.read("2027-01-07") else panic("that's a date")

pub fn at(ranges: Str) -> Hours { Hours.read(ranges) else panic("those are hours") }

pub fn essential(name: Str, watts: Watts, ranges: Str) -> Appliance {
  Appliance { name, watts, hours: at(ranges), is_essential: true }
}

pub fn extra(name: Str, watts: Watts, ranges: Str) -> Appliance {
  Appliance { name, watts, hours: at(ranges), is_essential: false }
}

pub const lamp = essential("Lamp", 3, "18-22")
pub const ten_watt_lamp = essential("Lamp", 10, "18-22")
pub const television = extra("Television", 30, "19-23")
pub const security_light = essential("Security light", 2, "19-6")
pub const refrigerator = Appliance { ..essential("Refrigerator", 60, "0-24"), running_percent: 35 }

// With the sample tables, these need Nyumba 50, or Taa 20 if the phones are charged by day.
pub const two_lamps = Appliance { ..lamp, count: 2 }

pub const two_phones = Appliance {
  ..essential("Phone", 5, "19-21"),
  count: 2,
  could_move_to: at("9-17"),
}

pub const fixed_phones = Appliance { ..two_phones, could_move_to: at("") }

// A visit for the sample tables, with the test days that a new one has.
pub fn sample_visit(
  household: [Appliance],
  take chosen_kit: Name? = none,
  customer: Str = "",
) -> Visit {
  Visit { customer, appliances: household, test_days: ["sunny", "cloudy", "cloudy"], chosen_kit }
}

pub const long_name = "Jua Home System 500X with 24 inch television and radio bundle"

pub fn kit(panel: Rating, battery: Rating, output: Rating, price: Shillings = 1000) -> Kit {
  Kit {
    name: "Kit {price}",
    price,
    panel_watts: panel,
    battery_watt_hours: battery,
    output_watts: output,
  }
}

// A day whose sunlight is steady from 10:00 to 14:00, so that its harvest is easy to work out.
fn steady_day(name: Str, level: Sunlight) -> Day {
  var sunlight: [Sunlight; 24] = [0; 24]
  for hour in 10..14 { sunlight[hour] = level }
  Day { name, sunlight }
}

// Each watt of panel gives 3 Wh on a bright day, 0.6 Wh on a dull one and nothing on a dark one.
pub const bright = steady_day("bright", 1000)
pub const dull = steady_day("dull", 200)
pub const dark = steady_day("dark", 0)
pub const all_weather: List<Day> = [dull, bright, dark]

pub fn through(days: [Day], shade: Str = "") -> Conditions { Conditions { days, shade: at(shade) } }

pub const caution = "That lasts through the test days, but not for good."
