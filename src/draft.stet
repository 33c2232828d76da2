// An appliance while it's being typed. Nothing reaches the visit until all of it is valid.
import unicode
import ./appliances { Appliance, Count, Name, Percent, Tenths, Watts }
import ./hours { Hours }

// Typical figures to start from. The agent corrects them from the appliance's own label.
pub table Preset | key: Char | title: Str | watts: Str | running_percent: Str | hours: Str
    | is_essential: Bool {
  lamp         | 'l' | "Lamp"         | "3"  | "100" | ""     | true
  phone        | 'p' | "Phone"        | "5"  | "100" | ""     | true
  tv           | 't' | "Television"   | "30" | "100" | ""     | false
  refrigerator | 'r' | "Refrigerator" | "60" | "35"  | "0-24" | false
  other        | 'o' | ""             | ""   | "100" | ""     | false
}

pub data Draft {
  name: Text,
  hours: Text,
  count: Text,
  watts: Text,
  running_percent: Text,
  is_essential: Bool,
  could_move_to: Text = "",
}

pub table Mistake | message: Str {
  bad_name        | "Give it a name."
  bad_hours       | "Use whole hours on the 24-hour clock, as in 18-22, 5-7. All day is 0-24."
  bad_count       | "How many must be a whole number from 1 to 1,000."
  bad_watts       | "Watts must be from 0.1 to 100,000, with one decimal at most."
  bad_percent     | "Running time must be a whole number from 1 to 100."
  bad_move        | "Use whole hours for Could move to, as in 9-17, or leave it empty."
}

pub fn Draft.from_preset(preset: Preset) -> Draft {
  Draft {
    name: preset.title,
    hours: preset.hours,
    count: "1",
    watts: preset.watts,
    running_percent: preset.running_percent,
    is_essential: preset.is_essential,
  }
}

pub fn Draft.from_appliance(appliance: Appliance) -> Draft {
  Draft {
    name: appliance.name,
    hours: "{appliance.hours}",
    count: "{appliance.count}",
    watts: appliance.watts.text().without_trailing_zeros(),
    running_percent: "{appliance.running_percent}",
    is_essential: appliance.is_essential,
    could_move_to: "{appliance.could_move_to}",
  }
}

pub fn Draft.appliance(self) -> Appliance fails Mistake {
  name = Name.of(copy unicode.trim(@name)) else fail Mistake.bad_name
  hours = Hours.read(@hours) else fail Mistake.bad_hours
  count = read_count(@count) else fail Mistake.bad_count
  watts = read_watts(@watts) else fail Mistake.bad_watts
  running_percent = read_percent(@running_percent) else fail Mistake.bad_percent
  could_move_to = Hours.read(@could_move_to) else fail Mistake.bad_move
  Appliance {
    name,
    count,
    watts,
    running_percent,
    hours,
    is_essential: @is_essential,
    could_move_to,
  }
}

fn read_count(text: Str) -> Count? { Count.of(try text.trim().to_int()) }

fn read_watts(text: Str) -> Watts? { Watts.of(try Tenths.read(text.trim())) }

fn read_percent(text: Str) -> Percent? { Percent.of(try text.trim().to_int()) }
