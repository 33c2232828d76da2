// What a household runs, and what that asks of a kit in each hour.
import ./hours { Hour, Hours, Span }
import ./model

// The upper limits are far above any home's needs. They keep the arithmetic from overflowing.
pub type Tenths = Decimal(1)
pub type Watts = Tenths where 0.1 <= it <= 100_000
pub type Count = Int where 1 <= it <= 1000
pub type Percent = Int where 1 <= it <= 100

pub type Name = Text where is_one_line(it) and not it.is_blank(), "must be one line of text"

pub fn is_one_line(text: Str) -> Bool { not text.chars.any(char => char.is_unsafe_to_print()) }

pub data Appliance {
  name: Name,
  count: Count = 1,
  // What each one draws while it's running.
  watts: Watts,
  // How much of each hour of use it runs for. A refrigerator's motor rests most of the time.
  running_percent: Percent = 100,
  hours: Hours,
  is_essential: Bool,
  // Other hours that would suit the customer. Only a timetable uses them.
  could_move_to: Hours = Hours.new(),
}

// Power is in milliwatts and energy in milliwatt-hours, so that an appliance's demand is always a
// whole number.
pub data Demand { power: Size, energy: Size }

// The demand in each hour on the clock.
pub type Load = [Demand; 24]

fn Appliance.power(self) -> Size { @watts.units * 100 * @count }

pub fn Appliance.hourly_energy(self) -> Size { @watts.units * @count * @running_percent }

pub fn Appliance.daily_energy(self) -> Size { @hourly_energy() * @hours.count() }

pub fn Appliance.is_used(self) -> Bool { @hours.count() > 0 }

pub fn Appliance.title(self) -> Text {
  if @count == 1 { @name } else { "{@name} ({@count})" }
}

pub fn Appliance.watts_text(self) -> Text {
  "{@watts.text().without_trailing_zeros().with_commas()} W"
}

pub fn Appliance.rating_text(self) -> Text {
  if @count == 1 { @watts_text() } else { "{@count} × {@watts_text()}" }
}

pub fn Appliance.running_text(self) -> Text { "running {@running_percent}% of the time" }

// Appliances that are used in the same hour are taken to be on at the same moment.
pub fn demand_at(appliances: [Appliance], hour: Hour) -> Demand {
  claim result.power == model.power_drawn(appliances, hour)
  claim result.energy == model.energy_used(appliances, hour)

  var power: Size = 0, energy: Size = 0
  for appliance in appliances {
    if appliance.hours.has(hour) {
      power += appliance.power()
      energy += appliance.hourly_energy()
    }
  }

  Demand { power, energy }
}

pub spec fn is_load_of(load: Load, appliances: [Appliance]) -> Bool {
  every hour in 0..24 {
    load[hour].power == model.power_drawn(appliances, hour)
      and load[hour].energy == model.energy_used(appliances, hour)
  }
}

pub fn load_of(appliances: [Appliance]) -> Load {
  claim is_load_of(result, appliances)

  var load = [Demand { power: 0, energy: 0 }; 24]
  for hour in 0..24 { load[hour] = demand_at(appliances, hour) }
  load
}

// Returns what a load that has this appliance in it would be, if it were on for the span as well.
pub fn Appliance.widen_load(self, load: Load, span: Span) -> Load {
  claim every hour in 0..24 {
    is_added = span.has(hour) and not @hours.has(hour)
    result[hour].power == load[hour].power + (if is_added { @power() } else { 0 })
      and result[hour].energy == load[hour].energy + (if is_added { @hourly_energy() } else { 0 })
  }

  var wider = load
  for hour in 0..24 {
    if span.has(hour) and not @hours.has(hour) {
      wider[hour].power += @power()
      wider[hour].energy += @hourly_energy()
    }
  }

  wider
}

pub fn essentials(appliances: [Appliance]) -> List<Appliance> {
  appliances.filter(appliance => appliance.is_essential)
}

// Returns the appliances' positions in the order that a customer is told of them. The essentials
// come first, and otherwise they're as entered.
pub fn listing_order(appliances: [Appliance]) -> List<Size> {
  claim every index in result { index < appliances.size }
  claim every index in 0..appliances.size { result.has(index) }

  var of_essentials = List<Size>(), of_extras = List<Size>()
  for index, appliance in appliances {
    if appliance.is_essential { of_essentials.push(index) } else { of_extras.push(index) }
  }

  of_essentials + of_extras
}

// Formats milliwatts as watts, or milliwatt-hours as watt-hours. It rounds up to a tenth, so a
// demand is never shown as less than it is.
pub fn in_whole_units(thousandths: Size) -> Text {
  Tenths.units(thousandths.ceil_div(100)).text().without_trailing_zeros().with_commas()
}
