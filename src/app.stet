// The state of the form, and what the agent can do to it. Nothing here knows about the screen.
import ./hours { Hour }
import ./kits { Kit }
import ./visit { Visit }
import ./weather { Day }

pub data Supplied { kits: List<Kit>, weather: List<Day> }

pub data App {
  supplied: Supplied,
  visit: Visit,
  // The grid's first row is the roof's shade, and the appliances follow it.
  row: Size = 0,
  hour: Hour = 18,
}

pub fn Supplied.samples() -> Supplied {
  Supplied {
    kits: kits.parse(kits.sample_table),
    weather: weather.parse(weather.sample_table),
  } catch _ {
    panic("the sample tables are valid")
  }
}

pub fn App.new(take supplied: Supplied) -> App {
  App { visit: Visit.new(supplied.weather), supplied }
}

// Returns none on the shade's row.
pub fn App.selected_appliance(self) -> Size? { Size.of(@row - 1) }

pub fn App.move_hour(edit self, step: Int) { @hour = (@hour + step).floor_mod(24) }

pub fn App.toggle_hour(edit self) {
  if @selected_appliance() is some(index) {
    @visit.appliances[index].hours.toggle(@hour)
  } else {
    @visit.shade.toggle(@hour)
  }
}

pub fn App.toggle_essential(edit self) {
  edit appliance = @visit.appliances[@selected_appliance() else return]
  appliance.is_essential = not appliance.is_essential
}
