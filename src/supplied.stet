// The tables that the agent brings to every visit.
import io
import ./kits { Kit }
import ./problem { Problem }
import ./tables { BadTable }
import ./weather { Day }

pub data Supplied {
  kits: List<Kit>,
  weather: List<Day>,
  has_sample_kits: Bool = false,
  has_sample_weather: Bool = false,
}

pub fn Supplied.samples() -> Supplied {
  Supplied {
    kits: kits.parse(kits.sample_table),
    weather: weather.parse(weather.sample_table),
    has_sample_kits: true,
    has_sample_weather: true,
  } catch _ {
    panic("the sample tables are valid")
  }
}

// The sample stands in for a table only if no file is named for it.
pub fn Supplied.load(kits_file: Path?, weather_file: Path?) -> Supplied {
  var supplied = Supplied.samples()
  if kits_file is some(path) {
    supplied.kits = kits.parse(read_table(path)) catch BadTable(e) { fail bad_table(path, e) }
    supplied.has_sample_kits = false
  }

  if weather_file is some(path) {
    supplied.weather = weather.parse(read_table(path)) catch BadTable(e) { fail bad_table(path, e) }
    supplied.has_sample_weather = false
  }

  supplied
}

fn read_table(path: Path) -> Text {
  io.read_text(path) catch e { fail Problem { message: "can't read a table: {e}" } }
}

fn bad_table(path: Path, mistake: BadTable) -> Problem {
  Problem { message: "{path.display()}: {mistake.message}" }
}
