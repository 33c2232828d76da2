// The tables that the agent brings to every visit.
import ./kits { Kit }
import ./weather { Day }

pub data Supplied {
  kits: List<Kit>,
  weather: List<Day>,
  has_sample_kits: Bool = false,
  has_sample_weather: Bool = false,
}

pub fn Supplied.samples() -> Supplied {
  Supplied {
    kits: kits.parse(kits.sample_table),
    weather: weather.parse(weather.sample_table),
    has_sample_kits: true,
    has_sample_weather: true,
  } catch _ {
    panic("the sample tables are valid")
  }
}
