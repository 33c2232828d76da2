// Values that several modules' tests share.
import ./appliances { Appliance, Watts }
import ./hours { Hours }

pub fn at(ranges: Str) -> Hours { Hours.read(ranges) else panic("those are hours") }

pub fn essential(name: Str, watts: Watts, ranges: Str) -> Appliance {
  Appliance { name, watts, hours: at(ranges), is_essential: true }
}

pub fn extra(name: Str, watts: Watts, ranges: Str) -> Appliance {
  Appliance { name, watts, hours: at(ranges), is_essential: false }
}
