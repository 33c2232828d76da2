// Finds the rows of a home that share a name, whatever their capitals.
//
// Every lamp starts out as "Lamp", and advice or a change of hours wouldn't work on the wrong one.
import unicode
import ./appliances { Appliance }

pub type Namesakes { rows_by_name: Map<Text, List<Appliance>> }

pub fn Namesakes.new(home: [Appliance]) -> Namesakes {
  Namesakes { rows_by_name: home.group_by(item => unicode.name_key(item.name)) }
}

// Whether any other row has this one's name.
pub fn Namesakes.exist_for(self, item: Appliance) -> Bool { @rows_named(item.name).size > 1 }

// Returns the rows that this one has to be told apart from. They have its name, and differ from it.
pub fn Namesakes.rivals_of(self, item: Appliance) -> List<Appliance> {
  @rows_named(item.name).filter(other => other != item)
}

fn Namesakes.rows_named(self, name: Str) -> [Appliance] {
  @rows_by_name.get(unicode.name_key(name)) else panic("it's the name of a row of the home")
}
