// The panel and battery kits that are in stock.
import ./tables

// These are far above any home system. They keep the arithmetic from overflowing.
const max_rating = 1_000_000
const max_price = 1_000_000_000

pub type Rating = Int where 1 <= it <= max_rating
pub type Shillings = Int where 1 <= it <= max_price

pub data Kit {
  name: Text,
  price: Shillings,
  panel_watts: Rating,
  // What can be drawn from a full battery, which is less than the size on its label.
  battery_watt_hours: Rating,
  // The most that the kit can supply at once.
  output_watts: Rating,
}

pub const sample_table: Str = embed "../tables/kits.csv"

pub fn parse(text: Str) -> List<Kit> {
  var kits = List<Kit>()
  tables.each_row(text, (name, row) => kits.push(Kit {
    name,
    price: tables.number(row, "price_ksh", 1, max_price),
    panel_watts: tables.number(row, "panel_w", 1, max_rating),
    battery_watt_hours: tables.number(row, "battery_wh", 1, max_rating),
    output_watts: tables.number(row, "output_w", 1, max_rating),
  }))

  kits
}

pub fn Kit.price_text(self) -> Text {
  claim result.size <= "KSh 1,000,000,000".size

  "KSh {@price.with_commas()}"
}

pub fn Kit.ratings_text(self) -> Text {
  "{@panel_watts.with_commas()} W panel, {@battery_watt_hours.with_commas()} Wh battery, "
    + "up to {@output_watts.with_commas()} W at once"
}
