// The quote as one text message, which for most customers is the only one that they keep.
import ./appliances { Appliance, essentials }
import ./kits { Kit }
import ./supplied { Supplied }
import ./verdict
import ./visit { Visit }

// Returns none if there's no full quote.
pub fn write(visit: Visit, supplied: Supplied) -> Text? {
  is_sample = supplied.has_sample_kits or supplied.has_sample_weather
  title = if is_sample { "SAMPLE quote" } else { "Solar quote" }
  opening: Text = if visit.customer.is_empty() { title } else { "{title} for {visit.customer}" }
  conditions = visit.conditions(supplied.weather)
  match verdict.reach(supplied, visit.appliances, conditions, visit.choice(supplied.kits)) {
    :nothing_essential | :unlisted_choice => none
    :refusal(_) | :too_small(_, _) => "{opening}: no kit to offer."
    :offer(offer) => "{opening}: {offer_text(offer.kit, offer.plan.runs)}"
    :rationing(rationing) => "{opening}: {offer_text(rationing.kit, rationing.timetable)}"
  }
}

fn offer_text(kit: Kit, load: [Appliance]) -> Text {
  "{kit.name}, {kit.price_text()}. The lights stay on with {entries_for(load).join("; ")}."
}

// As on the full quote, the essentials come first, and what has no hours is left out.
fn entries_for(load: [Appliance]) -> List<Text> {
  in_order = essentials(load) + load.filter(item => not item.is_essential)
  in_order.filter(item => item.is_used()).map(entry)
}

fn entry(item: Appliance) -> Text {
  count = if item.count == 1 { "" } else { " x{item.count}" }
  hours = if item.hours.count() == 24 { "all day" } else { "{item.hours}" }
  "{item.name}{count} {hours}"
}
