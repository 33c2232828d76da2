// The quote as one text message, which for most customers is the only one that they keep.
import ./account
import ./appliances { Appliance, essentials }
import ./kits { Kit }
import ./supplied { Supplied }
import ./verdict
import ./visit { Visit }

// Returns none if there's no full quote.
pub fn write(visit: Visit, supplied: Supplied) -> Text? {
  is_sample = supplied.has_sample_kits or supplied.has_sample_weather
  title = if is_sample { "SAMPLE quote" } else { "Solar quote" }
  opening: Text = if visit.customer.is_empty() { title } else { "{title} for {visit.customer}" }
  conditions = visit.conditions(supplied.weather)
  match verdict.reach(supplied, visit.appliances, conditions, visit.choice(supplied.kits)) {
    :nothing_essential | :unlisted_choice => none
    :refusal(_) | :too_small(_, _) => "{opening}: no kit to offer."
    :offer(offer) => {
      ending = if offer.drain is none { "" } else { " {account.caution}" }
      "{opening}: {offer_text(offer.kit, offer.plan.runs)}{ending}"
    }
    :rationing(rationing) => {
      ending = timetable_ending(rationing.timetable, visit.appliances)
      "{opening}: {offer_text(rationing.kit, rationing.timetable)}{ending}"
    }
  }
}

fn offer_text(kit: Kit, load: [Appliance]) -> Text {
  "{kit.name}, {kit.price_text()}. The lights stay on with {entries_for(load).join("; ")}."
}

// As on the full quote, the essentials come first, and what has no hours is left out.
fn entries_for(load: [Appliance]) -> List<Text> {
  in_order = essentials(load) + load.filter(item => not item.is_essential)
  in_order.filter(item => item.is_used()).map(entry)
}

fn entry(item: Appliance) -> Text {
  count = if item.count == 1 { "" } else { " x{item.count}" }
  hours = if item.hours.count() == 24 { "all day" } else { "{item.hours}" }
  "{item.name}{count} {hours}"
}

// Says what a timetable does to the essentials. It names none, so that there's always room for it.
fn timetable_ending(timetable: [Appliance], household: [Appliance]) -> Text {
  var changed = 0, is_moved = false, is_shortened = false, is_dropped = false
  for index, entered in household {
    given = timetable[index].hours
    if not entered.is_essential or given == entered.hours { continue }
    changed += 1
    if not given.is_within(entered.hours) { is_moved = true }
    if 0 < given.count() < entered.hours.count() { is_shortened = true }
    if given.count() == 0 { is_dropped = true }
  }

  subject = if changed == 1 { "an essential" } else { "essentials" }
  " Only on a timetable, with {subject} {changes_in_words(is_moved, is_shortened, is_dropped)}."
}

// A kit only gets a timetable if it can't carry the essentials as entered, so one of these is true.
table changes_in_words(is_moved: Bool, is_shortened: Bool, is_dropped: Bool) -> Str {
  true  | true  | true  => "moved, shortened and dropped"
  true  | true  | false => "moved and shortened"
  true  | false | true  => "moved and dropped"
  false | true  | true  => "shortened and dropped"
  true  | false | false => "moved"
  false | true  | false => "shortened"
  false | false | true  => "dropped"
  false | false | false => panic("a timetable changes some essential's hours")
}
