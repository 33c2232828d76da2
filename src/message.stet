// The quote as one text message, which for most customers is the only one that they keep.
import ./account
import ./appliances { Appliance, essentials }
import ./kits { Kit }
import ./model
import ./supplied { Supplied }
import ./verdict
import ./visit { Visit }

pub const max_length = 160

// Returns none if there's no full quote.
pub fn write(visit: Visit, supplied: Supplied) -> Text? {
  claim if result is some(text) { text.char_count() <= 160 }

  // It's written from the same verdict as the full quote, and gives that kit's whole price.
  spec tested = visit.conditions(supplied.weather)
  spec reached = verdict.reach(supplied, visit.appliances, tested, visit.choice(supplied.kits))
  claim (result is none) == (reached is :nothing_essential | :unlisted_choice)
  claim if result is some(text) {
    match reached.offered() {
      some(kit) => any offer_text(_, _, named, _, _) returned written {
        named == kit and written == text
      }
      none => text.ends_with(": no kit to offer.")
    }
  }

  // The lights stay on as it says, and for good unless it ends with the caution.
  claim before offer_text(_, _, kit, load, ending) {
    model.lasts(kit, load, tested)
      and (model.can_keep_up(kit, load, supplied.weather, tested.shade)
        or ending.ends_with(account.caution))
  }

  // It has every essential as it was entered, unless it ends by saying that it's a timetable.
  claim before offer_text(_, _, _, load, ending) {
    load.filter(item => item.is_essential) == visit.appliances.filter(item => item.is_essential)
      or ending.starts_with(" Only on a timetable, with ")
  }

  is_sample = supplied.has_sample_kits or supplied.has_sample_weather
  title = if is_sample { "SAMPLE quote" } else { "Solar quote" }
  conditions = visit.conditions(supplied.weather)
  match verdict.reach(supplied, visit.appliances, conditions, visit.choice(supplied.kits)) {
    :nothing_essential | :unlisted_choice => none
    :refusal(_) | :too_small(_, _) =>
      addressed(title, visit.customer, "no kit to offer.") else "{title}: no kit to offer."
    :offer(offer) => {
      ending = if offer.drain is none { "" } else { " {account.caution}" }
      offer_text(title, visit.customer, offer.kit, offer.plan.runs, ending)
    }
    :rationing(rationing) => {
      ending = timetable_ending(rationing.timetable, visit.appliances)
      offer_text(title, visit.customer, rationing.kit, rationing.timetable, ending)
    }
  }
}

// Returns the message with the customer's name, if there's a name and there's room for it.
fn addressed(title: Str, customer: Str, body: Str) -> Text? {
  text = "{title} for {customer}: {body}"
  if customer.is_empty() or text.char_count() > max_length { none } else { text }
}

// The customer's name gives way first, then the list, and then the kit's name. The price and the
// ending never do.
fn offer_text(title: Str, customer: Str, kit: Kit, load: [Appliance], ending: Str) -> Text {
  proved require title.size <= 12, ending.size <= 67
  claim result.char_count() <= 160
  claim result.contains(", {kit.price_text()}. ") and result.ends_with(ending)

  entries = entries_for(load)
  middle = ", {kit.price_text()}. The lights stay on with "
  body = "{kit.name}{middle}{entries.join("; ")}.{ending}"
  if addressed(title, customer, body) is some(whole) { return whole }

  room = max_length - "{title}: {middle}.{ending}".char_count()
  prove room >= 33  // That's enough for any number of appliances, and a name's three dots.
  list = list_within(entries, room - kit.name.char_count())
  "{title}: {name_within(kit.name, room - list.char_count())}{middle}{list}.{ending}"
}

// Keeps as many entries as fit. If none does, it gives their number, which may not fit either.
fn list_within(entries: [Text], room: Int) -> Text {
  claim result.char_count() <= max(room, 30)

  whole = entries.join("; ")
  if whole.char_count() <= room { return whole }

  var list: Text = if entries.size == 1 { "1 appliance" } else { "{entries.size} appliances" }
  prove list.size <= 30  // A number has 19 digits at most.
  for kept in 1..entries.size {
    longer = "{entries[..kept].join("; ")} and {entries.size - kept} more"
    if longer.char_count() > room { break }
    list = longer
  }

  list
}

// The screen's way of cutting a name won't do here, since it counts columns and not characters.
fn name_within(name: Str, room: Int) -> Text {
  proved require room >= min(name.char_count(), "...".size)
  claim result.char_count() <= room

  chars = name.char_list()
  if chars.size <= room { return name }

  kept = room - "...".size
  start = Text.from_chars(chars[..kept - kept / 2])
  end = Text.from_chars(chars[chars.size - kept / 2..])
  "{start}...{end}"
}

// As on the full quote, the essentials come first, and what has no hours is left out.
fn entries_for(load: [Appliance]) -> List<Text> {
  in_order = essentials(load) + load.filter(item => not item.is_essential)
  in_order.filter(item => item.is_used()).map(entry)
}

fn entry(item: Appliance) -> Text {
  count = if item.count == 1 { "" } else { " x{item.count}" }
  hours = if item.hours.count() == 24 { "all day" } else { "{item.hours}" }
  "{item.name}{count} {hours}"
}

// Says what a timetable does to the essentials. It names none, so that there's always room for it.
fn timetable_ending(timetable: [Appliance], household: [Appliance]) -> Text {
  claim result.size <= 67

  var changed = 0, is_moved = false, is_shortened = false, is_dropped = false
  for index, entered in household {
    given = timetable[index].hours
    if not entered.is_essential or given == entered.hours { continue }
    changed += 1
    if not given.is_within(entered.hours) { is_moved = true }
    if 0 < given.count() < entered.hours.count() { is_shortened = true }
    if given.count() == 0 { is_dropped = true }
  }

  subject = if changed == 1 { "an essential" } else { "essentials" }
  " Only on a timetable, with {subject} {changes_in_words(is_moved, is_shortened, is_dropped)}."
}

// A kit only gets a timetable if it can't carry the essentials as entered, so one of these is true.
table changes_in_words(is_moved: Bool, is_shortened: Bool, is_dropped: Bool) -> Str {
  true  | true  | true  => "moved, shortened and dropped"
  true  | true  | false => "moved and shortened"
  true  | false | true  => "moved and dropped"
  false | true  | true  => "shortened and dropped"
  true  | false | false => "moved"
  false | true  | false => "shortened"
  false | false | true  => "dropped"
  false | false | false => panic("a timetable changes some essential's hours")
}
