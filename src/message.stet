// The quote as one text message, which for most customers is the only one that they keep.
import ./account
import ./appliances { Appliance, listing_order }
import ./hours { Hours }
import ./kits { Kit }
import ./model
import ./namesakes { Namesakes }
import ./supplied { Supplied }
import ./verdict
import ./visit { Visit }

pub const max_length = 160

const real_title = "Solar quote"
const sample_title = "SAMPLE quote"
const runs_opening = "The lights stay on with"
const dots = "..."

// The proof of a message's length counts on these. The longest wording around a list is that of
// what runs, when it has the caution.
const longest_title = max(real_title.size, sample_title.size)
const longest_wording = "{runs_opening} {account.caution}".size
const longest_count = "{Int.max_value()} appliances".size

// What follows the price. `if_shortened` comes after a list that has lost entries.
type Listing { opening: Text, entries: List<Text>, if_shortened: Text = "", ending: Text = "" }

// Returns none if there's no full quote.
pub fn write(visit: Visit, supplied: Supplied) -> Text? {
  claim if result is some(text) { text.char_count() <= 160 }
  claim result is none or model.tests_every_essential(visit.appliances)

  // It's written from the same verdict as the full quote, and gives that kit's whole price.
  spec tested = visit.conditions(supplied.weather)
  spec reached = verdict.reach(supplied, visit.appliances, tested, visit.choice(supplied.kits))
  claim (result is none) == (reached is :incomplete | :unlisted_choice)
  claim if result is some(text) {
    match reached.offered() {
      some(kit) => any offer_text(_, _, named, _) returned written {
        named == kit and written == text
      }
      none => text.ends_with(": no kit to offer.")
    }
  }

  // A list of what runs has every essential as it was entered. The lights stay on with it, and for
  // good unless it ends with the caution.
  claim if reached is :offer(offer) and result is some(text) {
    any what_runs(load, _) returned listing {
      (any offer_text(_, _, _, listed) returned written { listed == listing and written == text })
        and load.filter(item => item.is_essential)
          == visit.appliances.filter(item => item.is_essential)
        and model.lasts(offer.kit, load, tested)
        and (model.can_keep_up(offer.kit, load, supplied.weather, tested.shade)
          or text.ends_with(account.caution))
    }
  }

  // A timetable works, and its message has all of its changes or sends the customer to the quote.
  claim if reached is :rationing(rationing) and result is some(text) {
    model.holds_up(rationing.kit, rationing.timetable, tested, supplied.weather)
      and any what_changes(given, entered) returned listing {
        given == rationing.timetable
          and entered == visit.appliances
          and (text.ends_with("{listing.whole()}.") or text.ends_with(" (see full quote)."))
      }
  }

  is_sample = supplied.has_sample_kits or supplied.has_sample_weather
  title = if is_sample { sample_title } else { real_title }
  conditions = visit.conditions(supplied.weather)
  match verdict.reach(supplied, visit.appliances, conditions, visit.choice(supplied.kits)) {
    :incomplete | :unlisted_choice => none
    :refusal(_) | :too_small(_, _) =>
      addressed(title, visit.customer, "no kit to offer.") else "{title}: no kit to offer."
    :offer(offer) => {
      ending = if offer.drain is none { "" } else { " {account.caution}" }
      offer_text(title, visit.customer, offer.kit, what_runs(offer.plan.runs, ending))
    }
    :rationing(rationing) => {
      changes = what_changes(rationing.timetable, visit.appliances)
      offer_text(title, visit.customer, rationing.kit, changes)
    }
  }
}

// Returns the message with the customer's name, if there's a name and there's room for it.
fn addressed(title: Str, customer: Str, body: Str) -> Text? {
  text = "{title} for {customer}: {body}"
  if customer.is_empty() or text.char_count() > max_length { none } else { text }
}

// The customer's name gives way first, then the list, and then the kit's name. The price and the
// ending never do.
fn offer_text(title: Str, customer: Str, kit: Kit, listing: Listing) -> Text {
  proved require title.size <= longest_title
  proved require listing.opening.size + listing.if_shortened.size + listing.ending.size
    <= longest_wording
  claim result.char_count() <= 160
  claim result.contains(", {kit.price_text()}. ") and result.ends_with(listing.ending)
  claim result.ends_with("{listing.whole()}.{listing.ending}")
    or result.ends_with("{listing.if_shortened}.{listing.ending}")

  ending = listing.ending
  middle = ", {kit.price_text()}. {listing.opening} "
  body = "{kit.name}{middle}{listing.whole()}.{ending}"
  if addressed(title, customer, body) is some(whole) { return whole }

  room = max_length - "{title}: {middle}.{ending}".char_count()

  // That's enough for any number of appliances, and a name's three dots.
  prove room >= longest_count + listing.if_shortened.size + dots.size
  list = listing.within(room - kit.name.char_count())
  "{title}: {name_within(kit.name, room - list.char_count())}{middle}{list}.{ending}"
}

fn Listing.whole(self) -> Text { @entries.join("; ") }

// Keeps as many entries as fit. If none does, it gives their number, which may not fit either.
fn Listing.within(self, room: Int) -> Text {
  claim result.char_count() <= max(room, longest_count + @if_shortened.size)
  claim result == @whole() or result.ends_with(@if_shortened)

  whole = @whole()
  if whole.char_count() <= room { return whole }

  number: Text = if @entries.size == 1 { "1 appliance" } else { "{@entries.size} appliances" }
  prove number.size <= longest_count
  var list = "{number}{@if_shortened}"
  for kept in 1..@entries.size {
    longer = "{@entries[..kept].join("; ")} and {@entries.size - kept} more{@if_shortened}"
    if longer.char_count() > room { break }
    list = longer
  }

  list
}

// The screen's way of cutting a name won't do here, since it counts columns and not characters.
fn name_within(name: Str, room: Int) -> Text {
  proved require room >= min(name.char_count(), dots.size)
  claim result.char_count() <= room

  chars = name.char_list()
  if chars.size <= room { return name }

  kept = room - dots.size
  start = Text.from_chars(chars[..kept - kept / 2])
  end = Text.from_chars(chars[chars.size - kept / 2..])
  "{start}{dots}{end}"
}

// As on the full quote, what has no hours is left out.
fn what_runs(load: [Appliance], ending: Str) -> Listing {
  entries = load.filter(item => item.is_used()).map(entry)
  Listing { opening: runs_opening, entries, ending }
}

fn what_changes(timetable: [Appliance], household: [Appliance]) -> Listing {
  proved require timetable.size == household.size
  claim every index, given in timetable {
    if given.hours != household[index].hours {
      any words in result.entries { words.starts_with(entry(given)) }
    }
  }

  namesakes = Namesakes(household)
  var entries = List<Text>()
  for index in listing_order(household) {
    entered = household[index]
    if timetable[index].hours == entered.hours { continue }
    var words = entry(timetable[index])
    if namesakes.exist_for(entered) {
      words.add(" ({entered.watts_text()}, was {hours_text(entered.hours)})")
    }

    entries.push(words)
  }

  Listing {
    opening: "It works only with these changes:",
    entries,
    if_shortened: " (see full quote)",
  }
}

fn entry(item: Appliance) -> Text {
  name: Text = if item.count == 1 { item.name } else { "{item.name} x{item.count}" }
  if item.is_used() { "{name} {hours_text(item.hours)}" } else { "no {name}" }
}

fn hours_text(in_use: Hours) -> Text {
  if in_use.count() == 24 { "all day" } else { "{in_use}" }
}
