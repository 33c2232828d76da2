// The customer's quote: the chosen or recommended kit, and a plain account of what it can run.
import time
import unicode
import unicode/wrapping
import ./account
import ./appliances { Appliance, essentials, in_whole_units, listing_order }
import ./endurance { Drain }
import ./kits { Kit }
import ./model
import ./namesakes { Namesakes }
import ./supplied { Supplied }
import ./timetable { Saver }
import ./trial { Conditions }
import ./verdict { Alternative, Offer, Rationing, Refusal, Verdict }
import ./visit { Visit }
import ./weather { Day }

const page_width = 76
const page_title = "SOLAR KIT QUOTE, "

// Returns none if nothing is essential, an essential has no hours, or the chosen kit isn't listed.
pub fn write(visit: Visit, supplied: Supplied, today: time.Date) -> Text? {
  // All that the page is told is true of the visit as it was entered.
  claim before Page.add_offer(_, offer, tested) {
    tested == visit.conditions(supplied.weather)
      and offer.is_true(supplied, visit.appliances, tested, visit.choice(supplied.kits))
  }

  claim before Page.add_rationing(_, rationing, tested) {
    tested == visit.conditions(supplied.weather)
      and rationing.is_true(supplied, visit.appliances, tested, visit.choice(supplied.kits))
  }

  claim before Page.add_too_small(_, kit, recommended) {
    tested = visit.conditions(supplied.weather)
    Verdict.too_small(kit, recommended)
      .is_true(supplied, visit.appliances, tested, visit.choice(supplied.kits))
  }

  claim before Page.add_refusal(_, refusal, tested) {
    tested == visit.conditions(supplied.weather)
      and refusal.is_true(supplied, visit.appliances, tested)
  }

  // The kit that heads the page is the one that message.write names.
  claim before Page.add_kit(_, kit) {
    tested = visit.conditions(supplied.weather)
    verdict.reach(supplied, visit.appliances, tested, visit.choice(supplied.kits)).offered() == kit
  }

  // No quote leaves an essential out of its test.
  claim result is none or model.tests_every_essential(visit.appliances)

  claim (result is none)
    == (visit.choice(supplied.kits) is :unlisted(_) or not trial.is_ready_to_test(visit.appliances))

  conditions = visit.conditions(supplied.weather)
  var page = Page {
    text: "{page_title}{today}\n",
    home: visit.appliances,
    namesakes: Namesakes(visit.appliances),
    weather: supplied.weather,
  }

  if not visit.customer.is_empty() { page.add("For {visit.customer}") }
  match verdict.reach(supplied, visit.appliances, conditions, visit.choice(supplied.kits)) {
    :incomplete | :unlisted_choice => return none
    :refusal(refusal) => page.add_refusal(refusal, conditions)
    :offer(offer) => page.add_offer(offer, conditions)
    :rationing(rationing) => page.add_rationing(rationing, conditions)
    :too_small(kit, recommended) => page.add_too_small(kit, recommended)
  }

  page.add_method(visit, supplied)
  page.text
}

// Whether a file holds this quote, as it would have been written on any day.
pub fn is_same_apart_from_date(file: [u8], quote: Str) -> Bool {
  (first_line, rest) = file.cut('\n')
  date = first_line.strip_prefix(page_title) else return false
  time.Date.parse(date) is not none and rest == quote.bytes.cut('\n').1
}

type Page { text: Text, home: List<Appliance>, namesakes: Namesakes, weather: List<Day> }

// Adds a paragraph. Its first line begins with `bullet`, and the others line up after that.
fn Page.add(edit self, paragraph: Str, bullet: Str = "") {
  lines = wrapping.at_spaces(
    paragraph,
    F64(page_width - bullet.size),
    part => F64(unicode.display_width(part)),
  )
  for index, line in lines {
    @text.add("{if index == 0 { bullet } else { " ".repeat(bullet.size) }}{line}\n")
  }
}

// Leaves a blank line, and adds the section's heading, or its first paragraph if it has none.
fn Page.begin_section(edit self, opening: Str) {
  @text.add("\n")
  @add(opening)
}

fn Page.add_kit(edit self, kit: Kit) {
  @begin_section("{kit.name}: {kit.price_text()}")
  @add(kit.ratings_text())
}

fn Page.add_choice(edit self, recommended: Alternative?) {
  @add("You chose this kit.")
  @add(recommendation_text(recommended))
}

fn recommendation_text(recommended: Alternative?) -> Text {
  Alternative { kit, drain } = recommended
    else return "There's no recommended kit: none carries your essential appliances at your usual hours."
  words = "The recommended kit is {kit.name}, at {kit.price_text()}."
  if drain is none { words } else { "{words} {account.caution}" }
}

fn Page.add_offer(edit self, offer: Offer, conditions: Conditions) {
  proved require model.lasts(offer.kit, offer.plan.runs, conditions)

  Offer { kit, plan, .. } = offer
  @add_kit(kit)
  match offer.grounds {
    :cheapest(_) => @add(
      "This is the cheapest of our kits that keeps your essential appliances on through the test days."
    )
    :chosen(recommended) => @add_choice(recommended)
  }

  @begin_section("WHAT IT CAN RUN, ALL TOGETHER, EVERY DAY")
  for item in plan.runs.filter(item => item.is_used()) { @add(describe(item), "- ") }
  @add(account.reserve(kit, plan.runs, conditions))
  if offer.drain is some(drain) { @begin_section(drain_warning(drain, "These", "the")) }

  if not plan.left_out.is_empty() { @add_left_out(offer, conditions) }
  if offer.grounds is :cheapest(some(saver)) { @add_saver(saver, kit) }
}

fn Page.add_left_out(edit self, offer: Offer, conditions: Conditions) {
  Offer { kit, plan, .. } = offer
  @begin_section("WHAT IT CANNOT RUN AS WELL")
  if plan.left_out.size > 1 {
    @add("Each was tried alone with the list above, so its advice doesn't allow for the others.")
  }

  for item in plan.left_out {
    @add(describe(item), "- ")
    @add(account.of_trial(kit, copy plan.runs + [item], conditions, @weather, @namesakes), "  ")
  }

  @add_upgrade(offer.upgrade)
}

fn Page.add_upgrade(edit self, found: Alternative?) {
  upgrade = found else return @begin_section("None of our kits can run everything.")
  @begin_section(
    "To run everything, you would need {upgrade.kit.name}, at {upgrade.kit.price_text()}."
  )
  if upgrade.drain is some(drain) {
    @add(drain_warning(drain, "All your appliances", "that kit's"))
  }
}

fn Page.add_rationing(edit self, rationing: Rationing, conditions: Conditions) {
  proved require model.lasts(rationing.kit, rationing.timetable, conditions)

  kit = rationing.kit
  @add_kit(kit)
  @add_choice(rationing.recommended)

  @begin_section("ONLY IF YOU KEEP TO THIS TIMETABLE")
  var dropped = List<Appliance>()
  for index in listing_order(@home) {
    entered = @home[index]
    given = rationing.timetable[index]
    if not entered.is_used() { continue }
    if given.is_used() { @add_timetabled(given, entered) } else { dropped.push(entered) }
  }

  @add(account.reserve(kit, rationing.timetable, conditions))

  if not dropped.is_empty() { @begin_section("WHAT YOU WOULD GO WITHOUT") }
  for item in dropped { @add(describe(item), "- ") }
  @add_upgrade(rationing.upgrade)
}

fn Page.add_saver(edit self, saver: Saver, recommended: Kit?) {
  kit = saver.kit
  saving = match recommended {
    some(dearer) => " That's a saving of KSh {(dearer.price - kit.price).with_commas()}."
    none => ""
  }

  @begin_section("HOW TO PAY LESS")
  @add("You could buy {kit.name}, at {kit.price_text()}.{saving}")
  @add("None of your essential appliances would lose an hour, if you moved these:")
  for index, entered in essentials(@home) {
    given = saver.timetable[index]
    if given.hours != entered.hours { @add_timetabled(given, entered) }
  }

  if @home.any(item => item.is_used() and not item.is_essential) {
    @add("That doesn't allow for your extras.")
  }
}

// Lists an appliance with the hours that it was given, and says how they differ from its own.
fn Page.add_timetabled(edit self, given: Appliance, entered: Appliance) {
  @add(describe(given), "- ")
  if given.hours == entered.hours { return }
  lost = entered.hours.count() - given.hours.count()
  fewer = if lost > 0 { " {lost.with_noun("hour", "hours")} fewer." } else { "" }
  @add("Instead of {entered.hours.in_words()}.{fewer}", "  ")
}

fn Page.add_too_small(edit self, kit: Kit, recommended: Alternative?) {
  @begin_section("{kit.name} can't run any of your essential appliances.")
  for item in essentials(@home) { @add(describe(item), "- ") }

  @begin_section(recommendation_text(recommended))
}

// Rows may share a name, so each is given in full.
fn describe(item: Appliance) -> Text {
  need = if item.is_essential { "essential" } else { "extra" }
  running = if item.running_percent < 100 { ", {item.running_text()}" } else { "" }
  "{item.name}, {item.rating_text()}, {item.hours.in_words()}{running} ({need})"
}

fn drain_warning(drain: Drain, subject: Str, whose: Str) -> Text {
  reason = match drain {
    :small_panel(used) => "use {in_whole_units(used)} Wh a day, which is more than {whose} panel makes here even on the best day"
    :small_battery => "need more than {whose} battery holds between one day's sun and the next, even on the best days"
  }

  "WARNING: {subject} {reason}. "
    + "The battery lasts through the test days, but sooner or later it will run flat."
}

fn Page.add_refusal(edit self, refusal: Refusal, conditions: Conditions) {
  Refusal { needs, closest, .. } = refusal
  @begin_section("None of our kits keeps your essential appliances on through the test days:")
  for item in needs { @add(describe(item), "- ") }

  @begin_section("The closest is {closest.name}, at {closest.price_text()}.")
  @add(account.of_trial(closest, needs, conditions, @weather, @namesakes))
  if refusal.saver is some(saver) { @add_saver(saver, none) }
}

fn Page.add_method(edit self, visit: Visit, supplied: Supplied) {
  @begin_section("HOW IT WAS TESTED")
  @add(
    "Hour by hour, from a full battery at 06:00, through these days: {visit.test_days.join(", ")}.",
    "- ",
  )
  shade = if visit.shade.count() == 0 { "never shaded" } else { "shaded {visit.shade.in_words()}" }
  @add("Your roof is {shade}.", "- ")
  @add("We count on {trial.harvest_percent}% of the panel's rating, and on nothing in shade.", "- ")
  @add("More use, or more cloud than this, can put the lights out.", "- ")
  if visit.appliances.any(item => item.is_used() and item.running_percent < 100) {
    @add("A motor, as in a refrigerator, needs extra power to start. That wasn't tested.", "- ")
  }

  for item in visit.appliances.filter(item => not item.is_used()) {
    @add("Not tested: {describe(item)}", "- ")
  }

  if supplied.has_sample_kits {
    @add("The kits and prices are samples, and not an offer.", "- ")
  }

  if supplied.has_sample_weather {
    @add("The sunlight figures are samples, and not measurements.", "- ")
  }
}
