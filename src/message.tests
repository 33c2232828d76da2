import random
import ./fixtures {
  at, essential, extra, fixed_phones, lamp, refrigerator, sample_visit, security_light, television,
  two_lamps, two_phones,
}
import ./generators { some_letters }
import ./hours { Hours }
import ./quote
import ./readers { between, listed_hours, unwrapped }

fn sample_message(visit: Visit) -> Text { write(visit, Supplied.samples()) else "none" }

// What a message says.

test "a message is a sample while either table is" {
  supplied = Supplied {
    ..Supplied.samples(),
    has_sample_kits: each(false, true),
    has_sample_weather: each(false, true),
  }

  first_word = if supplied.has_sample_kits or supplied.has_sample_weather {
    "SAMPLE"
  } else {
    "Solar"
  }

  expect write(sample_visit([two_lamps, fixed_phones], customer: "Amina"), supplied)
    == "{first_word} quote for Amina: Nyumba 50, KSh 27,500. "
      + "The lights stay on with Lamp x2 18-22; Phone x2 19-21."
}

test "it lists what the offered kit can run, in the full quote's order" {
  household = [television, essential("Lamp", 3, "5-7, 18-22"), extra("Radio", 1, "")]
  expect sample_message(sample_visit(household))
    == "SAMPLE quote: Taa 10, KSh 6,500. The lights stay on with Lamp 18-22, 5-7."
  expect sample_message(sample_visit(household, "Nyumba 100"))
    == "SAMPLE quote: Nyumba 100, KSh 48,000. The lights stay on with Lamp 18-22, 5-7; Television 19-23."
}

test "hours may cross midnight, end at it or last all day" {
  expect sample_message(sample_visit([security_light, refrigerator], customer: "Otieno"))
    == "SAMPLE quote for Otieno: Familia 200, KSh 89,000. "
      + "The lights stay on with Security light 19-6; Refrigerator all day."
  expect sample_message(sample_visit([essential("Lamp", 1, "22-0, 2-3")]))
    .ends_with("with Lamp 22-24, 2-3.")
}

test "it names no kit if the full quote offers none" {
  cooker = essential("Cooker", 2000, "18-19")
  visit = each(
    sample_visit([cooker], customer: "Amina"),
    sample_visit([refrigerator], "Taa 10", customer: "Amina"),
  )
  expect sample_message(visit) == "SAMPLE quote for Amina: no kit to offer."
}

test "there's no message without a full quote" {
  visit = each(sample_visit([]), sample_visit([television]), sample_visit([lamp], "Taa 15"))
  expect sample_message(visit) == "none"
}

test "a kit that gets the full quote's warning gets a caution" {
  visit = Visit { ..sample_visit([lamp], each(none, "Taa 20")), shade: at("9-17") }
  expect sample_message(visit).ends_with("The lights stay on with Lamp 18-22. {fixtures.caution}")
}

test "a warning about the kit to run everything isn't put on the one that's offered" {
  visit = Visit { ..sample_visit([essential("Lamp", 1, "18-20"), television]), shade: at("9-17") }
  expect sample_message(visit).ends_with("The lights stay on with Lamp 18-20.")
}

// A timetable's changes.

const with_changes = "It works only with these changes:"

test "a timetable's message has the new hours of what's moved or shortened" {
  expect sample_message(sample_visit([two_lamps, two_phones], "Taa 20", customer: "Amina"))
    == "SAMPLE quote for Amina: Taa 20, KSh 12,900. {with_changes} Phone x2 11-13."
  expect sample_message(sample_visit([two_lamps, fixed_phones], "Taa 20"))
    .ends_with("{with_changes} Lamp x2 18-21.")
  expect sample_message(sample_visit([two_lamps, two_phones], "Taa 10"))
    .ends_with("{with_changes} Lamp x2 18-20; Phone x2 12-13.")
}

test "an essential that a timetable drops isn't just left off the list" {
  expect sample_message(sample_visit([television, lamp, refrigerator], "Nyumba 50"))
    == "SAMPLE quote: Nyumba 50, KSh 27,500. {with_changes} no Refrigerator; Television 19-21."
}

test "a timetable's message says that the home loses its lamps" {
  household = [
    Appliance { ..fixed_phones, count: 3 },
    Appliance { ..two_lamps, hours: at("19-21") },
  ]
  expect sample_message(sample_visit(household, "Taa 10", customer: "Amina"))
    == "SAMPLE quote for Amina: Taa 10, KSh 6,500. {with_changes} Phone x3 19-20; no Lamp x2."
}

test "the order of entry can decide whether an essential is dropped" {
  phone = Appliance { ..two_phones, count: 1 }
  noon_television = essential("Television", 30, "12-13")
  expect sample_message(sample_visit([lamp, phone, noon_television], "Taa 20"))
    .ends_with("{with_changes} Phone 11-13; no Television.")
  expect sample_message(sample_visit([lamp, noon_television, phone], "Taa 20"))
    .ends_with("{with_changes} Phone 11-12, 13-14.")
}

test "a change says which of two rows with one name it's for, whatever their capitals" {
  household = [essential(each("Lamp", "LAMP"), 3, "18-22"), essential("Lamp", 2, "19-6")]
  expect sample_message(sample_visit(household, "Taa 10"))
    == "SAMPLE quote: Taa 10, KSh 6,500. {with_changes} Lamp 19-22 (2 W, was 19-6)."
}

test "a namesake that's dropped has its watts each and its entered hours too" {
  household = [lamp, Appliance { ..essential("Lamp", 2.5, "0-24"), count: 2 }]
  expect sample_message(sample_visit(household, "Taa 10"))
    .ends_with("{with_changes} no Lamp x2 (2.5 W, was all day).")
}

// Shortening a message.

const four_essentials: List<Appliance> = [
  essential("Kitchen lamp", 3, "18-21"),
  essential("Bedroom lamp", 3, "20-22"),
  security_light,
  fixed_phones,
]

const four_listed = "Nyumba 50, KSh 27,500. The lights stay on with "
  + "Kitchen lamp 18-21; Bedroom lamp 20-22; Security light 19-6; Phone x2 19-21"

test "the customer's name is left out only if the message would pass 160 characters" {
  name = each("Mary Wanjiku Kamau", "Mary Wanjikũ Kamau")
  named = sample_message(sample_visit(four_essentials, customer: name))
  expect named == "SAMPLE quote for {name}: {four_listed}." and named.char_count() == 160
  unnamed = sample_message(sample_visit(four_essentials, customer: "Grace Wanjiku Kamau"))
  expect unnamed == "SAMPLE quote: {four_listed}." and unnamed.char_count() == 137
}

test "a message that offers no kit can lose its name too" {
  household = [essential("Cooker", 2000, "18-19")]
  expect sample_message(sample_visit(household, customer: "A".repeat(125))).char_count() == 160
  expect sample_message(sample_visit(household, customer: "A".repeat(126)))
    == "SAMPLE quote: no kit to offer."
}

test "appliances then come off the end of the list" {
  extras = [
    extra("Radio", 1, "12-14"),
    extra("Reading lamp", 1, "19-21"),
    extra("Torch", 1, "10-12"),
  ]
  text = sample_message(sample_visit(four_essentials + extras, customer: "Mary Wanjiku Kamau"))
  expect text == "SAMPLE quote: {four_listed} and 3 more." and text.char_count() == 148
}

test "the name isn't put back once an appliance has come off, though there's then room" {
  household = [lamp, extra("Radio".repeat(30), 1, "12-14")]
  expect sample_message(sample_visit(household, customer: "Amina"))
    == "SAMPLE quote: Taa 10, KSh 6,500. The lights stay on with Lamp 18-22 and 1 more."
}

test "if no appliance is left, they're counted" {
  (count, words) = each((1, "1 appliance"), (4, "4 appliances"))
  household = List.filled(count, essential("Lamp".repeat(30), 1, "18-19"))
  expect sample_message(sample_visit(household, customer: "Amina"))
    == "SAMPLE quote: Taa 10, KSh 6,500. The lights stay on with {words}."
}

fn message_for_kit(name: Str, household: [Appliance]) -> Text {
  kits = [Kit { ..fixtures.kit(20, 75, 30, price: 1_000_000_000), name }]
  write(sample_visit(household, name, customer: "Amina"), Supplied { ..Supplied.samples(), kits })
    else "none"
}

test "the kit's name is cut last, and only as far as needed" {
  letter = each("a", "光")
  rest = ", KSh 1,000,000,000. The lights stay on with 1 appliance."
  expect message_for_kit(letter.repeat(89), [security_light])
    == "SAMPLE quote: {letter.repeat(89)}{rest}"
  expect message_for_kit("Jua{letter.repeat(84)}500", [security_light])
    == "SAMPLE quote: Jua{letter.repeat(40)}...{letter.repeat(40)}500{rest}"
}

test "a kit's name that's shorter than the dots stays whole in a full message" {
  name = "Lamp".repeat(23) + "s"
  text = message_for_kit("K", [essential(name, 1, "18-19")])
  expect text == "SAMPLE quote: K, KSh 1,000,000,000. The lights stay on with {name} 18-19."
  expect text.char_count() == 160
}

test "the longest wording and the longest price are both kept whole" {
  household = [Appliance { ..two_lamps, hours: at("18-24") }, two_phones, refrigerator]
  expect message_for_kit("{fixtures.long_name} B", household)
    == "SAMPLE quote: Jua Home System 500X with 24 ...television and radio bundle B, "
      + "KSh 1,000,000,000. {with_changes} 3 appliances (see full quote)."
}

test "a timetable's message lists what changes, and sends the customer to the quote for the rest" {
  household = four_essentials[..3] + [two_phones]
  expect sample_message(sample_visit(household, "Taa 20"))
    == "SAMPLE quote: Taa 20, KSh 12,900. {with_changes} Security light 19-1; Phone x2 11-13."

  start = "SAMPLE quote: Taa 10, KSh 6,500. {with_changes} "
    + "Kitchen lamp 18-20; Bedroom lamp 20-21; Security light 19-20"
  whole = sample_message(sample_visit(household + [television], "Taa 10"))
  expect whole == "{start}; Phone x2 12-13; no Television." and whole.char_count() == 159
  cut = sample_message(sample_visit(household + [television, extra("Radio", 5, "18-22")], "Taa 10"))
  expect cut == "{start} and 3 more (see full quote)." and cut.char_count() == 156
}

// Made-up homes, whose full quotes are shortened by hand as the agent used to.

// Its names and prices are often too long for one message. They come from a seed of their own, so
// that they don't follow the home.
fn some_wordy_visit(seed: Int) -> (Visit, Supplied) {
  (drawn, tables) = generators.some_flexible_visit(seed)
  var visit = drawn, supplied = tables, rng = random.new(-seed)
  visit.customer = some_letters(edit rng, 31)
  for edit item in visit.appliances { item.name = "{item.name}{some_letters(edit rng, 13)}" }

  choice = visit.choice(supplied.kits)
  limit = [4, 21, 121][rng.below(3)]
  for index, edit kit in supplied.kits {
    kit.name = "Kit{some_letters(edit rng, limit)}{index}"
    kit.price = 1 + rng.below([100_000, 1_000_000_000][rng.below(2)])
    if choice == :kit(index) { visit.chosen_kit = kit.name }
  }

  (visit, supplied)
}

// The appliances that the page says that the kit can run, with the hours that it gives them.
fn list_on(page: Str, household: [Appliance]) -> List<Appliance> {
  rows = page.cut_text("The lights stay on").0.split_text(" - ").list()
  rows[1..].map(row => {
    item = household.first_where(item => row.starts_with(item.name)) else panic("it was entered")
    Appliance { ..item, hours: listed_hours("- {row}", item.name) else panic("it's on this row") }
  })
}

fn plain_entry(item: Appliance) -> Text {
  "{item.name} x{item.count} {item.hours}".replace(" x1 ", " ").replace(" 0-24", " all day")
}

fn plain_changes(listed: [Appliance], household: [Appliance]) -> List<Text> {
  changed = household.filter(item => item.is_used() and not listed.has(item))
  changed.sorted_by(item => not item.is_essential).map(entered => {
    match listed.first_where(item => item.name == entered.name) {
      some(given) => plain_entry(given)
      none => copy "no {entered.name} x{entered.count}".trim_suffix(" x1")
    }
  })
}

// Every form of the message, in the order that the rules try them.
fn drafts_from(page: Str, visit: Visit) -> List<Text> {
  named = if visit.customer.is_empty() { "" } else { " for {visit.customer}" }
  if not page.contains(" W panel, ") {
    return ["Solar quote{named}: no kit to offer.", "Solar quote: no kit to offer."]
  }

  name = "Kit{between(page, " Kit", ": KSh ")}"
  listed = list_on(page, visit.appliances)
  is_timetable = page.contains("KEEP TO THIS TIMETABLE")
  entries = if is_timetable {
    plain_changes(listed, visit.appliances)
  } else {
    listed.map(plain_entry)
  }

  opening = if is_timetable { with_changes } else { "The lights stay on with" }
  middle = ", KSh {between(page, ": KSh ", " ")}. {opening} "
  end = if page.contains("WARNING: These") { ". {fixtures.caution}" } else { "." }
  var drafts: List<Text> = ["Solar quote{named}: {name}{middle}{entries.join("; ")}{end}"]
  var list = ""
  for lost in 0..=entries.size {
    list = entries[..entries.size - lost].join("; ")
    if lost > 0 { list.add(" and {lost} more") }
    if lost == entries.size {
      list = if lost == 1 { "1 appliance" } else { "{lost} appliances" }
    }

    if lost > 0 and is_timetable { list.add(" (see full quote)") }
    drafts.push("Solar quote: {name}{middle}{list}{end}")
  }

  var letters = name.char_list().map(char => "{char}")
  while not letters.is_empty() {
    _ = letters.remove(letters.size / 2)
    half = letters.size.ceil_div(2)
    cut = "{letters[..half].join("")}...{letters[half..].join("")}"
    drafts.push("Solar quote: {cut}{middle}{list}{end}")
  }

  drafts
}

const phrases: List<Text> = [
  "quote for",
  "no kit",
  " more.",
  "1 appliance.",
  " appliances.",
  "...",
  "not for good",
  "changes: Thing",
  "changes: no Thing",
  "; no Thing",
  " more (see full quote).",
  "1 appliance (see full quote).",
  " appliances (see full quote).",
]

test "the message is the full quote, shortened only as far as needed, for homes of every kind" {
  var seen = Set<Text>()
  for seed in 0..1500 {
    (visit, supplied) = some_wordy_visit(seed)
    page = quote.write(visit, supplied, fixtures.today)
    found = write(visit, supplied)
    expect (found is none) == (page is none)
    text = found else continue
    drafts = drafts_from(unwrapped(page else ""), visit)
    expect text == drafts.first_where(draft => draft.char_count() <= 160)
    seen.extend(phrases.filter(phrase => text.contains(phrase)))
  }

  expect seen == Set.of(phrases)
}

// The hours that a customer would give this appliance on reading the entry, if it could mean it.
fn hours_told(words: Str, item: Appliance) -> Hours? {
  (change, aside) = words.cut_text(" (")
  was = if item.hours == at("0-24") { "all day" } else { "{item.hours}" }
  if aside is some(text) and text != "{F64(item.watts.units) / 10.0} W, was {was})" { return none }

  name = "{item.name} x{item.count}".trim_suffix(" x1")
  if change == "no {name}" { Hours.new() } else { Hours.read(try change.strip_prefix("{name} ")) }
}

// This uses none of the rules for ordering or shortening the list.
test "whoever makes a message's changes has the timetable, or is sent to the quote for the rest" {
  var seen = Set<Bool>()
  for seed in 0..1500 {
    (drawn, supplied) = some_wordy_visit(seed)
    var visit = drawn, rng = random.new(seed)
    for edit item in visit.appliances {
      item.name = ["Lamp", "lamp", "Security light", item.name][rng.below(4)]
    }

    days = visit.conditions(supplied.weather)
    :rationing(rationing) =
      verdict.reach(supplied, visit.appliances, days, visit.choice(supplied.kits)) else continue
    text = write(visit, supplied) else "none"
    list = (text.cut_last(':').1 else "").trim().trim_suffix(".")

    var kept = copy visit.appliances
    for words in list.cut_text(" and ").0.split_text("; ") {
      for index, entered in visit.appliances {
        if hours_told(words, entered) is some(told) { kept[index].hours = told }
      }
    }

    untold = rationing.timetable.count(given => not kept.has(given))
    pointers = ["{untold} more", untold.with_noun("appliance", "appliances")]
    expect (untold > 0) == pointers.any(words => text.ends_with(" {words} (see full quote)."))
    seen.add(untold > 0)
  }

  expect seen.size == 2
}
