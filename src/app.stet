// The state of the form, and what the agent can do to it. Nothing here knows about the screen.
import time
import unicode
import ./draft { Draft, Mistake, Preset }
import ./hours { Hour, Hours }
import ./message
import ./quote
import ./supplied { Supplied }
import ./trial { Conditions, Recommendation }
import ./visit { Choice, Customer, Visit }

// An appliance is named by its position in the visit, and a new one has none yet.
pub type Dialog = appliance(Size?, Draft) | shade(Text) | customer(Text) | removal(Size)

// How quote.txt compares with the quote for the visit as it is now.
pub type QuoteFile = missing | up_to_date | out_of_date | unreadable(Text)

pub table Screen | key: Char | title: Str {
  home           | '1'       | "Home"
  days           | '2'       | "Test days"
  kits           | '3'       | "Kits"
  quote          | '4'       | "Quote"
}

pub data App {
  supplied: Supplied,
  visit: Visit,
  today: time.Date,
  screen: Screen = :home,
  // The grid's first row is the roof's shade, and the appliances follow it.
  row: Size = 0,
  hour: Hour = 18,
  day: Size = 0,
  kit: Size = 0,
  // Whether the chart runs the whole household, or only its essentials.
  shows_extras: Bool = true,
  // Written when the quote's screen opens, where the visit can't be changed. It's none elsewhere.
  quote: Text? = none,
  // The quote as a text message, while that's shown in its place.
  message: Text? = none,
  // It's none from a change of screen until the file has been read.
  quote_file: QuoteFile? = none,
  quote_notice: Text? = none,
  save_failure: Text? = none,
  dialog: Dialog? = none,
  // Why the open dialog was last refused.
  mistake: Mistake? = none,
}

pub fn App.new(take supplied: Supplied, take visit: Visit, today: time.Date) -> App {
  App { supplied, visit, today }
}

pub fn App.conditions(self) -> Conditions { @visit.conditions(@supplied.weather) }

pub fn App.recommendation(self) -> Recommendation {
  claim trial.is_right_recommendation(
    result,
    @supplied.kits,
    @visit.appliances,
    @visit.conditions(@supplied.weather),
  )

  trial.recommend(@supplied.kits, @visit.appliances, @conditions())
}

pub fn App.choice(self) -> Choice { @visit.choice(@supplied.kits) }

// Chooses the selected kit, or clears the choice if it's already chosen.
pub fn App.toggle_choice(edit self) {
  claim @visit == Visit { ..old @visit, chosen_kit: @visit.chosen_kit }

  // allow(slow-guard): It checks one name, which the table has already passed.
  @visit.chosen_kit = if @choice() == :kit(@kit) { none } else { @supplied.kits[@kit].name }
}

pub fn App.go_to(edit self, screen: Screen) {
  claim @visit == old @visit and @message is none
  claim before quote.write(visit, supplied, _) { visit == old @visit and supplied == old @supplied }
  claim if screen is :quote {
    last quote.write returned text and @quote == text
  } else {
    @quote is none
  }

  @screen = screen
  (@message, @quote_file, @quote_notice) = (none, none, none)
  if screen is :kits and @recommendation() is :kit(index) { @kit = index }
  @quote = if screen is :quote { quote.write(@visit, @supplied, @today) } else { none }
}

pub fn App.toggle_message(edit self) {
  claim @visit == old @visit and @quote == old @quote
  claim before message.write(visit, supplied) { visit == old @visit and supplied == old @supplied }

  @message = if @message is none { message.write(@visit, @supplied) } else { none }
}

pub fn App.change_weather(edit self, step: Int) {
  @visit.change_weather(@day, step, @supplied.weather)
}

pub fn App.repeat_day(edit self) {
  @visit.test_days.insert(@day, @visit.test_days[@day])
  @day += 1
}

pub fn App.remove_day(edit self) {
  require @visit.test_days.size > 1

  _ = @visit.test_days.remove(@day)
  @day = min(@day, @visit.test_days.size - 1)
}

// Returns none on the shade's row.
pub fn App.selected_appliance(self) -> Size? { Size.of(@row - 1) }

pub fn App.move_hour(edit self, step: Int) { @hour = (@hour + step).floor_mod(24) }

pub fn App.toggle_hour(edit self) {
  if @selected_appliance() is some(index) {
    @visit.appliances[index].hours.toggle(@hour)
  } else {
    @visit.shade.toggle(@hour)
  }
}

pub fn App.toggle_essential(edit self) {
  edit appliance = @visit.appliances[@selected_appliance() else return]
  appliance.is_essential = not appliance.is_essential
}

pub fn App.begin_adding(edit self, preset: Preset) {
  @dialog = :appliance(none, Draft.from_preset(preset))
}

pub fn App.begin_editing(edit self) {
  @dialog = if @selected_appliance() is some(index) {
    :appliance(index, Draft.from_appliance(@visit.appliances[index]))
  } else {
    :shade("{@visit.shade}")
  }
}

// If there's a mistake, the dialog stays open and the visit is unchanged.
pub fn App.submit_dialog(edit self) {
  claim if @dialog is not none { @mistake is not none and @visit == old @visit }

  dialog = @dialog else return
  @apply(dialog) catch mistake {
    @mistake = mistake
    return
  }

  @close_dialog()
}

fn App.apply(edit self, dialog: Dialog) fails Mistake {
  match dialog {
    :appliance(some(index), draft) => @visit.appliances[index] = draft.appliance()
    :appliance(none, draft) => {
      @visit.appliances.push(draft.appliance())
      @row = @visit.appliances.size
    }
    :shade(ranges) => @visit.shade = Hours.read(ranges) else fail Mistake.bad_hours
    :customer(name) =>
      @visit.customer = Customer.of(copy unicode.trim(name)) else fail Mistake.bad_name
    :removal(index) => {
      _ = @visit.appliances.remove(index)
      @row = min(@row, @visit.appliances.size)
    }
  }
}

pub fn App.close_dialog(edit self) { (@dialog, @mistake) = (none, none) }
