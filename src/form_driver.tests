// Types into the view and reads its screen, with no terminal and no files.
import random
import extra/term_ui as ui
import extra/tui
import ./app { App }
import ./appliances { Appliance }
import ./fixtures
import ./generators
import ./readers { unwrapped }
import ./supplied { Supplied }
import ./view
import ./visit { Visit }

pub const up = "\x1b[A"
pub const down = "\x1b[B"
pub const right = "\x1b[C"
pub const left = "\x1b[D"
pub const home = "\x1b[H"
pub const end = "\x1b[F"
pub const escape = "\x1b"
pub const erase_line = "\x15"

pub data Form { app: App, session: ui.Session = ui.Session.new((80, 24), view.theme) }

pub fn Form.new(household: [Appliance] = []) -> Form {
  supplied = Supplied.samples()
  visit = Visit { ..Visit.new(supplied.weather), appliances: household }
  Form { app: App.new(supplied, visit, fixtures.today) }
}

// Types the keys, and returns the text on the screen.
pub fn Form.press(edit self, keys: Str) -> Text {
  @session.send_keys(keys, uses_alt: false)
  @frame().text()
}

pub fn Form.frame(edit self) -> tui.Frame {
  edit state = @app
  @session.render((edit provider) => with ui.View = edit provider { view.show(edit state) })
}

// Opens the quote's screen, and returns all of the quote on one line.
pub fn Form.read_quote(edit self) -> Text {
  _ = @press("4")
  unwrapped(@app.quote else "")
}

// A form for a home of any kind, on a screen that's tall enough to show all of it.
pub fn some_form(seed: Int) -> Form {
  var rng = random.new(seed)
  var form = Form(generators.some_household(edit rng))
  form.app.visit.shade = generators.some_hours(edit rng)
  form.app.visit.test_days = List.filled_by(6, _ => form.app.supplied.weather[rng.below(3)].name)
  form.app.supplied.kits = generators.some_kits(edit rng, 7)
  form.session.resize((80, 80))
  form
}
