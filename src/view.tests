// Lets the tests in form_tests/ run the view on its own, with no terminal or files.
import ./catalog { Catalog }
import ./fixtures { delta, households_of_five, riverside, single_spaced }
import ./plan { Plan }
import ./request { Request, Supply }

pub const up = "\x1b[A"
pub const down = "\x1b[B"
pub const escape = "\x1b"
pub const clear = "\x15"

pub data Desk { app: App, session: ui.Session, screen: Text = "" }

pub fn Desk.draw(edit self) {
  frame = @session.render((edit provider) => with ui.View = edit provider { show(edit @app) })
  @screen = frame.text()
}

pub fn Desk.press(edit self, keys: Str) {
  @session.send_keys(keys)
  @draw()
}

pub fn Desk.words(self) -> Text { single_spaced(@screen) }

// Opens the request on a screen of 80 by 24, and presses the keys.
pub fn desk_after(
  keys: Str,
  request: Request = riverside(),
  catalog: Catalog = Catalog.sample(),
) -> Desk {
  app = App { plan: Plan(catalog, request) }
  var desk = Desk { app, session: ui.Session.new((80, 24), theme) }
  desk.press(keys)
  desk
}

pub fn screen_after(keys: Str) -> Text { desk_after(keys).words() }

// The Stock page, for 100 households and 60 days.
pub fn stock_page_with(supplies: List<Supply>, keys: Str = "") -> Desk {
  desk_after("2{keys}", households_of_five(100, 60, supplies), delta())
}
