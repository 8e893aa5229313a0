// Runs the view with no terminal and no files, for the tests of screens and keys.
import extra/term_ui as ui
import ./app { App }
import ./plan { Plan }
import ./replanning { take_suggestion }
import ./view

pub data Desk { app: App, session: ui.Session }

pub fn Desk.new(plan: Plan, size: (Int, Int) = (80, 24)) -> Desk { Desk.showing(App(plan), size) }

pub fn Desk.showing(take app: App, size: (Int, Int) = (80, 24)) -> Desk {
  Desk { app, session: ui.Session.new(size) }
}

// Types the keys, and returns what's then on the screen.
pub fn Desk.press(edit self, keys: Str) -> Text {
  @session.send_keys(keys, uses_alt: false)
  @session
    .render((edit provider) => with ui.View = edit provider {
      if view.show(edit @app) is :suggestion { take_suggestion(edit @app) }
    })
    .text()
}

pub fn screen_of(take app: App) -> Text {
  var desk = Desk.showing(app)
  desk.press("")
}
