// Keeps the folder up to date with what's on the screen.
import extra/term_ui as ui
import ./app { App }
import ./folder { save_plan }

const save_delay = 50ms
const retry_interval = 2s

pub fn save_changes(folder: Path, edit app: App) {
  if not app.needs_saving() { return }
  save_plan(folder, app.draft.plan)
  app.saved = app.draft.plan
  app.save_problem = none
}

// The save is an event of its own, so that a panic in it can't roll back the key that came before.
// Planning goes on after a failure, and the save is tried again.
pub fn autosave(folder: Path, edit app: App) {
  period = if app.save_problem is none { save_delay } else { retry_interval }
  if app.needs_saving() and ui.every("save", period) {
    save_changes(folder, edit app) catch e { app.save_problem = "{e}" }
  }
}
