// Keeps the folder up to date with what's on the screen.
import extra/term_ui as ui
import ./app { App }
import ./folder { instructions_name, load_instructions, save_instructions, save_plan }
import ./replanning { take_suggestion }
import ./switching { TooSoon, keeps_all_minimums }

const save_delay = 50ms
const retry_interval = 2s

pub fn save_changes(folder: Path, edit app: App) {
  claim if succeeds and old app.draft.revision != old app.saved_revision { save_plan returned _ }
  claim before save_plan(_, plan) { plan == old app.draft.plan }
  claim (app.saved_revision == app.draft.revision) == succeeds

  if app.needs_saving() { save(folder, edit app) }
}

fn save(folder: Path, edit app: App) {
  app.is_new = false
  save_plan(folder, app.draft.plan)
  app.saved_revision = app.draft.revision
  app.save_problem = none
}

// The save is an event of its own, so that a panic in it can't roll back the key that came before.
// Planning goes on after a failure, and the save is tried again.
pub fn autosave(folder: Path, edit app: App) {
  period = if app.save_problem is none { save_delay } else { retry_interval }
  if app.needs_saving() and ui.every("save", period) { try_to_save(folder, edit app) }
}

fn try_to_save(folder: Path, edit app: App) {
  save_changes(folder, edit app) catch e { app.save_problem = "{e}" }
}

// The search holds up autosave's timer, so a change that's waiting for that is saved first.
pub fn save_and_suggest(folder: Path, edit app: App) {
  try_to_save(folder, edit app)
  take_suggestion(edit app)
}

// The plan is saved first, even if it's unchanged, since the next day is carried over from it.
pub fn export(folder: Path, edit app: App) {
  claim before save_instructions(_, _, page) { App.instructions returned page }
  claim before save_instructions(_, _, _) {
    any save_plan(_, plan) returned _ { plan == old app.draft.plan }
  }

  // A plan that keeps its minimum times is always written, unless it couldn't be saved.
  claim if keeps_all_minimums(old app.draft.plan) { save_instructions called or save_plan failed _ }
  claim before save_instructions(_, dated, _) {
    keeps_all_minimums(old app.draft.plan) and dated == old app.draft.plan.date
  }

  page = app.instructions() catch TooSoon(breach) {
    app.go_to_breach(breach)
    app.notice = "Not exported. {app.explain(breach)}"
    return
  }

  date = app.draft.plan.date
  {
    save(folder, edit app)
    save_instructions(folder, date, page)
  } catch e {
    app.notice = "Not exported: {e}"
    reread_export(folder, edit app) catch _ { app.notice.add(". Check the file before it's used.") }
    return
  }

  app.exported = page
  warnings = app.checks().size + app.draft.sheet.problems(app.draft.plan).size
  app.notice =
    "Exported to {instructions_name(date)}, with {warnings.with_noun("warning", "warnings")}."
}

// An export can fail or panic after it has replaced the file, so only the file can say what it
// holds.
pub fn reread_export(folder: Path, edit app: App) {
  app.exported = load_instructions(folder, app.draft.plan.date)
}
