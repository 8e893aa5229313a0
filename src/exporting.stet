// Writes the operators' page to the folder, and keeps track of what that file holds.
import ./app { App }
import ./folder { instructions_name, load_instructions, save_instructions, save_plan }
import ./instructions { write_instructions }
import ./switching { TooSoon, keeps_all_minimums }
import ./warnings { checks_for_page, count_warnings }
import ./wording

// The page for the plan as it now stands. Fails if that breaks a minimum time.
pub fn current_page(app: App) -> Text {
  write_instructions(app.draft.plan, app.draft.sheet, checks_for_page(app))
}

pub fn has_stale_export(app: App) -> Bool {
  exported = app.exported else return false
  current = current_page(app) catch TooSoon(_) { return true }
  exported != current
}

// The plan is saved first, even if it's unchanged, since the next day is carried over from it.
pub fn export(folder: Path, edit app: App) {
  claim before save_instructions(_, _, page) { current_page returned page }
  claim before save_instructions(_, _, _) {
    any save_plan(_, plan) returned _ { plan == old app.draft.plan }
  }

  // A plan that keeps its minimum times is always written, unless it couldn't be saved.
  claim if keeps_all_minimums(old app.draft.plan) { save_instructions called or save_plan failed _ }
  claim before save_instructions(_, dated, _) {
    keeps_all_minimums(old app.draft.plan) and dated == old app.draft.plan.date
  }

  page = current_page(app) catch TooSoon(breach) {
    app.go_to_breach(breach)
    app.notice = "Not exported. {wording.breach_text(app.draft.plan, breach)}"
    return
  }

  date = app.draft.plan.date
  {
    app.saving.save(folder, app.draft)
    save_instructions(folder, date, page)
  } catch e {
    app.notice = "Not exported: {e}"
    reread_export(folder, edit app) catch _ { app.notice.add(". Check the file before it's used.") }
    return
  }

  app.exported = page
  counted = count_warnings(app).with_noun("warning", "warnings")
  app.notice = "Exported to {instructions_name(date)}, with {counted}."
}

// An export can fail or panic after it has replaced the file, so only the file can say what it
// holds.
pub fn reread_export(folder: Path, edit app: App) {
  app.exported = load_instructions(folder, app.draft.plan.date)
}
