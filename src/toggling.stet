// Turns the hour under the cursor on or off, or marks it.
import ./amounts { Hour }
import ./app { App }
import ./generator { Generator, Mark }
import ./wording

// A toggle that breaks a minimum time is allowed, since a run is built up an hour at a time.
pub fn toggle(edit app: App) {
  if not app.has_generators() { return }
  generator = app.draft.plan.generators[app.row]
  if generator.marks[app.hour] is not :unmarked { return refuse_marked(edit app, app.hour) }
  set_hour(edit app, :unmarked, not generator.is_on[app.hour])
}

// A mark may break a minimum time too.
pub fn toggle_mark(edit app: App, mark: Mark) {
  if not app.has_generators() { return }
  (row, hour) = (app.row, app.hour)
  app.draft.change(plan => plan.generators[row].toggle_mark(hour, mark))
}

// Moves to the hour before or after, and gives it the state and the mark of the one that the cursor
// left.
pub fn extend(edit app: App, hours: Int) {
  if not app.has_generators() { return }
  Generator { is_on, marks, .. } = app.draft.plan.generators[app.row]
  from = app.hour
  to = Hour.of(from + hours) else return
  if marks[to] is not :unmarked and marks[to] != marks[from] { return refuse_marked(edit app, to) }
  app.hour = to
  set_hour(edit app, marks[from], is_on[from])
}

fn set_hour(edit app: App, mark: Mark, is_on: Bool) {
  (row, hour) = (app.row, app.hour)
  app.draft.change(plan => plan.generators[row].set_hour(hour, mark, is_on))
}

fn refuse_marked(edit app: App, hour: Hour) {
  generator = app.draft.plan.generators[app.row]
  (meaning, key) = if generator.marks[hour] is :must_run {
    ("must-run", "r")
  } else {
    ("out of service", "o")
  }

  app.notice = "{generator.name} is marked {meaning} at {wording.clock(hour)}. Press {key} there to clear that."
}
