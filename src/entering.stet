// Opens a form and puts what's typed there into the plan, or removes a generator.
import ./app { App }
import ./form { Form, Refusal, Subject }

pub fn open_form(edit app: App, subject: Subject) { app.form = Form(subject, app.draft.plan) }

pub fn edit_generator(edit app: App) {
  if app.has_generators() { open_form(edit app, :generator(app.row)) }
}

// The form stays open if it's refused.
pub fn submit_form(edit app: App) {
  var form = app.form.take() else return
  app.draft.change(plan => form.apply(edit plan)) catch Refusal(refusal) {
    form.refusal = refusal
    app.form = form
    return
  }

  if form.subject is :new_generator { app.row = app.draft.plan.generators.size - 1 }

  // In the table of hours, a day's forecast is typed from top to bottom.
  if form.subject is :forecast(_) and app.tab is :hours { app.move_cursor(hours: 1) }
}

pub fn remove_generator(edit app: App) {
  if not app.has_generators() { return }
  row = app.row
  app.notice = "Removed {app.draft.plan.generators[row].name}. Press u to undo."
  app.draft.change(plan => _ = plan.generators.remove(row))
  app.keep_cursor_on_plan()
}
