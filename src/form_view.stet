// The dialog that shows a form.
import extra/term_ui as ui
import extra/tui { Style }
import ./app { App }
import ./entering { submit_form }
import ./form { Entry, Subject }
import ./shortening { shorten }
import ./wording

const dialog_width = 64
const inner_width = dialog_width - 4  // less a border and a space on each side
const label_width = 31

pub fn show_form(edit app: App) {
  subject = app.form?.subject else return
  heading = title(app, subject)
  ui.dialog("form {heading}", heading, width: :fixed(dialog_width), () => {
    if form_fields(edit app) {
      submit_form(edit app)
      if app.form?.refusal is some(refusal) { ui.focus(refusal.field.name) }
    }

    if ui.is_pressed(:escape) { app.form = none }
  })
}

fn title(app: App, subject: Subject) -> Text {
  match subject {
    :new_generator => "New generator"
    :generator(i) => shorten(app.draft.plan.generators[i].name, inner_width)
    :forecast(hour) => "Forecast for {wording.clock(hour)}"
    :grid => "Grid connection"
  }
}

// Returns true when Enter is pressed.
fn form_fields(edit app: App) -> Bool {
  edit form = app.form else return false
  var is_submitted = false
  for edit entry in form.entries {
    if input_row(edit entry) { is_submitted = true }
  }

  ui.separator()
  if form.refusal is some(refusal) {
    ui.text("{refusal.field.label}: {refusal.reason}", style: Style { color: :red })
  }

  ui.label("Type to replace  Tab next  Enter accept  Esc cancel", style: Style { dim: true })
  is_submitted
}

fn input_row(edit entry: Entry) -> Bool {
  name = entry.field.name
  var is_submitted = false
  ui.row(() => {
    ui.label(
      entry.field.label,
      style: Style { bold: ui.has_focus(name) },
      width: :fixed(label_width),
    )
    current = shorten(entry.current, inner_width - label_width)
    is_submitted = ui.text_input(name, edit entry.typed, placeholder: current)
  })

  is_submitted
}
