// What the screen shows, and what each key does.
import extra/term_ui as ui
import extra/tui { Key, Mods, Style }
import ./amounts { hours_in_day }
import ./app { App }
import ./form_view { show_form }
import ./plan_view { show_plan }
import ./wording

// This runs again after every key or timer, so the state changes only inside a handler.
pub fn show(edit app: App) {
  title_bar(app)
  ui.separator()
  show_plan(app)
  status_line(app)

  ui.intercept_keys(_ => {
    app.notice.clear()
    false
  })

  cursor_keys(edit app)
  schedule_keys(edit app)
  entry_keys(edit app)
  if is_typed('u') { app.undo() }
  if is_typed('U') { app.redo() }
  if is_typed('q') { ui.quit() }
  show_form(edit app)
}

fn title_bar(app: App) {
  ui.row(() => {
    ui.label(wording.day(app.draft.plan.date))
    ui.spacer()
    ui.label("Cost {wording.money(app.draft.sheet.cost().total())}", style: Style { bold: true })
  })
}

fn status_line(app: App) {
  if app.save_problem is some(problem) {
    ui.text("Not saved: {problem}", style: Style { color: :red, bold: true })
  }

  if not app.notice.is_empty() { ui.text(app.notice, style: Style { color: :yellow }) }
  ui.label(
    "Space on/off  H/L extend  a add  e edit  f forecast  g grid  u undo  q quit",
    style: Style { dim: true },
  )
}

fn is_typed(letter: Char) -> Bool { ui.is_pressed(:char(letter)) }

fn is_either(key: Key, letter: Char, mods: Mods = :plain) -> Bool {
  is_key = ui.is_pressed(key, mods)
  is_typed(letter) or is_key
}

fn cursor_keys(edit app: App) {
  if is_either(:left, 'h') { app.move_cursor(hours: -1) }
  if is_either(:right, 'l') { app.move_cursor(hours: 1) }
  if is_either(:up, 'k') { app.move_cursor(rows: -1) }
  if is_either(:down, 'j') { app.move_cursor(rows: 1) }
  if is_typed('n') { app.go_to_next_problem() }
  if ui.is_pressed(:home) { app.hour = 0 }
  if ui.is_pressed(:end) { app.hour = hours_in_day - 1 }
}

fn schedule_keys(edit app: App) {
  if is_typed(' ') { app.toggle() }
  if is_either(:left, 'H', mods: :shift) { app.extend(-1) }
  if is_either(:right, 'L', mods: :shift) { app.extend(1) }
}

fn entry_keys(edit app: App) {
  if is_typed('a') { app.open_form(:new_generator) }
  if is_typed('e') { app.edit_generator() }
  if is_typed('d') { app.remove_generator() }
  if is_typed('f') { app.open_form(:forecast(app.hour)) }
  if is_typed('g') { app.open_form(:grid) }
}
