// What the screen shows, and what each key does.
import extra/term_ui as ui
import extra/tui { Key, Mods, Style }
import ./amounts { hours_in_day }
import ./app { App, Tab }
import ./entering { edit_generator, open_form, remove_generator }
import ./exporting { current_page, has_stale_export }
import ./form_view { show_form }
import ./help { show_help }
import ./plan_view { show_plan }
import ./replanning { carry_over_again, repeat_earlier_schedule }
import ./switching { TooSoon }
import ./tables { show_generators, show_hours }
import ./toggling { extend, toggle, toggle_mark }
import ./warnings { checks_for_screen, next_plan_reminder }
import ./wording

table tab_title(tab: Tab) -> Str {
  :plan         => "Plan"
  :hours        => "Hours"
  :generators   => "Generators"
  :instructions => "Instructions"
}

table key_hints(tab: Tab) -> Str {
  :plan         => "Space on/off  H/L extend  a add  e edit  f forecast"
  :hours        => "Enter forecast  n next problem  g grid  u undo"
  :generators   => "a add  Enter edit  d remove  g grid  u undo"
  :instructions => "Up/Down scroll"
}

// What the user has asked for that needs the folder.
pub type Request = nothing | export | suggestion

// This runs again after every key or timer, so the state changes only inside a handler.
pub fn show(edit app: App) -> Request {
  title_bar(app)
  ui.separator()
  match app.tab {
    :plan => {
      show_plan(app)
      plan_keys(edit app)
    }
    :hours => {
      show_hours(edit app)
      hour_keys(edit app)
    }
    :generators => {
      show_generators(edit app)
      generator_keys(edit app)
    }
    :instructions => show_instructions(app)
  }

  common_keys(edit app)
  status_line(app)
  show_form(edit app)
  show_help(edit app)
  if is_typed('x') { :export } else if is_typed('s') { :suggestion } else { :nothing }
}

fn show_instructions(app: App) {
  page = current_page(app) catch TooSoon(breach) {
    ui.text("There are no instructions while a minimum time is broken.")
    ui.text(wording.breach_text(app.draft.plan, breach), style: Style { color: :red })
    ui.spacer()
    return
  }

  lines = page.lines()
  ui.scroll_list("instructions", lines.size, i => ui.text(lines[i]))
}

fn title_bar(app: App) {
  ui.row(gap: 2, () => {
    ui.label(wording.day(app.draft.plan.date))
    for tab in Tab.all {
      ui.label("{Int(tab) + 1} {tab_title(tab)}", style: Style {
        reverse: tab == app.tab,
        dim: tab != app.tab,
      })
    }

    ui.spacer()

    // On a narrow screen, the rest is cut short before the cost is.
    cost = "Cost {wording.money(app.draft.sheet.cost().total())}"
    ui.label(cost, style: Style { bold: true }, width: :fixed(cost.size))
  })
}

fn status_line(app: App) {
  if app.saving.problem is some(problem) {
    ui.text("Not saved: {problem}", style: Style { color: :red, bold: true })
  }

  for line in checks_for_screen(app) { show_message(line) }
  if next_plan_reminder(app) is some(reminder) { show_message(reminder) }
  if has_stale_export(app) { show_message("The exported instructions are out of date.") }

  // On a crowded screen, each paragraph keeps at least a row.
  for line in app.notice.lines() { show_message(line) }
  ui.label("{key_hints(app.tab)}  x export  ? help  q quit", style: Style { dim: true })
}

fn show_message(message: Str) { ui.text(message, style: Style { color: :yellow }) }

fn is_typed(letter: Char) -> Bool { ui.is_pressed(:char(letter)) }

fn is_either(key: Key, letter: Char, mods: Mods = :plain) -> Bool {
  is_key = ui.is_pressed(key, mods)
  is_typed(letter) or is_key
}

fn common_keys(edit app: App) {
  ui.intercept_keys(_ => {
    app.notice.clear()
    false
  })

  for tab in Tab.all {
    if is_typed(Char(u8('1' + Int(tab)))) { app.tab = tab }
  }

  if ui.is_pressed(:tab) { app.tab = Tab.all[(Int(app.tab) + 1) % Tab.all.size] }
  if is_typed('a') { open_form(edit app, :new_generator) }
  if is_typed('g') { open_form(edit app, :grid) }
  if is_typed('c') { carry_over_again(edit app) }
  if is_typed('y') { repeat_earlier_schedule(edit app) }
  if is_typed('u') { app.undo() }
  if is_typed('U') { app.redo() }
  if is_typed('?') { app.shows_help = true }
  if is_typed('q') { ui.quit() }
}

fn plan_keys(edit app: App) {
  generator_keys(edit app)
  if is_either(:left, 'h') { app.move_cursor(hours: -1) }
  if is_either(:right, 'l') { app.move_cursor(hours: 1) }
  if ui.is_pressed(:home) { app.hour = 0 }
  if ui.is_pressed(:end) { app.hour = hours_in_day - 1 }
  if is_typed('n') { app.go_to_next_problem() }
  if is_typed(' ') { toggle(edit app) }
  if is_typed('o') { toggle_mark(edit app, :out_of_service) }
  if is_typed('r') { toggle_mark(edit app, :must_run) }
  if is_either(:left, 'H', mods: :shift) { extend(edit app, -1) }
  if is_either(:right, 'L', mods: :shift) { extend(edit app, 1) }
  if is_typed('f') { open_form(edit app, :forecast(app.hour)) }
}

fn hour_keys(edit app: App) {
  if is_typed('k') { app.move_cursor(hours: -1) }
  if is_typed('j') { app.move_cursor(hours: 1) }
  if is_typed('n') { app.go_to_next_problem() }
  if is_either(:enter, 'f') { open_form(edit app, :forecast(app.hour)) }
}

fn generator_keys(edit app: App) {
  if is_either(:up, 'k') { app.move_cursor(rows: -1) }
  if is_either(:down, 'j') { app.move_cursor(rows: 1) }
  if is_either(:enter, 'e') { edit_generator(edit app) }
  if is_typed('d') { remove_generator(edit app) }
}
