// The dialog that lists every key, and says what the chart's marks mean.
import extra/term_ui as ui
import extra/tui { Style }
import ./app { App }

const keys: List<(Str, Str)> = [
  ("arrows, h j k l", "move; Home and End go to the ends of the day"),
  ("Space", "turn the generator on or off for the hour"),
  ("o, r", "mark it out of service or must-run, or clear that"),
  ("Shift-arrow, H L", "extend a run, a rest or a mark, left or right"),
  ("y", "repeat the earlier plan's schedule, keeping marks"),
  ("s", "suggest the day's schedule, keeping the marks"),
  ("n", "go to the next hour that has a problem"),
  ("a, e, d", "add, edit or remove a generator"),
  ("f", "type the hour's demand, solar and price"),
  ("g", "set how much the grid can supply"),
  ("c", "carry hours over from the earlier plan again"),
  ("u, U", "undo, redo"),
  ("1 to 4, Tab", "change the screen"),
  ("x", "export the start and stop instructions"),
  ("q", "quit; every change is saved as it's made"),
]

const marks: List<(Str, Str)> = [
  ("on 30h", "its state as yesterday ends, and for how long"),
  ("▂▄▇  ·", "running, and how hard; off"),
  ("X  R", "marked out of service; marked must-run"),
  ("!", "started or stopped before its minimum time"),
  ("✓ ✗", "whether losing any one source could be covered"),
]

pub fn show_help(edit app: App) {
  if not app.shows_help { return }
  ui.dialog("help", "Help (Esc closes)", width: :fixed(72), () => {
    for (key, meaning) in keys { help_row(key, meaning) }
    ui.separator()
    for (mark, meaning) in marks { help_row(mark, meaning) }
    if ui.is_pressed(:escape) { app.shows_help = false }
    if ui.is_pressed(:char('?')) { app.shows_help = false }
  })
}

fn help_row(term: Str, meaning: Str) {
  ui.row(() => {
    ui.label(term, style: Style { bold: true }, width: :fixed(18))
    ui.label(meaning)
  })
}
