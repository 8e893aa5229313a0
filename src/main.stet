// dayplan FOLDER [--date DATE] [--forecast FILE]
//
// Plans which of a campus's generators to run in each hour of a day.
import cli
import io
import screen_io { ScreenIo }
import system
import terminal
import time
import zone
import extra/term_ui as ui
import ./app { App }
import ./exporting { export, has_stale_export, reread_export }
import ./folder { lock_folder, plan_text }
import ./opening { open_day }
import ./replanning { take_suggestion }
import ./saving { SaveState }
import ./versions { OwnVersions, Versions }
import ./view
import ./warnings { next_plan_reminder }

// The operators' page is only written by an export, which is refused if a minimum time is broken.
claim never uses folder.save_instructions except [export]
claim never uses files except [files.read, lock_folder, folder.save_plan, folder.save_instructions]

// Plans which generators to run in each hour of a day. FOLDER keeps the plans.
data Options {
  folder: cli.File,
  date: time.Date?,     // the day to plan, such as 2027-01-08, if it isn't tomorrow
  forecast: cli.File?,  // a CSV file with the columns hour, demand_kw, solar_kw and price
}

Options is cli.Cli {
  folder as "FOLDER", date as "--date DATE", forecast as "--forecast FILE"
}

// How long the program has to finish after a signal such as SIGTERM.
const time_to_stop = 5s

// With the mouse left alone, figures can be selected and copied. With no Alt, Esc and a quick
// second key are two keys.
const screen_options = ui.Options { uses_mouse: false, uses_alt: false }

// Takes over the terminal, runs the view until it ends, and then puts the terminal back.
fn run_on_screen(folder: Path, edit app: App) -> ui.Ending {
  (ending, received) = terminal.full_screen(time_to_stop, screen => with ScreenIo = screen.io() {
    ui.run(edit app, screen_options, (edit shown, edit provider) => with ui.View = edit provider {
      match view.show(edit shown) {
        :nothing => {}
        :export => export(folder, edit shown)
        :suggestion => save_and_suggest(folder, edit shown)
      }

      shown.saving.autosave(folder, shown.draft)
    })
  })

  // If a signal stopped the program, it exits by that signal once main has returned.
  if received is some(signal) { Signals.exit_with_signal(signal) }
  ending
}

// The search holds up autosave's timer, so a change that's waiting for that is saved first.
fn save_and_suggest(folder: Path, edit app: App) {
  app.saving.try_to_save(folder, app.draft)
  take_suggestion(edit app)
}

fn tomorrow(local: zone.Zone) -> time.Date {
  local.to_local(Clock.now()).date.plus_days(1) else panic("the year 9999 isn't over")
}

fn has_clock_change(local: zone.Zone, date: time.Date) -> Bool {
  date.plus_days(1) is some(next) and local.start_of_day(next) - local.start_of_day(date) != 24h
}

fn prepare(options: Options) -> App {
  local = zone.local(system.time_zone())
  date = options.date else tomorrow(local)
  open_day(options.folder.path(), date, has_clock_change(local, date), options.forecast?.path())
}

fn complain(message: Str) -> u8 { io.report(1, "dayplan: {system.unquoted_line(message)}") }

fn warn_of_stale_export(folder: Path, edit app: App) {
  reread_export(folder, edit app) catch e {
    return Log.line("dayplan: can't check the exported instructions: {e}")
  }

  if has_stale_export(app) {
    Log.line("dayplan: the exported instructions are out of date")
  }
}

fn plan_day() -> u8 {
  options = cli.read<Options>("dayplan") catch e { return cli.report(e) }
  folder = options.folder.path()
  _lock = lock_folder(folder) catch e { return complain("{e}") }
  var app = prepare(options) catch e { return complain("{e}") }
  ending = run_on_screen(folder, edit app) catch e {
    return complain("can't use the terminal: {e}")
  }

  app.saving.save_changes(folder, app.draft) catch e {
    Console.print(plan_text(app.draft.plan))
    return complain("can't save the plan, so it's printed above: {e}")
  }

  warn_of_stale_export(folder, edit app)
  if next_plan_reminder(app) is some(reminder) {
    Log.line("dayplan: {system.unquoted_line(reminder)}")
  }

  match ending {
    :quit => 0
    :interrupted => 130  // as a shell reports Ctrl-C
  }
}

fn main() -> u8 {
  // However the screen ends, there's a last try at saving.
  claim after ui.run returned _ { SaveState.save_changes called }

  with OwnVersions = Versions {} { plan_day() }
}
