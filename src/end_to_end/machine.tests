// The tests in this folder run the real main on a simulated machine, with these helpers.
import json
import extra/tui
import server/scenarios { HostProcess, becomes_true, read_file, start_command, wait }
import ../main { run_scene }
import ../plan { Plan }
import ../samples { campus, diesel, engine, example_forecast, example_plan }

pub const on_friday = "plans --date 2027-01-08"
pub const friday_file = "plans/2027-01-08.json"
pub const friday_page = "plans/2027-01-08-instructions.txt"

pub const on_saturday = "plans --date 2027-01-09"
pub const on_saturday_with_forecast = "plans --date 2027-01-09 --forecast forecast.csv"
pub const saturday_file = "plans/2027-01-09.json"
pub const saturday_page = "plans/2027-01-09-instructions.txt"

pub const us_eastern = "EST5EDT,M3.2.0,M11.1.0"

// Runs the story with a small plan already saved for Friday.
pub fn with_friday_planned(story: fn()) {
  saved = json.encode(campus([engine("###"), diesel("")]))
  run_scene(files: [(friday_file, saved.bytes)], story)
}

// Runs the story with the example as Friday's plan, and its forecast beside the folder.
pub fn with_example(time_zone: Str = "UTC0", story: fn()) {
  run_scene(time_zone, [(friday_file, example_plan), ("forecast.csv", example_forecast)], story)
}

pub fn screen(app: HostProcess) -> Text {
  var pane = tui.Pane.new(80, 24, 0)
  _ = pane.push(app.terminal_output().bytes)
  pane.frame(0).text()
}

// Types the keys, and waits for the screen to show the text.
pub fn press(app: HostProcess, keys: Str, expected: Str) {
  app.type_text(keys)
  _ = becomes_true(5s, () => screen(app).contains(expected))
  expect screen(app).contains(expected)
}

pub fn launch(arguments: Str, expected: Str) -> HostProcess {
  app = start_command(arguments, has_terminal: true)
  press(app, "", expected)
  app
}

pub fn quit(app: HostProcess) {
  app.type_text("q")
  expect app.wait_for_exit(5s) == 0
}

// Opens a day, types the keys, and quits once the screen shows the text.
pub fn change_day(arguments: Str, keys: Str, expected: Str) {
  app = launch(arguments, "q quit")
  press(app, keys, expected)
  quit(app)
}

pub fn wait_for_autosave() { wait(100ms) }

pub fn saved_plan(path: Str = friday_file) -> Plan {
  json.decode<Plan>(read_file(path) else panic("it wasn't saved"))
}

// The hours that each generator runs, such as "3-5 7-11", once the last change has been saved.
pub fn saved_runs(path: Str = friday_file) -> List<Text> {
  wait_for_autosave()
  saved_plan(path).generators.map(generator => {
    var edges = List<Int>()
    for hour, is_on in generator.is_on[..] + [false] {
      if is_on == (edges.size % 2 == 0) { edges.push(hour) }
    }

    edges.chunks(2).map(run => "{run[0]}-{run[1]}").join(" ")
  })
}

pub fn read_page(path: Str) -> Text { read_file(path) else panic("it wasn't exported") }
