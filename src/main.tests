// These tests run the real main on a simulated machine.
import json
import time
import server/scenarios { read_file, run_command, start_command, write_file }
import ./amounts { Hour }
import ./generator { Generator }
import ./keys { ctrl_c, end }
import ./plan { Plan }
import ./reading { checks_on }
import ./samples { campus, diesel, engine, example_forecast, example_plan }
import ./end_to_end/machine {
  change_day, friday_file, friday_page, launch, on_friday, on_saturday, on_saturday_with_forecast,
  press, quit, read_page, saturday_file, saturday_page, saved_plan, saved_runs, screen, us_eastern,
  wait_for_autosave, with_example, with_friday_planned,
}

// Only this file can name main.
pub fn run_scene(time_zone: Str = "UTC0", files: [(Str, [u8])] = [], story: fn()) {
  scenarios.run(main, autostart: false, settings: ["TZ={time_zone}"], files: files, story)
}

test "a saved plan is shown with its cost" with scenarios {
  with_friday_planned(() => quit(launch(on_friday, "Cost 4,130.00")))
}

test "with no date, it plans the day after today in the local time zone" with scenarios {
  (time_zone, offset) = each(("AAA-13", 13h), ("BBB12", -12h))
  run_scene(time_zone, () => {
    quit(launch("plans", "{time.date(Clock.now() + offset + 24h)}"))
  })
}

test "Ctrl-C isn't a success" with scenarios {
  with_friday_planned(() => {
    app = launch(on_friday, "Engine")
    app.type_text(ctrl_c)
    expect app.wait_for_exit(5s) == 130
  })
}

test "a file that isn't a plan is left alone" with scenarios {
  with_friday_planned(() => {
    write_file(friday_file, "shopping list")
    ran = run_command(on_friday, has_terminal: true)
    expect ran.exit_code == 1 and read_file(friday_file) == "shopping list"
    expect (ran.stdout + ran.stderr).contains("2027-01-08.json isn't a valid plan")
  })
}

test "it says so if there's no terminal" with scenarios {
  with_friday_planned(() => {
    ran = run_command(on_friday)
    expect ran.exit_code == 1 and ran.stderr.contains("can't use the terminal")
  })
}

fn forecast_file(hours: Int) -> Text {
  var text = "hour,demand_kw,solar_kw,price\n"
  for hour in 0..hours { text.add("{hour},{900 + hour},0,0.25\n") }
  text
}

test "a new forecast replaces the old, and leaves the generators alone" with scenarios {
  with_friday_planned(() => {
    write_file("new.csv", forecast_file(24))
    quit(launch("{on_friday} --forecast new.csv", "demand 900 kW"))
    expect saved_plan().forecast[23].demand_kw == 923
    expect saved_plan().generators == [engine("###"), diesel("")]
  })
}

test "a forecast that's cut short or missing changes nothing" with scenarios {
  (name, reason) = each(("short.csv", "there's no row for 23:00"), ("none.csv", "no such file"))
  with_friday_planned(() => {
    write_file("short.csv", forecast_file(23))
    ran = run_command("{on_friday} --forecast {name}", has_terminal: true)
    expect ran.exit_code == 1 and ran.stderr.contains("can't read the forecast")
    expect ran.stderr.contains(reason) and saved_plan() == campus([engine("###"), diesel("")])
  })
}

test "a plan that has lost a figure is refused, though one that's written as 0 isn't"
    with scenarios {
  (figure, written, as_zero) = each(
    ("demand_kw", `"demand_kw": 4150,`, `"demand_kw": 0,`),
    ("solar_kw", `"solar_kw": 10,`, `"solar_kw": 0,`),
    ("price", ",\n      \"price\": 0.3400", `, "price": 0`),
  )
  with_example(() => {
    damaged = example_plan.utf8_lossy().replace(written, "")
    write_file(friday_file, damaged)
    for arguments in [on_friday, on_saturday] {
      app = start_command(arguments, has_terminal: true)
      expect app.wait_for_exit(5s) == 1 and read_file(friday_file) == damaged
      expect app.stderr().contains("2027-01-08.json isn't a valid plan: forecast[17].{figure} ")
    }

    write_file(friday_file, example_plan.utf8_lossy().replace(written, as_zero))
    quit(launch(on_friday, "CHP engine"))
  })
}

test "two long names that differ at the end can be told apart" with scenarios {
  with_example(() => {
    app = launch(on_friday, "CHP engine")
    press(app, "jjeStandby diesel 1\r LjeStandby diesel 2\r Lx", "Exported")
    rows = screen(app).lines()[6..9].map(line => Text(line))
    quit(app)
    expect rows[0].starts_with("Gas turbine ")
    for number in [1, 2] {
      label = rows[number].cut_text(" off ").0.trim()
      expect label.starts_with("Stan") and label.ends_with("el {number}")
      expect rows[number].count("·") == 22  // It runs in the other two hours.
      expect read_page(friday_page).contains("START  Standby diesel {number}  load to")
    }
  })
}

test "s covers the example, and one u takes that back" with scenarios {
  with_example(() => {
    app = launch(on_friday, "CHP engine")
    press(app, "s", "Cost 7,149.07 before, 7,170.67 after. No hours have problems.")
    expect saved_runs() == ["0-24", "6-23", "15-20", ""]
    press(app, "s", "Nothing changed. This is already the best schedule.")
    press(app, "u", "Problems: 5 h not covered")
    expect screen(app).contains("Cost 7,149.07")
    quit(app)
  })
}

test "s plans around an outage and a test run, and the marks last" with scenarios {
  with_example(() => {
    app = launch(on_friday, "CHP engine")
    press(app, "j{"l".repeat(9)}oL ", "Gas turbine is marked out of service at 10:00.")
    press(app, "hhL", "Gas turbine is marked out of service at 09:00.")
    expect saved_runs() == ["0-24", "6-9 11-23", "", ""]
    press(app, "x", "Not exported. At 09:00, Gas turbine stops after running 3 h")
    press(app, "jj{"h".repeat(6)}rs", "7,828.17 after. No hours have problems.")
    expect saved_runs() == ["0-24", "11-23", "6-11 15-20", "3-5 7-11"]
    press(app, "x", "with 0 warnings.")
    expect read_page(friday_page).lines().has("Out of service: Gas turbine 09:00-11:00")
    press(app, "kkeOld turbine\r", "Old turbine  off")
    quit(app)

    again = launch(on_friday, "Old turbine  off  2h {"· ".repeat(9)}XXXX")
    expect screen(again).contains("Diesel B     off 99+ · · · R")
    quit(again)
  })
}

test "s counts the rest that's carried over" with scenarios {
  with_example(() => {
    app = launch(on_friday, "CHP engine")
    press(app, "jrs", "No suggestion: Gas turbine")
    expect saved_runs() == ["0-24", "0-1 6-23", "", ""]
    press(app, "ulrs", "7,310.67 after.")
    expect saved_runs() == ["0-24", "1-23", "15-20", ""]
    quit(app)
  })
}

test "s counts the run that's carried over" with scenarios {
  with_example(() => {
    app = launch(on_friday, "CHP engine")
    press(app, "je{"\t".repeat(7)}on\t1\rllos", "No suggestion: Gas turbine")
    expect saved_runs() == ["0-24", "6-23", "", ""]
    press(app, "olos", "7,255.67 after.")
    expect saved_runs() == ["0-24", "0-3 6-23", "15-20", ""]
    quit(app)
  })
}

test "an outage that reaches midnight lasts into the next day, until it's cleared" with scenarios {
  with_example(() => {
    friday = launch(on_friday, "CHP engine")
    press(friday, "j{"l".repeat(22)}oLs", "7,259.17 after.")
    expect saved_runs()[2] == "15-23"
    quit(friday)

    app = launch(on_saturday_with_forecast, "X".repeat(48))
    press(app, "s", "8,889.97 after. 3 hours still have problems.")
    expect saved_runs(saturday_file)[1..] == ["", "6-23", "7-21"]
    for (hour, kw) in [(16, 150), (17, 540), (18, 450)] {
      press(app, "n", "{hour}:00  Losing the grid would leave {kw} kW unmet.")
    }

    press(app, "j{"h".repeat(9)}os", "7,485.12 after. No hours have problems.")
    expect screen(app).contains(" {"X".repeat(18)}ON") and screen(app).count("X") == 18
    expect saved_runs(saturday_file)[1] == "9-23"
    quit(app)
  })
}

test "s puts cover before surplus" with scenarios {
  with_example(() => {
    app = launch(on_friday, "CHP engine")
    press(app, "lllf100\rs", "7,638.57 after. 1 hour still has problems.")
    expect screen(app).contains("Problems: 1 h in surplus\n03:00  Supply is 100 kW over demand.")
    expect saved_runs() == ["0-3 7-24", "4-23", "3-7 15-20", "6-8"]
    quit(app)
  })
}

test "s on a new day with no forecast writes no file" with scenarios {
  with_example(() => {
    app = launch(on_saturday, "CHP engine")
    press(app, "s", "No suggestion: there's no demand in any hour.")
    quit(app)
    expect read_file(saturday_file) is none
  })
}

const repeated_friday = "Repeated the schedule of Fri 2027-01-08. Press u to undo."

test "y repeats the example on the next day, as one step" with scenarios {
  with_example(() => {
    app = launch(on_saturday_with_forecast, "CHP engine")
    press(app, "y", "Cost 8,207.97 before, 7,149.07 after. 5 hours still have problems.")
    expect screen(app).contains(repeated_friday) and screen(app).contains("Gas turbine  off  1h")
    expect saved_runs(saturday_file) == ["0-24", "6-23", "", ""]
    press(app, "y", "Nothing changed by repeating the schedule of Fri 2027-01-08.")
    press(app, "u", "Cost 8,207.97")
    press(app, "U", "Cost 7,149.07")
    quit(app)
    expect read_file(friday_file) == example_plan.utf8_lossy()
  })
}

test "y reaches back over days with no plan, and is saved" with scenarios {
  with_example(() => {
    change_day(on_friday, "s", "7,170.67 after.")
    app = launch("plans --date 2027-01-11 --forecast forecast.csv", "CHP engine")
    press(app, "jjjlll L2y", "Cost 8,345.37 before, 7,170.67 after. No hours have problems.")
    expect screen(app).contains(repeated_friday)
    quit(app)

    again = launch("plans --date 2027-01-11", "Cost 7,170.67")
    expect saved_runs("plans/2027-01-11.json") == ["0-24", "6-23", "15-20", ""]
    press(again, " y", repeated_friday)
    expect screen(again).contains("7,170.67 after.")
    quit(again)
  })
}

test "y matches generators by name, and neither adds nor removes one" with scenarios {
  with_example(() => {
    change_day(on_friday, "s", "7,170.67 after.")
    app = launch(on_saturday_with_forecast, "CHP engine")
    press(app, "deGAS TURBINE\rjeDiesel C\rlll Ly", "Cost 8,721.32 before, 10,290.87 after.")
    expect saved_runs(saturday_file) == ["6-23", "3-5", ""] and screen(app).contains("GAS TURBINE")
    quit(app)
  })
}

test "y may break a minimum time, which blocks the export" with scenarios {
  with_example(() => {
    change_day(on_friday, "jl LLLL", "Cost 7,289.07")
    app = launch(on_saturday_with_forecast, "CHP engine")
    press(app, "y", "7,289.07 after. 6 hours still have problems.")
    expect saved_runs(saturday_file) == ["0-24", "1-23", "", ""]
    press(app, "x", "Not exported. At 01:00, Gas turbine starts after resting 2 h of the 3 h")
    quit(app)
    expect read_file(saturday_page) is none
  })
}

test "y says that there's no earlier plan" with scenarios {
  with_example(() => {
    app = launch(on_friday, "CHP engine")
    press(app, "y", "Nothing changed. There's no earlier plan.")
    expect screen(app).contains("Cost 7,149.07")
    press(app, "u", "There's nothing to undo.")
    quit(app)
  })
}

test "y says that the earlier plan can't be read, and doesn't use an older one" with scenarios {
  has_older_plan = each(false, true)
  with_example(() => {
    quit(launch(on_saturday_with_forecast, "CHP engine"))
    write_file(friday_file, "")
    if has_older_plan {
      write_file("plans/2027-01-07.json", example_plan.utf8_lossy().replace("01-08", "01-07"))
    }

    app = launch(on_saturday_with_forecast, "CHP engine")
    press(app, "y", "Nothing changed. The earlier plan can't be read.")
    expect screen(app).contains("Cost 8,207.97")
    press(app, "u", "There's nothing to undo.")
    quit(app)
    expect read_file(friday_file) == ""
  })
}

test "y uses the earlier plan as it was when the program started" with scenarios {
  with_example(() => {
    app = launch(on_saturday_with_forecast, "CHP engine")
    write_file(friday_file, "")
    press(app, "y", "Cost 8,207.97 before, 7,149.07 after.")
    quit(app)
  })
}

test "y doesn't run a generator whose outage was carried over, and says so" with scenarios {
  with_example(() => {
    change_day(on_friday, "j{end}o", "XX")
    app = launch(on_saturday_with_forecast, "CHP engine")
    press(app, "y", "17 hours weren't copied, because of this day's marks.")
    expect screen(app).contains("Nothing changed") and saved_runs(saturday_file)[1] == ""
    press(app, "j{"l".repeat(7)}oy", "1 hour wasn't copied, because of this day's marks.")
    expect screen(app).contains(repeated_friday) and saved_runs(saturday_file)[1] == "7-23"
    quit(app)
  })
}

// The keys that type these hours of the example's forecast down the table of hours.
fn forecast_keys(from: Int, to: Int) -> Text {
  rows = example_forecast.utf8_lossy().lines()[1..].map(row => Text(row.cut(',').1 else ""))
  "2{rows[from..to].map(figures => "f{figures.replace(",", "\t")}\r").join("")}1"
}

test "a forecast that's only partly typed is pointed out, on the screen and the page"
    with scenarios {
  warning = "The forecast for 20:00-24:00 has no demand."
  with_example(() => {
    app = launch(on_saturday, "There's no demand yet.")
    press(app, "x", "with 25 warnings.")
    expect checks_on(read_page(saturday_page)) == ["The forecast for 00:00-24:00 has no demand."]
    expect screen(app).count("no demand") == 1

    press(app, "{forecast_keys(0, 20)}sx", "with 1 warning.")
    expect screen(app).contains("Cost 6,226.17") and screen(app).lines().has(warning)
    expect checks_on(read_page(saturday_page)) == [warning]

    press(app, "{forecast_keys(20, 24)}sx", "with 0 warnings.")
    expect screen(app).contains("Cost 7,170.67") and not screen(app).contains("no demand")
    quit(app)
  })
}

test "a forecast that replaces corrections says so, and one u brings them back" with scenarios {
  with_example(() => {
    first = launch(on_saturday_with_forecast, "CHP engine")
    expect not screen(first).contains("changed")
    press(first, "f2400\rlf\t\t0.09\r", "0.0900")
    quit(first)
    corrected = saved_plan(saturday_file)
    expect corrected.forecast[0].demand_kw == 2400

    second = launch(on_saturday_with_forecast, "CHP engine")
    expect screen(second)
      .contains("2 hours changed with the new forecast. Press u to bring them back.")
    expect screen(second).contains("Cost 8,207.97")
    press(second, "u", "Undone.")
    wait_for_autosave()
    expect saved_plan(saturday_file) == corrected
    press(second, "U", "Cost 8,207.97")
    quit(second)

    third = launch(on_saturday_with_forecast, "CHP engine")
    expect not screen(third).contains("changed")
    quit(third)
  })
}

type Figure = demand | solar | price

// All that can compete for the screen as a day opens.
data Crowding {
  lost_generators: [u8?; 4],  // for each that the day before leaves running, the words in its name
  is_next_plan_damaged: Bool,
  has_stale_export: Bool,
  has_clock_change: Bool,
}

test "whatever a forecast replaces is counted and can be undone, on however crowded a screen" (
  corrections: List<(Hour, Figure)>,
  crowding: Crowding,
) with scenarios {
  date = time.Date { year: 2027, month: 3, day: 14 }
  var saved = Plan { ..campus([engine("")]), date, forecast: read_forecast(forecast_file(24)) }
  for (hour, figure) in corrections {
    match figure {
      :demand => saved.forecast[hour].demand_kw = 0
      :solar => saved.forecast[hour].solar_kw = 1
      :price => saved.forecast[hour].price = 0.2501
    }
  }

  var earlier = campus([])
  for i, lost in crowding.lost_generators {
    words = lost else continue
    earlier.generators.push(Generator {
      ..engine("#".repeat(24)),
      name: "{i}{" Unit".repeat(words)}",
    })
  }

  with_example(if crowding.has_clock_change { us_eastern } else { "UTC0" }, () => {
    write_file(friday_file, json.encode(earlier))
    write_file("plans/{date}.json", json.encode(saved))
    write_file("new.csv", forecast_file(24))
    if crowding.is_next_plan_damaged { write_file("plans/2027-03-15.json", "?") }
    if crowding.has_stale_export { write_file("plans/{date}-instructions.txt", "old") }

    app = launch("plans --date {date} --forecast new.csv", "{date}")
    said = screen(app).lines().filter(line => line.contains("changed")).map(line => Text(line))
    expect said == match Set.of(corrections.map(correction => correction.0)).size {
      0 => []
      1 => ["1 hour changed with the new forecast. Press u to bring it back."]
      count => ["{count} hours changed with the new forecast. Press u to bring them back."]
    }

    wait_for_autosave()
    expect saved_plan("plans/{date}.json").forecast == read_forecast(forecast_file(24))
    app.type_text("u")
    quit(app)
    expect saved_plan("plans/{date}.json") == saved
  })
}
