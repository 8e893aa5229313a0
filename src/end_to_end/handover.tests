// A day begins as the one before it ends, and both days say so if they stop agreeing.
import json
import server/scenarios { read_file, run_command, wait, write_file }
import ../keys { end }
import ../reading { checks_on }
import ../samples { campus, diesel, engine }
import ./machine {
  change_day, friday_file, launch, on_friday, on_saturday, on_saturday_with_forecast, press, quit,
  read_page, saturday_file, saturday_page, saved_runs, screen, with_example, with_friday_planned,
}

// These keys start the engine at 00:00 on Saturday, after a rest of 21 hours, and export that.
const start_at_midnight = " LLx"

const upset_saturday = "The plan for Sat 2027-01-09 doesn't begin as this one ends."

// Whether Friday says that Saturday doesn't fit, which it has to do on the screen and as it ends.
fn is_saturday_upset(keys: Str = "", expected: Str = "CHP engine") -> Bool {
  app = launch(on_friday, "Gas turbine")
  press(app, keys, expected)
  is_shown = screen(app).contains(upset_saturday)
  quit(app)
  expect app.stderr().contains(upset_saturday) == is_shown
  is_shown
}

test "a run that begins late on one day has to be finished on the next" with scenarios {
  with_friday_planned(() => {
    friday = launch(on_friday, "Engine")
    friday.type_text("{end} ")
    quit(friday)

    saturday = launch(on_saturday, "Carried over from Fri 2027-01-08.")
    press(saturday, "l x", "At 01:00, Engine stops after running 2 h of the 3 h it needs.")
    press(saturday, "ul {"L".repeat(21)}x", "Exported")
    quit(saturday)
    expect read_file(saturday_page) is some(page)
      and page.contains(
        "Running as the day begins: Engine\n\n"
          + "00:00  set   Engine  load to 200 kW\n02:00  STOP  Engine\n\n"
      )
  })
}

test "a gap since the last plan is pointed out, and just looking saves nothing" with scenarios {
  with_friday_planned(() => {
    quit(launch("plans --date 2027-01-11", "Check that nothing has switched since."))
    expect read_file("plans/2027-01-11.json") is none
  })
}

test "a change to yesterday's plan is noticed, and can be carried over" with scenarios {
  with_friday_planned(() => {
    first = launch(on_saturday, "Engine")
    press(first, "x", "Exported")
    quit(first)

    friday = launch(on_friday, "Engine")
    friday.type_text("{end} ")
    quit(friday)

    second = launch(on_saturday, "The earlier plan leaves Engine on 1 h.")
    press(second, "c", "00:00  Engine stops after running 1 h of the 3 h it needs.")
    expect not screen(second).contains("The earlier plan")
    quit(second)
  })
}

test "runs that c carries over block the export, until s finishes them" with scenarios {
  with_example(() => {
    change_day(on_saturday_with_forecast, "y", "Repeated the schedule")
    change_day(on_friday, "jj{end} j ", upset_saturday)
    app = launch(on_saturday_with_forecast, "CHP engine")
    press(app, "c", "Carried over 2 generators again.")
    expect screen(app).lines().has("Problems: 2 too soon, 5 h not covered")
    press(app, "x", "Not exported. At 00:00, Diesel A stops")
    expect read_file(saturday_page) is none

    press(app, "s", "7,261.87 after.")
    expect saved_runs(saturday_file)[2..] == ["0-1 15-20", "0-1"]
    press(app, "x", "with 0 warnings.")
    quit(app)
  })
}

test "the operators are told if yesterday's plan now leaves other hours" with scenarios {
  with_friday_planned(() => {
    change_day(on_saturday, start_at_midnight, "Exported")
    write_file(friday_file, json.encode(campus([engine("#".repeat(23)), diesel("")])))
    saturday = launch(on_saturday, "The earlier plan leaves Engine off 1 h.")
    press(saturday, "x", "with 5 warnings.")
    quit(saturday)
    expect read_file(saturday_page) is some(page)
      and page.contains(
        "The earlier plan leaves Engine off 1 h, but this page takes it as off 21 h."
      )
  })
}

test "a generator that yesterday leaves running can't drop out of sight" with scenarios {
  keys = each("d", "eOther\r")  // It's removed, or renamed.
  warning = "The earlier plan leaves Engine on 1 h, but this plan doesn't have it."
  with_friday_planned(() => {
    write_file(friday_file, json.encode(campus([engine(".".repeat(23) + "#"), diesel("")])))
    saturday = launch(on_saturday, "Engine")
    press(saturday, keys, warning)
    press(saturday, "x", "Exported")
    quit(saturday)
    expect read_file(saturday_page) is some(page) and page.contains(warning)
  })
}

test "a running generator that's since been removed from the day before is pointed out on both"
    with scenarios {
  warning = "This plan takes CHP engine as running, but the earlier plan doesn't have it."
  (keys, name) = each(("d", "CHP engine"), ("jjjd", "Diesel B"))
  is_running = name == "CHP engine"
  with_example(() => {
    change_day(on_saturday_with_forecast, "s", "7,170.67 after.")
    expect is_saturday_upset(keys, "Removed {name}.") == is_running

    app = launch(on_saturday_with_forecast, "CHP engine")
    press(app, "cx", if is_running { "with 1 warning." } else { "with 0 warnings." })
    expect screen(app).lines().has(warning) == is_running and not screen(app).contains("Press c")
    expect checks_on(read_page(saturday_page)) == if is_running { [warning] } else { [] }
    quit(app)
  })
}

test "an outage that's entered after the next day was planned is pointed out on both days"
    with scenarios {
  warning = "The earlier plan leaves Gas turbine out of service, but this plan runs it."
  with_example(() => {
    change_day(on_saturday_with_forecast, "y", "Repeated the schedule of Fri 2027-01-08.")
    expect is_saturday_upset("j{end}o", "XX")

    app = launch(on_saturday_with_forecast, "CHP engine")
    press(app, "sx", "with 1 warning.")
    expect screen(app).contains("Cost 7,170.67") and screen(app).lines().has(warning)
    expect checks_on(read_page(saturday_page)) == [warning] and not screen(app).contains("Press c")
    saved = read_file(saturday_file) else panic("it wasn't saved")
    expect not saved.contains("out_of_service") and not saved.contains("must_run")

    press(app, "c", "Carried over 0 generators again.")
    expect screen(app).lines().has(warning)
    press(app, "jox", "with 0 warnings.")
    quit(app)
    expect not is_saturday_upset()
  })
}

test "an outage that's entered late brings no warning until the next day runs the generator"
    with scenarios {
  with_example(() => {
    change_day(on_saturday_with_forecast, "s", "7,170.67 after.")
    expect not is_saturday_upset("jjj{end}o", "XX")

    app = launch(on_saturday_with_forecast, "CHP engine")
    press(app, "x", "with 0 warnings.")
    expect not screen(app).contains("earlier plan")
    press(app, "jjjlll Lx", "with 1 warning.")
    expect screen(app).contains("Cost 7,308.07")
    expect checks_on(read_page(saturday_page))
      == ["The earlier plan leaves Diesel B out of service, but this plan runs it."]
    quit(app)
  })
}

test "a change that upsets the next day's plan is pointed out as it's made" with scenarios {
  with_friday_planned(() => {
    change_day(on_saturday, start_at_midnight, "Exported")
    friday = launch(on_friday, "Engine")
    expect not screen(friday).contains("The plan for")
    press(friday, "{end} ", upset_saturday)
    quit(friday)
    expect friday.stderr().contains(upset_saturday)
  })
}

test "a day before the first plan only upsets that plan once it's saved" with scenarios {
  (keys, is_saved) = each(("", false), ("x", true), ("g5\r", true))
  with_example(() => {
    thursday = launch("plans --date 2027-01-07", "This is the first plan.")
    thursday.type_text(keys)
    wait(1s)
    expect screen(thursday).contains("The plan for Fri 2027-01-08 doesn't begin") == is_saved
    quit(thursday)
    expect thursday.stderr().contains("doesn't begin") == is_saved

    friday = launch(on_friday, "Gas turbine")
    expect screen(friday).contains("takes CHP engine as running") == is_saved
    quit(friday)
  })
}

test "a damaged earlier plan stops a new day from being begun, but not resumed" with scenarios {
  with_friday_planned(() => {
    write_file("plans/2027-01-07.json", "?")
    quit(launch(on_friday, "The hours carried over weren't checked"))
    write_file(friday_file, "?")
    expect run_command(on_saturday, has_terminal: true).exit_code == 1
  })
}

test "the operators are told if yesterday's plan can't be read" with scenarios {
  with_friday_planned(() => {
    change_day(on_saturday, start_at_midnight, "Exported")
    write_file(friday_file, "?")
    saturday = launch(on_saturday, "The hours carried over weren't checked")
    press(saturday, "x", "with 5 warnings.")
    expect screen(saturday).contains("The hours carried over weren't checked")
    quit(saturday)
    expect read_file(saturday_page) is some(page)
      and page.contains("The hours carried over weren't checked")
  })
}

test "a damaged later plan is pointed out, and doesn't keep a day from opening" with scenarios {
  with_friday_planned(() => {
    write_file(saturday_file, "?")
    quit(launch(on_friday, "The next plan wasn't checked: 2027-01-09.json isn't a valid plan"))
  })
}
