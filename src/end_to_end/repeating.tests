// How y repeats the earlier plan's schedule.
import server/scenarios { read_file, write_file }
import ../keys { end }
import ../samples { example_plan }
import ./machine {
  change_day, friday_file, launch, on_friday, on_saturday_with_forecast, press, quit, saturday_file,
  saturday_page, saved_runs, screen, with_example,
}

const repeated_friday = "Repeated the schedule of Fri 2027-01-08. Press u to undo."

test "y repeats the example on the next day, as one step" with scenarios {
  with_example(() => {
    app = launch(on_saturday_with_forecast, "CHP engine")
    press(app, "y", "Cost 8,207.97 before, 7,149.07 after. 5 hours still have problems.")
    expect screen(app).contains(repeated_friday) and screen(app).contains("Gas turbine  off  1h")
    expect saved_runs(saturday_file) == ["0-24", "6-23", "", ""]
    press(app, "y", "Nothing changed by repeating the schedule of Fri 2027-01-08.")
    press(app, "u", "Cost 8,207.97")
    press(app, "U", "Cost 7,149.07")
    quit(app)
    expect read_file(friday_file) == example_plan.utf8_lossy()
  })
}

test "y reaches back over days with no plan, and is saved" with scenarios {
  with_example(() => {
    change_day(on_friday, "s", "7,170.67 after.")
    app = launch("plans --date 2027-01-11 --forecast forecast.csv", "CHP engine")
    press(app, "jjjlll L2y", "Cost 8,345.37 before, 7,170.67 after. No hours have problems.")
    expect screen(app).contains(repeated_friday)
    quit(app)

    again = launch("plans --date 2027-01-11", "Cost 7,170.67")
    expect saved_runs("plans/2027-01-11.json") == ["0-24", "6-23", "15-20", ""]
    press(again, " y", repeated_friday)
    expect screen(again).contains("7,170.67 after.")
    quit(again)
  })
}

test "y matches generators by name, and neither adds nor removes one" with scenarios {
  with_example(() => {
    change_day(on_friday, "s", "7,170.67 after.")
    app = launch(on_saturday_with_forecast, "CHP engine")
    press(app, "deGAS TURBINE\rjeDiesel C\rlll Ly", "Cost 8,721.32 before, 10,290.87 after.")
    expect saved_runs(saturday_file) == ["6-23", "3-5", ""] and screen(app).contains("GAS TURBINE")
    quit(app)
  })
}

test "y may break a minimum time, which blocks the export" with scenarios {
  with_example(() => {
    change_day(on_friday, "jl LLLL", "Cost 7,289.07")
    app = launch(on_saturday_with_forecast, "CHP engine")
    press(app, "y", "7,289.07 after. 6 hours still have problems.")
    expect saved_runs(saturday_file) == ["0-24", "1-23", "", ""]
    press(app, "x", "Not exported. At 01:00, Gas turbine starts after resting 2 h of the 3 h")
    quit(app)
    expect read_file(saturday_page) is none
  })
}

test "y doesn't run a generator whose outage was carried over, and says so" with scenarios {
  with_example(() => {
    change_day(on_friday, "j{end}o", "XX")
    app = launch(on_saturday_with_forecast, "CHP engine")
    press(app, "y", "17 hours weren't copied, because of this day's marks.")
    expect screen(app).contains("Nothing changed") and saved_runs(saturday_file)[1] == ""
    press(app, "j{"l".repeat(7)}oy", "1 hour wasn't copied, because of this day's marks.")
    expect screen(app).contains(repeated_friday) and saved_runs(saturday_file)[1] == "7-23"
    quit(app)
  })
}

test "y uses the earlier plan as it was when the program started" with scenarios {
  with_example(() => {
    app = launch(on_saturday_with_forecast, "CHP engine")
    write_file(friday_file, "")
    press(app, "y", "Cost 8,207.97 before, 7,149.07 after.")
    quit(app)
  })
}

test "y says that there's no earlier plan" with scenarios {
  with_example(() => {
    app = launch(on_friday, "CHP engine")
    press(app, "y", "Nothing changed. There's no earlier plan.")
    expect screen(app).contains("Cost 7,149.07")
    press(app, "u", "There's nothing to undo.")
    quit(app)
  })
}

test "y says that the earlier plan can't be read, and doesn't use an older one" with scenarios {
  has_older_plan = each(false, true)
  with_example(() => {
    quit(launch(on_saturday_with_forecast, "CHP engine"))
    write_file(friday_file, "")
    if has_older_plan {
      write_file("plans/2027-01-07.json", example_plan.utf8_lossy().replace("01-08", "01-07"))
    }

    app = launch(on_saturday_with_forecast, "CHP engine")
    press(app, "y", "Nothing changed. The earlier plan can't be read.")
    expect screen(app).contains("Cost 8,207.97")
    press(app, "u", "There's nothing to undo.")
    quit(app)
    expect read_file(friday_file) == ""
  })
}
