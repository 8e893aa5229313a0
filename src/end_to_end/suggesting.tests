// What s makes of the example.
import server/scenarios { read_file }
import ./machine {
  friday_page, launch, on_friday, on_saturday, on_saturday_with_forecast, press, quit, read_page,
  saturday_file, saved_runs, screen, with_example,
}

test "s covers the example, and one u takes that back" with scenarios {
  with_example(() => {
    app = launch(on_friday, "CHP engine")
    press(app, "s", "Cost 7,149.07 before, 7,170.67 after. No hours have problems.")
    expect saved_runs() == ["0-24", "6-23", "15-20", ""]
    press(app, "s", "Nothing changed. This is already the best schedule.")
    press(app, "u", "Problems: 5 h not covered")
    expect screen(app).contains("Cost 7,149.07")
    quit(app)
  })
}

test "s puts cover before surplus" with scenarios {
  with_example(() => {
    app = launch(on_friday, "CHP engine")
    press(app, "lllf100\rs", "7,638.57 after. 1 hour still has problems.")
    expect screen(app).contains("Problems: 1 h in surplus\n03:00  Supply is 100 kW over demand.")
    expect saved_runs() == ["0-3 7-24", "4-23", "3-7 15-20", "6-8"]
    quit(app)
  })
}

test "s counts the rest that's carried over" with scenarios {
  with_example(() => {
    app = launch(on_friday, "CHP engine")
    press(app, "jrs", "No suggestion: Gas turbine")
    expect saved_runs() == ["0-24", "0-1 6-23", "", ""]
    press(app, "ulrs", "7,310.67 after.")
    expect saved_runs() == ["0-24", "1-23", "15-20", ""]
    quit(app)
  })
}

test "s counts the run that's carried over" with scenarios {
  with_example(() => {
    app = launch(on_friday, "CHP engine")
    press(app, "je{"\t".repeat(7)}on\t1\rllos", "No suggestion: Gas turbine")
    expect saved_runs() == ["0-24", "6-23", "", ""]
    press(app, "olos", "7,255.67 after.")
    expect saved_runs() == ["0-24", "0-3 6-23", "15-20", ""]
    quit(app)
  })
}

test "s plans around an outage and a test run, and the marks last" with scenarios {
  with_example(() => {
    app = launch(on_friday, "CHP engine")
    press(app, "j{"l".repeat(9)}oL ", "Gas turbine is marked out of service at 10:00.")
    press(app, "hhL", "Gas turbine is marked out of service at 09:00.")
    expect saved_runs() == ["0-24", "6-9 11-23", "", ""]
    press(app, "x", "Not exported. At 09:00, Gas turbine stops after running 3 h")
    press(app, "jj{"h".repeat(6)}rs", "7,828.17 after. No hours have problems.")
    expect saved_runs() == ["0-24", "11-23", "6-11 15-20", "3-5 7-11"]
    press(app, "x", "with 0 warnings.")
    expect read_page(friday_page).lines().has("Out of service: Gas turbine 09:00-11:00")
    press(app, "kkeOld turbine\r", "Old turbine  off")
    quit(app)

    again = launch(on_friday, "Old turbine  off  2h {"· ".repeat(9)}XXXX")
    expect screen(again).contains("Diesel B     off 99+ · · · R")
    quit(again)
  })
}

test "an outage that reaches midnight lasts into the next day, until it's cleared" with scenarios {
  with_example(() => {
    friday = launch(on_friday, "CHP engine")
    press(friday, "j{"l".repeat(22)}oLs", "7,259.17 after.")
    expect saved_runs()[2] == "15-23"
    quit(friday)

    app = launch(on_saturday_with_forecast, "X".repeat(48))
    press(app, "s", "8,889.97 after. 3 hours still have problems.")
    expect saved_runs(saturday_file)[1..] == ["", "6-23", "7-21"]
    for (hour, kw) in [(16, 150), (17, 540), (18, 450)] {
      press(app, "n", "{hour}:00  Losing the grid would leave {kw} kW unmet.")
    }

    press(app, "j{"h".repeat(9)}os", "7,485.12 after. No hours have problems.")
    expect screen(app).contains(" {"X".repeat(18)}ON") and screen(app).count("X") == 18
    expect saved_runs(saturday_file)[1] == "9-23"
    quit(app)
  })
}

test "s on a new day with no forecast writes no file" with scenarios {
  with_example(() => {
    app = launch(on_saturday, "CHP engine")
    press(app, "s", "No suggestion: there's no demand in any hour.")
    quit(app)
    expect read_file(saturday_file) is none
  })
}
