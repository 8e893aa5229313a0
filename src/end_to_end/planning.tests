// Planning a day by hand.
import server/scenarios
import ../keys { end, escape, home, left, shift_left, up }
import ../main { run_scene }
import ../reading { lines_under, table_rows }
import ../samples { example_forecast }
import ./machine {
  friday_page, launch, on_friday, press, quit, read_page, saved_runs, screen, with_example,
}

test "two long names that differ at the end can be told apart" with scenarios {
  with_example(() => {
    app = launch(on_friday, "CHP engine")
    press(app, "jjeStandby diesel 1\r LjeStandby diesel 2\r Lx", "Exported")
    rows = screen(app).lines()[6..9].map(line => Text(line))
    quit(app)
    expect rows[0].starts_with("Gas turbine ")
    for number in [1, 2] {
      label = rows[number].cut_text(" off ").0.trim()
      expect label.starts_with("Stan") and label.ends_with("el {number}")
      expect rows[number].count("·") == 22  // It runs in the other two hours.
      expect read_page(friday_page).contains("START  Standby diesel {number}  load to")
    }
  })
}

test "a run is built backward with the arrows, and the other keys lead back to the plan"
    with scenarios {
  with_example(() => {
    app = launch(on_friday, "CHP engine")
    press(app, "jj{end}{left.repeat(4)} {shift_left.repeat(4)}", "Cost 7,170.67")
    expect saved_runs() == ["0-24", "6-23", "15-20", ""] and screen(app).contains("No problems.")
    press(app, home, "at 00:00")

    press(app, "{up}e", "╭ Gas turbine ")
    press(app, escape, "Covers any one loss")
    expect not screen(app).contains("╭")

    press(app, "?", "╭ Help ")
    press(app, "?", "Covers any one loss")
    expect not screen(app).contains("╭")

    press(app, "4", "Start and stop instructions")
    press(app, "\t", "Covers any one loss")
    quit(app)
  })
}

test "a first plan is made in a folder that doesn't exist yet" with scenarios {
  run_scene(files: [("forecast.csv", example_forecast)], () => {
    app = launch("{on_friday} --forecast forecast.csv", "This is the first plan.")
    press(app, "x", "with 48 warnings.")
    expect read_page(friday_page)
        .lines()
        .filter_map(line => line.strip_suffix(":00  No source can give any power.")?.to_int())
      == [0, 1, 2, 3, 4, 5, 6, 18, 19, 20, 21, 22, 23]

    press(app, "g4500\raEngine\t1000\t4500\t0.1\t100\t4\t2\toff\t1\r", "Engine       off  1h")
    press(app, "s", "Cost 11,419.57 before, 6,686.92 after. 1 hour still has problems.")
    press(app, "x", "with 1 warning.")
    quit(app)
    page = read_page(friday_page)
    expect lines_under(page, "Warnings") is [warning] and warning.starts_with("00:00 ")
    expect table_rows(page)[0] == "01:00 START Engine load to 1,000 kW"
  })
}
