// How the program starts and ends. The rest of the tests that run main are in end_to_end/.
import time
import server/scenarios { read_file, run_command, start_command, write_file }
import ./keys { ctrl_c }
import ./samples { engine, example_plan }
import ./end_to_end/machine {
  friday_file, launch, on_friday, on_saturday, quit, with_example, with_friday_planned,
}

// Only this file can name main.
pub fn run_scene(time_zone: Str = "UTC0", files: [(Str, [u8])] = [], story: fn()) {
  scenarios.run(main, autostart: false, settings: ["TZ={time_zone}"], files: files, story)
}

test "a saved plan is shown with its cost" with scenarios {
  with_friday_planned(() => quit(launch(on_friday, "Cost 4,130.00")))
}

test "with no date, it plans the day after today in the local time zone" with scenarios {
  (time_zone, offset) = each(("AAA-13", 13h), ("BBB12", -12h))
  run_scene(time_zone, () => {
    quit(launch("plans", "{time.date(Clock.now() + offset + 24h)}"))
  })
}

test "Ctrl-C isn't a success" with scenarios {
  with_friday_planned(() => {
    app = launch(on_friday, "Engine")
    app.type_text(ctrl_c)
    expect app.wait_for_exit(5s) == 130
  })
}

test "a file that isn't a plan is left alone" with scenarios {
  with_friday_planned(() => {
    write_file(friday_file, "shopping list")
    ran = run_command(on_friday, has_terminal: true)
    expect ran.exit_code == 1 and read_file(friday_file) == "shopping list"
    expect (ran.stdout + ran.stderr).contains("2027-01-08.json isn't a valid plan")
  })
}

test "it says so if there's no terminal" with scenarios {
  with_friday_planned(() => {
    ran = run_command(on_friday)
    expect ran.exit_code == 1 and ran.stderr.contains("can't use the terminal")
  })
}

test "a plan that has lost a figure is refused, though one that's written as 0 isn't"
    with scenarios {
  (figure, written, as_zero) = each(
    ("demand_kw", `"demand_kw": 4150,`, `"demand_kw": 0,`),
    ("solar_kw", `"solar_kw": 10,`, `"solar_kw": 0,`),
    ("price", ",\n      \"price\": 0.3400", `, "price": 0`),
  )
  with_example(() => {
    damaged = example_plan.utf8_lossy().replace(written, "")
    write_file(friday_file, damaged)
    for arguments in [on_friday, on_saturday] {
      app = start_command(arguments, has_terminal: true)
      expect app.wait_for_exit(5s) == 1 and read_file(friday_file) == damaged
      expect app.stderr().contains("2027-01-08.json isn't a valid plan: forecast[17].{figure} ")
    }

    write_file(friday_file, example_plan.utf8_lossy().replace(written, as_zero))
    quit(launch(on_friday, "CHP engine"))
  })
}
