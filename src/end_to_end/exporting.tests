// What x writes, when it's refused, and how the program keeps track of the page afterwards.
import server/scenarios { read_file, set_disk_fault, start_command, wait }
import ../reading { table_rows }
import ./machine {
  friday_page, launch, on_friday, on_saturday_with_forecast, press, quit, read_page, saturday_page,
  screen, with_example, with_friday_planned,
}

// The keys that README.md gives, up to the export.
const walk_through = "njj LLLL"

test "the walk-through's page gives every load" with scenarios {
  with_example(() => {
    app = launch(on_friday, "CHP engine")
    press(app, "{walk_through}x", "with 0 warnings.")
    press(app, "4", "07:00  set    Gas turbine  load to 830 kW")
    expect screen(app).contains("Cost 7,170.67")
    quit(app)

    rows = table_rows(read_page(friday_page))
    expect rows.size == 25 and rows.count(row => row.contains(" set ")) == 21
    expect rows[..5] == [
      "00:00 set CHP engine load to 800 kW",
      "06:00 START Gas turbine load to 500 kW",
      "06:00 set CHP engine load to 1,800 kW",
      "07:00 set CHP engine load to 2,000 kW",
      "07:00 set Gas turbine load to 830 kW",
    ]
    expect rows[23..] == ["23:00 set CHP engine load to 800 kW", "23:00 STOP Gas turbine"]
    expect rows.filter(row => row.contains("Diesel A")) == [
      "15:00 START Diesel A load to 200 kW",
      "17:00 set Diesel A load to 740 kW",
      "18:00 set Diesel A load to 650 kW",
      "19:00 set Diesel A load to 200 kW",
      "20:00 STOP Diesel A",
    ]
  })
}

test "an hour's loads come between its starts and its stops" with scenarios {
  with_example(() => {
    app = launch(on_friday, "CHP engine")
    press(app, "jje{"\t".repeat(7)}on\t5\rj Lx", "Exported")
    quit(app)
    expect table_rows(read_page(friday_page))[..4] == [
      "00:00 START Diesel B load to 200 kW",
      "00:00 set CHP engine load to 800 kW",
      "00:00 STOP Diesel A",
      "02:00 STOP Diesel B",
    ]
  })
}

test "a day with no start or stop says so, and still has its loads" with scenarios {
  with_example(() => {
    app = launch(on_saturday_with_forecast, "CHP engine")
    press(app, "x", "Exported")
    quit(app)
    expect read_page(saturday_page).cut_text("\nNo starts or stops.\n") is (above, some(below))
      and table_rows(above).is_empty()
      and table_rows(below) == [
        "00:00 set CHP engine load to 800 kW",
        "06:00 set CHP engine load to 2,000 kW",
        "23:00 set CHP engine load to 800 kW",
      ]
  })
}

test "a plan that breaks a minimum time isn't exported" with scenarios {
  with_friday_planned(() => {
    app = launch(on_friday, "Engine")
    press(
      app,
      " j2x",
      "Not exported. At 03:00, Engine stops after running 2 h of the 3 h it needs.",
    )
    expect screen(app).contains("at 03:00") and read_file(friday_page) is none
    quit(app)
  })
}

test "x exports the instructions, and a later change is known to outdate them" with scenarios {
  with_friday_planned(() => {
    first = launch(on_friday, "Engine")
    press(first, "x", "Exported to 2027-01-08-instructions.txt, with 24 warnings.")
    expect read_file(friday_page) is some(page)
      and page.contains("00:00  START  Engine  load to 800 kW\n03:00  STOP   Engine\n")
    expect not screen(first).contains("out of date")
    press(first, "lll ", "The exported instructions are out of date.")
    quit(first)
    expect first.stderr().contains("out of date")

    second = launch(on_friday, "out of date")
    second.type_text("x")
    quit(second)
    expect read_file(friday_page) is some(newer) and newer.contains("04:00  STOP")
    expect not second.stderr().contains("out of date")
  })
}

test "a change of load alone outdates an export" with scenarios {
  with_example(() => {
    app = launch(on_friday, "CHP engine")
    press(app, "{walk_through}x", "with 0 warnings.")
    press(app, "{"h".repeat(11)}f3410\r", "The exported instructions are out of date.")
    press(app, "x", "with 0 warnings.")
    quit(app)
    expect table_rows(read_page(friday_page)).has("08:00 set Gas turbine load to 1,270 kW")
  })
}

test "an export that fails says so" with scenarios {
  with_friday_planned(() => {
    app = launch(on_friday, "Engine")
    set_disk_fault(:full)
    press(app, "x", "Not exported")
    expect read_file(friday_page) is none
    quit(app)
  })
}

test "an export that failed once it had replaced the page is still kept track of" with scenarios {
  with_friday_planned(() => {
    app = launch(on_friday, "Engine")
    press(app, "j ", "Cost 4,160.00")
    wait(1s)
    simulate(replay: "error(Disk.close, 3, failed(other))", () => press(app, "x", "Not exported"))
    expect read_file(friday_page) is not none and not screen(app).contains("out of date")
    press(app, "u", "The exported instructions are out of date.")
    quit(app)
    expect app.stderr().contains("out of date")
  })
}

test "whatever fails, it doesn't end in silence with a page that isn't the plan's" with scenarios {
  with_friday_planned(() => {
    (exit_code, said) = simulate(() => {
      app = start_command(on_friday, has_terminal: true)
      app.type_text("j xuq")
      (app.wait_for_exit(10m), app.stderr())
    })

    // If there's a page, it's from before the undo.
    if exit_code == 0 and not said.contains("can't check the exported instructions") {
      expect said.contains("out of date") == (read_file(friday_page) is not none)
    }
  })
}
