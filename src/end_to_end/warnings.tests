// The order that warnings come in when there are several: on the screen, on the page, as a day
// opens and as the program ends.
import server/scenarios { write_file }
import ../keys { ctrl_c, end }
import ../reading { checks_on }
import ./machine {
  change_day, launch, on_friday, on_saturday_with_forecast, press, quit, read_page, saved_plan,
  saved_runs, screen, us_eastern, with_example,
}

const on_clock_change = "plans --date 2027-03-14 --forecast forecast.csv"

test "the screen and the page give every kind of check in order" with scenarios {
  with_example(us_eastern, () => {
    change_day(on_clock_change, "y", "Repeated the schedule")
    change_day(on_friday, "eMain engine\rj{end}oj ", "Main engine")
    app = launch(on_clock_change, "q quit")
    press(app, "lllf0\rx", "with 12 warnings.")
    expect screen(app).contains("Cost 7,089.27")
    expect screen(app).lines().last_items(7)[..5] == [
      "The forecast for 03:00-04:00 has no demand.",
      "The earlier plan leaves Diesel A on 1537 h. Press c to carry that over.",
      "The earlier plan leaves Main engine on 1590 h, but this plan doesn't have it.",
      "The earlier plan leaves Gas turbine out of service, but this plan runs it.",
      "The instructions list 1 more to check.",
    ]

    quit(app)
    expect checks_on(read_page("plans/2027-03-14-instructions.txt")) == [
      "The clocks change on this day, but it's planned as 24 hours. Check minimum times across the change.",
      "The forecast for 03:00-04:00 has no demand.",
      "The earlier plan leaves Diesel A on 1537 h, but this page takes it as off 1630 h.",
      "The earlier plan leaves Main engine on 1590 h, but this plan doesn't have it.",
      "The earlier plan leaves Gas turbine out of service, but this plan runs it.",
      "This plan takes CHP engine as running, but the earlier plan doesn't have it.",
    ]
  })
}

test "the opening notice has the forecast's line, and then the rest as one paragraph"
    with scenarios {
  with_example(us_eastern, () => {
    write_file("plans/2027-03-15.json", "")
    first = launch(on_clock_change, "q quit")
    expect screen(first).lines().last_items(4)[..3] == [
      "The clocks change on this day, but it's planned as 24 hours. The next plan",
      "wasn't checked: 2027-03-15.json isn't a valid plan: must be JSON, but is empty.",
      "Carried over from Fri 2027-01-08. Check that nothing has switched since.",
    ]

    press(first, "f2400\r", "demand 2,400 kW")
    quit(first)

    second = launch(on_clock_change, "q quit")
    expect screen(second).lines().last_items(4)[..3] == [
      "1 hour changed with the new forecast. Press u to bring it back.",
      "The clocks change on this day, but it's planned as 24 hours. The next plan",
      "wasn't checked: 2027-03-15.json isn't a valid plan: must be JSON, but is empty.",
    ]

    press(second, "l", "at 01:00")
    for words in ["changed", "clocks", "next plan"] { expect not screen(second).contains(words) }
    press(second, "u", "Cost 8,247.57")
    quit(second)
    expect saved_plan("plans/2027-03-14.json").forecast[0].demand_kw == 2400
  })
}

test "Ctrl-C saves, and then warns of the page and of the next day" with scenarios {
  with_example(() => {
    change_day(on_saturday_with_forecast, "y", "Repeated the schedule")
    app = launch(on_friday, "CHP engine")
    app.type_text("x{end} {ctrl_c}")
    expect app.wait_for_exit(5s) == 130
    expect app.stderr().lines() == [
      "dayplan: the exported instructions are out of date",
      "dayplan: The plan for Sat 2027-01-09 doesn't begin as this one ends. Open it to check.",
    ]

    expect saved_runs() == ["0-23", "6-23", "", ""]
    quit(launch(on_friday, "Cost 7,145.07"))
  })
}
