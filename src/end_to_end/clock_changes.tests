// The days on which the clocks change, which are planned as 24 hours all the same.
import time
import server/scenarios
import ../main { run_scene }
import ../reading { checks_on, lines_under, table_rows }
import ./machine { launch, press, quit, read_page, screen, us_eastern, with_example }

const clocks_line = "The clocks change on this day, but it's planned as 24 hours. Check minimum times across the change."

test "a day with no forecast, or with a clock change, says so" with scenarios {
  run_scene(us_eastern, () => {
    quit(launch("plans --date 2027-03-14", "The clocks change on this day"))
    app = launch("plans --date 2027-03-15", "There's no demand yet.")
    expect not screen(app).contains("clocks")
    quit(app)
  })
}

test "the page for a day when the clocks change says so, and stays up to date" with scenarios {
  with_example(us_eastern, () => {
    first = launch("plans --date 2027-03-14 --forecast forecast.csv", "CHP engine")
    press(first, "jjl Lx", "with 18 warnings.")
    quit(first)
    page = read_page("plans/2027-03-14-instructions.txt")
    expect page.contains("\n\nCheck before switching anything\n{clocks_line}\n\n")
    expect table_rows(page).has("03:00 STOP Diesel A")

    second = launch("plans --date 2027-03-14", "CHP engine")
    expect not screen(second).contains("out of date")
    quit(second)
    expect not second.stderr().contains("out of date")
  })
}

// Each has a day of 2027 on which the clocks change, in a zone where they do.
const clock_changes: List<(Str, Str)> = [
  (us_eastern, "2027-03-14"),
  (us_eastern, "2027-11-07"),
  ("CST5CDT,M3.2.0/0,M11.1.0/1", "2027-03-14"),        // Midnight is skipped.
  ("CLT4CLST,M9.1.6/24,M4.1.6/24", "2027-04-03"),      // The last hour is repeated.
  ("LHST-10:30LHDT-11,M10.1.0,M4.1.0", "2027-10-03"),  // It's by half an hour.
]

test "any clock change comes first on its own day's page alone, and is counted" with scenarios {
  (changing_zone, day) = each(clock_changes)
  (time_zone, days_after) =
    each((changing_zone, 0), (changing_zone, -1), (changing_zone, 1), ("UTC0", 0))
  keys = each("", "d")  // Removing the running engine gives the operators more to check.
  date = time.Date.parse(day)?.plus_days(days_after) else panic("it's a date")
  with_example(time_zone, () => {
    app = launch("plans --date {date} --forecast forecast.csv", "CHP engine")
    press(app, "{keys}x", "Exported")
    page = read_page("plans/{date}-instructions.txt")
    checks = checks_on(page)
    if time_zone == changing_zone and days_after == 0 {
      expect checks.find(clocks_line) == 0
    } else {
      expect not page.contains("clocks")
    }

    expect checks.any(line => line.contains("CHP engine")) == (keys == "d")
    expect screen(app).contains("with {checks.size + lines_under(page, "Warnings").size} warnings.")
    quit(app)
  })
}
