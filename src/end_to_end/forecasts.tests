// A forecast that's typed in, or read by --forecast.
import json
import time
import server/scenarios { run_command, write_file }
import ../amounts { Hour }
import ../forecast_csv { read_forecast }
import ../generator { Generator }
import ../plan { Plan }
import ../reading { checks_on }
import ../samples { campus, diesel, engine, example_forecast }
import ./machine {
  friday_file, launch, on_friday, on_saturday, on_saturday_with_forecast, press, quit, read_page,
  saturday_file, saturday_page, saved_plan, screen, us_eastern, wait_for_autosave, with_example,
  with_friday_planned,
}

fn forecast_file(hours: Int) -> Text {
  var text = "hour,demand_kw,solar_kw,price\n"
  for hour in 0..hours { text.add("{hour},{900 + hour},0,0.25\n") }
  text
}

// The keys that type these hours of the example's forecast down the table of hours.
fn forecast_keys(from: Int, to: Int) -> Text {
  rows = example_forecast.utf8_lossy().lines()[1..].map(row => Text(row.cut(',').1 else ""))
  "2{rows[from..to].map(figures => "f{figures.replace(",", "\t")}\r").join("")}1"
}

test "a forecast that's only partly typed is pointed out, on the screen and the page"
    with scenarios {
  warning = "The forecast for 20:00-24:00 has no demand."
  with_example(() => {
    app = launch(on_saturday, "There's no demand yet.")
    press(app, "x", "with 25 warnings.")
    expect checks_on(read_page(saturday_page)) == ["The forecast for 00:00-24:00 has no demand."]
    expect screen(app).count("no demand") == 1

    press(app, "{forecast_keys(0, 20)}sx", "with 1 warning.")
    expect screen(app).contains("Cost 6,226.17") and screen(app).lines().has(warning)
    expect checks_on(read_page(saturday_page)) == [warning]

    press(app, "{forecast_keys(20, 24)}sx", "with 0 warnings.")
    expect screen(app).contains("Cost 7,170.67") and not screen(app).contains("no demand")
    quit(app)
  })
}

test "a new forecast replaces the old, and leaves the generators alone" with scenarios {
  with_friday_planned(() => {
    write_file("new.csv", forecast_file(24))
    quit(launch("{on_friday} --forecast new.csv", "demand 900 kW"))
    expect saved_plan().forecast[23].demand_kw == 923
    expect saved_plan().generators == [engine("###"), diesel("")]
  })
}

test "a forecast that's cut short or missing changes nothing" with scenarios {
  (name, reason) = each(("short.csv", "there's no row for 23:00"), ("none.csv", "no such file"))
  with_friday_planned(() => {
    write_file("short.csv", forecast_file(23))
    ran = run_command("{on_friday} --forecast {name}", has_terminal: true)
    expect ran.exit_code == 1 and ran.stderr.contains("can't read the forecast")
    expect ran.stderr.contains(reason) and saved_plan() == campus([engine("###"), diesel("")])
  })
}

test "a forecast that replaces corrections says so, and one u brings them back" with scenarios {
  with_example(() => {
    first = launch(on_saturday_with_forecast, "CHP engine")
    expect not screen(first).contains("changed")
    press(first, "f2400\rlf\t\t0.09\r", "0.0900")
    quit(first)
    corrected = saved_plan(saturday_file)
    expect corrected.forecast[0].demand_kw == 2400

    second = launch(on_saturday_with_forecast, "CHP engine")
    expect screen(second)
      .contains("2 hours changed with the new forecast. Press u to bring them back.")
    expect screen(second).contains("Cost 8,207.97")
    press(second, "u", "Undone.")
    wait_for_autosave()
    expect saved_plan(saturday_file) == corrected
    press(second, "U", "Cost 8,207.97")
    quit(second)

    third = launch(on_saturday_with_forecast, "CHP engine")
    expect not screen(third).contains("changed")
    quit(third)
  })
}

type Figure = demand | solar | price

// All that can compete for the screen as a day opens.
data Crowding {
  lost_generators: [u8?; 4],  // for each that the day before leaves running, the words in its name
  is_next_plan_damaged: Bool,
  has_stale_export: Bool,
  has_clock_change: Bool,
}

test "whatever a forecast replaces is counted and can be undone, on however crowded a screen" (
  corrections: List<(Hour, Figure)>,
  crowding: Crowding,
) with scenarios {
  date = time.Date { year: 2027, month: 3, day: 14 }
  var saved = Plan { ..campus([engine("")]), date, forecast: read_forecast(forecast_file(24)) }
  for (hour, figure) in corrections {
    match figure {
      :demand => saved.forecast[hour].demand_kw = 0
      :solar => saved.forecast[hour].solar_kw = 1
      :price => saved.forecast[hour].price = 0.2501
    }
  }

  var earlier = campus([])
  for i, lost in crowding.lost_generators {
    words = lost else continue
    earlier.generators.push(Generator {
      ..engine("#".repeat(24)),
      name: "{i}{" Unit".repeat(words)}",
    })
  }

  with_example(if crowding.has_clock_change { us_eastern } else { "UTC0" }, () => {
    write_file(friday_file, json.encode(earlier))
    write_file("plans/{date}.json", json.encode(saved))
    write_file("new.csv", forecast_file(24))
    if crowding.is_next_plan_damaged { write_file("plans/2027-03-15.json", "?") }
    if crowding.has_stale_export { write_file("plans/{date}-instructions.txt", "old") }

    app = launch("plans --date {date} --forecast new.csv", "{date}")
    said = screen(app).lines().filter(line => line.contains("changed")).map(line => Text(line))
    expect said == match Set.of(corrections.map(correction => correction.0)).size {
      0 => []
      1 => ["1 hour changed with the new forecast. Press u to bring it back."]
      count => ["{count} hours changed with the new forecast. Press u to bring them back."]
    }

    wait_for_autosave()
    expect saved_plan("plans/{date}.json").forecast == read_forecast(forecast_file(24))
    app.type_text("u")
    quit(app)
    expect saved_plan("plans/{date}.json") == saved
  })
}
