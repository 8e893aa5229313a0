import ./amounts { Hour, Kw, hours_in_day, max_hours }
import ./cover { Cover }
import ./desk { Desk }
import ./generator { Generator }
import ./plan { Forecast }
import ./samples { busy_day, campus, diesel, engine }
import ./sheet { Sheet }

test "the selected hour is reconciled, and the problems are listed from there" {
  var desk = Desk(busy_day())
  lines = desk.press("lll").lines()
  expect lines[13..16].join("\n") == """
    03:00  Supply 2,400 + shortfall 100 - surplus 0 = demand 2,500 kW
           Spare -100 kW, largest source 1,000 kW, cost 760.00
           Losing the grid would leave 1,100 kW unmet.
    """
  expect lines[17..22].join("\n") == """
    Problems: 21 h not covered, 1 h in surplus, 1 h short, 1 too soon
    03:00  Supply is 100 kW short of demand.
    03:00  Losing the grid would leave 1,100 kW unmet.
    04:00  Losing the grid would leave 100 kW unmet.
    05:00  Diesel starts after resting 1 h of the 2 h it needs.
    """
}

test "the screen has the sheet's own figures, and names the source that's lost" (
  units: [Generator; 2],
  forecast: Forecast,
  grid_limit_kw: Kw,
  hour: Hour,
) {
  var plan = campus([Generator { ..units[0], name: "A" }, Generator { ..units[1], name: "B" }])
  plan.grid_limit_kw = grid_limit_kw
  plan.forecast[hour] = forecast
  var desk = Desk(plan, (160, 40))
  screen = desk.press("l".repeat(hour))
  sheet = Sheet(plan)
  HourResult { balance, cost } = sheet.hours[hour]
  Cover { spare, largest, largest_kw } = balance.cover
  expect screen.contains("Cost {sheet.cost().total().text().with_commas()}")
  expect screen.contains(
    "Spare {spare.with_commas()} kW, largest source {largest_kw.with_commas()} kW, "
      + "cost {cost.total().text().with_commas()}"
  )
  if largest_kw > 0 {
    lost = ["A", "B", "solar", "the grid"][largest]
    outcome = if spare < largest_kw { "unmet" } else { "to spare" }
    amount = (spare - largest_kw).abs().with_commas()
    expect screen.contains("       Losing {lost} would leave {amount} kW {outcome}.")
  }

  marks = screen.lines().first_where(line => line.starts_with("Covers")) else panic("it's drawn")
  expect marks.char_list().filter(mark => mark is '✓' | '✗')
    == sheet.hours.map(each => if each.balance.cover.is_covered() { '✓' } else { '✗' })
}

test "one problem of any kind, in any hour, is enough to take away \"No problems.\"" {
  all_day = "#".repeat(hours_in_day)
  var plan = campus([diesel(all_day), engine(all_day), Generator { ..engine(""), name: "Spare" }])
  hour = each(0, 11, hours_in_day - 1)
  tally = each("1 too soon", "1 h short, 1 h not covered", "1 h not covered", "1 h in surplus")
  match tally {
    "1 too soon" => {
      plan.generators[2].min_hours_off = max_hours
      for later in hour..hours_in_day { plan.generators[2].is_on[later] = true }
    }
    "1 h not covered" => plan.forecast[hour].demand_kw = 1501
    "1 h in surplus" => plan.forecast[hour].demand_kw = 399
    else => plan.forecast[hour].demand_kw = 2501
  }

  var desk = Desk(plan)
  screen = desk.press("")
  expect screen.lines().has("Problems: {tally}") and not screen.contains("No problems.")
}

test "a small screen keeps the whole cost and every row of the chart" {
  var desk = Desk(busy_day(), (60, 16))
  screen = desk.press("")
  expect screen.contains("Cost 4,480.00") and screen.contains("Covers any one loss")
}
