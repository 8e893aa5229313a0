import ./amounts { hours_in_day }
import ./app { Tab }
import ./desk { Desk }
import ./exporting { current_page }
import ./keys { down }
import ./plan { Forecast, Plan }
import ./reading { hours_in }
import ./samples { campus, diesel, engine, thursday_leaving }

// Reads back the hours that a text's warning of no demand names.
fn hours_said_to_lack_demand(text: Str) -> List<Int> {
  line = text.replace("\n", " ")
  rest = line.cut_text("The forecast for ").1 else return []
  expect not rest.contains("The forecast for ")
  hours_in(rest.cut_text(" has no demand.").0.split_text(", ").list())
}

test "the page and every screen name just the hours with no demand, whatever else is to check" (
  forecast: [Forecast; hours_in_day],
  is_blank: [Bool; hours_in_day],
  has_mismatches: Bool,
  tab: Tab,
) {
  var plan = Plan { ..campus([engine("###")]), forecast }
  var blank = List<Int>()
  for hour, edit figures in plan.forecast {
    figures.demand_kw = if is_blank[hour] { 0 } else { max(figures.demand_kw, 1) }
    if is_blank[hour] { blank.push(hour) }
  }

  var desk = Desk(plan)
  if has_mismatches {
    left_on = engine("", Carried { is_on: true, hours: 1 })
    desk.app.earlier =
      :found(thursday_leaving(List.filled_by(4, i => Generator { ..left_on, name: "Unit {i}" })))
  }

  page = current_page(desk.app)
  expect hours_said_to_lack_demand(page.cut_text("Running as the day begins").0) == blank
  expect checks_for_page(desk.app).size == min(blank.size, 1) + if has_mismatches { 4 } else { 0 }

  // The Instructions screen has the page above these rows.
  status = desk.press("{Int(tab) + 1}").lines().last_items(if has_mismatches { 8 } else { 4 })
  if blank.size == hours_in_day {
    expect status.any(line => line.starts_with("There's no demand yet."))
  } else {
    expect hours_said_to_lack_demand(status.join("\n")) == blank
  }
}

test "hours that were typed on purpose don't hide a later generator's warning" {
  var desk = Desk(campus([engine(""), diesel("")]))
  desk.app.earlier = :found(thursday_leaving([
    engine("", Carried { is_on: false, hours: 11 }),
    Generator { ..diesel(""), carried: Carried { is_on: true, hours: 1 } },
  ]))
  expect desk.press("").contains("The earlier plan leaves Diesel on 1 h.")
}

test "a long list of mismatches is counted, and leaves room for the chart" {
  var desk = Desk(campus([]))
  left_on = engine("", Carried { is_on: true, hours: 1 })
  desk.app.earlier =
    :found(thursday_leaving(List.filled_by(40, i => Generator { ..left_on, name: "Unit {i + 1}" })))
  screen = desk.press("")
  expect screen.contains("leaves Unit 3 on") and screen.contains("list 37 more to check.")
  expect screen.contains("Covers any one loss")
  expect desk.press("4{down.repeat(30)}").contains("leaves Unit 40 on 1 h")
}
