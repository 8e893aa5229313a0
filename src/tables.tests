import ./desk { Desk }
import ./keys { down }
import ./reading { squeezed }
import ./samples { busy_day, campus }

test "the table of hours has each hour's figures, and the day's costs" {
  var desk = Desk(busy_day())
  screen = squeezed(desk.press("2"))
  expect screen.contains("Hour Price Demand Generated Solar Grid Short Surplus Margin Cost")
  expect screen.contains("01:00 -0.0500 150 200 0 0 0 50 650 20.00")
  expect screen.contains("03:00 0.5000 2,500 1,400 0 1,000 100 0 -1,100 760.00")
  expect screen.contains("Running 660.00 + starts 40.00 + grid 3,780.00 = 4,480.00")
}

test "a forecast is typed down the table of hours" {
  var desk = Desk(campus([]))
  _ = desk.press("\t{down}j\r700\r\r800\r")
  expect desk.app.draft.plan.forecast[1..5].map(each => each.demand_kw) == [1000, 700, 800, 1000]
}

test "the table of generators has what was entered, and each one's day" {
  var desk = Desk(busy_day())
  screen = squeezed(desk.press("3"))
  expect screen.contains("Engine 200-800 0.1000 50.00 3/2 h on 30 h 4,200 420.00")
  expect screen.contains("Diesel 100-600 0.3000 20.00 1/2 h off 100 h 800 280.00")
  _ = desk.press("{down}\rSpare\r")
  expect desk.app.draft.plan.generators[1].name == "Spare"
}
