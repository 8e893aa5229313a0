import ./plan { Forecast }
import ./samples { campus, diesel, engine }

test "the day's cost is the sum of its hours'" {
  cost = Sheet(campus([engine("###..###")])).cost()
  expect cost == Cost { running: 480, starting: 100, grid: 3360 } and cost.total() == 3940
}

test "problems are listed by hour, with the worst first" {
  all_day = "#".repeat(hours_in_day)
  var plan = campus([diesel(all_day), engine("#####.##################")])
  plan.forecast[2] = Forecast { demand_kw: 250 }
  plan.forecast[6] = Forecast { demand_kw: 2401 }
  expect Sheet(plan).problems(plan) == [
    Problem { hour: 2, fault: :surplus },
    Problem { hour: 5, fault: :uncovered },
    Problem { hour: 6, fault: :too_soon(1) },
    Problem { hour: 6, fault: :shortfall },
    Problem { hour: 6, fault: :uncovered },
  ]
}

test "any plan can be worked out" (plan: Plan) {
  sheet = Sheet(plan)
  expect sheet.cost().total() == sheet.hours.sum(hour => hour.cost.total())
}

test "the generators' costs and the grid's add up to the day's" (plan: Plan) {
  sheet = Sheet(plan)
  var cost = Cost { grid: sheet.cost().grid }
  for row in 0..plan.generators.size { cost.add(sheet.cost_of(plan, row)) }
  expect cost == sheet.cost()
}
