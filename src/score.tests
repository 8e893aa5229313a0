import ./plan { Forecast }
import ./samples { campus, engine }

test "a day's score adds up its hours" {
  var plan = campus([engine("###")])
  plan.forecast[1] = Forecast { demand_kw: 150, price: 0.2 }
  plan.forecast[2].demand_kw = 2000
  expect day_score(Sheet(plan))
    == Score { shortfall: 100, unmet: 100 + 1100 + 21 * 900, surplus: 50, cents: 423_000 }
}

test "the least of each figure outweighs any amount of those after it" {
  huge = 1_000_000_000_000_000
  expect Score { unmet: huge } < Score { shortfall: 1 }
  expect Score { surplus: huge } < Score { unmet: 1 }
  expect Score { cents: huge } < Score { surplus: 1, cents: -huge }
  expect Score { changes: huge } < Score { cents: 1 }
  expect Score {} < Score { changes: 1 }
}
