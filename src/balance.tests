import ./plan { Forecast }
import ./samples { campus, diesel, engine }

test "the grid takes its place among the generators by the hour's price" {
  var plan = campus([diesel("###"), engine("###")])
  plan.grid_limit_kw = 300
  plan.forecast[1].price = 0.05
  plan.forecast[2] = Forecast { demand_kw: 1500, solar_kw: 100, price: 0.4 }
  loads = [0, 1, 2].map(hour => balance_hour(plan, hour))
  expect loads.map(load => load.generator_kw) == [[100, 800], [100, 500], [600, 800]]
  expect loads.map(load => load.grid_kw) == [0, 300, 0]
}

test "a generator is loaded before the grid when they cost the same" {
  var plan = campus([engine("#")])
  plan.forecast[0].price = 0.1
  expect balance_hour(plan, 0).generator_kw == [800]
}

test "a generator that's off gives nothing, and covers nothing" {
  balance = balance_hour(campus([engine(""), diesel("")]), 0)
  expect balance.generator_kw == [0, 0] and balance.grid_kw == 900
  expect balance.largest_source() == :grid and balance.cover.margin() == -900
}

test "solar and the generators' minimums can make a surplus" {
  var plan = campus([engine("#")])
  plan.forecast[0].solar_kw = 1100
  balance = balance_hour(plan, 0)
  expect balance.supply() == 1300 and balance.surplus == 300 and balance.shortfall == 0
  expect balance.largest_source() == :solar and balance.cover.is_covered()
}

test "a campus that's cut off from the grid can go short" {
  balance = balance_hour(Plan { ..campus([diesel(""), engine("#")]), grid_limit_kw: 0 }, 0)
  expect balance.supply() == 900 and balance.shortfall == 100
  expect balance.largest_source() == :generator(1) and balance.cover.margin() == -900
}

test "the source that's named as largest is the one with the most capacity" (
  plan: Plan,
  hour: Hour,
) {
  balance = balance_hour(plan, hour)
  expect balance.cover.largest_kw == match balance.largest_source() {
    :generator(i) => if plan.generators[i].is_on[hour] { plan.generators[i].max_kw } else { 0 }
    :solar => plan.forecast[hour].solar_kw
    :grid => plan.grid_limit_kw
  }
}
