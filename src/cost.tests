import ./balance { balance_hour }
import ./generator { Carried }
import ./samples { campus, diesel, engine }

fn cost_at(plan: Plan, hour: Hour) -> Cost { hour_cost(plan, hour, balance_hour(plan, hour)) }

test "an hour pays for each generator's energy, its start and the grid's energy" {
  plan = campus([engine("##"), diesel(".#")])
  expect cost_at(plan, 0) == Cost { running: 80, starting: 50, grid: 20 }
  expect cost_at(plan, 1) == Cost { running: 110, starting: 20, grid: 0 }
  expect cost_at(plan, 2) == Cost { grid: 180 }
}

test "a generator that was running at midnight has no start to pay for" {
  expect cost_at(campus([engine("#", Carried { is_on: true, hours: 1 })]), 0).starting == 0
}

test "a surplus is paid for, and a shortfall isn't" {
  var plan = campus([engine("#")])
  plan.forecast[0].demand_kw = 0
  plan.forecast[1].demand_kw = 5000
  expect cost_at(plan, 0).running == 20 and cost_at(plan, 1).total() == 200
}

test "half a cent is rounded away from zero" {
  expect energy_cost(1, 0.005) == 0.01 and energy_cost(1, 0.0049) == 0
  expect energy_cost(1, -0.005) == -0.01 and energy_cost(1, -0.0049) == 0
  expect energy_cost(999_999, -9999.9999) == -9_999_989_900
}
