// The results for a whole day, and what's wrong with it.
import ./amounts { Hour, hours_in_day }
import ./balance { Balance, balance_hour, could_lose_any_source, least_supply, spare_capacity }
import ./cost { Cost, energy_cents, generator_cost, hour_cents, hour_cost, is_cost_of, start_cents }
import ./generator { keeps_minimums }
import ./plan { Plan }

pub data HourResult { balance: Balance, cost: Cost }

pub data Sheet { hours: List<HourResult> } where hours.size == hours_in_day

pub fn Sheet.new(plan: Plan) -> Sheet {
  claim every hour in 0..hours_in_day {
    balance_hour(plan, hour) returns _ and result.hours[hour].balance == balance_hour(plan, hour)
  }

  claim every hour in 0..hours_in_day {
    is_cost_of(result.hours[hour].cost, plan, hour, result.hours[hour].balance)
  }

  // Nothing but a price below zero can make an hour look as if it earned money.
  claim every hour in 0..hours_in_day {
    cost = result.hours[hour].cost
    cost.running >= 0 and cost.starting >= 0 and (cost.grid >= 0 or plan.forecast[hour].price < 0)
  }

  Sheet {
    hours: List.filled_by(hours_in_day, hour => {
      balance = balance_hour(plan, hour)
      HourResult { balance, cost: hour_cost(plan, hour, balance) }
    }),
  }
}

pub spec fn Sheet.is_for(self, plan: Plan) -> Bool { Sheet(plan) returns _ and self == Sheet(plan) }

// `row` is a generator's position in the plan.
pub fn Sheet.load(self, row: Size, hour: Hour) -> Int { @hours[hour].balance.generator_kw[row] }

pub fn Sheet.cost(self) -> Cost {
  claim result.running.units == @hours.sum(hour => hour.cost.running.units)
  claim result.starting.units == @hours.sum(hour => hour.cost.starting.units)
  claim result.grid.units == @hours.sum(hour => hour.cost.grid.units)

  var cost = Cost {}
  for hour in @hours { cost.add(hour.cost) }
  cost
}

// The figure that the manager decides by, from the plan to the total.
pub proof fn day_pays_for_all_energy_and_starts(plan: Plan) {
  claim if Sheet(plan) returns sheet {
    sheet.cost().total().units == range_list(0, hours_in_day)
      .sum(hour => { hour_cents(plan, hour, sheet.hours[hour].balance) })
  }
}

// One generator's share of the day's cost. `row` is its position in the plan.
pub fn Sheet.cost_of(self, plan: Plan, row: Size) -> Cost {
  proved require @is_for(plan)
  require row < plan.generators.size
  spec generator = plan.generators[row]
  claim result.running.units == @hours.sum(
    hour => energy_cents(hour.balance.generator_kw.get(row) else 0, generator.running_cost)
  )
  claim result.starting.units
    == range_list(0, hours_in_day).sum(hour => start_cents(generator, hour))
  claim result.grid == 0

  var cost = Cost {}
  for hour, each in @hours {
    cost.add(generator_cost(plan.generators[row], hour, each.balance.generator_kw[row]))
  }

  cost
}

// `too_soon` has the position of a generator that's switched before its minimum time is up.
pub type Fault = too_soon(Size) | shortfall | uncovered | surplus

pub data Problem { hour: Hour, fault: Fault }

// This goes by what was entered, and not by the sheet.
pub spec fn has_problem(plan: Plan, problem: Problem) -> Bool {
  hour = problem.hour
  match problem.fault {
    :too_soon(i) => i < plan.generators.size and not keeps_minimums(plan.generators[i], hour)
    :shortfall => spare_capacity(plan, hour) < 0
    :uncovered => not could_lose_any_source(plan, hour)
    :surplus => least_supply(plan, hour) > plan.forecast[hour].demand_kw
  }
}

// A fault's place among those of its hour.
spec fn rank(plan: Plan, fault: Fault) -> Int {
  match fault {
    :too_soon(i) => i
    :shortfall => plan.generators.size
    :uncovered => plan.generators.size + 1
    :surplus => plan.generators.size + 2
  }
}

// The order is strict, so no problem is there twice.
spec fn is_in_order(plan: Plan, problems: [Problem]) -> Bool {
  every j, later in problems {
    every earlier in problems[..j] {
      earlier.hour < later.hour
        or (earlier.hour == later.hour and rank(plan, earlier.fault) < rank(plan, later.fault))
    }
  }
}

// Lists the problems in order of time, and within an hour, the worst first.
pub fn Sheet.problems(self, plan: Plan) -> List<Problem> {
  proved require @is_for(plan)
  claim every problem: Problem { result.has(problem) == has_problem(plan, problem) }
  claim is_in_order(plan, result)

  var problems = List<Problem>()
  for hour in 0..hours_in_day {
    invariant every problem: Problem {
      problems.has(problem) == (problem.hour < hour and has_problem(plan, problem))
    }

    problems.append(problems_at(plan, hour, @hours[hour].balance))
  }

  problems
}

// What the manager takes "No problems." to mean.
pub proof fn no_problems_means_a_safe_hour(plan: Plan, sheet: Sheet, hour: Hour) {
  require sheet.is_for(plan)

  spec balance = sheet.hours[hour].balance
  claim if sheet.problems(plan).is_empty() {
    balance.generator_kw.sum() + balance.solar_kw + balance.grid_kw == plan.forecast[hour].demand_kw
      and balance.cover.spare >= balance.cover.largest_kw
      and every generator in plan.generators { not generator.switches_too_soon(hour) }
  }

  spec problems = sheet.problems(plan)
  prove if problems.is_empty() {
    not problems.has(Problem { hour, fault: :shortfall })
      and not problems.has(Problem { hour, fault: :uncovered })
      and not problems.has(Problem { hour, fault: :surplus })
      and every i in 0..plan.generators.size {
        not problems.has(Problem { hour, fault: :too_soon(i) })
      }
  }
}

fn problems_at(plan: Plan, hour: Hour, balance: Balance) -> List<Problem> {
  proved require balance_hour(plan, hour) returns _ and balance == balance_hour(plan, hour)
  claim every problem: Problem {
    result.has(problem) == (problem.hour == hour and has_problem(plan, problem))
  }

  claim is_in_order(plan, result)

  var problems = List<Problem>()
  for i, generator in plan.generators {
    invariant every problem: Problem {
      problems.has(problem)
        == (problem.hour == hour and rank(plan, problem.fault) < i and has_problem(plan, problem))
    }

    invariant is_in_order(plan, problems)

    if generator.switches_too_soon(hour) { problems.push(Problem { hour, fault: :too_soon(i) }) }
  }

  if balance.shortfall > 0 { problems.push(Problem { hour, fault: :shortfall }) }
  if not balance.cover.is_covered() { problems.push(Problem { hour, fault: :uncovered }) }
  if balance.surplus > 0 { problems.push(Problem { hour, fault: :surplus }) }
  problems
}
