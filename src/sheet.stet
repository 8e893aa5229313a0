// The results for a whole day, and what's wrong with it.
import ./amounts { Hour, hours_in_day }
import ./balance { Balance, balance_hour }
import ./cost { Cost, energy_cents, generator_cost, hour_cents, hour_cost, is_cost_of, start_cents }
import ./plan { Plan }

pub data HourResult { balance: Balance, cost: Cost }

pub data Sheet { hours: List<HourResult> } where hours.size == hours_in_day

pub fn Sheet.new(plan: Plan) -> Sheet {
  claim every hour in 0..hours_in_day { result.hours[hour].balance == balance_hour(plan, hour) }
  claim every hour in 0..hours_in_day {
    is_cost_of(result.hours[hour].cost, plan, hour, result.hours[hour].balance)
  }

  // Nothing but a price below zero can make an hour look as if it earned money.
  claim every hour in 0..hours_in_day {
    cost = result.hours[hour].cost
    cost.running >= 0 and cost.starting >= 0 and (cost.grid >= 0 or plan.forecast[hour].price < 0)
  }

  Sheet {
    hours: List.filled_by(hours_in_day, hour => {
      balance = balance_hour(plan, hour)
      HourResult { balance, cost: hour_cost(plan, hour, balance) }
    }),
  }
}

pub fn Sheet.cost(self) -> Cost {
  claim result.running.units == @hours.sum(hour => hour.cost.running.units)
  claim result.starting.units == @hours.sum(hour => hour.cost.starting.units)
  claim result.grid.units == @hours.sum(hour => hour.cost.grid.units)

  var cost = Cost {}
  for hour in @hours { cost.add(hour.cost) }
  cost
}

// The figure that the manager decides by, from the plan to the total.
pub proof fn day_pays_for_all_energy_and_starts(plan: Plan) {
  claim if Sheet(plan) returns sheet {
    sheet.cost().total().units == range_list(0, hours_in_day)
      .sum(hour => { hour_cents(plan, hour, sheet.hours[hour].balance) })
  }
}

// One generator's share of the day's cost. `row` is its position in the plan.
pub fn Sheet.cost_of(self, plan: Plan, row: Size) -> Cost {
  proved require self == Sheet(plan)
  require row < plan.generators.size
  spec generator = plan.generators[row]
  claim result.running.units == @hours.sum(
    hour => energy_cents(hour.balance.generator_kw.get(row) else 0, generator.running_cost)
  )
  claim result.starting.units
    == range_list(0, hours_in_day).sum(hour => start_cents(generator, hour))
  claim result.grid == 0

  var cost = Cost {}
  for hour, each in @hours {
    cost.add(generator_cost(plan.generators[row], hour, each.balance.generator_kw[row]))
  }

  cost
}

// `too_soon` has the position of a generator that's switched before its minimum time is up.
pub type Fault = too_soon(Size) | shortfall | uncovered | surplus

pub data Problem { hour: Hour, fault: Fault }

// Lists the problems in order of time, and within an hour, the worst first.
pub fn Sheet.problems(self, plan: Plan) -> List<Problem> {
  var problems = List<Problem>()
  for hour in 0..hours_in_day {
    for i, generator in plan.generators {
      if generator.switches_too_soon(hour) { problems.push(Problem { hour, fault: :too_soon(i) }) }
    }

    balance = @hours[hour].balance
    if balance.shortfall > 0 { problems.push(Problem { hour, fault: :shortfall }) }
    if not balance.cover.is_covered() { problems.push(Problem { hour, fault: :uncovered }) }
    if balance.surplus > 0 { problems.push(Problem { hour, fault: :surplus }) }
  }

  problems
}
