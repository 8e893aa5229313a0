// The results for a whole day, and what's wrong with it.
import ./amounts { Hour, hours_in_day }
import ./balance { Balance, balance_hour }
import ./cost { Cost, hour_cost }
import ./plan { Plan }

pub data HourResult { balance: Balance, cost: Cost }

pub data Sheet { hours: List<HourResult> } where hours.size == hours_in_day

pub fn Sheet.new(plan: Plan) -> Sheet {
  claim every hour in 0..hours_in_day { result.hours[hour].balance == balance_hour(plan, hour) }

  Sheet {
    hours: List.filled_by(hours_in_day, hour => {
      balance = balance_hour(plan, hour)
      HourResult { balance, cost: hour_cost(plan, hour, balance) }
    }),
  }
}

pub fn Sheet.cost(self) -> Cost {
  var cost = Cost {}
  for hour in @hours { cost.add(hour.cost) }
  cost
}

// `too_soon` has the position of a generator that's switched before its minimum time is up.
pub type Fault = too_soon(Size) | shortfall | uncovered | surplus

pub data Problem { hour: Hour, fault: Fault }

// Lists the problems in order of time, and within an hour, the worst first.
pub fn Sheet.problems(self, plan: Plan) -> List<Problem> {
  var problems = List<Problem>()
  for hour in 0..hours_in_day {
    for i, generator in plan.generators {
      if generator.switches_too_soon(hour) { problems.push(Problem { hour, fault: :too_soon(i) }) }
    }

    balance = @hours[hour].balance
    if balance.shortfall > 0 { problems.push(Problem { hour, fault: :shortfall }) }
    if not balance.cover.is_covered() { problems.push(Problem { hour, fault: :uncovered }) }
    if balance.surplus > 0 { problems.push(Problem { hour, fault: :surplus }) }
  }

  problems
}
