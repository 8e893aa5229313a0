// What an hour of a plan costs.
import ./amounts { Hour, Kw, Money, Price }
import ./balance { Balance }
import ./generator { Generator, changes_to }
import ./plan { Plan }

pub data Cost { running: Money = 0, starting: Money = 0, grid: Money = 0 }

pub fn Cost.total(self) -> Money {
  claim result.units == @running.units + @starting.units + @grid.units

  @running + @starting + @grid
}

pub fn Cost.add(edit self, other: Cost) {
  @running += other.running
  @starting += other.starting
  @grid += other.grid
}

// The claims count in cents, since their sums have no limit and Money has.
pub spec fn energy_cents(kw: Int, price: Price) -> Int {
  exact = kw * price.units
  if exact >= 0 { (exact + 50) / 100 } else { -((50 - exact) / 100) }
}

pub spec fn start_cents(generator: Generator, hour: Hour) -> Int {
  if changes_to(generator, hour, true) { generator.start_cost.units } else { 0 }
}

pub spec fn running_cents(generators: [Generator], loads: [Int]) -> Int {
  range_list(0, generators.size).sum(i => {
    energy_cents(loads.get(i) else 0, generators[i].running_cost)
  })
}

// Whether `cost` is what the plan has to pay in an hour with these loads.
pub spec fn is_cost_of(cost: Cost, plan: Plan, hour: Hour, balance: Balance) -> Bool {
  cost.running.units == running_cents(plan.generators, balance.generator_kw)
    and cost.starting.units == plan.generators.sum(generator => start_cents(generator, hour))
    and cost.grid.units == energy_cents(balance.grid_kw, plan.forecast[hour].price)
}

pub spec fn hour_cents(plan: Plan, hour: Hour, balance: Balance) -> Int {
  running_cents(plan.generators, balance.generator_kw)
    + plan.generators.sum(generator => start_cents(generator, hour))
    + energy_cents(balance.grid_kw, plan.forecast[hour].price)
}

// One source's energy for one hour. It's rounded to the cent here and nowhere else, so that all the
// totals on the screen add up.
fn energy_cost(kw: Kw, price: Price) -> Money {
  claim result.units == energy_cents(kw, price)
  claim (result.units * 100 - kw * price.units).abs() <= 50

  exact = kw * price.units
  Money.units(exact.sign() * ((exact.abs() + 50) / 100))
}

// What a generator costs in an hour in which it gives `kw`.
pub fn generator_cost(generator: Generator, hour: Hour, kw: Kw) -> Cost {
  claim result.running.units == energy_cents(kw, generator.running_cost)
  claim result.starting.units == start_cents(generator, hour) and result.grid == 0

  Cost {
    running: energy_cost(kw, generator.running_cost),
    starting: if generator.starts_at(hour) { generator.start_cost } else { 0 },
  }
}

pub fn hour_cost(plan: Plan, hour: Hour, balance: Balance) -> Cost {
  claim is_cost_of(result, plan, hour, balance)

  var cost = Cost { grid: energy_cost(balance.grid_kw, plan.forecast[hour].price) }
  for i, generator in plan.generators {
    cost.add(generator_cost(generator, hour, balance.generator_kw[i]))
  }

  cost
}
