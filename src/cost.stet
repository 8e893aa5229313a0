// What an hour of a plan costs.
import ./amounts { Hour, Kw, Money, Price }
import ./balance { Balance }
import ./generator { Generator }
import ./plan { Plan }

pub data Cost { running: Money = 0, starting: Money = 0, grid: Money = 0 }

pub fn Cost.total(self) -> Money { @running + @starting + @grid }

pub fn Cost.add(edit self, other: Cost) {
  @running += other.running
  @starting += other.starting
  @grid += other.grid
}

// One source's energy for one hour. It's rounded to the cent here and nowhere else, so that all the
// totals on the screen add up.
fn energy_cost(kw: Kw, price: Price) -> Money {
  claim (result.units * 100 - kw * price.units).abs() <= 50

  exact = kw * price.units
  Money.units(exact.sign() * ((exact.abs() + 50) / 100))
}

// What a generator costs in an hour in which it gives `kw`.
pub fn generator_cost(generator: Generator, hour: Hour, kw: Kw) -> Cost {
  Cost {
    running: energy_cost(kw, generator.running_cost),
    starting: if generator.starts_at(hour) { generator.start_cost } else { 0 },
  }
}

pub fn hour_cost(plan: Plan, hour: Hour, balance: Balance) -> Cost {
  var cost = Cost { grid: energy_cost(balance.grid_kw, plan.forecast[hour].price) }
  for i, generator in plan.generators {
    cost.add(generator_cost(generator, hour, balance.generator_kw[i]))
  }

  cost
}
