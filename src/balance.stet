// Works out where one hour of a plan gets its power, and whether it could lose a source.
import ./amounts { Hour }
import ./cover { Cover, check_cover }
import ./dispatch { Offer, share_load }
import ./generator { Generator }
import ./plan { Plan }

pub type Source = generator(Size) | solar | grid

// `generator_kw` has an item for each of the plan's generators, running or not.
pub data Balance {
  generator_kw: List<Int>,
  solar_kw: Int,
  grid_kw: Int,
  shortfall: Int,
  surplus: Int,
  cover: Cover,
}

pub fn Balance.supply(self) -> Int { @generator_kw.sum() + @solar_kw + @grid_kw }

// The source whose loss would be hardest to cover.
pub fn Balance.largest_source(self) -> Source {
  match @cover.largest - @generator_kw.size {
    0 => :solar
    1 => :grid
    else => :generator(@cover.largest)
  }
}

spec fn running_capacity(generator: Generator, hour: Hour) -> Int {
  if generator.is_on[hour] { generator.max_kw } else { 0 }
}

// What all the sources together could give beyond the demand.
pub spec fn spare_capacity(plan: Plan, hour: Hour) -> Int {
  generators = plan.generators.sum(generator => running_capacity(generator, hour))
  forecast = plan.forecast[hour]
  generators + forecast.solar_kw + plan.grid_limit_kw - forecast.demand_kw
}

// Whether the rest could meet the demand without a source that can give this much.
spec fn could_lose(plan: Plan, hour: Hour, lost_kw: Int) -> Bool {
  spare_capacity(plan, hour) >= lost_kw
}

pub spec fn could_lose_any_source(plan: Plan, hour: Hour) -> Bool {
  could_lose(plan, hour, plan.grid_limit_kw)
    and could_lose(plan, hour, plan.forecast[hour].solar_kw)
    and every generator in plan.generators {
      could_lose(plan, hour, running_capacity(generator, hour))
    }
}

// What the solar panels and the running generators can't help giving.
pub spec fn least_supply(plan: Plan, hour: Hour) -> Int {
  plan.generators.sum(generator => if generator.is_on[hour] { generator.min_kw } else { 0 })
    + plan.forecast[hour].solar_kw
}

spec fn has_capacity(plan: Plan, hour: Hour, source: Source, kw: Int) -> Bool {
  match source {
    :generator(i) => i < plan.generators.size and running_capacity(plan.generators[i], hour) == kw
    :solar => plan.forecast[hour].solar_kw == kw
    :grid => plan.grid_limit_kw == kw
  }
}

pub fn balance_hour(plan: Plan, hour: Hour) -> Balance {
  spec generators = plan.generators
  spec forecast = plan.forecast[hour]

  // The hour reconciles, both source by source and in total.
  claim result.supply() + result.shortfall - result.surplus == forecast.demand_kw
  claim result.generator_kw.sum()
      + result.solar_kw
      + result.grid_kw
      + result.shortfall
      - result.surplus
    == forecast.demand_kw
  claim result.shortfall >= 0 and result.surplus >= 0
  claim result.shortfall == 0 or result.surplus == 0

  // Every source is within its range.
  claim result.solar_kw == forecast.solar_kw and 0 <= result.grid_kw <= plan.grid_limit_kw
  claim result.generator_kw.size == generators.size
  claim every i, generator in generators {
    if generator.is_on[hour] {
      generator.min_kw <= result.generator_kw[i] <= generator.max_kw
    } else {
      result.generator_kw[i] == 0
    }
  }

  // A shortfall or a surplus is one that the running sources couldn't avoid.
  claim if result.shortfall > 0 {
    result.grid_kw == plan.grid_limit_kw and every i, generator in generators {
      result.generator_kw[i] == running_capacity(generator, hour)
    }
  }

  claim if result.surplus > 0 {
    result.grid_kw == 0
      and every i, generator in generators { result.generator_kw[i] <= generator.min_kw }
  }

  claim result.surplus == max(least_supply(plan, hour) - forecast.demand_kw, 0)

  // Nothing gives more than it has to while something cheaper has room. At equal costs, the
  // generators go in the order listed, and before the grid.
  claim every i, dear in generators {
    every j, cheap in generators {
      goes_first = cheap.running_cost < dear.running_cost
        or (cheap.running_cost == dear.running_cost and j < i)
      if result.generator_kw[i] > dear.min_kw and goes_first {
        result.generator_kw[j] == running_capacity(cheap, hour)
      }
    }
  }

  claim every i, generator in generators {
    if result.generator_kw[i] > generator.min_kw and forecast.price < generator.running_cost {
      result.grid_kw == plan.grid_limit_kw
    }
  }

  claim every i, generator in generators {
    if result.grid_kw > 0 and generator.running_cost <= forecast.price {
      result.generator_kw[i] == running_capacity(generator, hour)
    }
  }

  // The source that's named as lost has the capacity that's shown, and no other has more.
  spec largest_kw = result.cover.largest_kw
  claim has_capacity(plan, hour, result.largest_source(), largest_kw)
  claim plan.grid_limit_kw <= largest_kw and forecast.solar_kw <= largest_kw
  claim every generator in generators { running_capacity(generator, hour) <= largest_kw }

  claim result.cover.spare == spare_capacity(plan, hour)
  claim result.cover.margin() == spare_capacity(plan, hour) - largest_kw
  claim result.cover.is_covered() == could_lose_any_source(plan, hour)

  // An hour that's already short never shows anything to spare, and is never called covered.
  claim result.shortfall == max(-result.cover.spare, 0)
  claim if result.shortfall > 0 { not result.cover.is_covered() }

  offers = offers_at(plan, hour)
  demand = plan.forecast[hour].demand_kw
  shared = share_load(offers, demand)
  count = plan.generators.size
  Balance {
    generator_kw: shared.outputs[..count],
    solar_kw: shared.outputs[count],
    grid_kw: shared.outputs[count + 1],
    shortfall: shared.shortfall,
    surplus: shared.surplus,
    cover: check_cover(offers, demand),
  }
}

// The generators come first, then the solar panels, and then the grid, so that a generator is
// loaded before the grid when they cost the same.
fn offers_at(plan: Plan, hour: Hour) -> List<Offer> {
  forecast = plan.forecast[hour]
  var offers = plan.generators.map(generator => generator_offer(generator, hour))
  offers.push(Offer { low: forecast.solar_kw, high: forecast.solar_kw, price: 0 })
  offers.push(Offer { low: 0, high: plan.grid_limit_kw, price: forecast.price })
  offers
}

fn generator_offer(generator: Generator, hour: Hour) -> Offer {
  price = generator.running_cost
  if not generator.is_on[hour] { return Offer { low: 0, high: 0, price } }
  Offer { low: generator.min_kw, high: generator.max_kw, price }
}
