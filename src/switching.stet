// The starts and stops that carry out a plan.
import ./amounts { Hour, hours_in_day }
import ./generator { changes_to, keeps_minimums }
import ./plan { Plan }

// `generator` is a position in the plan's list.
pub data Switch { hour: Hour, generator: Size, is_start: Bool }

// The first switch that would break a minimum time.
pub data TooSoon { hour: Hour, generator: Size }

pub spec fn is_planned(plan: Plan, switch: Switch) -> Bool {
  switch.generator < plan.generators.size
    and changes_to(plan.generators[switch.generator], switch.hour, switch.is_start)
}

pub spec fn keeps_all_minimums(plan: Plan) -> Bool {
  every hour in 0..hours_in_day {
    every generator in plan.generators { keeps_minimums(generator, hour) }
  }
}

// Within an hour the starts come first, so that the new supply is there before the old is taken
// away.
spec fn comes_before(first: Switch, second: Switch) -> Bool {
  if first.hour != second.hour { return first.hour < second.hour }
  if first.is_start != second.is_start { return first.is_start }
  first.generator < second.generator
}

// The order is strict, so no switch is there twice.
spec fn is_in_order(found: [Switch]) -> Bool {
  every j, later in found {
    every earlier in found[..j] { comes_before(earlier, later) }
  }
}

// Returns the day's switches in order of time.
pub fn switches(plan: Plan) -> List<Switch> {
  claim succeeds == keeps_all_minimums(plan)
  claim if succeeds {
    every switch: Switch { result.has(switch) == is_planned(plan, switch) }
  }

  claim if succeeds { is_in_order(result) }

  // A refusal names the first hour that's wrong, and a generator that's at fault in it.
  claim if fails TooSoon(breach) {
    breach.generator < plan.generators.size
      and not keeps_minimums(plan.generators[breach.generator], breach.hour)
      and every hour in 0..breach.hour {
        every generator in plan.generators { keeps_minimums(generator, hour) }
      }
  }

  var found = List<Switch>()
  for hour in 0..hours_in_day {
    invariant every switch: Switch {
      found.has(switch) == (switch.hour < hour and is_planned(plan, switch))
    }

    if plan.generators.find_where(each => each.switches_too_soon(hour)) is some(generator) {
      fail TooSoon { hour, generator }
    }

    found.append(switches_at(plan, hour, is_start: true))
    found.append(switches_at(plan, hour, is_start: false))
  }

  found
}

fn switches_at(plan: Plan, hour: Hour, is_start: Bool) -> List<Switch> {
  claim every switch: Switch {
    result.has(switch)
      == (switch.hour == hour and switch.is_start == is_start and is_planned(plan, switch))
  }

  claim is_in_order(result)

  var found = List<Switch>()
  for i, generator in plan.generators {
    is_due = if is_start { generator.starts_at(hour) } else { generator.stops_at(hour) }
    if is_due { found.push(Switch { hour, generator: i, is_start }) }
  }

  found
}
