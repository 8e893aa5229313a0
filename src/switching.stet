// The starts and stops that carry out a plan.
import ./amounts { Hour, hours_in_day }
import ./generator { changes_to, keeps_minimums }
import ./plan { Plan }

// `generator` is a position in the plan's list.
pub data Switch { hour: Hour, generator: Size, is_start: Bool }

// The first switch that would break a minimum time.
pub data TooSoon { hour: Hour, generator: Size }

spec fn is_planned(plan: Plan, switch: Switch) -> Bool {
  switch.generator < plan.generators.size
    and changes_to(plan.generators[switch.generator], switch.hour, switch.is_start)
}

// Returns the day's switches in order of time. Within an hour the starts come first, so that the
// new supply is there before the old is taken away.
pub fn switches(plan: Plan) -> List<Switch> {
  claim succeeds == every hour in 0..hours_in_day {
    every generator in plan.generators { keeps_minimums(generator, hour) }
  }

  claim if succeeds {
    every switch: Switch { result.has(switch) == is_planned(plan, switch) }
  }

  var found = List<Switch>()
  for hour in 0..hours_in_day {
    invariant every switch: Switch {
      found.has(switch) == (switch.hour < hour and is_planned(plan, switch))
    }

    if plan.generators.find_where(each => each.switches_too_soon(hour)) is some(generator) {
      fail TooSoon { hour, generator }
    }

    found.append(switches_at(plan, hour, is_start: true))
    found.append(switches_at(plan, hour, is_start: false))
  }

  found
}

fn switches_at(plan: Plan, hour: Hour, is_start: Bool) -> List<Switch> {
  claim every switch: Switch {
    result.has(switch)
      == (switch.hour == hour and switch.is_start == is_start and is_planned(plan, switch))
  }

  var found = List<Switch>()
  for i, generator in plan.generators {
    is_due = if is_start { generator.starts_at(hour) } else { generator.stops_at(hour) }
    if is_due { found.push(Switch { hour, generator: i, is_start }) }
  }

  found
}
