// The starts, changes of load and stops that carry out a plan.
import ./amounts { Hour, hours_in_day }
import ./generator { changes_to, keeps_minimums }
import ./plan { Plan }
import ./sheet { Sheet }

// Within an hour they come in this order, so that the new supply is there before the old is taken
// away.
pub type Action = start | set | stop

// `generator` is a position in the plan's list.
pub data Order { hour: Hour, generator: Size, action: Action }

// The first switch that would break a minimum time.
pub data TooSoon { hour: Hour, generator: Size }

spec fn costed_load(sheet: Sheet, generator: Size, hour: Hour) -> Int? {
  sheet.hours[hour].balance.generator_kw.get(generator)
}

pub spec fn is_planned(plan: Plan, sheet: Sheet, order: Order) -> Bool {
  (i, hour) = (order.generator, order.hour)
  if i >= plan.generators.size { return false }
  generator = plan.generators[i]
  match order.action {
    :start => changes_to(generator, hour, true)
    :set => generator.is_on[hour]
      and not changes_to(generator, hour, true)
      and (hour == 0 or costed_load(sheet, i, hour) != costed_load(sheet, i, hour - 1))
    :stop => changes_to(generator, hour, false)
  }
}

pub spec fn keeps_all_minimums(plan: Plan) -> Bool {
  every hour in 0..hours_in_day {
    every generator in plan.generators { keeps_minimums(generator, hour) }
  }
}

spec fn comes_before(first: Order, second: Order) -> Bool {
  if first.hour != second.hour { return first.hour < second.hour }
  if first.action != second.action { return first.action is :start or second.action is :stop }
  first.generator < second.generator
}

// This is strict, so no order is there twice.
spec fn is_in_order(found: [Order]) -> Bool {
  every j, later in found {
    every earlier in found[..j] { comes_before(earlier, later) }
  }
}

// Returns the day's orders, earliest first.
pub fn orders(plan: Plan, sheet: Sheet) -> List<Order> {
  proved require sheet.is_for(plan)
  claim succeeds == keeps_all_minimums(plan)
  claim if succeeds {
    every order: Order { result.has(order) == is_planned(plan, sheet, order) }
  }

  claim if succeeds { is_in_order(result) }

  // A refusal names the first hour that's wrong, and a generator that's at fault in it.
  claim if fails TooSoon(breach) {
    breach.generator < plan.generators.size
      and not keeps_minimums(plan.generators[breach.generator], breach.hour)
      and every hour in 0..breach.hour {
        every generator in plan.generators { keeps_minimums(generator, hour) }
      }
  }

  var found = List<Order>()
  for hour in 0..hours_in_day {
    invariant every order: Order {
      found.has(order) == (order.hour < hour and is_planned(plan, sheet, order))
    }

    if plan.generators.find_where(each => each.switches_too_soon(hour)) is some(generator) {
      fail TooSoon { hour, generator }
    }

    found.append(orders_at(plan, sheet, hour, :start))
    found.append(orders_at(plan, sheet, hour, :set))
    found.append(orders_at(plan, sheet, hour, :stop))
  }

  found
}

spec fn has_order(given: [Order], generator: Size, hour: Hour) -> Bool {
  given.has(Order { hour, generator, action: :start })
    or given.has(Order { hour, generator, action: :set })
    or given.has(Order { hour, generator, action: :stop })
}

// Operators leave a generator as its last order put it. So until its next, the plan has to keep it
// in the same state, and the sheet has to cost it at the same load.
pub proof fn nothing_changes_without_an_order(
  plan: Plan,
  sheet: Sheet,
  i: Size,
  from: Hour,
  to: Hour,
) {
  require sheet.is_for(plan) and i < plan.generators.size and from <= to

  spec is_on = plan.generators[i].is_on
  claim if orders(plan, sheet) returns given
      and every hour: Hour { not (from < hour <= to and has_order(given, i, hour)) } {
    is_on[to] == is_on[from] and costed_load(sheet, i, to) == costed_load(sheet, i, from)
  }

  if from < to {
    nothing_changes_without_an_order(plan, sheet, i, from, to - 1)
  }
}

// The operators don't begin the day with a load that nobody gave them.
pub proof fn no_order_at_midnight_means_idle(plan: Plan, sheet: Sheet, i: Size) {
  require sheet.is_for(plan) and i < plan.generators.size

  spec generator = plan.generators[i]
  claim if orders(plan, sheet) returns given and not has_order(given, i, 0) {
    not generator.carried.is_on and not generator.is_on[0] and costed_load(sheet, i, 0) == 0
  }
}

fn orders_at(plan: Plan, sheet: Sheet, hour: Hour, action: Action) -> List<Order> {
  claim every order: Order {
    result.has(order)
      == (order.hour == hour and order.action == action and is_planned(plan, sheet, order))
  }

  claim is_in_order(result)

  var found = List<Order>()
  for i, generator in plan.generators {
    is_due = match action {
      :start => generator.starts_at(hour)
      :set => generator.keeps_running_at(hour) and has_new_load(sheet, i, hour)
      :stop => generator.stops_at(hour)
    }

    if is_due { found.push(Order { hour, generator: i, action }) }
  }

  found
}

// Yesterday's last load isn't carried over, so the day's first always counts as new.
fn has_new_load(sheet: Sheet, generator: Size, hour: Hour) -> Bool {
  hour == 0 or sheet.load(generator, hour) != sheet.load(generator, hour - 1)
}
