import ./generator { Carried, Generator }
import ./samples { campus, diesel, engine }

fn orders_for(plan: Plan) -> List<Order> { orders(plan, Sheet(plan)) }

test "switches are in order of time, with an hour's starts before its stops" {
  expect orders_for(campus([engine("###"), diesel("...#")])) == [
    Order { hour: 0, generator: 0, action: :start },
    Order { hour: 3, generator: 1, action: :start },
    Order { hour: 3, generator: 0, action: :stop },
    Order { hour: 4, generator: 1, action: :stop },
  ]
}

test "a generator that was left running is stopped or loaded at midnight, and isn't started again" {
  running = Carried { is_on: true, hours: 5 }
  stop = Order { hour: 0, generator: 0, action: :stop }
  expect orders_for(campus([engine("", running)])) == [stop]
  expect orders_for(campus([engine("#".repeat(hours_in_day), running)]))
    == [Order { ..stop, action: :set }]
}

test "a plan that breaks a minimum time has no orders" {
  plan = campus([diesel("#"), engine("#", Carried { is_on: true, hours: 1 })])
  expect orders_for(plan) fails TooSoon { hour: 1, generator: 1 }
}

test "an operator who follows the orders in turn runs the plan" (generators: List<Generator>) {
  plan = campus(generators.map(each => Generator { ..each, min_hours_on: 1, min_hours_off: 0 }))
  var to_do = orders_for(plan) catch TooSoon(breach) {
    expect breach.hour == 0 and generators[breach.generator].carried.hours == 0
    return
  }

  to_do.reverse()
  var is_on = generators.map(each => each.carried.is_on)
  for hour in 0..hours_in_day {
    while to_do.last() is some(order) and order.hour == hour {
      expect is_on[order.generator] != (order.action is :start)
      is_on[order.generator] = order.action is not :stop
      _ = to_do.pop()
    }

    expect is_on == generators.map(each => each.is_on[hour])
  }

  expect to_do.is_empty()
}
