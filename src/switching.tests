import ./generator { Carried, Generator }
import ./samples { campus, diesel, engine }

test "switches are in order of time, with an hour's starts before its stops" {
  expect switches(campus([engine("###"), diesel("...#")])) == [
    Switch { hour: 0, generator: 0, is_start: true },
    Switch { hour: 3, generator: 1, is_start: true },
    Switch { hour: 3, generator: 0, is_start: false },
    Switch { hour: 4, generator: 1, is_start: false },
  ]
}

test "a generator that was left running is stopped at midnight, and isn't started again" {
  running = Carried { is_on: true, hours: 5 }
  stop = Switch { hour: 0, generator: 0, is_start: false }
  expect switches(campus([engine("", running)])) == [stop]
  expect switches(campus([engine("#".repeat(hours_in_day), running)])) == []
}

test "a plan that breaks a minimum time has no switches" {
  plan = campus([diesel("#"), engine("#", Carried { is_on: true, hours: 1 })])
  expect switches(plan) fails TooSoon { hour: 1, generator: 1 }
}

test "an operator who follows the switches in order runs the plan" (generators: List<Generator>) {
  plan = campus(generators.map(each => Generator { ..each, min_hours_on: 1, min_hours_off: 0 }))
  var to_do = switches(plan) catch TooSoon(breach) {
    expect breach.hour == 0 and generators[breach.generator].carried.hours == 0
    return
  }

  to_do.reverse()
  var is_on = generators.map(each => each.carried.is_on)
  for hour in 0..hours_in_day {
    while to_do.last() is some(switch) and switch.hour == hour {
      expect is_on[switch.generator] != switch.is_start
      is_on[switch.generator] = switch.is_start
      _ = to_do.pop()
    }

    expect is_on == generators.map(each => each.is_on[hour])
  }

  expect to_do.is_empty()
}
