import ./balance { balance_hour }
import ./samples { engine, friday }

test "a switch that's too soon says how long was needed" {
  expect too_soon(engine("#", Carried { is_on: true, hours: 1 }), 1)
    == "Engine stops after running 2 h of the 3 h it needs."
  expect too_soon(engine("###.#"), 4) == "Engine starts after resting 1 h of the 2 h it needs."
}

test "amounts have their units and their commas" {
  expect kw(-1200) == "-1,200 kW" and money(-1234.5) == "-1,234.50"
  expect carried(Carried { is_on: true, hours: 5 }) == "on 5 h"
}

test "with nothing running, no source is said to be lost" {
  plan = Plan(friday)
  expect worst_loss(plan, balance_hour(plan, 0)) == "No source can give any power."
}
