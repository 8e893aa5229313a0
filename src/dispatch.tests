const engine = Offer { low: 100, high: 500, price: 0.1 }
const diesel = Offer { low: 50, high: 300, price: 0.3 }
const grid = Offer { low: 0, high: 400, price: 0.2 }

test "every source gives its minimum, and the rest goes to the cheapest first" {
  expect share_load([diesel, engine, grid], 400).outputs == [50, 350, 0]
  expect share_load([diesel, engine, grid], 700).outputs == [50, 500, 150]
  expect share_load([diesel, engine, grid], 1000).outputs == [100, 500, 400]
}

test "demand that can't be met is a shortfall" {
  expect share_load([engine], 500) == Dispatch { outputs: [500], shortfall: 0, surplus: 0 }
  expect share_load([engine], 501) == Dispatch { outputs: [500], shortfall: 1, surplus: 0 }
  expect share_load([], 7) == Dispatch { outputs: [], shortfall: 7, surplus: 0 }
}

test "a minimum above the demand is a surplus" {
  expect share_load([engine], 100) == Dispatch { outputs: [100], shortfall: 0, surplus: 0 }
  expect share_load([engine], 99) == Dispatch { outputs: [100], shortfall: 0, surplus: 1 }
}

test "a tie goes to the earlier offer" {
  expect share_load([engine, engine], 650).outputs == [500, 150]
}

test "a price below zero is the cheapest" {
  expect share_load([engine, Offer { ..grid, price: -0.05 }], 450).outputs == [100, 350]
}

type Few = Int where 0 <= it <= 4

// The least that any split of the demand could cost, in ten-thousandths, or none if there's none.
fn least_cost(offers: [Offer], demand: Int) -> Int? {
  first = offers.first() else return if demand == 0 { 0 } else { none }
  var costs = List<Int>()
  for kw in first.low..=first.high {
    if least_cost(offers[1..], demand - kw) is some(rest) {
      costs.push(first.price.units * kw + rest)
    }
  }

  costs.min()
}

test "no other split of the demand costs less" (drawn: [(Few, Few, Price); 4], a: Few, b: Few) {
  offers = drawn.map(((low, room, price)) => Offer { low: low / 2, high: low / 2 + room, price })
  demand = a * 4 + b
  shared = share_load(offers, demand)
  if least_cost(offers, demand) is some(least) {
    var cost = 0
    for i, offer in offers { cost += offer.price.units * shared.outputs[i] }
    expect cost == least and shared.outputs.sum() == demand
  } else {
    expect shared.shortfall > 0 or shared.surplus > 0
  }
}
