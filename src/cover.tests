import ./dispatch { share_load }

fn up_to(high: Kw) -> Offer { Offer { low: 0, high, price: 0 } }

test "an hour is covered if the others can just make up for the largest source" {
  offers = [up_to(300), up_to(500), up_to(400)]
  expect check_cover(offers, 700) == Cover { spare: 500, largest: 1, largest_kw: 500 }
  expect check_cover(offers, 700).is_covered()
  expect not check_cover(offers, 701).is_covered()
  expect check_cover(offers, 701).margin() == -1
}

test "a source's own spare capacity can't cover its loss" {
  expect check_cover([up_to(5000)], 10).margin() == -10
}

test "an hour with no demand is covered" { expect check_cover([up_to(0)], 0).is_covered() }

test "the margin says what really happens when each source is lost" (
  offers: [Offer; 4],
  demand: Kw,
) {
  var worst_shortfall = 0
  for lost in 0..offers.size {
    var others = copy offers[..]
    _ = others.remove(lost)
    worst_shortfall = max(worst_shortfall, share_load(others, demand).shortfall)
  }

  cover = check_cover(offers, demand)
  expect cover.is_covered() == (worst_shortfall == 0)
  expect worst_shortfall == max(-cover.margin(), 0)
}
