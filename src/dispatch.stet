// Shares one hour's demand among its sources, cheapest first.
import ./amounts { Kw, Price }

// What a source can give in one hour. It has to give `low`, and can be raised as far as `high`.
pub data Offer { low: Kw, high: Kw, price: Price } where low <= high

// `outputs` has an item for each offer, in the same order.
pub data Dispatch { outputs: List<Int>, shortfall: Int, surplus: Int }

pub spec fn is_within_ranges(offers: [Offer], outputs: [Int]) -> Bool {
  outputs.size == offers.size
    and every i in 0..offers.size { offers[i].low <= outputs[i] <= offers[i].high }
}

// Of two offers at the same price, the earlier is raised first.
spec fn is_raised_before(offers: [Offer], first: Int, second: Int) -> Bool {
  offers[first].price < offers[second].price
    or (offers[first].price == offers[second].price and first < second)
}

// No kilowatt could be moved from a dearer source to a cheaper one, or to an earlier one that costs
// the same.
pub spec fn is_cheapest_first(offers: [Offer], outputs: [Int]) -> Bool {
  outputs.size == offers.size and every cheap in 0..offers.size {
    every dear in 0..offers.size {
      if is_raised_before(offers, cheap, dear) and outputs[dear] > offers[dear].low {
        outputs[cheap] == offers[cheap].high
      }
    }
  }
}

pub fn share_load(offers: [Offer], demand: Kw) -> Dispatch {
  claim result.outputs.sum() + result.shortfall - result.surplus == demand
  claim is_within_ranges(offers, result.outputs)
  claim is_cheapest_first(offers, result.outputs)

  // The campus never goes short while a source has more to give, and no power is wasted that a
  // source could have held back.
  claim result.shortfall >= 0 and result.surplus >= 0
  claim result.shortfall == 0 or result.surplus == 0
  claim if result.shortfall > 0 {
    every i in 0..offers.size { result.outputs[i] == offers[i].high }
  }

  claim if result.surplus > 0 {
    every i in 0..offers.size { result.outputs[i] == offers[i].low }
  }

  var outputs: List<Int> = offers.map(offer => Int(offer.low))
  least = outputs.sum()
  if least > demand {
    return Dispatch { outputs, shortfall: 0, surplus: least - demand }
  }

  var unmet = demand - least
  order = merit_order(offers)
  for rank, source in order {
    // Every step keeps the loads within their ranges.
    invariant is_within_ranges(offers, outputs)

    // It keeps them in order too, since a source is only raised once all before it are full.
    invariant is_cheapest_first(offers, outputs)
    invariant unmet == 0 or every i in order[..rank] { outputs[i] == offers[i].high }

    raise = min(unmet, offers[source].high - outputs[source])
    outputs[source] += raise
    unmet -= raise
  }

  Dispatch { outputs, shortfall: unmet, surplus: 0 }
}

// Returns the positions of the offers, from the cheapest to the dearest.
fn merit_order(offers: [Offer]) -> List<Int> {
  claim every i in result { 0 <= i < offers.size }
  claim every i in 0..offers.size { result.has(i) }
  claim every later in 0..result.size {
    every earlier in 0..later { is_raised_before(offers, result[earlier], result[later]) }
  }

  List.filled_by(offers.size, i => i).sorted_by(i => offers[i].price)
}
