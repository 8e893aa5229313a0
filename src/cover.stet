// Checks whether one hour's demand could still be met after losing any one source.
import ./amounts { Kw }
import ./dispatch { Offer }

// `spare` is what all the sources could give beyond the demand, and is below zero in a shortfall.
// `largest` is the position of the one that could give most, and `largest_kw` is that much.
pub data Cover { spare: Int, largest: Size, largest_kw: Kw }

// What would be left to spare after the worst loss. Below zero, it's the demand that would go
// unmet.
pub fn Cover.margin(self) -> Int { @spare - @largest_kw }

pub fn Cover.is_covered(self) -> Bool { @margin() >= 0 }

pub spec fn capacity_without(offers: [Offer], lost: Int) -> Int {
  offers.without(lost).sum(offer => offer.high)
}

// The largest source is the one with the most capacity, and not the most output, since a source
// that's lost takes its spare capacity with it.
pub fn check_cover(offers: [Offer], demand: Kw) -> Cover {
  require not offers.is_empty()
  claim result.is_covered()
    == every lost in 0..offers.size { capacity_without(offers, lost) >= demand }

  // The loss that's reported is the worst, and its margin is exact.
  claim result.largest < offers.size and result.largest_kw == offers[result.largest].high
  claim result.margin() == capacity_without(offers, result.largest) - demand
  claim every lost in 0..offers.size { capacity_without(offers, lost) - demand >= result.margin() }

  largest = offers.find_max_by(offer => offer.high) else panic("there's an offer")
  capacity = offers.sum(offer => Int(offer.high))
  Cover { spare: capacity - demand, largest, largest_kw: offers[largest].high }
}
