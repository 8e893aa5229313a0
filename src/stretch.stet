// Unbroken stretches of a day's hours.
import ./amounts { Boundary, Hour, hours_in_day }

// The stretch from 3 to 5 is the hours 03:00 and 04:00.
pub data Stretch { from: Hour, to: Boundary } where from < to

pub fn Stretch.has(self, hour: Hour) -> Bool { @from <= hour < @to }

// Gathers the hours that are chosen into stretches, in order.
pub fn stretches_where(is_chosen: fn(Hour) -> Bool) -> List<Stretch> {
  claim every hour: Hour {
    is_chosen(hour) == any stretch in result { stretch.from <= hour < stretch.to }
  }

  // No two touch, so each is as long as it can be.
  claim every j, later in result {
    every earlier in result[..j] { earlier.to < later.from }
  }

  var stretches = List<Stretch>()
  for hour in 0..hours_in_day {
    invariant every stretch in stretches {
      stretch.to <= hour and every each in stretch.from..stretch.to { is_chosen(each) }
    }

    if not is_chosen(hour) { continue }
    if edit stretches.last() is some(last) and last.to == hour {
      last.to = hour + 1
    } else {
      stretches.push(Stretch { from: hour, to: hour + 1 })
    }
  }

  stretches
}
