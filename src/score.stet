// What makes one schedule better than another.
import ./balance { Balance }
import ./cost { Cost }
import ./sheet { Sheet }

// The lower score is the better, and its fields count in this order. `unmet` is what the worst loss
// would leave unmet, and `changes` counts the cells that differ from the manager's plan.
pub data Score {
  shortfall: Int = 0,
  unmet: Int = 0,
  surplus: Int = 0,
  cents: Int = 0,
  changes: Int = 0,
}

pub Score is Ordered

pub fn Score.plus(self, other: Score) -> Score {
  Score {
    shortfall: @shortfall + other.shortfall,
    unmet: @unmet + other.unmet,
    surplus: @surplus + other.surplus,
    cents: @cents + other.cents,
    changes: @changes + other.changes,
  }
}

pub fn hour_score(balance: Balance, cost: Cost) -> Score {
  Score {
    shortfall: balance.shortfall,
    unmet: max(-balance.cover.margin(), 0),
    surplus: balance.surplus,
    cents: cost.total().units,
  }
}

// This leaves `changes` at 0.
pub fn day_score(sheet: Sheet) -> Score {
  claim result.shortfall == sheet.hours.sum(hour => hour.balance.shortfall)
  claim result.unmet
    == sheet.hours.sum(hour => max(hour.balance.cover.largest_kw - hour.balance.cover.spare, 0))
  claim result.surplus == sheet.hours.sum(hour => hour.balance.surplus)
  claim result.cents == sheet.hours.sum(
    hour => hour.cost.running.units + hour.cost.starting.units + hour.cost.grid.units
  )
  claim result.changes == 0

  var total = Score {}
  for hour in sheet.hours { total = total.plus(hour_score(hour.balance, hour.cost)) }
  total
}
