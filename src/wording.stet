// The words for amounts, times and problems, which the screens and the page share. Any other
// message is worded in the module that decides to give it.
import time
import zone
import ./amounts { Boundary, Hour, Money }
import ./balance { Balance, Source }
import ./generator { Carried, Generator }
import ./plan { Plan }
import ./sheet { Problem, Sheet }
import ./stretch { Stretch }
import ./switching { TooSoon }

pub fn clock(hour: Boundary) -> Text { "{hour.zero_pad(2)}:00" }

pub fn times(stretch: Stretch) -> Text { "{clock(stretch.from)}-{clock(stretch.to)}" }

pub fn day(date: time.Date) -> Text { "{zone.format("%a", date.start_of_day())} {date}" }

pub fn kw(amount: Int) -> Text { "{amount.with_commas()} kW" }

pub fn money(amount: Money) -> Text { amount.text().with_commas() }

pub fn carried(state: Carried) -> Text {
  "{if state.is_on { "on" } else { "off" }} {state.hours} h"
}

pub fn source_name(plan: Plan, source: Source) -> Text {
  match source {
    :generator(i) => plan.generators[i].name
    :solar => "solar"
    :grid => "the grid"
  }
}

// Says what would happen if the largest source were lost.
pub fn worst_loss(plan: Plan, balance: Balance) -> Text {
  if balance.cover.largest_kw == 0 { return "No source can give any power." }
  margin = balance.cover.margin()
  outcome = if margin < 0 { "{kw(-margin)} unmet" } else { "{kw(margin)} to spare" }
  "Losing {source_name(plan, balance.largest_source())} would leave {outcome}."
}

pub fn too_soon(generator: Generator, hour: Hour) -> Text {
  was_on = generator.was_on_before(hour)
  action = if was_on { "stops after running" } else { "starts after resting" }
  held = generator.hours_held(hour)
  "{generator.name} {action} {held} h of the {generator.min_hours(was_on)} h it needs."
}

pub fn breach_text(plan: Plan, breach: TooSoon) -> Text {
  "At {clock(breach.hour)}, {too_soon(plan.generators[breach.generator], breach.hour)}"
}

pub fn problem_text(plan: Plan, sheet: Sheet, problem: Problem) -> Text {
  balance = sheet.hours[problem.hour].balance
  match problem.fault {
    :too_soon(i) => too_soon(plan.generators[i], problem.hour)
    :shortfall => "Supply is {kw(balance.shortfall)} short of demand."
    :uncovered => worst_loss(plan, balance)
    :surplus => "Supply is {kw(balance.surplus)} over demand."
  }
}
