// How amounts and problems are put into words, on the screen and in the instructions alike.
import time
import zone
import ./amounts { Boundary, Hour, Money }
import ./balance { Balance, Source }
import ./generator { Carried, Generator }
import ./plan { Plan }
import ./sheet { Problem, Sheet }
import ./stretch { Stretch }

pub const clock_change = "The clocks change on this day, but it's planned as 24 hours."

pub fn clock(hour: Boundary) -> Text { "{hour.zero_pad(2)}:00" }

pub fn times(stretch: Stretch) -> Text { "{clock(stretch.from)}-{clock(stretch.to)}" }

pub fn day(date: time.Date) -> Text { "{zone.format("%a", date.start_of_day())} {date}" }

pub fn kw(amount: Int) -> Text { "{amount.with_commas()} kW" }

pub fn money(amount: Money) -> Text { amount.text().with_commas() }

pub fn carried(state: Carried) -> Text {
  "{if state.is_on { "on" } else { "off" }} {state.hours} h"
}

pub fn left_as(name: Str, left: Carried) -> Text {
  "The earlier plan leaves {name} {carried(left)}"
}

pub fn missing(name: Str, left: Carried) -> Text {
  "{left_as(name, left)}, but this plan doesn't have it."
}

pub fn out_of_service(name: Str) -> Text {
  "The earlier plan leaves {name} out of service, but this plan runs it."
}

pub fn never_started(name: Str) -> Text {
  "This plan takes {name} as running, but the earlier plan doesn't have it."
}

// Returns none if every hour has some demand.
pub fn no_demand(plan: Plan) -> Text? {
  claim (result is none) == every hour in plan.forecast { hour.demand_kw > 0 }

  stretches = plan.stretches_without_demand().map(times)
  if stretches.is_empty() { none } else { "The forecast for {stretches.join(", ")} has no demand." }
}

pub fn upset_day(date: time.Date) -> Text {
  "The plan for {day(date)} doesn't begin as this one ends. Open it to check."
}

pub fn source_name(plan: Plan, source: Source) -> Text {
  match source {
    :generator(i) => plan.generators[i].name
    :solar => "solar"
    :grid => "the grid"
  }
}

// Says what would happen if the largest source were lost.
pub fn worst_loss(plan: Plan, balance: Balance) -> Text {
  if balance.cover.largest_kw == 0 { return "No source can give any power." }
  margin = balance.cover.margin()
  outcome = if margin < 0 { "{kw(-margin)} unmet" } else { "{kw(margin)} to spare" }
  "Losing {source_name(plan, balance.largest_source())} would leave {outcome}."
}

pub fn too_soon(generator: Generator, hour: Hour) -> Text {
  was_on = generator.was_on_before(hour)
  action = if was_on { "stops after running" } else { "starts after resting" }
  held = generator.hours_held(hour)
  "{generator.name} {action} {held} h of the {generator.min_hours(was_on)} h it needs."
}

pub fn problem_text(plan: Plan, sheet: Sheet, problem: Problem) -> Text {
  balance = sheet.hours[problem.hour].balance
  match problem.fault {
    :too_soon(i) => too_soon(plan.generators[i], problem.hour)
    :shortfall => "Supply is {kw(balance.shortfall)} short of demand."
    :uncovered => worst_loss(plan, balance)
    :surplus => "Supply is {kw(balance.surplus)} over demand."
  }
}

pub fn forecast_replaced(hours: Int) -> Text {
  them = if hours == 1 { "it" } else { "them" }
  "{hours.with_noun("hour", "hours")} changed with the new forecast. Press u to bring {them} back."
}
