// Finds and words what people are warned of, in the order that they're told.
//
// A problem is something wrong in one hour, which the sheet finds. A check is a reason not to rely
// on the plan, though the sheet may find nothing wrong. A warning is either of those.
import ./app { App }
import ./generator { Carried, Generator }
import ./handover { Handover, Mismatch }
import ./plan { Plan }
import ./stretch { Stretch }
import ./wording

pub type Check =
  | clock_change
  | no_demand(stretches: List<Stretch>)
  | earlier_unreadable(reason: Text)
  | mismatch(Mismatch)

fn find_checks(app: App) -> List<Check> {
  claim every stretches: List<Stretch> {
    result.has(:no_demand(stretches))
      == (stretches == app.draft.plan.stretches_without_demand()
        and any hour in app.draft.plan.forecast { hour.demand_kw == 0 })
  }

  claim every reason: Text {
    result.has(:earlier_unreadable(reason)) == (app.earlier == :unreadable(reason))
  }

  claim every mismatch: Mismatch {
    result.has(:mismatch(mismatch))
      == (app.earlier is :found(earlier)
        and Handover(earlier, app.draft.plan).mismatches().has(mismatch))
  }

  var checks = List<Check>()
  if app.has_clock_change { checks.push(:clock_change) }

  stretches = app.draft.plan.stretches_without_demand()
  if not stretches.is_empty() { checks.push(:no_demand(stretches)) }

  match app.earlier {
    :no_plan => {}
    :unreadable(reason) => checks.push(:earlier_unreadable(reason))
    :found(earlier) => {
      handover = Handover(earlier, app.draft.plan)
      checks.append(handover.mismatches().map(mismatch => Check.mismatch(mismatch)))
    }
  }

  checks
}

pub fn count_warnings(app: App) -> Int {
  find_checks(app).size + app.draft.sheet.problems(app.draft.plan).size
}

// What the operators have to check before they switch anything.
pub fn checks_for_page(app: App) -> List<Text> {
  spec plan = app.draft.plan
  claim if any hour in plan.forecast { hour.demand_kw == 0 } {
    result.has(page_text(plan, :no_demand(plan.stretches_without_demand())))
  }

  // A forecast that was never finished can't pass for one with nothing to check.
  claim if result.is_empty() {
    every hour in plan.forecast { hour.demand_kw > 0 }
  }

  find_checks(app).map(check => page_text(app.draft.plan, check))
}

// Any more would crowd the chart off a small screen.
const max_mismatches_shown = 3

// The checks that stay at the foot of every screen. A clock change is only in the opening notice.
pub fn checks_for_screen(app: App) -> List<Text> {
  var lines = List<Text>(), mismatches = 0
  for check in find_checks(app) {
    if check is :clock_change { continue }
    if check is :mismatch(_) {
      mismatches += 1
      if mismatches > max_mismatches_shown { continue }
    }

    lines.push(screen_text(app.draft.plan, check))
  }

  unlisted = mismatches - max_mismatches_shown
  if unlisted > 0 {
    lines.push("The instructions list {unlisted} more to check.")
  }

  lines
}

const clocks_change = "The clocks change on this day, but it's planned as 24 hours."

fn page_text(plan: Plan, check: Check) -> Text {
  match check {
    :clock_change => "{clocks_change} Check minimum times across the change."
    :no_demand(stretches) =>
      "The forecast for {stretches.map(wording.times).join(", ")} has no demand."
    :earlier_unreadable(_) =>
      "The hours carried over weren't checked, as the earlier plan couldn't be read."
    :mismatch(:differs(row, left)) => {
      Generator { name, carried, .. } = plan.generators[row]
      "{left_as(name, left)}, but this page takes it as {wording.carried(carried)}."
    }
    :mismatch(:missing(name, left)) => "{left_as(name, left)}, but this plan doesn't have it."
    :mismatch(:out_of_service(name)) =>
      "The earlier plan leaves {name} out of service, but this plan runs it."
    :mismatch(:never_started(name)) =>
      "This plan takes {name} as running, but the earlier plan doesn't have it."
  }
}

// The screen has the page's words, except where the manager needs other advice than the operators.
pub fn screen_text(plan: Plan, check: Check) -> Text {
  match check {
    :clock_change => clocks_change
    :no_demand(_) if not plan.has_demand() =>
      "There's no demand yet. Press f to type it, or start with --forecast FILE."
    :earlier_unreadable(reason) => "The hours carried over weren't checked: {reason}"
    :mismatch(:differs(row, left)) =>
      "{left_as(plan.generators[row].name, left)}. Press c to carry that over."
    else => page_text(plan, check)
  }
}

fn left_as(name: Str, left: Carried) -> Text {
  "The earlier plan leaves {name} {wording.carried(left)}"
}

// Points to the next plan if that has a mismatch with this one, since its page may already be with
// the operators. The check is that day's, so it isn't on this day's page or in its count.
pub fn next_plan_reminder(app: App) -> Text? {
  // A first plan that's only been looked at isn't kept, so the next day has nothing to fit.
  if app.earlier is :no_plan and not app.saving.may_have_file { return none }
  :found(next) = app.next else return none
  if Handover(app.draft.plan, next).mismatches().is_empty() { return none }
  "The plan for {wording.day(next.date)} doesn't begin as this one ends. Open it to check."
}
