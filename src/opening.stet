// Gathers what the folder knows about a day, as the program starts.
import time
import ./app { App }
import ./folder { load_first_after, load_instructions, load_latest_before, load_plan }
import ./handover { Neighbor }
import ./naming { has_distinct_names }
import ./plan { Plan }
import ./saving { SaveState }
import ./wording

pub fn open_day(folder: Path, date: time.Date) -> App {
  claim if succeeds {
    result.draft.plan.date == date
      and load_plan(_, date) returned _
      and load_latest_before(_, date) called
  }

  // A day that has a plan is never begun afresh, since that would be saved over it.
  claim if succeeds {
    every load_plan(_, _) returned saved {
      if saved is some(plan) {
        result.draft.plan == plan
      } else if result.earlier is :found(earlier) {
        result.draft.plan == earlier.continued_on(date)
      } else {
        result.earlier is :no_plan and result.draft.plan.generators.is_empty()
      }
    }
  }

  claim if succeeds {
    every load_latest_before(_, _) returned latest {
      if latest is some(plan) {
        result.earlier == :found(plan) and has_distinct_names(plan.generators)
      } else {
        result.earlier is :no_plan
      }
    }
  }

  claim if succeeds and load_latest_before failed _ { result.earlier is :unreadable(_) }

  saved = load_plan(folder, date)
  earlier = neighbor(load_latest_before(folder, date)) catch e {
    // A new day can't be begun without the earlier plan, but a saved one can still be opened.
    if saved is none { fail e }
    :unreadable("{e}")
  }

  exported = load_instructions(folder, date)
  next = neighbor(load_first_after(folder, date)) catch e { :unreadable("{e}") }

  is_new = saved is none
  var notice = if is_new { new_day_text(date, earlier) } else { "" }
  if next is :unreadable(reason) { notice = "The next plan wasn't checked: {reason}. {notice}" }
  App {
    ..App(saved else new_plan(date, earlier)),
    saving: SaveState(has_file: not is_new),
    exported,
    earlier,
    next,
    notice,
  }
}

fn neighbor(take loaded: Plan?) -> Neighbor {
  if take loaded is some(plan) { :found(plan) } else { :no_plan }
}

fn new_plan(date: time.Date, earlier: Neighbor) -> Plan {
  if earlier is :found(plan) { plan.continued_on(date) } else { Plan(date) }
}

fn new_day_text(date: time.Date, earlier: Neighbor) -> Text {
  :found(plan) =
    earlier else return "This is the first plan. Press g to say how much the grid can supply."

  var text = "Carried over from {wording.day(plan.date)}."
  if time.days_between(plan.date, date) > 1 { text.add(" Check that nothing has switched since.") }
  text
}
