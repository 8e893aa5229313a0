// Gathers what the folder knows about a day, as the program starts.
import time
import ./app { App }
import ./folder { load_first_after, load_instructions, load_latest_before, load_plan }
import ./naming { has_distinct_names }
import ./plan { Plan }
import ./wording

pub fn open_day(folder: Path, date: time.Date) -> App {
  claim if succeeds {
    result.draft.plan.date == date and has_distinct_names(result.handover.generators())
  }

  // A day that has a plan is never begun afresh, since that would be saved over it.
  claim before begin(_, day) { day == date and last load_plan(_, date) returned none }
  claim before resume(_, plan) {
    last load_plan(_, date) returned some(saved) and plan == saved
  }

  claim if succeeds {
    (any begin(_, _) returned begun { result.draft.plan == begun.draft.plan })
      or (any resume(_, _) returned resumed { result.draft.plan == resumed.draft.plan })
  }

  claim if succeeds {
    load_latest_before(_, date) called and every load_latest_before(_, _) returned found {
      if found is some(earlier) {
        result.handover is :leaves(left) and left == earlier.continued_on(date).generators
      } else {
        result.handover is :no_plan
      }
    }
  }

  claim if succeeds and load_latest_before failed _ { result.handover is :unreadable(_) }

  // The plan that can be repeated is the one that hours are carried over from.
  claim if succeeds {
    every load_latest_before(_, _) returned found { result.earlier_plan == found }
  }

  claim if succeeds and load_latest_before failed _ { result.earlier_plan is none }

  var app = if load_plan(folder, date) is some(plan) {
    resume(folder, plan)
  } else {
    begin(folder, date)
  }

  app.exported = load_instructions(folder, date)
  app.next_plan = load_first_after(folder, date) catch e {
    app.notice = "The next plan wasn't checked: {e}. {app.notice}"
    none
  }

  app
}

// This plan doesn't need the earlier one, so it can be opened even if that's damaged.
fn resume(folder: Path, plan: Plan) -> App {
  claim result.draft.plan == plan

  var app = App(plan)
  earlier = load_latest_before(folder, plan.date) catch e {
    app.handover = :unreadable("{e}")
    return app
  }

  if earlier is some(found) {
    app.handover = :leaves(found.continued_on(plan.date).generators)
  }

  app.earlier_plan = earlier
  app
}

fn begin(folder: Path, date: time.Date) -> App {
  claim if succeeds {
    load_latest_before(_, date) returned _ and every load_latest_before(_, _) returned found {
      if found is some(earlier) {
        result.draft.plan == earlier.continued_on(date)
      } else {
        result.draft.plan.generators.is_empty()
      }
    }
  }

  earlier = load_latest_before(folder, date) else {
    notice = "This is the first plan. Press g to say how much the grid can supply."
    return App { ..App(Plan(date)), is_new: true, notice }
  }

  plan = earlier.continued_on(date)
  var notice = "Carried over from {wording.day(earlier.date)}."
  if time.days_between(earlier.date, date) > 1 {
    notice.add(" Check that nothing has switched since.")
  }

  App {
    ..App(plan),
    is_new: true,
    handover: :leaves(plan.generators),
    earlier_plan: earlier,
    notice,
  }
}
