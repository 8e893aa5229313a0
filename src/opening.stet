// Gathers what the folder knows about a day, as the program starts, and words the opening notice.
import time
import ./app { App }
import ./folder { load_first_after, load_instructions, load_latest_before, load_plan }
import ./forecast_csv { load_forecast }
import ./handover { Neighbor }
import ./naming { has_distinct_names }
import ./plan { Plan }
import ./replanning { replace_forecast }
import ./saving { SaveState }
import ./warnings { screen_text }
import ./wording

// Whether `opened` is `plan`, apart from its forecast if a file has replaced that.
spec fn is_opened_from(opened: Plan, plan: Plan, forecast_file: Path?) -> Bool {
  opened == if forecast_file is none { plan } else { Plan { ..plan, forecast: opened.forecast } }
}

pub fn open_day(
  folder: Path,
  date: time.Date,
  has_clock_change: Bool = false,
  forecast_file: Path? = none,
) -> App {
  claim if succeeds {
    result.draft.plan.date == date
      and load_plan(_, date) returned _
      and load_latest_before(_, date) called
  }

  // A day that has a plan is never begun afresh, since that would be saved over it.
  claim if succeeds {
    every load_plan(_, _) returned saved {
      if saved is some(plan) {
        is_opened_from(result.draft.plan, plan, forecast_file)
      } else if result.earlier is :found(earlier) {
        is_opened_from(result.draft.plan, earlier.continued_on(date), forecast_file)
      } else {
        result.earlier is :no_plan and result.draft.plan.generators.is_empty()
      }
    }
  }

  claim if succeeds {
    every load_latest_before(_, _) returned latest {
      if latest is some(plan) {
        result.earlier == :found(plan) and has_distinct_names(plan.generators)
      } else {
        result.earlier is :no_plan
      }
    }
  }

  claim if succeeds and load_latest_before failed _ { result.earlier is :unreadable(_) }

  saved = load_plan(folder, date)
  earlier = neighbor(load_latest_before(folder, date)) catch e {
    // A new day can't be begun without the earlier plan, but a saved one can still be opened.
    if saved is none { fail e }
    :unreadable("{e}")
  }

  is_new = saved is none
  var app = App {
    ..App(saved else new_plan(date, earlier)),
    saving: SaveState(has_file: not is_new),
    exported: load_instructions(folder, date),
    earlier,
    next: neighbor(load_first_after(folder, date)) catch e { :unreadable("{e}") },
    has_clock_change,
  }

  var hours_replaced = 0
  if forecast_file is some(file) {
    hours_replaced = replace_forecast(edit app, load_forecast(file))
  }

  app.notice = opening_notice(app, is_new, hours_replaced)
  app
}

fn neighbor(take loaded: Plan?) -> Neighbor {
  if take loaded is some(plan) { :found(plan) } else { :no_plan }
}

fn new_plan(date: time.Date, earlier: Neighbor) -> Plan {
  if earlier is :found(plan) { plan.continued_on(date) } else { Plan(date) }
}

fn opening_notice(app: App, is_new: Bool, hours_replaced: Int) -> Text {
  var sentences = List<Text>()
  if app.has_clock_change { sentences.push(screen_text(app.draft.plan, :clock_change)) }
  if app.next is :unreadable(reason) { sentences.push("The next plan wasn't checked: {reason}.") }
  if is_new {
    sentences.push(new_day_text(app.draft.plan.date, app.earlier))
  }

  paragraph = sentences.join(" ")

  // A saved plan's forecast may have been corrected by hand, so replacing it is never silent. That
  // has a line of its own, so that it can't be cut off a crowded screen.
  if is_new or hours_replaced == 0 { return paragraph }
  "{replaced_text(hours_replaced)}\n{paragraph}"
}

const first_plan_text = "This is the first plan. Press g to say how much the grid can supply."

fn new_day_text(date: time.Date, earlier: Neighbor) -> Text {
  :found(plan) = earlier else return first_plan_text
  var text = "Carried over from {wording.day(plan.date)}."
  if time.days_between(plan.date, date) > 1 { text.add(" Check that nothing has switched since.") }
  text
}

fn replaced_text(hours: Int) -> Text {
  them = if hours == 1 { "it" } else { "them" }
  "{hours.with_noun("hour", "hours")} changed with the new forecast. Press u to bring {them} back."
}
