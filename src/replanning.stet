// The commands that change the whole day at once: s, y, c and --forecast. Each is one step to undo.
import time
import ./amounts { hours_in_day }
import ./app { App }
import ./draft { Draft }
import ./generator { Carried, Generator, is_carried_from }
import ./handover { Handover }
import ./naming { has_distinct_names, has_same_name }
import ./plan { Forecast, Plan, has_copied_hours }
import ./sheet { Problem }
import ./suggestion { NoSuggestion, differs_only_in_schedule, max_generators, suggest }
import ./switching { keeps_all_minimums }
import ./wording

pub fn take_suggestion(edit app: App) {
  claim differs_only_in_schedule(app.draft.plan, old app.draft.plan)
  claim app.draft.plan == old app.draft.plan or keeps_all_minimums(app.draft.plan)

  found = suggest(app.draft.plan) catch reason {
    app.notice = "No suggestion: {no_suggestion_text(app.draft.plan, reason)}"
    return
  }

  outcome = reschedule(edit app.draft, plan => plan = found.plan)
  prove app.draft.plan == found.plan
  app.notice = "{suggested_text(outcome.has_changed, found.is_best)}\n{outcome.summary}"
}

table suggested_text(has_changed: Bool, is_best: Bool) -> Str {
  true  | true  => "Suggested the best schedule. Press u to undo."
  true  | false => "Suggested a schedule, but there may be a better one. Press u to undo."
  false | true  => "Nothing changed. This is already the best schedule."
  false | false => "Nothing changed. No better schedule was found, but there may be a better one."
}

fn no_suggestion_text(plan: Plan, reason: NoSuggestion) -> Text {
  match reason {
    :no_generators => "there are no generators."
    :too_many_generators => "there are more than {max_generators} generators."
    :no_demand => "there's no demand in any hour."
    :impossible(row) =>
      "{plan.generators[row].name} can't keep both its marks and its minimum times."
  }
}

// The copy may break a minimum time, as a toggle may.
pub fn repeat_earlier_schedule(edit app: App) uses nothing {
  spec before = old app.draft.plan
  claim app.earlier == old app.earlier and differs_only_in_schedule(app.draft.plan, before)
  claim if app.earlier is not :found(_) { app.draft.plan == before }
  claim if app.earlier is :found(source) and has_distinct_names(source.generators) {
    every i, generator in app.draft.plan.generators {
      has_copied_hours(generator, before.generators[i], source)
    }
  }

  // A generator that someone may be working on is never run, nor a test run dropped.
  claim every i, generator in before.generators {
    every hour, mark in generator.marks {
      if mark is not :unmarked {
        app.draft.plan.generators[i].is_on[hour] == (mark is :must_run)
      }
    }
  }

  // It's one step to undo, or none.
  claim if app.draft.plan == before {
    identical(app.draft, old app.draft)
  } else {
    app.draft.undoes_to(before)
  }

  :found(earlier) = app.earlier else {
    app.notice = if app.earlier is :no_plan {
      "Nothing changed. There's no earlier plan."
    } else {
      "Nothing changed. The earlier plan can't be read."
    }

    return
  }

  var refused = 0
  outcome = reschedule(edit app.draft, plan => refused = plan.copy_schedule(earlier))
  app.notice = "{repeated_text(earlier.date, outcome.has_changed)}\n{outcome.summary}"
  if refused > 0 { app.notice.add("\n{marks_kept_text(refused)}") }
}

fn repeated_text(from: time.Date, has_changed: Bool) -> Text {
  if has_changed {
    "Repeated the schedule of {wording.day(from)}. Press u to undo."
  } else {
    "Nothing changed by repeating the schedule of {wording.day(from)}."
  }
}

fn marks_kept_text(hours: Int) -> Text {
  "{hours.with_noun("hour wasn't", "hours weren't")} copied, because of this day's marks."
}

// What came of s or y. `summary` has the costs before and after, and counts the problems left.
data Outcome { has_changed: Bool, summary: Text }

fn reschedule(edit draft: Draft, apply: fn(edit Plan)) -> Outcome {
  (revision_before, cost_before) = (draft.revision, draft.sheet.cost().total())
  draft.change(apply)
  costs = "{wording.money(cost_before)} before, {wording.money(draft.sheet.cost().total())} after"
  left = hours_with_problems(draft.sheet.problems(draft.plan))
  Outcome { has_changed: draft.revision != revision_before, summary: "Cost {costs}. {left}" }
}

fn hours_with_problems(problems: [Problem]) -> Text {
  match Set.of(problems.map(problem => problem.hour)).size {
    0 => "No hours have problems."
    1 => "1 hour still has problems."
    count => "{count} hours still have problems."
  }
}

pub fn carry_over_again(edit app: App) {
  spec before = old app.draft.plan
  claim app.draft.plan == Plan { ..before, generators: app.draft.plan.generators }
  claim app.draft.plan.generators.size == before.generators.size
  claim every i, generator in app.draft.plan.generators {
    generator == Generator { ..before.generators[i], carried: generator.carried }
  }

  // A generator that the earlier plan has gets its hours, and any other keeps what was typed.
  claim if app.earlier is :found(source) and has_distinct_names(source.generators) {
    days = time.days_between(source.date, before.date)
    every i, generator in before.generators {
      every earlier in source.generators {
        if has_same_name(earlier, generator) {
          is_carried_from(app.draft.plan.generators[i].carried, earlier, days)
        }
      }
    }
  }

  claim every i, generator in before.generators {
    app.draft.plan.generators[i].carried == generator.carried
      or (app.earlier is :found(source)
        and any earlier in source.generators { has_same_name(earlier, generator) })
  }

  differences = match app.earlier {
    :found(earlier) => Handover(earlier, app.draft.plan).differences()
    :no_plan | :unreadable(_) => []
  }

  app.draft.change(plan => set_carried(edit plan.generators, differences))
  app.notice = "Carried over {differences.size.with_noun("generator", "generators")} again."
}

fn set_carried(edit generators: List<Generator>, changes: [(Size, Carried)]) {
  claim generators.size == (old generators).size
  claim every i, generator in generators {
    generator == Generator { ..(old generators)[i], carried: generator.carried }
  }

  claim every i, generator in generators {
    changes.has((i, generator.carried))
      or (generator == (old generators)[i] and every change in changes { change.0 != i })
  }

  for (i, carried) in changes { generators[i].carried = carried }
}

// Returns the number of hours in which any figure changed.
pub fn replace_forecast(edit app: App, forecast: [Forecast; hours_in_day]) -> Int {
  spec before = old app.draft.plan
  claim app.draft.plan == Plan { ..before, forecast }
  claim if app.draft.plan != before { app.draft.undoes_to(before) }

  var changed = 0
  for hour, figures in forecast {
    if figures != app.draft.plan.forecast[hour] { changed += 1 }
  }

  app.draft.change(plan => plan.forecast = forecast)
  changed
}
