// The state of the interface, and what the user can do to it. It knows nothing about the screen.
import time
import ./amounts { Hour, Money, hours_in_day }
import ./draft { Draft }
import ./form { Form, Refusal, Subject }
import ./generator { Carried, Generator, Mark, is_carried_from }
import ./handover { Doubt, Handover, Neighbor }
import ./instructions { check_lines, write_instructions }
import ./naming { has_distinct_names, has_same_name }
import ./plan { Forecast, Plan, has_copied_hours }
import ./suggestion { differs_only_in_schedule, suggest }
import ./switching { TooSoon, keeps_all_minimums }
import ./wording

pub type Tab = plan | hours | generators | instructions

// `row` is the position of the selected generator, or 0 if there are none.
pub data App {
  draft: Draft,
  is_new: Bool = false,     // whether the day had no plan, and no save has been tried since
  saved_revision: Int = 0,  // the draft's, as it was opened or last saved
  save_problem: Text? = none,
  exported: Text? = none,  // what the file of instructions holds
  earlier: Neighbor = :no_plan,
  next: Neighbor = :no_plan,
  has_clock_change: Bool = false,
  tab: Tab = :plan,
  row: Size = 0,
  hour: Hour = 0,
  form: Form? = none,
  shows_help: Bool = false,
  notice: Text = "",  // shown until the next key
}

pub fn App.new(take plan: Plan) -> App { App { draft: Draft(plan) } }

// This doesn't compare plans. After a save has failed or panicked, the file may hold either
// version, so a change needs saving even once it's undone.
pub fn App.needs_saving(self) -> Bool { @draft.revision != @saved_revision }

pub fn App.doubts(self) -> List<Doubt> {
  claim every reason: Text {
    result.has(:unchecked(reason)) == (@earlier == :unreadable(reason))
  }

  match @earlier {
    :no_plan => []
    :unreadable(reason) => [:unchecked(reason)]
    :found(earlier) => Handover { from: earlier, to: @draft.plan }.doubts()
  }
}

// The date of the next plan, if that doesn't begin as this one now ends. Its page may already be
// with the operators.
pub fn App.upset_day(self) -> time.Date? {
  // A first plan that's only been looked at isn't kept, so the next day has nothing to fit.
  if @is_new and @earlier is :no_plan { return none }
  :found(next) = @next else return none
  handover = Handover { from: @draft.plan, to: next }
  if handover.doubts().is_empty() { none } else { next.date }
}

pub fn App.checks(self) -> List<Text> { check_lines(@draft.plan, @has_clock_change, @doubts()) }

pub fn App.instructions(self) -> Text { write_instructions(@draft.plan, @draft.sheet, @checks()) }

pub fn App.has_stale_export(self) -> Bool {
  exported = @exported else return false
  current = @instructions() catch TooSoon(_) { return true }
  exported != current
}

pub fn App.explain(self, breach: TooSoon) -> Text {
  generator = @draft.plan.generators[breach.generator]
  "At {wording.clock(breach.hour)}, {wording.too_soon(generator, breach.hour)}"
}

pub fn App.go_to_breach(edit self, breach: TooSoon) {
  (@tab, @row, @hour) = (:plan, breach.generator, breach.hour)
}

// The cursor stops at the edges.
pub fn App.move_cursor(edit self, rows: Int = 0, hours: Int = 0) {
  @row = max(min(@row + rows, @draft.plan.generators.size - 1), 0)
  @hour = (@hour + hours).clamp(0, hours_in_day - 1)
}

// Goes to the next hour that has a problem, and round to the morning after the last.
pub fn App.go_to_next_problem(edit self) {
  problems = @draft.sheet.problems(@draft.plan)
  next = problems.first_where(problem => problem.hour > @hour) else problems.first() else {
    @notice = "There are no problems."
    return
  }

  @hour = next.hour
  if next.fault is :too_soon(generator) { @row = generator }
}

pub fn App.has_generators(self) -> Bool { not @draft.plan.generators.is_empty() }

// A toggle that breaks a minimum time is allowed, since a run is built up an hour at a time.
pub fn App.toggle(edit self) {
  if not @has_generators() { return }
  generator = @draft.plan.generators[@row]
  if generator.marks[@hour] is not :unmarked { return @refuse_marked(@hour) }
  @set_hour(:unmarked, not generator.is_on[@hour])
}

// A mark may break a minimum time too.
pub fn App.toggle_mark(edit self, mark: Mark) {
  if not @has_generators() { return }
  (row, hour) = (@row, @hour)
  @draft.change(plan => plan.generators[row].toggle_mark(hour, mark))
}

// Moves to the hour before or after, and gives it the state and the mark of the one that the cursor
// left.
pub fn App.extend(edit self, hours: Int) {
  if not @has_generators() { return }
  Generator { is_on, marks, .. } = @draft.plan.generators[@row]
  from = @hour
  to = Hour.of(from + hours) else return
  if marks[to] is not :unmarked and marks[to] != marks[from] { return @refuse_marked(to) }
  @hour = to
  @set_hour(marks[from], is_on[from])
}

fn App.set_hour(edit self, mark: Mark, is_on: Bool) {
  (row, hour) = (@row, @hour)
  @draft.change(plan => plan.generators[row].set_hour(hour, mark, is_on))
}

fn App.refuse_marked(edit self, hour: Hour) {
  generator = @draft.plan.generators[@row]
  (meaning, key) = if generator.marks[hour] is :must_run {
    ("must-run", "r")
  } else {
    ("out of service", "o")
  }

  @notice = "{generator.name} is marked {meaning} at {wording.clock(hour)}. Press {key} there to clear that."
}

pub fn App.take_suggestion(edit self) {
  claim differs_only_in_schedule(@draft.plan, old @draft.plan)
  claim @draft.plan == old @draft.plan or keeps_all_minimums(@draft.plan)

  found = suggest(@draft.plan) catch reason {
    @notice = "No suggestion: {wording.no_suggestion(@draft.plan, reason)}"
    return
  }

  outcome = wording.suggested(found.plan != @draft.plan, found.is_best)
  cost_before = @draft.sheet.cost().total()
  @draft.change(plan => plan = found.plan)
  prove @draft.plan == found.plan
  @notice = "{outcome}\n{@costs_and_problems(cost_before)}"
}

// The copy may break a minimum time, as a toggle may.
pub fn App.repeat_earlier_schedule(edit self) uses nothing {
  spec before = old @draft.plan
  claim @earlier == old @earlier and differs_only_in_schedule(@draft.plan, before)
  claim if @earlier is not :found(_) { @draft.plan == before }
  claim if @earlier is :found(source) and has_distinct_names(source.generators) {
    every i, generator in @draft.plan.generators {
      has_copied_hours(generator, before.generators[i], source)
    }
  }

  // A generator that someone may be working on is never run, nor a test run dropped.
  claim every i, generator in before.generators {
    every hour, mark in generator.marks {
      if mark is not :unmarked { @draft.plan.generators[i].is_on[hour] == (mark is :must_run) }
    }
  }

  // It's one step to undo, or none.
  claim if @draft.plan == before { identical(@draft, old @draft) } else { @draft.undoes_to(before) }

  :found(earlier) = @earlier else {
    @notice = if @earlier is :no_plan {
      "Nothing changed. There's no earlier plan."
    } else {
      "Nothing changed. The earlier plan can't be read."
    }

    return
  }

  (revision_before, cost_before) = (@draft.revision, @draft.sheet.cost().total())
  var refused = 0
  @draft.change(plan => refused = plan.copy_schedule(earlier))
  outcome = wording.repeated(earlier.date, @draft.revision != revision_before)
  @notice = "{outcome}\n{@costs_and_problems(cost_before)}"
  if refused > 0 { @notice.add("\n{wording.marks_kept(refused)}") }
}

// A saved plan's forecast may have been corrected by hand, so replacing it is never silent.
pub fn App.replace_forecast(edit self, forecast: [Forecast; hours_in_day]) {
  spec before = old @draft.plan
  claim @draft.plan == Plan { ..before, forecast }
  claim if @draft.plan != before { @draft.undoes_to(before) }

  var changed = 0
  for hour, figures in forecast {
    if figures != @draft.plan.forecast[hour] { changed += 1 }
  }

  @draft.change(plan => plan.forecast = forecast)
  if changed > 0 and not @is_new { @notice = "{wording.forecast_replaced(changed)}\n{@notice}" }
}

fn App.costs_and_problems(self, cost_before: Money) -> Text {
  after = wording.money(@draft.sheet.cost().total())
  left = wording.hours_with_problems(@draft.sheet.problems(@draft.plan))
  "Cost {wording.money(cost_before)} before, {after} after. {left}"
}

pub fn App.carry_over_again(edit self) {
  spec before = old @draft.plan
  claim @draft.plan == Plan { ..before, generators: @draft.plan.generators }
  claim @draft.plan.generators.size == before.generators.size
  claim every i, generator in @draft.plan.generators {
    generator == Generator { ..before.generators[i], carried: generator.carried }
  }

  // A generator that the earlier plan has gets its hours, and any other keeps what was typed.
  claim if @earlier is :found(source) and has_distinct_names(source.generators) {
    days = time.days_between(source.date, before.date)
    every i, generator in before.generators {
      every earlier in source.generators {
        if has_same_name(earlier, generator) {
          is_carried_from(@draft.plan.generators[i].carried, earlier, days)
        }
      }
    }
  }

  claim every i, generator in before.generators {
    @draft.plan.generators[i].carried == generator.carried
      or (@earlier is :found(source)
        and any earlier in source.generators { has_same_name(earlier, generator) })
  }

  differences = match @earlier {
    :found(earlier) => Handover { from: earlier, to: @draft.plan }.differences()
    :no_plan | :unreadable(_) => []
  }

  @draft.change(plan => set_carried(edit plan.generators, differences))
  @notice = "Carried over {differences.size.with_noun("generator", "generators")} again."
}

fn set_carried(edit generators: List<Generator>, changes: [(Size, Carried)]) {
  claim generators.size == (old generators).size
  claim every i, generator in generators {
    generator == Generator { ..(old generators)[i], carried: generator.carried }
  }

  claim every i, generator in generators {
    changes.has((i, generator.carried))
      or (generator == (old generators)[i] and every change in changes { change.0 != i })
  }

  for (i, carried) in changes { generators[i].carried = carried }
}

pub fn App.open_form(edit self, subject: Subject) { @form = Form(subject, @draft.plan) }

pub fn App.edit_generator(edit self) {
  if @has_generators() { @open_form(:generator(@row)) }
}

// The form stays open if it's refused.
pub fn App.submit_form(edit self) {
  var form = @form.take() else return
  @draft.change(plan => form.apply(edit plan)) catch Refusal(refusal) {
    form.refusal = refusal
    @form = form
    return
  }

  if form.subject is :new_generator { @row = @draft.plan.generators.size - 1 }

  // In the table of hours, a day's forecast is typed from top to bottom.
  if form.subject is :forecast(_) and @tab is :hours { @move_cursor(hours: 1) }
}

pub fn App.remove_generator(edit self) {
  if not @has_generators() { return }
  row = @row
  @notice = "Removed {@draft.plan.generators[row].name}. Press u to undo."
  @draft.change(plan => _ = plan.generators.remove(row))
  @keep_cursor_on_plan()
}

fn App.keep_cursor_on_plan(edit self) { @move_cursor(rows: 0) }

pub fn App.undo(edit self) {
  claim every plan: Plan {
    if (old @draft).undoes_to(plan) { @draft.plan == plan }
  }

  @notice = if @draft.undo() { "Undone." } else { "There's nothing to undo." }
  @keep_cursor_on_plan()
}

pub fn App.redo(edit self) {
  @notice = if @draft.redo() { "Redone." } else { "There's nothing to redo." }
  @keep_cursor_on_plan()
}
