// The state of the interface, with its cursor, undo and redo. It knows nothing about the screen.
import ./amounts { Hour, hours_in_day }
import ./draft { Draft }
import ./form { Form }
import ./handover { Neighbor }
import ./plan { Plan }
import ./saving { SaveState }
import ./switching { TooSoon }

pub type Tab = plan | hours | generators | instructions

// `row` is the position of the selected generator, or 0 if there are none.
pub data App {
  draft: Draft,
  saving: SaveState = SaveState(has_file: true),
  exported: Text? = none,  // what the file of instructions holds
  earlier: Neighbor = :no_plan,
  next: Neighbor = :no_plan,
  has_clock_change: Bool = false,
  tab: Tab = :plan,
  row: Size = 0,
  hour: Hour = 0,
  form: Form? = none,
  shows_help: Bool = false,
  notice: Text = "",  // shown until the next key
}

pub fn App.new(take plan: Plan) -> App { App { draft: Draft(plan) } }

pub fn App.go_to_breach(edit self, breach: TooSoon) {
  (@tab, @row, @hour) = (:plan, breach.generator, breach.hour)
}

// The cursor stops at the edges.
pub fn App.move_cursor(edit self, rows: Int = 0, hours: Int = 0) {
  @row = max(min(@row + rows, @draft.plan.generators.size - 1), 0)
  @hour = (@hour + hours).clamp(0, hours_in_day - 1)
}

// Goes to the next hour that has a problem, and round to the morning after the last.
pub fn App.go_to_next_problem(edit self) {
  problems = @draft.sheet.problems(@draft.plan)
  next = problems.first_where(problem => problem.hour > @hour) else problems.first() else {
    @notice = "There are no problems."
    return
  }

  @hour = next.hour
  if next.fault is :too_soon(generator) { @row = generator }
}

pub fn App.has_generators(self) -> Bool { not @draft.plan.generators.is_empty() }

pub fn App.keep_cursor_on_plan(edit self) { @move_cursor(rows: 0) }

pub fn App.undo(edit self) {
  claim every plan: Plan {
    if (old @draft).undoes_to(plan) { @draft.plan == plan }
  }

  @notice = if @draft.undo() { "Undone." } else { "There's nothing to undo." }
  @keep_cursor_on_plan()
}

pub fn App.redo(edit self) {
  @notice = if @draft.redo() { "Redone." } else { "There's nothing to redo." }
  @keep_cursor_on_plan()
}
