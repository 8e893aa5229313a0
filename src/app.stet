// The state of the interface, and what the user can do to it. It knows nothing about the screen.
import ./amounts { Hour, hours_in_day }
import ./draft { Draft }
import ./plan { Plan }

// `row` is the position of the selected generator, or 0 if there are none.
pub data App { draft: Draft, row: Size = 0, hour: Hour = 0 }

pub fn App.new(take plan: Plan) -> App { App { draft: Draft(plan) } }

// The cursor stops at the edges.
pub fn App.move_cursor(edit self, rows: Int = 0, hours: Int = 0) {
  @row = max(min(@row + rows, @draft.plan.generators.size - 1), 0)
  @hour = (@hour + hours).clamp(0, hours_in_day - 1)
}
