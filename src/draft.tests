import ./samples { campus, engine }

// With so few limits, a change often leaves the plan as it was.
type Limit = Int where 0 <= it <= 2
type Step = set_limit(Limit) | refused(Limit) | undo | redo
data Refused {}

test "undo and redo agree with a plain list of versions" (steps: List<Step>) {
  var draft = Draft(campus([engine("###")])), at = 0
  var limits: List<Int> = [draft.plan.grid_limit_kw]
  for step in steps {
    match step {
      :set_limit(limit) => {
        draft.change(plan => plan.grid_limit_kw = limit)
        if limit != limits[at] {
          at += 1
          limits.truncate(at)
          limits.push(limit)
        }
      }
      :refused(limit) => {
        expect draft.change(plan => {
          plan.grid_limit_kw = limit
          fail Refused {}
        }) fails Refused {}
      }
      :undo => {
        expect draft.undo() == (at > 0)
        at = max(at - 1, 0)
      }
      :redo => {
        expect draft.redo() == (at < limits.size - 1)
        at = min(at + 1, limits.size - 1)
      }
    }

    expect draft.plan == Plan { ..campus([engine("###")]), grid_limit_kw: limits[at] }
  }
}
