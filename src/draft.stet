// The plan that's being edited, with its results and its history.
import ./plan { Plan }
import ./sheet { Sheet }

// The sheet is worked out at each change, since the screen is drawn several times for each key.
pub type Draft {
  pub readonly plan: Plan,
  pub readonly sheet: Sheet,
  pub readonly revision: Int = 0,  // counts the changes, including those made by undo and redo
  past: List<Frozen<Plan>> = [],
  undone: List<Frozen<Plan>> = [],
}
  claim @sheet.is_for(@plan)
  // Saving goes by the revision, so no change can get past it.
  claim every method {
    @revision > old @revision or (@revision == old @revision and @plan == old @plan)
  }

pub fn Draft.new(take plan: Plan) -> Draft {
  sheet = Sheet(plan)
  Draft { plan, sheet }
}

// Makes one step that can be undone, unless it leaves the plan as it was. If `apply` fails,
// nothing changes.
pub fn Draft.change<E>(edit self, apply: fn(edit Plan) fails E) {
  var next = @plan
  apply(edit next)
  if next == @plan { return }
  @past.push(@replace_plan(next))
  @undone.clear()
}

pub spec fn Draft.undoes_to(self, plan: Plan) -> Bool {
  @past.last() is some(last) and last == plan
}

// Returns false if there's nothing to undo.
pub fn Draft.undo(edit self) -> Bool {
  earlier = @past.pop() else return false
  @undone.push(@replace_plan(earlier))
  true
}

// Returns false if there's nothing to redo.
pub fn Draft.redo(edit self) -> Bool {
  later = @undone.pop() else return false
  @past.push(@replace_plan(later))
  true
}

// Returns the plan that was there before.
fn Draft.replace_plan(edit self, take plan: Plan) -> Frozen<Plan> {
  @sheet = Sheet(plan)
  @revision += 1
  Frozen.of(replace(edit @plan, plan))
}
