// The plan that's being edited, together with its results.
import ./plan { Plan }
import ./sheet { Sheet }

// The sheet is worked out at each change, since the screen is drawn several times for each key.
pub type Draft { pub readonly plan: Plan, pub readonly sheet: Sheet }

pub fn Draft.new(take plan: Plan) -> Draft {
  sheet = Sheet(plan)
  Draft { plan, sheet }
}
