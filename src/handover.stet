// Compares how a plan begins with how the plan before it ends. Minimum times are judged by a plan's
// own carried hours, so they can only be relied on if the two agree.
import ./generator { Carried, Generator, Name }
import ./naming { Roster, has_distinct_names, has_same_name }
import ./plan { Plan }

// What's known of the latest earlier plan. It leaves its generators as a new day would begin them.
pub type Handover = no_plan | unreadable(reason: Text) | leaves(generators: List<Generator>)

pub fn Handover.generators(self) -> [Generator] {
  if self is :leaves(generators) { generators } else { [] }
}

// `row` is a generator's position in the later plan, and `left` is what the earlier one leaves.
pub type Doubt =
  | unchecked(reason: Text)
  | differs(row: Size, left: Carried)
  | missing(name: Name, left: Carried)
  | out_of_service(name: Name)
  | never_started(name: Name)

// The generators whose carried hours aren't what the earlier plan hands over, each with what that
// does. Either the earlier plan has changed since, or the user knows that it wasn't followed.
pub fn Handover.differences(self, plan: Plan) -> List<(Size, Carried)> {
  spec generators = plan.generators
  claim every (i, carried) in result {
    i < generators.size and carried != generators[i].carried and any earlier in @generators() {
      has_same_name(earlier, generators[i]) and earlier.carried == carried
    }
  }

  claim if has_distinct_names(@generators()) {
    every i, generator in generators {
      every earlier in @generators() {
        if has_same_name(earlier, generator) and earlier.carried != generator.carried {
          result.has((i, earlier.carried))
        }
      }
    }
  }

  roster = Roster(@generators())
  var differences = List<(Size, Carried)>()
  for i, generator in plan.generators {
    carried = roster.namesake(generator)?.carried else continue
    if carried != generator.carried { differences.push((i, carried)) }
  }

  differences
}

// The generators that the plan doesn't have, though they're left running or have a rest to finish.
// One that was removed would never be stopped, and one that was renamed could be switched too soon.
fn Handover.missing(self, plan: Plan) -> List<Generator> {
  claim every earlier: Generator {
    result.has(earlier)
      == (@generators().has(earlier)
        and (earlier.carried.is_on or earlier.carried.hours < earlier.min_hours_off)
        and every later in plan.generators { not has_same_name(earlier, later) })
  }

  roster = Roster(plan.generators)
  @generators().filter(each => {
    is_idle = not each.carried.is_on and each.carried.hours >= each.min_hours_off
    not is_idle and roster.namesake(each) is none
  })
}

// The generators that the plan runs, though they're left out of service and it doesn't begin with
// them so. It may have been made before the outage was entered.
fn Handover.run_despite_outage(self, plan: Plan) -> List<Generator> {
  claim every later: Generator {
    result.has(later)
      == (plan.generators.has(later)
        and later.is_on.has(true)
        and later.marks[0] is not :out_of_service
        and any earlier in @generators() {
          has_same_name(earlier, later) and earlier.marks[0] is :out_of_service
        })
  }

  left_out = @generators().filter(each => each.begins_out_of_service())
  roster = Roster(left_out)
  plan.generators.filter(each => {
    is_run = each.is_on.has(true) and not each.begins_out_of_service()
    is_run and roster.namesake(each) is not none
  })
}

// The generators that the plan takes as running, though the earlier plan has none of their names.
fn Handover.never_started(self, plan: Plan) -> List<Generator> {
  claim every later: Generator {
    result.has(later)
      == (plan.generators.has(later)
        and later.carried.is_on
        and self is :leaves(left)
        and every earlier in left { not has_same_name(earlier, later) })
  }

  :leaves(left) = self else return []
  roster = Roster(left)
  plan.generators.filter(each => each.carried.is_on and roster.namesake(each) is none)
}

// All that the manager and the operators have to check before they rely on the plan.
pub fn Handover.doubts(self, plan: Plan) -> List<Doubt> {
  claim every doubt: Doubt {
    result.has(doubt) == match doubt {
      :unchecked(reason) => self == :unreadable(reason)
      :differs(row, left) => @differences(plan).has((row, left))
      :missing(name, left) => any each in @missing(plan) {
        each.name == name and each.carried == left
      }
      :out_of_service(name) => any each in @run_despite_outage(plan) { each.name == name }
      :never_started(name) => any each in @never_started(plan) { each.name == name }
    }
  }

  // What the operators take a page with no doubts to mean: nothing that's left running or resting
  // is forgotten, or given other hours.
  claim if result.is_empty() and has_distinct_names(@generators()) {
    every earlier in @generators() {
      every later in plan.generators {
        if has_same_name(earlier, later) { later.carried == earlier.carried }
      }
    }
  }

  claim if result.is_empty() {
    every earlier in @generators() {
      if earlier.carried.is_on or earlier.carried.hours < earlier.min_hours_off {
        any later in plan.generators { has_same_name(earlier, later) }
      }
    }
  }

  // Nor is one that's left out of service ever run, unless this day takes up its outage.
  claim if result.is_empty() {
    every earlier in @generators() {
      every later in plan.generators {
        if has_same_name(earlier, later) and earlier.marks[0] is :out_of_service {
          later.marks[0] is :out_of_service or every is_on in later.is_on { not is_on }
        }
      }
    }
  }

  // Nor do they rely on one that's running unless an earlier plan, if there is one, left it so.
  claim if result.is_empty() and self is not :no_plan and has_distinct_names(@generators()) {
    every later in plan.generators {
      if later.carried.is_on {
        any earlier in @generators() { has_same_name(earlier, later) and earlier.carried.is_on }
      }
    }
  }

  var doubts = List<Doubt>()
  if self is :unreadable(reason) { doubts.push(:unchecked(reason)) }
  doubts
    + @differences(plan).map(((row, left)) => Doubt.differs(row, left))
    + @missing(plan).map(each => Doubt.missing(each.name, each.carried))
    + @run_despite_outage(plan).map(each => Doubt.out_of_service(each.name))
    + @never_started(plan).map(each => Doubt.never_started(each.name))
}
