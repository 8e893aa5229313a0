// Compares how a plan begins with how the plan before it ends. Minimum times are judged by a plan's
// own carried hours, so they can only be relied on if the two agree.
import unicode
import ./generator { Carried, Generator }
import ./plan { Plan, has_distinct_names, has_same_name }

// The generators as the latest earlier plan leaves them, or else why that plan couldn't be read.
pub data Handover { generators: List<Generator> = [], failure: Text? = none }

// `row` is a generator's position in the later plan, and `left` is what the earlier one leaves.
pub type Doubt = unchecked | differs(row: Size, left: Carried)

// The generators whose carried hours aren't what the earlier plan hands over, each with what that
// does. Either the earlier plan has changed since, or the user knows that it wasn't followed.
pub fn Handover.differences(self, plan: Plan) -> List<(Size, Carried)> {
  spec generators = plan.generators
  claim every (i, carried) in result {
    i < generators.size and carried != generators[i].carried and any earlier in @generators {
      has_same_name(earlier, generators[i]) and earlier.carried == carried
    }
  }

  claim if has_distinct_names(@generators) {
    every i, generator in generators {
      every earlier in @generators {
        if has_same_name(earlier, generator) and earlier.carried != generator.carried {
          result.has((i, earlier.carried))
        }
      }
    }
  }

  expected = Map.of(@generators, each => (unicode.name_key(each.name), each.carried))
  var differences = List<(Size, Carried)>()
  for i, generator in plan.generators {
    carried = expected.get(unicode.name_key(generator.name)) else continue
    if carried != generator.carried { differences.push((i, carried)) }
  }

  differences
}

// All that the manager and the operators have to check before they rely on the plan.
pub fn Handover.doubts(self, plan: Plan) -> List<Doubt> {
  claim every doubt: Doubt {
    result.has(doubt) == match doubt {
      :unchecked => @failure is not none
      :differs(row, left) => @differences(plan).has((row, left))
    }
  }

  var doubts = List<Doubt>()
  if @failure is not none { doubts.push(:unchecked) }
  for (row, left) in @differences(plan) { doubts.push(:differs(row, left)) }
  doubts
}
