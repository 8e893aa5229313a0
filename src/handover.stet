// Compares how a plan begins with how the plan before it ends. Minimum times are judged by a plan's
// own carried hours, so they can only be relied on if the two agree.
import time
import ./amounts { hours_in_day }
import ./generator { Carried, Generator, Name, is_carried_from }
import ./naming { Roster, has_distinct_names, has_same_name }
import ./plan { Plan }

// What the folder has as the nearest plan before a day, or after it.
pub type Neighbor = no_plan | unreadable(reason: Text) | found(plan: Plan)

// Two plans that have no other between them.
pub type Handover { pub readonly from: read Plan, pub readonly to: read Plan, from_roster: Roster }
  claim @from.date < @to.date and @from_roster.generators == @from.generators

pub fn Handover.new(from: Plan, to: Plan) -> Handover {
  require from.date < to.date

  Handover { from, to, from_roster: Roster(from.generators) }
}

// `row` is a generator's position in the later plan, and `left` is what the earlier one leaves.
pub type Mismatch =
  | differs(row: Size, left: Carried)
  | missing(name: Name, left: Carried)
  | out_of_service(name: Name)
  | never_started(name: Name)

// How one of the earlier plan's generators is left as the later day begins.
pub fn Handover.left(self, earlier: Generator) -> Carried {
  claim is_carried_from(result, earlier, time.days_between(@from.date, @to.date))

  earlier.carried_forward(time.days_between(@from.date, @to.date))
}

// The generators whose carried hours aren't what the earlier plan hands over, each with what that
// does. Either the earlier plan has changed since, or the user knows that it wasn't followed.
pub fn Handover.differences(self) -> List<(Size, Carried)> {
  spec generators = @to.generators
  claim every (i, carried) in result {
    i < generators.size and carried != generators[i].carried and any earlier in @from.generators {
      has_same_name(earlier, generators[i]) and @left(earlier) == carried
    }
  }

  claim if has_distinct_names(@from.generators) {
    every i, later in generators {
      every earlier in @from.generators {
        if has_same_name(earlier, later) and @left(earlier) != later.carried {
          result.has((i, @left(earlier)))
        }
      }
    }
  }

  var differences = List<(Size, Carried)>()
  for i, later in @to.generators {
    left = @left(@from_roster.namesake(later) else continue)
    if left != later.carried { differences.push((i, left)) }
  }

  differences
}

// The generators that the later plan lacks, though they're left running or have a rest to finish.
// One that was removed would never be stopped, and one that was renamed could be switched too soon.
fn Handover.missing(self) -> List<Generator> {
  claim every earlier: Generator {
    result.has(earlier)
      == (@from.generators.has(earlier)
        and (@left(earlier).is_on or @left(earlier).hours < earlier.min_hours_off)
        and every later in @to.generators { not has_same_name(earlier, later) })
  }

  roster = Roster(@to.generators)
  @from.generators.filter(earlier => {
    left = @left(earlier)
    is_idle = not left.is_on and left.hours >= earlier.min_hours_off
    not is_idle and roster.namesake(earlier) is none
  })
}

// The generators that the later plan runs, though they're left out of service and it doesn't begin
// with them so. It may have been made before the outage was entered.
fn Handover.run_despite_outage(self) -> List<Generator> {
  claim every later: Generator {
    result.has(later)
      == (@to.generators.has(later)
        and later.is_on.has(true)
        and later.marks[0] is not :out_of_service
        and any earlier in @from.generators {
          has_same_name(earlier, later) and earlier.marks[hours_in_day - 1] is :out_of_service
        })
  }

  left_out = @from.generators.filter(earlier => earlier.ends_out_of_service())
  roster = Roster(left_out)
  @to.generators.filter(later => {
    is_run = later.is_on.has(true) and not later.begins_out_of_service()
    is_run and roster.namesake(later) is not none
  })
}

// The generators that the later plan takes as running, though the earlier has none of their names.
fn Handover.never_started(self) -> List<Generator> {
  claim every later: Generator {
    result.has(later)
      == (@to.generators.has(later)
        and later.carried.is_on
        and every earlier in @from.generators { not has_same_name(earlier, later) })
  }

  @to.generators.filter(later => later.carried.is_on and @from_roster.namesake(later) is none)
}

// Every way in which the later plan doesn't begin as the earlier one ends.
pub fn Handover.mismatches(self) -> List<Mismatch> {
  claim every row: Size, left: Carried {
    result.has(:differs(row, left)) == @differences().has((row, left))
  }

  claim every name: Name, left: Carried {
    result.has(:missing(name, left))
      == any each in @missing() { each.name == name and @left(each) == left }
  }

  claim every name: Name {
    result.has(:out_of_service(name)) == any each in @run_despite_outage() { each.name == name }
  }

  claim every name: Name {
    result.has(:never_started(name)) == any each in @never_started() { each.name == name }
  }

  // What the operators take a page with none of these to mean: nothing that's left running or
  // resting is forgotten, or given other hours.
  claim if result.is_empty() and has_distinct_names(@from.generators) {
    every earlier in @from.generators {
      every later in @to.generators {
        if has_same_name(earlier, later) { later.carried == @left(earlier) }
      }
    }
  }

  claim if result.is_empty() {
    every earlier in @from.generators {
      if @left(earlier).is_on or @left(earlier).hours < earlier.min_hours_off {
        any later in @to.generators { has_same_name(earlier, later) }
      }
    }
  }

  // Nor is one that's left out of service ever run, unless the later day takes up its outage.
  claim if result.is_empty() {
    every earlier in @from.generators {
      every later in @to.generators {
        if has_same_name(earlier, later) and earlier.marks[hours_in_day - 1] is :out_of_service {
          later.marks[0] is :out_of_service or every is_on in later.is_on { not is_on }
        }
      }
    }
  }

  // Nor do they rely on one that's running unless the earlier plan left it so.
  claim if result.is_empty() and has_distinct_names(@from.generators) {
    every later in @to.generators {
      if later.carried.is_on {
        any earlier in @from.generators { has_same_name(earlier, later) and @left(earlier).is_on }
      }
    }
  }

  @differences().map(((row, left)) => Mismatch.differs(row, left))
    + @missing().map(each => Mismatch.missing(each.name, @left(each)))
    + @run_despite_outage().map(each => Mismatch.out_of_service(each.name))
    + @never_started().map(each => Mismatch.never_started(each.name))
}
