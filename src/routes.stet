// Every way for one generator to get through the day that keeps its marks and its minimum times.
import ./amounts { Boundary, Hour, hours_in_day }
import ./generator { Generator }

// How a generator can stand at the top of an hour. `stay` and `switch` are where each choice leads,
// as a position among the next hour's junctions, or none if it isn't allowed.
pub data Junction { is_on: Bool, stay: Size?, switch: Size? }

// `at` has the junctions of each boundary. The day begins at just one, and none is a dead end.
pub data Routes { at: List<List<Junction>> } where at.size == hours_in_day + 1

// All that the rest of the day depends on: a state, and the first hour in which it may be left.
data Stance { is_on: Bool, free_at: Boundary }

// Returns none if that hour's mark or a minimum time doesn't allow the state.
fn Stance.after(self, generator: Generator, hour: Hour, is_on: Bool) -> Stance? {
  is_switch = is_on != @is_on
  if not generator.marks[hour].allows(is_on) or (is_switch and hour < @free_at) { return none }
  free_at = if is_switch { hour + generator.min_hours(is_on) } else { @free_at }

  // Stances that allow the same choices are made equal, which keeps the search small.
  Stance { is_on, free_at: free_at.clamp(hour + 1, hours_in_day) }
}

// Returns those of each boundary, dead ends and all.
fn reachable_stances(generator: Generator) -> List<List<Stance>> {
  carried = generator.carried
  owed = generator.min_hours(carried.is_on) - carried.hours
  var stances: List<List<Stance>> = [
    [Stance { is_on: carried.is_on, free_at: owed.clamp(0, hours_in_day) }],
  ]
  for hour in 0..hours_in_day {
    var next = List<Stance>()
    for stance in stances[hour] {
      for is_on in [false, true] {
        if stance.after(generator, hour, is_on) is some(reached) { next.push_unique(reached) }
      }
    }

    stances.push(next)
  }

  stances
}

// Returns none if no schedule keeps the generator's marks and minimum times.
pub fn find_routes(generator: Generator) -> Routes? {
  stances = reachable_stances(generator)
  var ahead = stances[hours_in_day]
  var at: List<List<Junction>> = [
    ahead.map(last => Junction { is_on: last.is_on, stay: none, switch: none }),
  ]
  for hour in reverse 0..hours_in_day {
    var junctions = List<Junction>(), kept = List<Stance>()
    for stance in stances[hour] {
      stay = position(ahead, stance.after(generator, hour, stance.is_on))
      switch = position(ahead, stance.after(generator, hour, not stance.is_on))
      if stay is none and switch is none { continue }
      junctions.push(Junction { is_on: stance.is_on, stay, switch })
      kept.push(stance)
    }

    at.insert(0, junctions)
    ahead = kept
  }

  if ahead.is_empty() { none } else { Routes { at } }
}

fn position(stances: [Stance], wanted: Stance?) -> Size? { stances.find(try wanted) }

// The one or two states that the generator can be in during an hour.
pub fn Routes.states_in(self, hour: Hour) -> List<Bool> {
  [false, true].filter(is_on => @at[hour + 1].any(junction => junction.is_on == is_on))
}
