// Finds the best hours for a group of a plan's generators, while the others stay as they are.
//
// It works back from midnight. A table has an entry for each combination of the members' junctions,
// with the first member's changing slowest, and holds the best score for the rest of the day from
// there. It goes back an hour one member at a time, so that an entry has only two choices.
import ./amounts { Hour, hours_in_day }
import ./balance { balance_hour }
import ./cost { Cost, hour_cost }
import ./generator { Generator, no_marks }
import ./plan { Plan }
import ./routes { Junction, Routes }
import ./score { Score, hour_score }

// The generators that are on in an hour, with a bit for each row of the plan.
type Running = u64

fn is_running(running: Running, row: Size) -> Bool { (running >> row) & 1 == 1 }

fn with_state(running: Running, row: Size, is_on: Bool) -> Running {
  if is_on { running | (1 << row) } else { running & ~(1 << row) }
}

pub type Search {
  pub readonly routes: List<Routes>,  // an item for each generator
  original: [Running; hours_in_day],
  current: [Running; hours_in_day],
  trial: Plan,  // a copy with no marks, to try hours on
  known: Map<(Hour, Running), Score> = Map(),
}

// It begins with the plan's own schedule.
pub fn Search.new(plan: Plan, take routes: List<Routes>) -> Search {
  var original: [Running; hours_in_day] = [0; hours_in_day]
  for row, generator in plan.generators {
    for hour, is_on in generator.is_on { original[hour] = with_state(original[hour], row, is_on) }
  }

  generators = plan.generators.map(each => Generator { ..each, marks: no_marks })
  Search { routes, original, current: original, trial: Plan { ..plan, generators } }
}

pub fn Search.schedule(self, row: Size) -> [Bool; hours_in_day] {
  var is_on = [false; hours_in_day]
  for hour, running in @current { is_on[hour] = is_running(running, row) }
  is_on
}

// Scoring an hour takes about as long, for each of the plan's generators, as this many entries do.
const scoring_work = 5.0

// How long `optimize` would take, counted in entries of its tables. It's a float since it can be
// far beyond an Int.
pub fn Search.work(self, group: [Size]) -> F64 {
  var total = 0.0, entries = 1.0
  for hour in 0..hours_in_day {
    var sets = 1.0
    for row in group {
      routes = @routes[row]
      entries = entries / F64(routes.at[hour].size) * F64(routes.at[hour + 1].size)
      sets *= F64(routes.states_in(hour).size)
      total += entries
    }

    total += entries + sets * scoring_work * F64(@routes.size)
  }

  total
}

// `group` has the members' rows. Afterward, each of them keeps its marks and minimum times.
pub fn Search.optimize(edit self, group: [Size]) {
  var sizes = group.map(row => @routes[row].at[hours_in_day].size)
  var scores = List.filled(product(sizes), Score {}), earlier = List<Score>()
  var choices = List<List<Bool>>()
  for hour in reverse 0..hours_in_day {
    @add_hour(edit scores, group, hour)
    for member, row in reverse group {
      step = Step {
        junctions: @routes[row].at[hour],
        next_size: sizes[member],
        stride: product(sizes[member + 1..]),
        start_cents: @trial.generators[row].start_cost.units,
      }

      choices.push(step.go_back(scores, edit earlier))
      swap(edit scores, edit earlier)
      sizes[member] = @routes[row].at[hour].size
    }
  }

  @follow(group, choices)
}

fn product(sizes: [Int]) -> Int {
  var total = 1
  for size in sizes { total *= size }
  total
}

// Adds an hour's own score to each entry of the table for the end of that hour.
fn Search.add_hour(edit self, edit scores: [Score], group: [Size], hour: Hour) {
  // Many entries have the same members running, so each such set is scored once. `set_of_entry` has
  // each entry's position in `sets`. Both lists grow by one member at a time.
  var sets: List<Running> = [@current[hour]], set_of_entry: List<Int> = [0]
  for row in group {
    // Each set splits into one for each of this member's states.
    states = @routes[row].states_in(hour)
    var more_sets = List<Running>(), more_entries = List<Int>()
    for set in sets {
      for is_on in states { more_sets.push(with_state(set, row, is_on)) }
    }

    // Each entry splits into one for each of its junctions.
    for position in set_of_entry {
      for junction in @routes[row].at[hour + 1] {
        more_entries.push(position_after_split(position, states, junction.is_on))
      }
    }

    (sets, set_of_entry) = (more_sets, more_entries)
  }

  set_scores = sets.map(set => @score(hour, set))
  for entry, position in set_of_entry { scores[entry] = scores[entry].plus(set_scores[position]) }
}

// Where to find the part of a set that has `is_on`, once every set has been split by `states`. Each
// set before it now takes `states.size` places. There are at most two states, so one that isn't the
// first is the second.
fn position_after_split(position: Int, states: [Bool], is_on: Bool) -> Int {
  position * states.size + Int(is_on != states[0])
}

// This leaves out the cost of starts, which depends on the hour before.
fn Search.score(edit self, hour: Hour, running: Running) -> Score {
  if @known.get((hour, running)) is some(score) { return score }
  for row, edit generator in @trial.generators {
    is_on = is_running(running, row)
    if generator.is_on[hour] != is_on { generator.is_on[hour] = is_on }
  }

  balance = balance_hour(@trial, hour)
  cost = Cost { ..hour_cost(@trial, hour, balance), starting: 0 }
  score = Score { ..hour_score(balance, cost), changes: (running ^ @original[hour]).count_ones() }
  @known[(hour, running)] = score
  score
}

// One member's choice in one hour. It has `next_size` junctions at the end of that hour, and the
// entries for two that are side by side are `stride` apart.
type Step { junctions: [Junction], next_size: Int, stride: Int, start_cents: Int }

// Fills `earlier` with the table for before the choice, and returns whether each entry switches.
fn Step.go_back(self, later: [Score], edit earlier: List<Score>) -> List<Bool> {
  var switches = List<Bool>()
  earlier.clear()
  block_size = @next_size * @stride
  for block in 0..later.size / block_size {
    for junction in @junctions {
      switching = Score { cents: if junction.is_on { 0 } else { @start_cents } }
      for entry in block * block_size..block * block_size + @stride {
        stayed = junction.stay.map(to => later[entry + to * @stride])
        switched = junction.switch.map(to => later[entry + to * @stride].plus(switching))
        is_switch = switched is some(score) and (stayed.map(other => score < other) else true)
        switches.push(is_switch)
        earlier.push((if is_switch { switched } else { stayed }) else panic("it isn't a dead end"))
      }
    }
  }

  switches
}

// Goes through the day by the best choices, which are listed from the last to the first.
fn Search.follow(edit self, group: [Size], take choices: List<List<Bool>>) {
  var left = choices, places = List.filled(group.size, 0), sizes = List.filled(group.size, 1)
  for hour in 0..hours_in_day {
    for member, row in group {
      var entry = 0
      for i, size in sizes { entry = entry * size + places[i] }
      is_switch = (left.pop() else panic("each step has its choices"))[entry]
      junction = @routes[row].at[hour][places[member]]
      next = if is_switch { junction.switch } else { junction.stay }
      places[member] = next else panic("the best choice is an allowed one")
      sizes[member] = @routes[row].at[hour + 1].size
      @current[hour] = with_state(@current[hour], row, junction.is_on != is_switch)
    }
  }
}
