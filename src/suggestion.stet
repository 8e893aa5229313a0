// Suggests a schedule for the day. The search proposes one, and it's checked before it's given out.
import random
import ./amounts { hours_in_day }
import ./generator { Generator }
import ./plan { Plan }
import ./routes { Routes, find_routes }
import ./score { day_score }
import ./search { Search }
import ./sheet { Sheet }
import ./switching { keeps_all_minimums }

pub const max_generators = 40

// This takes about a second. It isn't a time limit, since a plan has to get the same suggestion on
// any computer.
const usual_work = 130_000_000.0

// `is_best` is false if there may be a better one.
pub data Suggestion { plan: Plan, is_best: Bool }

// `row` is the position of the first generator whose marks and minimum times can't all be kept.
pub type NoSuggestion = no_generators | too_many_generators | no_demand | impossible(row: Size)

pub spec fn differs_only_in_schedule(a: Plan, b: Plan) -> Bool {
  a == Plan { ..b, generators: a.generators }
    and a.generators.size == b.generators.size
    and every i, generator in a.generators {
      generator.marks == b.generators[i].marks
        and generator == Generator { ..b.generators[i], is_on: generator.is_on }
    }
}

pub fn suggest(plan: Plan, max_work: F64 = usual_work) -> Suggestion {
  claim if succeeds { differs_only_in_schedule(result.plan, plan) }
  claim if succeeds { keeps_all_minimums(result.plan) }

  // A cell that's changed for no gain would make it worse too.
  claim if succeeds and keeps_all_minimums(plan) {
    result.plan == plan or day_score(Sheet(result.plan)) < day_score(Sheet(plan))
  }

  spec count = plan.generators.size
  spec is_idle = every hour in plan.forecast { hour.demand_kw == 0 }
  claim if succeeds { 1 <= count <= 40 and not is_idle }
  claim if fails NoSuggestion(reason) {
    match reason {
      :no_generators => count == 0
      :too_many_generators => count > 40
      :no_demand => is_idle
      :impossible(row) => row < count
    }
  }

  if plan.generators.is_empty() { fail NoSuggestion.no_generators }
  if plan.generators.size > max_generators { fail NoSuggestion.too_many_generators }
  if not plan.has_demand() { fail NoSuggestion.no_demand }

  var search = Search(plan, all_routes(plan))
  is_best = search_within(edit search, max_work)
  var found = copy plan
  for row, edit generator in found.generators { generator.is_on = search.schedule(row) }

  if breaks_a_minimum(found) { panic("the search broke a minimum time") }
  is_no_worse = found == plan or day_score(Sheet(found)) < day_score(Sheet(plan))
  if not is_no_worse and not breaks_a_minimum(plan) { panic("the search made the plan worse") }
  Suggestion { plan: found, is_best }
}

fn all_routes(plan: Plan) -> List<Routes> {
  var routes = List<Routes>()
  for row, generator in plan.generators {
    routes.push(find_routes(generator) else fail NoSuggestion.impossible(row))
  }

  routes
}

// Returns whether that was enough work to rule out a better schedule.
fn search_within(edit search: Search, max_work: F64) -> Bool {
  rows: List<Size> = List.filled_by(search.routes.size, row => row)
  if search.work(rows) <= max_work {
    search.optimize(rows)
    return true
  }

  // After this, every minimum time is kept, so no later group can make the schedule worse.
  for row in rows { search.optimize([row]) }
  improve(edit search, rows, max_work)
  false
}

// Fewer and larger groups leave many of 40 generators untried together, and smaller ones get stuck.
const least_groups = 400.0

// Plans one group of generators after another, until the work is used up. The seed is fixed, so
// that a plan always gets the same groups.
fn improve(edit search: Search, rows: [Size], max_work: F64) {
  var rng = random.new(1), order = copy rows, work_left = max_work
  loop {
    rng.shuffle(edit order)
    var size = min(2, order.size)
    while size < order.size and search.work(order[..size + 1]) <= max_work / least_groups {
      size += 1
    }

    work_left -= search.work(order[..size])
    if work_left < 0.0 { return }
    search.optimize(order[..size])
  }
}

fn breaks_a_minimum(plan: Plan) -> Bool {
  claim result == not keeps_all_minimums(plan)

  for hour in 0..hours_in_day {
    if plan.generators.any(generator => generator.switches_too_soon(hour)) { return true }
  }

  false
}
