import ./model { best_rank, random_plan, rank_of }
import ./routes { find_routes }
import ./samples { campus, diesel }

// Returns none if a generator has no route.
fn optimized(plan: Plan, group: [Size]) -> Plan? {
  var routes = List<Routes>(), found = copy plan
  for generator in plan.generators { routes.push(try find_routes(generator)) }
  var search = Search(plan, routes)
  search.optimize(group)
  for row, edit generator in found.generators { generator.is_on = search.schedule(row) }
  found
}

test "a whole plan gets the plain search's score" (seed: u64) {
  for (count, longest_minimum) in [(1, 30), (2, 9), (3, 3), (5, 1)] {
    plan = random_plan(seed, count, longest_minimum)
    found = optimized(plan, List.filled_by(count, row => row))
    expect found.map(each => rank_of(each, plan)) == best_rank(plan)
  }
}

// To the plain search, a generator that's marked all day is one that can't be changed.
test "a group gets its best hours beside the others" (seed: u64) {
  var plan = random_plan(seed, 4, 4)
  for row in [0, 2] {
    edit other = plan.generators[row]
    (other.min_hours_on, other.min_hours_off) = (0, 0)
  }

  found = optimized(plan, [3, 1]) else return
  for row in [0, 2] {
    edit other = plan.generators[row]
    expect found.generators[row] == other
    for hour, is_on in copy other.is_on {
      other.marks[hour] = if is_on { :must_run } else { :out_of_service }
    }
  }

  expect rank_of(found, plan) == best_rank(plan)
}

fn work_for(generators: [Generator]) -> F64 {
  search = Search(campus(generators), generators.filter_map(find_routes))
  search.work(List.filled_by(generators.size, row => row))
}

test "generators that have no choice add little work" {
  generators = [diesel("")] + List.filled(39, diesel("X".repeat(24)))
  expect work_for(generators) < 20_000.0
  expect optimized(campus(generators), List.filled_by(40, row => row)) is some(found)
    and found.generators == [diesel("#".repeat(24))] + generators[1..]
}

test "the work counts a table that's only large partway through an hour" {
  (early, late) = (diesel("." + "X".repeat(23)), diesel("X." + "X".repeat(22)))
  expect work_for(List.filled(15, late) + List.filled(15, early)) > F64(1 << 30)
}
