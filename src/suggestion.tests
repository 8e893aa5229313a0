import json
import ./generator { Carried, no_marks }
import ./model { best_rank, random_plan, rank_of }
import ./plan { Forecast }
import ./samples { campus, diesel, engine, example_plan }

test "a refusal gives the first reason that applies" {
  stuck = engine("XRX")
  sunny = [Forecast { solar_kw: 100, price: 0.1 }; hours_in_day]
  expect suggest(Plan { ..campus([]), forecast: sunny }) fails :no_generators
  expect suggest(Plan {
    ..campus(List.filled(41, stuck)),
    forecast: sunny,
  }) fails :too_many_generators

  expect suggest(Plan { ..campus([stuck]), forecast: sunny }) fails :no_demand
  expect suggest(campus([diesel("XRX"), stuck, stuck])) fails :impossible(1)
}

test "40 generators, and 1 kW in one hour, get a suggestion" {
  var plan = Plan { ..campus(List.filled(40, diesel(""))), forecast: [Forecast {}; hours_in_day] }
  plan.forecast[23].demand_kw = 1
  found = suggest(plan, 100_000.0).plan
  expect found.generators.sum(generator => generator.is_on.count(is_on => is_on)) == 1
}

test "whatever work is allowed, a schedule is called the best only if the plain search agrees" (
  seed: u64,
) {
  plan = random_plan(seed, 3, 3)
  best = best_rank(plan) else {
    expect suggest(plan) fails :impossible(_)
    return
  }

  expect suggest(plan).is_best and not suggest(plan, 0.0).is_best
  for max_work in [0.0, 3000.0, 6000.0, usual_work] {
    found = suggest(plan, max_work)
    expect rank_of(found.plan, plan) >= best
    if found.is_best {
      expect rank_of(found.plan, plan) == best and suggest(found.plan) == found
    }
  }
}

test "figures and minimum times of any size get the plain search's score" (
  units: [Generator; 2],
  forecast: [Forecast; hours_in_day],
  has_marks: Bool,
) {
  var plan = Plan { ..campus(units), forecast }
  plan.forecast[12].demand_kw = max(forecast[12].demand_kw, 1)
  if not has_marks {
    for edit unit in plan.generators { unit.marks = no_marks }
  }

  if best_rank(plan) is some(best) {
    expect rank_of(suggest(plan).plan, plan) == best
  } else {
    expect suggest(plan) fails :impossible(_)
  }
}

// Marks only take junctions away, so no such generator has more at any boundary than `widest`.
test "five generators whose minimum times are 8 hours or less are always searched in full" {
  var widest = find_routes(diesel("")) else panic("it has no marks")
  for is_on in [false, true] {
    for hours in 0..=8 {
      for min_hours_on in 0..=8 {
        for min_hours_off in 0..=8 {
          generator = Generator {
            ..engine("", Carried { is_on, hours }),
            min_hours_on,
            min_hours_off,
          }

          routes = find_routes(generator) else panic("it has no marks")
          for at, junctions in routes.at {
            if junctions.size > widest.at[at].size { widest.at[at] = junctions }
          }
        }
      }
    }
  }

  search = Search(campus(List.filled(5, diesel(""))), List.filled(5, widest))
  expect search.work([0, 1, 2, 3, 4]) <= usual_work
}

test "a plan that's too large to search keeps its minimum times, and only gets better" (seed: u64) {
  var plan = random_plan(seed, 12, 10)
  plan.generators.retain(generator => find_routes(generator) is not none)
  first = suggest(plan, 0.0).plan
  second = suggest(first, 100_000.0).plan
  for found in [first, second] {
    expect not Sheet(found).problems(found).any(problem => problem.fault is :too_soon(_))
  }

  expect rank_of(second, first) <= rank_of(first, first)
  expect suggest(first, 100_000.0).plan == second
}

// test/suggestion_time.py gives this plan all of the usual work.
test "three of each of the example's generators cost no more than 21,400" {
  var plan = json.decode<Plan>(example_plan)
  plan.generators = plan.generators.flat_map(generator => List.filled(3, generator))
  plan.grid_limit_kw *= 3
  for edit hour in plan.forecast {
    hour.demand_kw *= 3
    hour.solar_kw *= 3
  }

  found = suggest(plan, usual_work / 50.0)
  sheet = Sheet(found.plan)
  expect sheet.problems(found.plan).is_empty() and not found.is_best
  expect sheet.cost().total() <= 21_400
}
