// A slow, plain search for the best schedule, and plans to compare it on. It takes an hour's loads
// and costs from the sheet, and shares nothing else with the real search.
import random
import ./amounts { Money, PerKwh, hours_in_day }
import ./generator { Carried, Generator, no_marks }
import ./plan { Forecast, Plan }
import ./samples { campus, engine }
import ./sheet { HourResult, Sheet }

// The shortfall, the power unmet, the surplus, the cents and the cells changed.
pub type Rank = [Int; 5]

fn add_hour(edit rank: Rank, hour: HourResult) {
  rank[0] += hour.balance.shortfall
  rank[1] += max(hour.balance.cover.largest_kw - hour.balance.cover.spare, 0)
  rank[2] += hour.balance.surplus
  rank[3] += (hour.cost.running + hour.cost.grid).units
}

pub fn rank_of(suggested: Plan, original: Plan) -> Rank {
  var rank = [0; 5]
  sheet = Sheet(suggested)
  for hour in sheet.hours { add_hour(edit rank, hour) }
  rank[3] += sheet.cost().starting.units
  for i, unit in suggested.generators {
    for hour, is_on in unit.is_on { rank[4] += Int(is_on != original.generators[i].is_on[hour]) }
  }

  rank
}

// Returns none if no schedule is allowed.
pub fn best_rank(plan: Plan) -> Rank? {
  units = plan.generators
  choices =
    List.filled_by(1 << units.size, bits => List.filled_by(units.size, i => (bits >> i) & 1 == 1))
  sheets = choices.map(states => {
    steady = List.filled_by(units.size, i => Generator {
      ..units[i],
      is_on: [states[i]; 24],
      marks: no_marks,
    })

    Sheet(Plan { ..plan, generators: steady })
  })

  var best = Map.of_pairs([(units.map(unit => unit.carried), [0; 5])])
  for hour in 0..hours_in_day {
    var next = Map<List<Carried>, Rank>()
    for held, so_far in best {
      for choice, states in choices {
        var rank = so_far, after = List<Carried>()
        for i, unit in units {
          (was, is_on) = (held[i], states[i])
          needed = if was.is_on { unit.min_hours_on } else { unit.min_hours_off }
          if is_on != was.is_on and was.hours < needed { break }
          if unit.marks[hour] is :out_of_service and is_on { break }
          if unit.marks[hour] is :must_run and not is_on { break }
          if is_on and not was.is_on { rank[3] += unit.start_cost.units }
          if is_on != unit.is_on[hour] { rank[4] += 1 }
          after.push(Carried {
            is_on,
            hours: if is_on == was.is_on { min(was.hours + 1, needed) } else { 1 },
          })
        }

        if after.size < units.size { continue }
        add_hour(edit rank, sheets[choice].hours[hour])
        if next.get(after) is some(other) and other <= rank { continue }
        next[after] = rank
      }
    }

    best = next
  }

  best.values().min()
}

// The figures are round and close together, so that there are ties and every kind of problem.
pub fn random_plan(seed: u64, count: Size, longest_minimum: Int) -> Plan {
  var rng = random.new(seed), plan = campus([])
  plan.grid_limit_kw = 100 * rng.below(6)
  for edit forecast in plan.forecast {
    forecast = Forecast {
      demand_kw: 50 * rng.below(5 * count + 8),
      solar_kw: 50 * rng.below(3),
      price: PerKwh.units(1001 * rng.between(-1, 3)),
    }
  }

  for i in 0..count {
    min_kw = 50 * rng.below(4)
    var unit = Generator {
      ..engine("", Carried { is_on: rng.chance(0.5), hours: rng.below(longest_minimum + 2) }),
      name: "Unit {i}",
      min_kw,
      max_kw: min_kw + 100 * rng.below(4),
      running_cost: PerKwh.units(1001 * rng.below(3)),
      start_cost: Money.units(1000 * rng.below(3)),
      min_hours_on: rng.between(0, longest_minimum),
      min_hours_off: rng.between(0, longest_minimum),
    }

    for edit is_on in unit.is_on { is_on = rng.chance(0.5) }
    for _ in 0..rng.below(4) {
      unit.toggle_mark(
        rng.below(hours_in_day),
        if rng.chance(0.5) { :must_run } else { :out_of_service },
      )
    }

    plan.generators.push(unit)
  }

  plan
}
