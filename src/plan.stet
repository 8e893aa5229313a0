// Everything that the energy manager enters for one day.
import json { Json }
import time
import ./amounts { Kw, Price, hours_in_day }
import ./generator { Generator, Mark, is_carried_from, no_marks }
import ./naming { Roster, has_distinct_names, has_same_name }
import ./stretch { Stretch, stretches_where }

// What's expected in one hour. `price` is the grid's.
pub data Forecast { demand_kw: Kw = 0, solar_kw: Kw = 0, price: Price = 0 }

pub data Plan {
  date: time.Date,
  grid_limit_kw: Kw,  // the most that can be imported
  forecast: [Forecast; hours_in_day],
  generators: List<Generator>,
}

pub Plan is Json { is_saved = true }

pub fn Plan.new(date: time.Date) -> Plan {
  Plan { date, grid_limit_kw: 0, forecast: [Forecast {}; hours_in_day], generators: [] }
}

pub fn Plan.has_demand(self) -> Bool { @forecast.any(hour => hour.demand_kw > 0) }

pub fn Plan.stretches_without_demand(self) -> List<Stretch> {
  claim every hour, figures in @forecast {
    (figures.demand_kw == 0) == any stretch in result { stretch.from <= hour < stretch.to }
  }

  stretches_where(hour => @forecast[hour].demand_kw == 0)
}

// Whether `after` has the hours of `before`'s namesake in `earlier` wherever there's no mark, and
// otherwise those of `before`.
pub spec fn has_copied_hours(after: Generator, before: Generator, earlier: Plan) -> Bool {
  (after.is_on == before.is_on
      or any source in earlier.generators { has_same_name(source, before) })
    and every source in earlier.generators {
      if has_same_name(source, before) {
        every hour, mark in before.marks {
          after.is_on[hour]
            == if mark is :unmarked { source.is_on[hour] } else { before.is_on[hour] }
        }
      }
    }
}

// Gives each generator the on and off that `earlier` has for one of its name. Returns how many
// hours weren't copied because of this plan's marks.
pub fn Plan.copy_schedule(edit self, earlier: Plan) -> Int {
  spec before = old @generators
  claim self == Plan { ..old self, generators: @generators } and @generators.size == before.size
  claim every i, generator in @generators {
    generator.marks == before[i].marks
      and generator == Generator { ..before[i], is_on: generator.is_on }
  }

  claim if has_distinct_names(earlier.generators) {
    every i, generator in @generators { has_copied_hours(generator, before[i], earlier) }
  }

  roster = Roster(earlier.generators)
  var refused = 0
  for edit generator in @generators {
    source = roster.namesake(generator) else continue
    refused += generator.copy_hours(source.is_on)
  }

  refused
}

// Begins a later day's plan, in which every generator stays as this plan leaves it.
pub fn Plan.continued_on(self, date: time.Date) -> Plan {
  require date > @date
  claim result.date == date and result.grid_limit_kw == @grid_limit_kw
  claim every forecast in result.forecast { forecast == Forecast {} }
  claim result.generators.size == @generators.size
  claim every i, later in result.generators {
    is_carried_from(later.carried, @generators[i], time.days_between(@date, date))
  }

  // Nothing else about a generator changes, and a new day neither starts nor stops one.
  claim every i, later in result.generators {
    later == Generator {
      ..@generators[i],
      carried: later.carried,
      is_on: later.is_on,
      marks: later.marks,
    } and every is_on in later.is_on { is_on == @generators[i].is_on[hours_in_day - 1] }
  }

  // An outage that reaches midnight lasts all day, and no other mark carries over.
  claim every i, later in result.generators {
    is_out = @generators[i].marks[hours_in_day - 1] is :out_of_service
    every mark in later.marks {
      mark == if is_out { Mark.out_of_service } else { :unmarked }
    }
  }

  days = time.days_between(@date, date)
  generators = @generators.map(generator => {
    carried = generator.carried_forward(days)
    is_out = generator.ends_out_of_service()
    marks = if is_out { [Mark.out_of_service; hours_in_day] } else { no_marks }
    Generator { ..generator, carried, is_on: [carried.is_on; hours_in_day], marks }
  })

  Plan { ..Plan(date), grid_limit_kw: @grid_limit_kw, generators }
}
