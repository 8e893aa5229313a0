// Everything that the energy manager enters for one day.
import json { Json }
import time
import unicode
import ./amounts { Kw, Price, hours_in_day, max_hours }
import ./generator { Generator, Name }

// What's expected in one hour. `price` is the grid's.
pub data Forecast { demand_kw: Kw = 0, solar_kw: Kw = 0, price: Price = 0 }

pub data Plan {
  date: time.Date,
  grid_limit_kw: Kw,  // the most that can be imported
  forecast: [Forecast; hours_in_day],
  generators: List<Generator>,
}

pub Plan is Json { is_saved = true }

pub fn Plan.new(date: time.Date) -> Plan {
  Plan { date, grid_limit_kw: 0, forecast: [Forecast {}; hours_in_day], generators: [] }
}

// Operators know a generator by its name, so two can't share one, even in different capitals.
pub fn Plan.repeated_name(self) -> Name? {
  var seen = Set<Text>()
  for generator in @generators {
    if not seen.add(unicode.name_key(generator.name)) { return generator.name }
  }

  none
}

// Begins a later day's plan, in which every generator stays as this plan leaves it. It's taken to
// have stayed so through any days between, since they had no instructions.
pub fn Plan.continued_on(self, date: time.Date) -> Plan {
  require date > @date

  hours_between = (time.days_between(@date, date) - 1) * hours_in_day
  generators = @generators.map(generator => {
    var carried = generator.carried_forward()
    carried.hours = min(carried.hours + hours_between, max_hours)
    Generator { ..generator, carried, is_on: [carried.is_on; hours_in_day] }
  })

  Plan { ..Plan(date), grid_limit_kw: @grid_limit_kw, generators }
}
