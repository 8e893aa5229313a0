// Generators and plans for the other tests.
import time
import ./amounts { hours_in_day }
import ./generator { Carried, Generator, Mark, no_marks }
import ./plan { Forecast, Plan }

// Reads a day such as "..###", which runs from 02:00 to 05:00. It's off in any hours left out.
// An R is an hour that must run, and an X is one that's out of service.
pub fn schedule(picture: Str) -> [Bool; hours_in_day] {
  var is_on = [false; hours_in_day]
  for hour, letter in picture.bytes { is_on[hour] = letter is '#' | 'R' }
  is_on
}

pub fn marks(picture: Str) -> [Mark; hours_in_day] {
  var found = no_marks
  for hour, letter in picture.bytes {
    if letter == 'R' { found[hour] = :must_run }
    if letter == 'X' { found[hour] = :out_of_service }
  }

  found
}

pub fn engine(picture: Str, carried: Carried = Carried { is_on: false, hours: 10 }) -> Generator {
  Generator {
    name: "Engine",
    min_kw: 200,
    max_kw: 800,
    running_cost: 0.1,
    start_cost: 50,
    min_hours_on: 3,
    min_hours_off: 2,
    carried,
    is_on: schedule(picture),
    marks: marks(picture),
  }
}

pub fn diesel(picture: Str) -> Generator {
  Generator {
    name: "Diesel",
    min_kw: 100,
    max_kw: 600,
    running_cost: 0.3,
    start_cost: 20,
    min_hours_on: 1,
    min_hours_off: 1,
    carried: Carried { is_on: false, hours: 100 },
    is_on: schedule(picture),
    marks: marks(picture),
  }
}

pub const friday = time.Date { year: 2027, month: 1, day: 8 }

// Every hour is the same, and the grid alone can meet it.
pub fn campus(generators: [Generator]) -> Plan {
  Plan {
    date: friday,
    grid_limit_kw: 1000,
    forecast: [Forecast { demand_kw: 1000, solar_kw: 100, price: 0.2 }; hours_in_day],
    generators,
  }
}

// It has a problem of every kind.
pub fn busy_day() -> Plan {
  var plan = campus([engine("######", Carried { is_on: true, hours: 30 }), diesel("..##.#")])
  plan.generators[1].min_hours_off = 2
  plan.forecast[1] = Forecast { demand_kw: 150, price: -0.05 }
  plan.forecast[3] = Forecast { demand_kw: 2500, price: 0.5 }
  plan
}

pub fn thursday(generators: [Generator]) -> Plan {
  Plan { ..campus(generators), date: time.Date { ..friday, day: 7 } }
}

// A plan that hands each generator over to Friday as its `carried` says.
pub fn thursday_leaving(generators: [Generator]) -> Plan {
  thursday(generators.map(generator => {
    left = generator.carried
    var is_on = [left.is_on; hours_in_day]
    for hour in 0..hours_in_day - left.hours { is_on[hour] = not left.is_on }
    Generator {
      ..generator,
      is_on,
      carried: Carried { ..left, hours: max(left.hours - hours_in_day, 0) },
    }
  }))
}

pub const example_plan: [u8] = embed "../example/2027-01-08.json"
pub const example_forecast: [u8] = embed "../example/forecast.csv"
