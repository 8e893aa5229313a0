// Everything that the energy manager enters for one day.
import time
import ./amounts { Kw, Price, hours_in_day }
import ./generator { Generator }

// What's expected in one hour. `price` is the grid's.
pub data Forecast { demand_kw: Kw = 0, solar_kw: Kw = 0, price: Price = 0 }

pub data Plan {
  date: time.Date,
  grid_limit_kw: Kw,  // the most that can be imported
  forecast: [Forecast; hours_in_day],
  generators: List<Generator>,
}

pub fn Plan.new(date: time.Date) -> Plan {
  Plan { date, grid_limit_kw: 0, forecast: [Forecast {}; hours_in_day], generators: [] }
}
