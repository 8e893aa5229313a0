// Generators and plans for the other tests.
import ./amounts { hours_in_day }
import ./generator { Carried, Generator }

// Reads a day such as "..###", which runs from 02:00 to 05:00. It's off in any hours left out.
pub fn schedule(picture: Str) -> [Bool; hours_in_day] {
  var is_on = [false; hours_in_day]
  for hour, mark in picture.bytes { is_on[hour] = mark == '#' }
  is_on
}

pub fn engine(picture: Str, carried: Carried = Carried { is_on: false, hours: 10 }) -> Generator {
  Generator {
    name: "Engine",
    min_kw: 200,
    max_kw: 800,
    running_cost: 0.1,
    start_cost: 50,
    min_hours_on: 3,
    min_hours_off: 2,
    carried,
    is_on: schedule(picture),
  }
}
