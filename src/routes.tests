import ./generator { Carried, Mark, no_marks }
import ./samples { engine }

fn Routes.has(self, schedule: [Bool]) -> Bool {
  var place = 0
  for hour, is_on in schedule {
    junction = @at[hour][place]
    place =
      (if is_on == junction.is_on { junction.stay } else { junction.switch }) else return false
    expect @at[hour + 1][place].is_on == is_on
  }

  true
}

fn is_allowed(generator: Generator, is_on: [Bool; hours_in_day]) -> Bool {
  tried = Generator { ..generator, is_on, marks: no_marks }
  for hour, mark in generator.marks {
    contradiction: Mark = if is_on[hour] { :out_of_service } else { :must_run }
    if mark == contradiction or tried.switches_too_soon(hour) { return false }
  }

  true
}

test "marks that can't be kept along with the minimum times leave no route" {
  rested = Carried { is_on: false, hours: 10 }
  (picture, carried, is_possible) = each(
    ("XRX", rested, false),
    ("X.R.X", rested, true),
    ("RXR", Carried { is_on: true, hours: 10 }, false),
    ("R", Carried { is_on: false, hours: 1 }, false),
    (".R", Carried { is_on: false, hours: 1 }, true),
    (".X", Carried { is_on: true, hours: 1 }, false),
    ("..X", Carried { is_on: true, hours: 1 }, true),
    ("{".".repeat(22)}XR", rested, true),
  )
  expect (find_routes(engine(picture, carried)) is not none) == is_possible
}

type Short = Int where 0 <= it <= 8
type Start = Int where 0 <= it <= hours_in_day - 6

// The hours before and after the six are marked, so that every schedule can be tried.
test "the routes are just the allowed schedules" (
  drawn: Generator,
  short: (Short, Short, Short)?,
  from: Start,
  is_on_after: Bool,
) {
  var generator = copy drawn
  if short is some(hours) {
    (generator.min_hours_on, generator.min_hours_off, generator.carried.hours) = hours
  }

  for hour in 0..hours_in_day {
    is_on = if hour < from { drawn.carried.is_on } else { is_on_after }
    if not from <= hour < from + 6 {
      generator.set_hour(hour, if is_on { :must_run } else { :out_of_service }, is_on)
    }
  }

  routes = find_routes(generator)
  var is_possible = false
  for choice in 0..64 {
    var schedule = copy generator.is_on
    for bit in 0..6 { schedule[from + bit] = (choice >> bit) & 1 == 1 }
    expect (routes?.has(schedule) else false) == is_allowed(generator, schedule)
    if is_allowed(generator, schedule) { is_possible = true }
  }

  expect (routes is not none) == is_possible
}

test "minimum times of up to 8 hours never need more than 16 junctions" {
  carried = Carried { is_on: each(false, true), hours: each(0, 3, 8) }
  generator = Generator {
    ..engine("", carried),
    min_hours_on: each(0..9),
    min_hours_off: each(0..9),
  }

  expect find_routes(generator) is some(routes) and routes.at.all(junctions => junctions.size <= 16)
}
