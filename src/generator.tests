import ./samples { engine }

fn too_soon(generator: Generator) -> List<Int> {
  var hours = List<Int>()
  for hour in 0..hours_in_day {
    if generator.switches_too_soon(hour) { hours.push(hour) }
  }

  hours
}

test "a run has to last the minimum running time" {
  expect too_soon(engine("..###")) == []
  expect too_soon(engine("..##")) == [4]
}

test "a rest has to last the minimum resting time" {
  expect too_soon(engine("###..###")) == []
  expect too_soon(engine("###.###")) == [4]
}

test "yesterday's running hours count" {
  expect too_soon(engine("#", Carried { is_on: true, hours: 2 })) == []
  expect too_soon(engine("#", Carried { is_on: true, hours: 1 })) == [1]
  expect too_soon(engine("", Carried { is_on: true, hours: 3 })) == []
  expect too_soon(engine("", Carried { is_on: true, hours: 2 })) == [0]
}

test "yesterday's resting hours count" {
  expect too_soon(engine(".###", Carried { is_on: false, hours: 1 })) == []
  expect too_soon(engine("###", Carried { is_on: false, hours: 1 })) == [0]
  expect too_soon(engine(".###", Carried { is_on: false, hours: 0 })) == [1]
}

test "yesterday's hours don't count once the state has changed" {
  expect too_soon(engine("##", Carried { is_on: false, hours: 50 })) == [2]
  expect too_soon(engine(".###", Carried { is_on: true, hours: 50 })) == [1]
}

test "a run that reaches midnight is carried into the next day" {
  late = engine(".".repeat(22) + "##")
  expect too_soon(late) == []
  expect late.carried_forward() == Carried { is_on: true, hours: 2 }
}

test "a whole day in one state adds to what was carried" {
  expect engine("").carried_forward() == Carried { is_on: false, hours: 34 }
  expect engine("", Carried { is_on: true, hours: 9 }).carried_forward().hours == 24
  expect engine("", Carried { is_on: false, hours: max_hours }).carried_forward().hours == max_hours
}

type Short = Int where 0 <= it <= 60

test "two days in a row are judged as one long day would be" (
  days: [[Bool; hours_in_day]; 2],
  was_on: Bool,
  held: Short,
  min_hours_on: Short,
  min_hours_off: Short,
) {
  var generator = Generator { ..engine(""), min_hours_on, min_hours_off }
  generator.carried = Carried { is_on: was_on, hours: held }
  var state = was_on, hours: Int = held
  for day in days {
    generator.is_on = day
    for hour, is_on in day {
      needed = if state { min_hours_on } else { min_hours_off }
      expect generator.switches_too_soon(hour) == (is_on != state and hours < needed)
      hours = if is_on == state { hours + 1 } else { 1 }
      state = is_on
    }

    generator.carried = generator.carried_forward()
  }
}
