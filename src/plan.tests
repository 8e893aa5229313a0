import ./amounts { max_hours }
import ./generator { Carried }
import ./samples { campus, diesel, engine, friday, marks }

const saturday = time.Date { ..friday, day: 9 }
const monday = time.Date { ..friday, day: 11 }

test "the next day has the same plant, as it was left, and no forecast" {
  next = campus([engine(".".repeat(22) + "##"), diesel("####")]).continued_on(saturday)
  expect next.date == saturday and next.grid_limit_kw == 1000
  expect next.forecast == Plan(saturday).forecast
  expect next.generators == [
    engine("#".repeat(hours_in_day), Carried { is_on: true, hours: 2 }),
    Generator { ..diesel(""), carried: Carried { is_on: false, hours: 20 } },
  ]
}

test "days that had no plan add to the hours carried over" {
  plan = campus([diesel("####")])
  expect plan.continued_on(monday).generators[0].carried.hours == 68
  expect plan.continued_on(time.Date { ..friday, year: 9999 }).generators[0].carried.hours
    == max_hours
}

test "an outage at 23:00 lasts all of a new day, and no other mark carries over" {
  evening = ".".repeat(22)
  plan = campus([engine("R{evening}X"), diesel("{evening}XR"), diesel("{evening}X.")])
  next = plan.continued_on(each(saturday, monday))
  expect next.generators.map(unit => unit.marks) == [marks("X".repeat(24)), no_marks, no_marks]
}

test "a schedule is copied by name, whatever the order or the capitals, and nothing else is" {
  old_engine = Generator {
    ..engine("..##", Carried { is_on: true, hours: 1 }),
    name: "ÉNGINE",
    max_kw: 900,
  }

  gone = Generator { ..diesel("######"), name: "Gone" }
  earlier = Plan { ..Plan(friday), generators: [diesel("#"), gone, old_engine] }
  spare = Generator { ..diesel("...#"), name: "Spare" }
  var plan = campus([Generator { ..engine("#"), name: "éngine" }, spare, diesel(".#")])
  expect plan.copy_schedule(earlier) == 0
  expect plan == campus([Generator { ..engine("..##"), name: "éngine" }, spare, diesel("#")])
}

test "a copy keeps this day's marks, counts those that differ, and brings none with it" {
  (earlier, before, after, refused) = each(
    ("####", ".XX", "#XX#", 2),
    ("", "#RR#", ".RR", 2),
    ("#.#.", "RXXR", "RXXR", 2),
    ("#.", "RX", "RX", 0),
    ("RX", ".#", "#.", 0),
    ("RX", "XR", "XR", 2),
    ("#".repeat(24), "X".repeat(24), "X".repeat(24), 24),
  )
  var plan = campus([engine(before), diesel(before)])
  expect plan.copy_schedule(campus([engine(earlier), diesel(earlier)])) == 2 * refused
  expect plan == campus([engine(after), diesel(after)])
}
