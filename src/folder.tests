import file_details
import system { FakeDisk }
import ./generator { no_marks }
import ./samples { campus, diesel, engine, example_plan, friday }
import ./versions { OwnVersions, Versions }

with Fs, Disk, FileInfo, FileControl = FakeDisk.new(), OwnVersions = Versions {}

test "a plan reads back as it was saved" (drawn: Plan) {
  run_as_written()
  var plan = drawn
  for i, edit generator in plan.generators { generator.name = "{generator.name} {i}" }
  expect load_plan(".", plan.date) is none
  save_plan(".", plan)
  expect load_plan(".", plan.date) == plan
}

test "the latest earlier plan is found among other files" {
  io.make_folders("plans")
  io.save("plans/notes.json", "")
  for day in [2, 5, 8, 9] { save_plan("plans", Plan(time.Date { ..friday, day })) }
  expect load_latest_before("plans", friday)?.date == time.Date { ..friday, day: 5 }
  expect load_latest_before("plans", time.Date { ..friday, day: 2 }) is none
}

test "a plan whose link is broken isn't taken for no plan" {
  file_details.make_symlink("archive/2027-01-08.json", "2027-01-08.json")
  if each(false, true) {
    expect load_plan(".", friday) fails _
  } else {
    expect load_latest_before(".", time.Date { ..friday, day: 9 }) fails _
  }
}

test "a file that was edited into nonsense is refused, with the reason" {
  (good, bad, reason) = each(
    (`"min_kw": 200`, `"min_kw": 801`, "has a minimum output above its maximum"),
    (`"hours": 10`, `"hours": -10`, "carried.hours"),
    ("Diesel", "engine", "two generators are called engine"),
    ("Diesel", `a\nb`, "must be one line that isn't blank"),
    ("2027-01-08", "2027-01-07", "it's dated 2027-01-07"),
    (`"date"`, `"colour": 1, "date"`, "colour"),
  )
  save_plan(".", campus([engine("###"), diesel("")]))
  io.save("2027-01-08.json", io.read_text("2027-01-08.json").replace(good, bad))
  _ = load_plan(".", friday) catch BadPlan(problem) {
    expect problem.reason.contains(reason)
    return
  }

  expect false
}

test "a file that has lost a line is refused, and a value that it lacks is named" {
  run_as_written()
  var lines = plan_text(campus([engine("###")])).lines().map(each => Text(each))
  at = each(1..lines.size)
  lost = lines.remove(at)
  if not lost.ends_with(",") { lines[at - 1] = lines[at - 1].trim_suffix(",") }
  io.save("2027-01-08.json", lines.join("\n"))
  expect load_plan(".", friday) fails BadPlan { .. }
  if lost.cut(':') is (name, some(value))
      and not value.ends_with("[")
      and not value.ends_with("\{") {
    _ = load_plan(".", friday) catch BadPlan(problem) {
      expect problem.reason.contains(name.trim().replace(`"`, ""))
    }
  }
}

test "nothing else stands in for a figure, or for a whole hour" {
  hour = `{"demand_kw":7,"solar_kw":100,"price":0.2000},`
  (good, bad) = each((hour, ""), (hour, `{},`), (hour, "null,"), (":7,", ":null,"), (":7,", `:"",`))
  var plan = campus([])
  plan.forecast[17].demand_kw = 7
  io.save("2027-01-08.json", json.encode(plan).replace(good, bad))
  expect load_plan(".", friday) fails BadPlan { .. }
}

test "a plan that was saved before there were marks has none" {
  io.save("2027-01-08.json", example_plan)
  expect not example_plan.contains("marks")
  expect load_plan(".", friday) is some(plan)
    and plan.generators.map(unit => unit.marks) == [no_marks; 4]
}

test "a mark that contradicts its hour is damage" {
  hour = each(0, 11, 23)
  (letter, good, bad) =
    each(("R", "must_run", "out_of_service"), ("X", "out_of_service", "must_run"))
  saved = plan_text(campus([diesel(""), engine(".".repeat(hour) + letter)]))
  io.save("2027-01-08.json", saved.replace(good, bad))
  expect load_plan(".", friday) fails BadPlan {
    reason: "generators[1] has a mark that contradicts its on and off",
    ..,
  }
}
