import ./desk { Desk }
import ./keys { escape }
import ./samples { busy_day, campus, diesel, engine, thursday, thursday_leaving }

test "s works on any screen, as one step, and counts an hour's problems once" {
  var desk = Desk(busy_day())
  screen = desk.press("{each(1..=4)}s")
  after = desk.app.draft.sheet.cost().total().text().with_commas()
  expect screen.lines().last_items(3)[..2] == [
    "Suggested the best schedule. Press u to undo.",
    "Cost 4,480.00 before, {after} after. 2 hours still have problems.",
  ]
  expect desk.app.draft.sheet.problems(desk.app.draft.plan).map(problem => problem.hour)
    == [1, 3, 3]

  suggested = desk.app.draft.plan
  expect desk.press("s").contains("Nothing changed. This is already the best schedule.")
  expect desk.press("u").contains("Undone.") and desk.app.draft.plan == busy_day()
  expect desk.press("U").contains("Redone.") and desk.app.draft.plan == suggested
}

test "s says why there's no suggestion, and changes nothing" {
  (generators, reason): (List<Generator>, Str) = each(
    ([], "there are no generators."),
    (List.filled(41, diesel("")), "there are more than 40 generators."),
    ([diesel(""), engine("XRX")], "Engine can't keep both its marks and its minimum times."),
  )
  var desk = Desk(campus(generators))
  expect desk.press("s").contains("No suggestion: {reason}") and desk.app.draft.revision == 0
}

test "s does nothing behind the help or a form" {
  var desk = Desk(busy_day())
  expect desk.press("?s").contains("suggest the day's schedule")
  _ = desk.press("{escape}es")
  expect desk.app.draft.revision == 0
}

test "y works on any screen, and one u brings back the whole plan" {
  var desk = Desk(campus([engine("#X"), diesel("R")]))
  desk.app.earlier = :found(thursday([diesel(""), engine("#####")]))
  screen = desk.press("{each(1..=4)}y")
  expect screen.lines().last_items(4)[..3] == [
    "Repeated the schedule of Thu 2027-01-07. Press u to undo.",
    "Cost 4,320.00 before, 4,130.00 after. 23 hours still have problems.",
    "2 hours weren't copied, because of this day's marks.",
  ]
  _ = desk.press("yu")
  expect desk.app.draft.plan == campus([engine("#X"), diesel("R")])
  _ = desk.press("U")
  expect desk.app.draft.plan == campus([engine("#X###"), diesel("R")])
}

test "a y that changes nothing leaves nothing to undo, and keeps what there is to redo" {
  generators: List<Generator> = each([], [diesel("#")], [engine("R##")])
  var desk = Desk(campus(generators))
  desk.app.earlier = :found(thursday([engine("###")]))
  screen = desk.press("g5\ruy")
  expect screen.contains("Nothing changed by repeating") and not screen.contains("marks")
  expect desk.press("u").contains("There's nothing to undo.")
  expect desk.press("U").contains("Redone.") and desk.app.draft.plan.grid_limit_kw == 5
}

test "y does nothing behind the help or a form" {
  var desk = Desk(busy_day())
  desk.app.earlier = :found(thursday([engine("")]))
  expect desk.press("?y").contains("repeat the earlier plan's schedule")
  _ = desk.press("{escape}ey")
  expect desk.app.draft.revision == 0
}

test "carried hours are compared by name, whatever the order or the capitals" {
  left_on = Carried { is_on: true, hours: 1 }
  spare = Generator { ..diesel(""), name: "Spare" }
  var desk = Desk(campus([spare, diesel(""), engine("")]))
  desk.app.earlier =
    :found(thursday_leaving([Generator { ..engine("", left_on), name: "ENGINE" }, diesel("")]))
  expect desk.press("").contains("The earlier plan leaves Engine on 1 h.")
  expect not desk.press("c").contains("The earlier plan")
  expect desk.app.draft.plan == campus([spare, diesel(""), engine("", left_on)])
  expect desk.press("u").contains("The earlier plan leaves Engine on 1 h.")
}
