import ./desk { Desk }
import ./keys { down, end, right }
import ./samples { busy_day, campus, diesel, engine }
import ./sheet { Sheet }

test "the cursor moves by arrows or letters, and stops at the edges" {
  var desk = Desk(busy_day())
  _ = desk.press("hk{right}l{down}jj")
  expect desk.app.row == 1 and desk.app.hour == 2
  expect desk.press("{end}l").contains("at 23:00")
}

test "n goes from one problem to the next, and to the generator that's at fault" {
  all_day = "#".repeat(hours_in_day)
  var desk = Desk(campus([diesel(all_day), engine(all_day), engine("..#......#")]))
  expect desk.press("n").contains("at 03:00") and desk.app.row == 2
  expect desk.press("n").contains("at 10:00") and desk.press("n").contains("at 03:00")

  desk = Desk(campus([diesel(all_day), engine(all_day)]))
  expect desk.press("").contains("No problems.")
  expect desk.press("n").contains("There are no problems.")
}

test "changes are undone and redone one at a time" {
  var desk = Desk(campus([engine("")]))
  _ = desk.press(" HLLuuU")
  expect desk.app.draft.plan == campus([engine("##")])
  expect desk.press("uuu").contains("There's nothing to undo.")
  expect not desk.press(" ").contains("nothing to undo")
  expect desk.press("U").contains("There's nothing to redo.")
}

test "undoing a new generator takes the cursor off it" {
  var desk = Desk(campus([engine("")]))
  _ = desk.press("aB\t1\t2\t0\t0\t0\t0\ton\t1\ru ")
  expect desk.app.draft.plan == campus([engine("#")])
}

test "no keys move the cursor off the plan, or leave the sheet out of date" (
  is_empty: Bool,
  choices: List<u8>,
) {
  var desk = Desk(if is_empty { campus([]) } else { busy_day() })
  _ = desk.press("")
  for choice in choices {
    events = desk.session.active_events().filter(event => event != :key(:char('q'), :plain))
    desk.session.send_event(events[choice % events.size])
    _ = desk.press("")
    expect desk.app.row < max(desk.app.draft.plan.generators.size, 1)
    expect desk.app.draft.sheet == Sheet(desk.app.draft.plan)
  }
}
