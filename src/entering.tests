import ./desk { Desk }
import ./generator { Generator }
import ./keys { down, escape }
import ./samples { busy_day, campus, diesel, engine }

test "a generator is typed in, and selected" {
  var desk = Desk(campus([engine("")]))
  _ = desk.press("aDiesel\t100\t600{down}0.3\t20\t1\t1\toff\t100\r ")
  expect desk.app.draft.plan == campus([engine(""), diesel("#")])
}

test "an hour's forecast and the grid's limit are typed in" {
  var desk = Desk(campus([]))
  expect desk.press("lf1500\rg1300\r").contains("Supply 1,400 + shortfall 100 - surplus 0")
}

test "a refused form stays open at the field that's wrong" {
  var desk = Desk(campus([engine("")]))
  expect desk.press("e\t900\r").contains("Maximum output, kW: That's below the minimum output.")
  expect desk.app.draft.plan == campus([engine("")])
  _ = desk.press("950\r")
  expect desk.app.form is none
  expect desk.app.draft.plan == campus([Generator { ..engine(""), min_kw: 900, max_kw: 950 }])
}

test "letters typed in a form aren't commands, and Esc discards them" {
  var desk = Desk(busy_day())
  expect desk.press("equd ").contains("qud")
  _ = desk.press(escape)
  expect desk.app.form is none and desk.app.draft.plan == busy_day() and not desk.session.has_quit()
}

test "a generator that's removed comes back with its hours" {
  var desk = Desk(busy_day())
  expect desk.press("jd").contains("Removed Diesel.") and desk.app.row == 0
  expect desk.press("dd e").contains("There are no generators yet.")
  _ = desk.press("uu")
  expect desk.app.draft.plan == busy_day()
}
