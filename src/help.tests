import ./desk { Desk, screen_of }
import ./keys { escape }
import ./samples { busy_day, campus }

test "all of the help can be read at 80 by 24" {
  screen = screen_of(App { ..App(campus([])), shows_help: true })
  for (term, meaning) in keys + marks {
    expect screen.lines().any(line => line.contains("│ {term} ") and line.contains(" {meaning} "))
  }
}

test "help covers the plan until it's closed" {
  var desk = Desk(busy_day())
  expect desk.press("? d").contains("whether losing any one source could be covered")
  expect not desk.press(escape).contains("Help") and desk.app.draft.plan == busy_day()
}
