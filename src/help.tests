import ./desk { screen_of }
import ./samples { campus }

test "all of the help can be read at 80 by 24" {
  screen = screen_of(App { ..App(campus([])), shows_help: true })
  for (term, meaning) in keys + marks {
    expect screen.lines().any(line => line.contains("│ {term} ") and line.contains(" {meaning} "))
  }
}
