import ./samples { campus }

test "all of the help can be read at 80 by 24" {
  var app = App { ..App(campus([])), shows_help: true }, session = ui.Session.new((80, 24))
  screen =
    session.render((edit provider) => with ui.View = edit provider { show_help(edit app) }).text()
  for (term, meaning) in keys + marks {
    expect screen.lines().any(line => line.contains("│ {term} ") and line.contains(" {meaning} "))
  }
}
