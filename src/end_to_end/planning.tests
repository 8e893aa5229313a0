// Planning a day by hand.
import server/scenarios
import ./machine { friday_page, launch, on_friday, press, quit, read_page, screen, with_example }

test "two long names that differ at the end can be told apart" with scenarios {
  with_example(() => {
    app = launch(on_friday, "CHP engine")
    press(app, "jjeStandby diesel 1\r LjeStandby diesel 2\r Lx", "Exported")
    rows = screen(app).lines()[6..9].map(line => Text(line))
    quit(app)
    expect rows[0].starts_with("Gas turbine ")
    for number in [1, 2] {
      label = rows[number].cut_text(" off ").0.trim()
      expect label.starts_with("Stan") and label.ends_with("el {number}")
      expect rows[number].count("·") == 22  // It runs in the other two hours.
      expect read_page(friday_page).contains("START  Standby diesel {number}  load to")
    }
  })
}
