const header = "hour,demand_kw,solar_kw,price\n"

fn rows(from: Int, to: Int) -> Text {
  var text = ""
  for hour in from..to { text.add("{hour},1000,0,0.2\n") }
  text
}

fn refusal(text: Str) -> Text {
  _ = read_forecast(text) catch e { return "{e}" }
  "accepted"
}

test "any forecast reads back, whatever the order of its rows and columns" (
  forecast: [Forecast; hours_in_day],
) {
  var text = "\u{feff}Price, hour,note,solar_kw,demand_kw\r\n"
  for hour, each in reverse forecast {
    text.add("{each.price}, {clock(hour)},x,{each.solar_kw},{each.demand_kw}\r\n")
  }

  expect read_forecast(text) == forecast
}

test "each hour has to be there just once" {
  expect refusal(header + rows(0, 24)) == "accepted"
  expect refusal(header) == "there's no row for 00:00"
  expect refusal(header + rows(0, 23)) == "there's no row for 23:00"
  expect refusal(header + rows(0, 2) + rows(1, 24)) == "line 4: there's already a row for 01:00"
  expect refusal(header + rows(1, 25)) == "line 25: the hour must be 0 to 23, or 00:00 to 23:00"
  expect read_forecast(header + "7:30,1,1,1\n") fails BadHours.unreadable(2)
}

test "a number that doesn't fit is refused, and not rounded" {
  (cells, column) = each(
    ("10.5,0,0.2", "demand_kw"),
    ("1000000,0,0.2", "demand_kw"),
    ("10,-1,0.2", "solar_kw"),
    ("10,0,0.12345", "price"),
    ("10,0,10000", "price"),
    ("10,0,", "price"),
  )
  message = refusal("{header}0,{cells}\n{rows(1, 24)}")
  expect message.contains("line 2") and message.contains(column)
}
