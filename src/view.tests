import ./desk { Desk }
import ./generator { Carried, Generator }
import ./plan { Plan }
import ./samples { busy_day, campus, engine }

test "any plan can be drawn on a screen of any size" (plan: Plan, columns: u8, rows: u8) {
  var desk = Desk(plan, (Int(columns), Int(rows)))
  for _ in Tab.all { _ = desk.press("\t") }
  _ = desk.press("a")
}

test "the instructions can be read before they're exported" {
  var desk = Desk(busy_day())
  expect desk.press("4").contains("At 05:00, Diesel starts after resting 1 h of the 2 h it needs.")
  expect desk.press("1jllll 4").contains("06:00  STOP   Diesel")
}

test "the screen has the whole page, with a long line wrapped" {
  var desk = Desk(campus([engine("###")]))
  desk.app.has_clock_change = true
  lines = desk.press("4").lines().map(line => Text(line.trim_suffix("┃").trim_end()))
  expect lines[3..12].join("\n") == """

    Check before switching anything
    The clocks change on this day, but it's planned as 24 hours. Check minimum
    times across the change.

    Running as the day begins: none

    00:00  START  Engine  load to 800 kW
    03:00  STOP   Engine
    """
}

// These take one column or two, and one is made of two Chars.
table Letter | text: Str {
  narrow     | "x"
  accented   | "e\u{301}"
  wide       | "電"
}

fn spelled(letters: [Letter]) -> Text { letters.map(letter => letter.text).join("") }

test "every screen shows both ends of any name, whatever figures are beside it" (
  drawn: Generator,
  first: [Letter; 3],
  middle: (Letter, u8),
  last: [Letter; 3],
  extra_columns: u8,
) {
  (head, tail) = ("A{spelled(first)}", "{spelled(last)}Z")
  name = "{head}{middle.0.text.repeat(middle.1 % 100)}{tail}"
  carried = Carried { ..drawn.carried, is_on: true }
  var kept = drawn.marks
  for edit mark in kept {
    if mark is :out_of_service { mark = :unmarked }
  }

  plan = campus([Generator { ..drawn, name, carried, is_on: [true; hours_in_day], marks: kept }])
  for columns in [80, 80 + Int(extra_columns)] {
    var desk = Desk(plan, (columns, 24))
    chart = desk.press("").lines().map(line => Text(line))
    expect chart[5].starts_with(head) and chart[5].contains("{tail} ") and chart[5].ends_with(" kW")
    expect chart[10].count("✓") + chart[10].count("✗") == hours_in_day

    expect desk.press("3").lines().any(line => line.starts_with(head) and line.contains("{tail} "))
    expect desk.press("4")
      .replace("┃", "")
      .words()
      .map(word => Text(word))
      .join("")
      .contains("00:00set{name}loadto")

    // A form has the name as its title, and in its first field.
    form = desk.press("1e")
    for border in ["╭ ", "│ Name "] {
      expect form.lines().any(
        line => line.cut_text(border).1 is some(rest)
          and rest.contains(head)
          and rest.contains(tail)
      )
    }
  }
}
