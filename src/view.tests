import ./desk { Desk }
import ./generator { Carried, Generator }
import ./keys { down, end, escape, right, shift_right }
import ./plan { Plan }
import ./samples { busy_day, campus, diesel, engine, schedule, thursday }
import ./sheet { Sheet }

test "the cursor moves by arrows or letters, and stops at the edges" {
  var desk = Desk(busy_day())
  _ = desk.press("hk{right}l{down}jj")
  expect desk.app.row == 1 and desk.app.hour == 2
  expect desk.press("{end}l").contains("at 23:00")
}

test "any plan can be drawn on a screen of any size" (plan: Plan, columns: u8, rows: u8) {
  var desk = Desk(plan, (Int(columns), Int(rows)))
  for _ in Tab.all { _ = desk.press("\t") }
  _ = desk.press("a")
}

test "Space toggles an hour, and the cost follows" {
  var desk = Desk(campus([diesel(""), engine("")]))
  expect desk.press("").contains("Cost 4,320.00")
  expect desk.press("jl ").contains("Cost 4,290.00")
  expect desk.app.draft.plan == campus([diesel(""), engine(".#")])
  expect desk.press(" ").contains("Cost 4,320.00")
}

test "Shift and an arrow extend a run or a rest" {
  var desk = Desk(campus([engine("")]))
  _ = desk.press("l L{shift_right}LL")
  expect desk.app.draft.plan.generators[0].is_on == schedule(".#####")
  _ = desk.press("lHH")
  expect desk.app.draft.plan.generators[0].is_on == schedule(".###")
}

test "changes are undone and redone one at a time" {
  var desk = Desk(campus([engine("")]))
  _ = desk.press(" HLLuuU")
  expect desk.app.draft.plan == campus([engine("##")])
  expect desk.press("uuu").contains("There's nothing to undo.")
  expect not desk.press(" ").contains("nothing to undo")
  expect desk.press("U").contains("There's nothing to redo.")
}

test "no keys move the cursor off the plan, or leave the sheet out of date" (
  is_empty: Bool,
  choices: List<u8>,
) {
  var desk = Desk(if is_empty { campus([]) } else { busy_day() })
  _ = desk.press("")
  for choice in choices {
    events = desk.session.active_events().filter(event => event != :key(:char('q'), :plain))
    desk.session.send_event(events[choice % events.size])
    _ = desk.press("")
    expect desk.app.row < max(desk.app.draft.plan.generators.size, 1)
    expect desk.app.draft.sheet == Sheet(desk.app.draft.plan)
  }
}

test "n goes from one problem to the next, and to the generator that's at fault" {
  all_day = "#".repeat(hours_in_day)
  var desk = Desk(campus([diesel(all_day), engine(all_day), engine("..#......#")]))
  expect desk.press("n").contains("at 03:00") and desk.app.row == 2
  expect desk.press("n").contains("at 10:00") and desk.press("n").contains("at 03:00")

  desk = Desk(campus([diesel(all_day), engine(all_day)]))
  expect desk.press("").contains("No problems.")
  expect desk.press("n").contains("There are no problems.")
}

test "a generator is typed in, and selected" {
  var desk = Desk(campus([engine("")]))
  _ = desk.press("aDiesel\t100\t600{down}0.3\t20\t1\t1\toff\t100\r ")
  expect desk.app.draft.plan == campus([engine(""), diesel("#")])
}

test "a refused form stays open at the field that's wrong" {
  var desk = Desk(campus([engine("")]))
  expect desk.press("e\t900\r").contains("Maximum output, kW: That's below the minimum output.")
  expect desk.app.draft.plan == campus([engine("")])
  _ = desk.press("950\r")
  expect desk.app.form is none
  expect desk.app.draft.plan == campus([Generator { ..engine(""), min_kw: 900, max_kw: 950 }])
}

test "letters typed in a form aren't commands, and Esc discards them" {
  var desk = Desk(busy_day())
  expect desk.press("equd ").contains("qud")
  _ = desk.press(escape)
  expect desk.app.form is none and desk.app.draft.plan == busy_day() and not desk.session.has_quit()
}

test "an hour's forecast and the grid's limit are typed in" {
  var desk = Desk(campus([]))
  expect desk.press("lf1500\rg1300\r").contains("Supply 1,400 + shortfall 100 - surplus 0")
}

test "a generator that's removed comes back with its hours" {
  var desk = Desk(busy_day())
  expect desk.press("jd").contains("Removed Diesel.") and desk.app.row == 0
  expect desk.press("dd e").contains("There are no generators yet.")
  _ = desk.press("uu")
  expect desk.app.draft.plan == busy_day()
}

test "undoing a new generator takes the cursor off it" {
  var desk = Desk(campus([engine("")]))
  _ = desk.press("aB\t1\t2\t0\t0\t0\t0\ton\t1\ru ")
  expect desk.app.draft.plan == campus([engine("#")])
}

test "the instructions can be read before they're exported" {
  var desk = Desk(busy_day())
  expect desk.press("4").contains("At 05:00, Diesel starts after resting 1 h of the 2 h it needs.")
  expect desk.press("1jllll 4").contains("06:00  STOP   Diesel")
}

test "carried hours are compared by name, whatever the order or the capitals" {
  left_on = Carried { is_on: true, hours: 1 }
  spare = Generator { ..diesel(""), name: "Spare" }
  var desk = Desk(campus([spare, diesel(""), engine("")]))
  desk.app.handover = :leaves([Generator { ..engine("", left_on), name: "ENGINE" }, diesel("")])
  expect desk.press("").contains("The earlier plan leaves Engine on 1 h.")
  expect not desk.press("c").contains("The earlier plan")
  expect desk.app.draft.plan == campus([spare, diesel(""), engine("", left_on)])
  expect desk.press("u").contains("The earlier plan leaves Engine on 1 h.")
}

test "the screen has the whole page, with a long line wrapped" {
  var desk = Desk(campus([engine("###")]))
  desk.app.has_clock_change = true
  lines = desk.press("4").lines().map(line => Text(line.trim_suffix("┃").trim_end()))
  expect lines[3..12].join("\n") == """

    Check before switching anything
    The clocks change on this day, but it's planned as 24 hours. Check minimum
    times across the change.

    Running as the day begins: none

    00:00  START  Engine  load to 800 kW
    03:00  STOP   Engine
    """
}

// These take one column or two, and one is made of two Chars.
table Letter | text: Str {
  narrow     | "x"
  accented   | "e\u{301}"
  wide       | "電"
}

fn spelled(letters: [Letter]) -> Text { letters.map(letter => letter.text).join("") }

test "every screen shows both ends of any name, whatever figures are beside it" (
  drawn: Generator,
  first: [Letter; 3],
  middle: (Letter, u8),
  last: [Letter; 3],
  extra_columns: u8,
) {
  (head, tail) = ("A{spelled(first)}", "{spelled(last)}Z")
  name = "{head}{middle.0.text.repeat(middle.1 % 100)}{tail}"
  carried = Carried { ..drawn.carried, is_on: true }
  var kept = drawn.marks
  for edit mark in kept {
    if mark is :out_of_service { mark = :unmarked }
  }

  plan = campus([Generator { ..drawn, name, carried, is_on: [true; hours_in_day], marks: kept }])
  for columns in [80, 80 + Int(extra_columns)] {
    var desk = Desk(plan, (columns, 24))
    chart = desk.press("").lines().map(line => Text(line))
    expect chart[5].starts_with(head) and chart[5].contains("{tail} ") and chart[5].ends_with(" kW")
    expect chart[10].count("✓") + chart[10].count("✗") == hours_in_day

    expect desk.press("3").lines().any(line => line.starts_with(head) and line.contains("{tail} "))
    expect desk.press("4")
      .replace("┃", "")
      .words()
      .map(word => Text(word))
      .join("")
      .contains("00:00set{name}loadto")

    // A form has the name as its title, and in its first field.
    form = desk.press("1e")
    for border in ["╭ ", "│ Name "] {
      expect form.lines().any(
        line => line.cut_text(border).1 is some(rest)
          and rest.contains(head)
          and rest.contains(tail)
      )
    }
  }
}

test "o and r set, replace and clear a mark, and H and L copy it" {
  (before, keys, after) = each(
    ("###", "lo", "#X#"),
    ("...", "lr", ".R"),
    (".R", "lo", ".X"),
    (".X", "lr", ".R"),
    ("RRRR.R", "lr", "R###.R"),
    ("XXXRX", "lo", "X..RX"),
    ("####", "loL", "#XX#"),
    ("", "llrHH", "RRR"),
    ("X#X#", "LLL", "XXXX"),
    ("X".repeat(24), "lo", "X"),
  )
  var desk = Desk(campus([diesel(""), engine(before)]))
  _ = desk.press("j{keys}")
  expect desk.app.draft.plan == campus([diesel(""), engine(after)])
}

test "Space, H and L refuse a marked hour, and say why" {
  (keys, hour, reason) = each(
    ("l ", 1, "out of service at 01:00. Press o"),
    ("ll ", 2, "must-run at 02:00. Press r"),
    ("LL", 0, "out of service at 01:00"),
    ("lL", 1, "must-run at 02:00"),
    ("llH", 2, "out of service at 01:00"),
    ("lllH", 3, "must-run at 02:00"),
  )
  var desk = Desk(campus([engine(".XR#")]))
  expect desk.press(keys).contains("Engine is marked {reason}")
  expect desk.app.draft.revision == 0 and desk.app.hour == hour
}

test "marks are undone and redone, and survive the generator's form" {
  var desk = Desk(campus([engine("###")]))
  _ = desk.press("oLlruuU")
  expect desk.app.draft.plan == campus([engine("XX#")])
  _ = desk.press("UeOther\r")
  expect desk.app.draft.plan == campus([Generator { ..engine("XXR"), name: "Other" }])
  _ = desk.press("dor")
  expect desk.app.draft.plan == campus([])
}

table RowKey   | text: Str {
  left         | "h"
  right        | "l"
  space        | " "
  out          | "o"
  run          | "r"
  extend_left  | "H"
  extend_right | "L"
}

// The model is a row of the letters that `engine` reads.
test "any keys leave a row as a plain model does" (keys: List<RowKey>, starts_at_end: Bool) {
  var desk = Desk(campus([engine("")]))
  var row = List.filled(24, u8('.')), at = if starts_at_end { 23 } else { 0 }
  _ = desk.press(if starts_at_end { end } else { "" })
  for key in keys {
    beside = (at + if key is :left | :extend_left { -1 } else { 1 }).clamp(0, 23)
    match key {
      :left | :right => at = beside
      :space => if row[at] is '.' | '#' {
        row[at] = if row[at] == '.' { '#' } else { '.' }
      }
      :out | :run => {
        (letter, cleared): (u8, u8) = if key is :out { ('X', '.') } else { ('R', '#') }
        var hour = at
        while row.get(hour) == letter {
          row[hour] = cleared
          hour += 1
        }

        if hour == at { row[at] = letter }
      }
      :extend_left | :extend_right => if row[beside] is '.' | '#' or row[beside] == row[at] {
        row[beside] = row[at]
        at = beside
      }
    }

    _ = desk.press(key.text)
    expect desk.app.draft.plan == campus([engine(row.utf8_lossy())]) and desk.app.hour == at
  }
}

test "s works on any screen, as one step, and counts an hour's problems once" {
  var desk = Desk(busy_day())
  screen = desk.press("{each(1..=4)}s")
  after = desk.app.draft.sheet.cost().total().text().with_commas()
  expect screen.lines().last_items(3)[..2] == [
    "Suggested the best schedule. Press u to undo.",
    "Cost 4,480.00 before, {after} after. 2 hours still have problems.",
  ]
  expect desk.app.draft.sheet.problems(desk.app.draft.plan).map(problem => problem.hour)
    == [1, 3, 3]

  suggested = desk.app.draft.plan
  expect desk.press("s").contains("Nothing changed. This is already the best schedule.")
  expect desk.press("u").contains("Undone.") and desk.app.draft.plan == busy_day()
  expect desk.press("U").contains("Redone.") and desk.app.draft.plan == suggested
}

test "s says why there's no suggestion, and changes nothing" {
  (generators, reason): (List<Generator>, Str) = each(
    ([], "there are no generators."),
    (List.filled(41, diesel("")), "there are more than 40 generators."),
    ([diesel(""), engine("XRX")], "Engine can't keep both its marks and its minimum times."),
  )
  var desk = Desk(campus(generators))
  expect desk.press("s").contains("No suggestion: {reason}") and desk.app.draft.revision == 0
}

test "s does nothing behind the help or a form" {
  var desk = Desk(busy_day())
  expect desk.press("?s").contains("suggest the day's schedule")
  _ = desk.press("{escape}es")
  expect desk.app.draft.revision == 0
}

test "y works on any screen, and one u brings back the whole plan" {
  var desk = Desk(campus([engine("#X"), diesel("R")]))
  desk.app.earlier_plan = thursday([diesel(""), engine("#####")])
  screen = desk.press("{each(1..=4)}y")
  expect screen.lines().last_items(4)[..3] == [
    "Repeated the schedule of Thu 2027-01-07. Press u to undo.",
    "Cost 4,320.00 before, 4,130.00 after. 23 hours still have problems.",
    "2 hours weren't copied, because of this day's marks.",
  ]
  _ = desk.press("yu")
  expect desk.app.draft.plan == campus([engine("#X"), diesel("R")])
  _ = desk.press("U")
  expect desk.app.draft.plan == campus([engine("#X###"), diesel("R")])
}

test "a y that changes nothing leaves nothing to undo, and keeps what there is to redo" {
  generators: List<Generator> = each([], [diesel("#")], [engine("R##")])
  var desk = Desk(campus(generators))
  desk.app.earlier_plan = thursday([engine("###")])
  screen = desk.press("g5\ruy")
  expect screen.contains("Nothing changed by repeating") and not screen.contains("marks")
  expect desk.press("u").contains("There's nothing to undo.")
  expect desk.press("U").contains("Redone.") and desk.app.draft.plan.grid_limit_kw == 5
}

test "y does nothing behind the help or a form" {
  var desk = Desk(busy_day())
  desk.app.earlier_plan = thursday([engine("")])
  expect desk.press("?y").contains("repeat the earlier plan's schedule")
  _ = desk.press("{escape}ey")
  expect desk.app.draft.revision == 0
}
