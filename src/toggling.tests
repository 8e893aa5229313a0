import ./desk { Desk }
import ./generator { Generator }
import ./keys { end, shift_right }
import ./samples { campus, diesel, engine, schedule }

test "Space toggles an hour, and the cost follows" {
  var desk = Desk(campus([diesel(""), engine("")]))
  expect desk.press("").contains("Cost 4,320.00")
  expect desk.press("jl ").contains("Cost 4,290.00")
  expect desk.app.draft.plan == campus([diesel(""), engine(".#")])
  expect desk.press(" ").contains("Cost 4,320.00")
}

test "Shift and an arrow extend a run or a rest" {
  var desk = Desk(campus([engine("")]))
  _ = desk.press("l L{shift_right}LL")
  expect desk.app.draft.plan.generators[0].is_on == schedule(".#####")
  _ = desk.press("lHH")
  expect desk.app.draft.plan.generators[0].is_on == schedule(".###")
}

test "o and r set, replace and clear a mark, and H and L copy it" {
  (before, keys, after) = each(
    ("###", "lo", "#X#"),
    ("...", "lr", ".R"),
    (".R", "lo", ".X"),
    (".X", "lr", ".R"),
    ("RRRR.R", "lr", "R###.R"),
    ("XXXRX", "lo", "X..RX"),
    ("####", "loL", "#XX#"),
    ("", "llrHH", "RRR"),
    ("X#X#", "LLL", "XXXX"),
    ("X".repeat(24), "lo", "X"),
  )
  var desk = Desk(campus([diesel(""), engine(before)]))
  _ = desk.press("j{keys}")
  expect desk.app.draft.plan == campus([diesel(""), engine(after)])
}

test "Space, H and L refuse a marked hour, and say why" {
  (keys, hour, reason) = each(
    ("l ", 1, "out of service at 01:00. Press o"),
    ("ll ", 2, "must-run at 02:00. Press r"),
    ("LL", 0, "out of service at 01:00"),
    ("lL", 1, "must-run at 02:00"),
    ("llH", 2, "out of service at 01:00"),
    ("lllH", 3, "must-run at 02:00"),
  )
  var desk = Desk(campus([engine(".XR#")]))
  expect desk.press(keys).contains("Engine is marked {reason}")
  expect desk.app.draft.revision == 0 and desk.app.hour == hour
}

test "marks are undone and redone, and survive the generator's form" {
  var desk = Desk(campus([engine("###")]))
  _ = desk.press("oLlruuU")
  expect desk.app.draft.plan == campus([engine("XX#")])
  _ = desk.press("UeOther\r")
  expect desk.app.draft.plan == campus([Generator { ..engine("XXR"), name: "Other" }])
  _ = desk.press("dor")
  expect desk.app.draft.plan == campus([])
}

table RowKey   | text: Str {
  left         | "h"
  right        | "l"
  space        | " "
  out          | "o"
  run          | "r"
  extend_left  | "H"
  extend_right | "L"
}

// The model is a row of the letters that `engine` reads.
test "any keys leave a row as a plain model does" (keys: List<RowKey>, starts_at_end: Bool) {
  var desk = Desk(campus([engine("")]))
  var row = List.filled(24, u8('.')), at = if starts_at_end { 23 } else { 0 }
  _ = desk.press(if starts_at_end { end } else { "" })
  for key in keys {
    beside = (at + if key is :left | :extend_left { -1 } else { 1 }).clamp(0, 23)
    match key {
      :left | :right => at = beside
      :space => if row[at] is '.' | '#' {
        row[at] = if row[at] == '.' { '#' } else { '.' }
      }
      :out | :run => {
        (letter, cleared): (u8, u8) = if key is :out { ('X', '.') } else { ('R', '#') }
        var hour = at
        while row.get(hour) == letter {
          row[hour] = cleared
          hour += 1
        }

        if hour == at { row[at] = letter }
      }
      :extend_left | :extend_right => if row[beside] is '.' | '#' or row[beside] == row[at] {
        row[beside] = row[at]
        at = beside
      }
    }

    _ = desk.press(key.text)
    expect desk.app.draft.plan == campus([engine(row.utf8_lossy())]) and desk.app.hour == at
  }
}
