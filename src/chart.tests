import ./desk { Desk }
import ./generator { Generator }
import ./samples { busy_day, campus, diesel, engine }

test "the chart shows the day, and the selected hour's numbers" {
  var desk = Desk(busy_day())
  expect desk.press("lll").lines()[2..12].join("\n") == """
                         00    03    06  08  10  12  14  16  18  20  22     at 03:00
    Demand               ▃▃▁▁▃▃▇▇▃▃▃▃▃▃▃▃▃▃▃▃▃▃▃▃▃▃▃▃▃▃▃▃▃▃▃▃▃▃▃▃▃▃▃▃▃▃▃▃   2,500 kW
    Grid price per kWh   ▄▄▁▁▄▄▇▇▄▄▄▄▄▄▄▄▄▄▄▄▄▄▄▄▄▄▄▄▄▄▄▄▄▄▄▄▄▄▄▄▄▄▄▄▄▄▄▄     0.5000
    Engine       on  30h ▇▇▂▂▇▇ON▇▇▇▇· · · · · · · · · · · · · · · · · ·      800 kW
    Diesel       off 99+ · · ▂▂▇▇· !▇· · · · · · · · · · · · · · · · · ·      600 kW
    Solar                ▇▇· ▇▇· ▇▇▇▇▇▇▇▇▇▇▇▇▇▇▇▇▇▇▇▇▇▇▇▇▇▇▇▇▇▇▇▇▇▇▇▇▇▇▇▇       0 kW
    Grid                 ▁▁· · ▇▇▁▁· ▇▇▇▇▇▇▇▇▇▇▇▇▇▇▇▇▇▇▇▇▇▇▇▇▇▇▇▇▇▇▇▇▇▇▇▇   1,000 kW
    Shortfall            · · · ▇▇· · · · · · · · · · · · · · · · · · · ·      100 kW
    Surplus              · ▇▇· · · · · · · · · · · · · · · · · · · · · ·        0 kW
    Covers any one loss  ✗ ✓ ✓ ✗ ✗ ✓ ✗ ✗ ✗ ✗ ✗ ✗ ✗ ✗ ✗ ✗ ✗ ✗ ✗ ✗ ✗ ✗ ✗ ✗   -1,100 kW
    """
}

test "the chart shows each mark by a letter, under the cursor too, and the help explains them" {
  (columns, keys, row) = each(
    (80, "j", "XXXX· R▇R▇R▇· !▇!X!R!X· "),
    (80, "llllllll", "XXXX· R▇R▇R▇· !▇XX!R!X· "),
    (80, "llll", "XXXX· R▇RRR▇· !▇!X!R!X· "),
    (60, "llll", "XX·RRR·!XRX·"),
  )
  var desk = Desk(campus([engine("XX.RRR.#XRX"), diesel("")]), (columns, 24))
  expect desk.press(keys).lines()[5].contains(row)
  expect desk.press("?").contains("X  R              marked out of service; marked must-run")
}

test "the generators scroll with the cursor" {
  var desk = Desk(campus(List.filled_by(40, i => Generator { ..engine(""), name: "Unit {i + 1}" })))
  expect not desk.press("").contains("Unit 40")
  screen = desk.press("j".repeat(39))
  expect screen.contains("Unit 40") and screen.contains("-40 of 40") and screen.contains("Surplus")
}
