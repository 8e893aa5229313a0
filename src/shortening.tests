test "a name is whole if it fits, and otherwise fills its column" {
  expect shorten("Gas turbine", 11) == "Gas turbine"
  expect shorten("Gas turbine", 10) == "Gas t…bine"
  expect shorten("Standby diesel 1", 12) == "Standb…sel 1"
}

test "four characters are kept at each end, however little room there is" {
  expect shorten("Standby diesel 1", 0) == "Stan…el 1"
  expect shorten("Diesel A", 0) == "Diesel A"
  expect shorten("非常用予備発電機第一号", 12) == "非常用予…機第一号"
}
