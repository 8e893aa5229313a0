import ./samples { diesel, engine }

test "a name is repeated even in other capitals" {
  expect repeated_name([engine(""), diesel("")]) is none
  expect repeated_name([engine(""), Generator { ..diesel(""), name: "ENGINE" }]) == "ENGINE"
}
