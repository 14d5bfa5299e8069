import ./pictures { black, cyan, magenta, yellow }

test "black and blue hide a trap, but red and green don't" {
  expect black.hides_trap() and cyan.over(magenta).hides_trap()
  expect not magenta.over(yellow).hides_trap() and not cyan.over(yellow).hides_trap()
  expect Color { black: 180 }.hides_trap() and not Color { black: 179 }.hides_trap()
}
