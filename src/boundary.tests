import ./jobs { defaults }
import ./pictures { black, cyan, magenta, yellow }

test "the solid inks go yellow, cyan, magenta, black" {
  inks = [yellow, cyan, magenta, black]
  for i, source in inks {
    for j, target in inks { expect needs_trap(source, target, defaults.step) == (i < j) }
  }
}

test "a pale tint of a dark ink spreads under a solid light one" {
  expect needs_trap(Color { black: 50 }, cyan, defaults.step)
}

test "a gap can open only if one ink falls by the step and another rises by it" {
  expect can_open_gap(Color { cyan: 25 }, black, defaults.step)
  expect not can_open_gap(Color { cyan: 24 }, black, defaults.step)
  expect not can_open_gap(yellow, yellow.over(magenta), defaults.step)
  expect not can_open_gap(paper, black, 1)
}

test "of two colors that are equally dark, the one with less black, magenta or cyan spreads" {
  expect needs_trap(Color { cyan: 170 }, Color { black: 60 }, defaults.step)
  expect needs_trap(Color { cyan: 190 }, Color { magenta: 150 }, defaults.step)
  expect needs_trap(Color { yellow: 225 }, Color { cyan: 60 }, defaults.step)
}
