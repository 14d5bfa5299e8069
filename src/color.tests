const cyan = Color { cyan: 255 }
const magenta = Color { magenta: 255 }
const yellow = Color { yellow: 255 }
const black = Color { black: 255 }

test "the solid inks go yellow, cyan, magenta, black" {
  inks = [yellow, cyan, magenta, black]
  for i, source in inks {
    for j, target in inks { expect spreads_under(source, target, 25) == (i < j) }
  }
}

test "a pale tint of a dark ink spreads under a solid light one" {
  expect spreads_under(Color { black: 50 }, cyan, 25)
}

test "a gap can open only if one ink falls by the step and another rises by it" {
  expect can_open_gap(Color { cyan: 25 }, black, 25)
  expect not can_open_gap(Color { cyan: 24 }, black, 25)
  expect not can_open_gap(yellow, yellow.over(magenta), 25)
  expect not can_open_gap(paper, black, 1)
}

test "of two colors that are equally dark, the one with less black, magenta or cyan spreads" {
  expect spreads_under(Color { cyan: 170 }, Color { black: 60 }, 25)
  expect spreads_under(Color { cyan: 190 }, Color { magenta: 150 }, 25)
  expect spreads_under(Color { yellow: 225 }, Color { cyan: 60 }, 25)
}

test "black and blue hide a trap, but red and green don't" {
  expect black.hides_trap() and cyan.over(magenta).hides_trap()
  expect not magenta.over(yellow).hides_trap() and not cyan.over(yellow).hides_trap()
  expect Color { black: 180 }.hides_trap() and not Color { black: 179 }.hides_trap()
}

test "a trap that doesn't fit keeps its hue" {
  orange = Color { magenta: 100, yellow: 200 }
  expect add_within_limit(black, orange, 555) == Color { ..orange, black: 255 }
  expect add_within_limit(black, orange, 405) == Color { magenta: 50, yellow: 100, black: 255 }
}

test "a pixel that's at or over the limit is left alone" {
  expect add_within_limit(black, yellow, each(255, 100, 0)) == black
}
