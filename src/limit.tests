import ./pictures { black, yellow }

test "a trap that doesn't fit keeps its hue" {
  orange = Color { magenta: 100, yellow: 200 }
  expect add_within_limit(black, orange, 555) == Color { ..orange, black: 255 }
  expect add_within_limit(black, orange, 405) == Color { magenta: 50, yellow: 100, black: 255 }
}

test "a pixel that's at or over the limit is left alone" {
  expect add_within_limit(black, yellow, each(255, 100, 0)) == black
}
