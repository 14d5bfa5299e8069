// The terms for --keep-away, written from NOTES.md.
part of rules

// The pixels to the left and right of pixel x, and above and below it. Nothing off the page counts,
// so the pixel stands in for a missing one.
spec fn sides_of(above: Row, row: Row, below: Row, x: Int) -> [Color; 4] {
  [row.pixel(max(x - 1, 0)), row.pixel(min(x + 1, row.width - 1)), above.pixel(x), below.pixel(x)]
}

// Whether the row has a black at x or beside it.
pub spec fn has_black_near(row: Row, x: Int, level: Int) -> Bool {
  max(row.pixel(x).black, max(row.pixel(x - 1).black, row.pixel(x + 1).black)) >= level
}

pub spec fn is_rim_in(above: Row, row: Row, below: Row, x: Int, level: Int) -> Bool {
  opaque

  row.pixel(x).black < level
    and (has_black_near(above, x, level)
      or has_black_near(row, x, level)
      or has_black_near(below, x, level))
}

// The least of an ink in the color, and in the row's pixels at x and beside it with less black ink.
spec fn least_in_less_black(color: Color, row: Row, x: Int, ink: Ink) -> Int {
  left = less_black_of(row.pixel(max(x - 1, 0)), color)
  middle = less_black_of(row.pixel(x), color)
  right = less_black_of(row.pixel(min(x + 1, row.width - 1)), color)
  min(min(amount(color, ink), amount(middle, ink)), min(amount(left, ink), amount(right, ink)))
}

spec fn less_black_of(a: Color, b: Color) -> Color {
  if a.black < b.black { a } else { b }
}

spec fn amount_allowed(above: Row, row: Row, below: Row, x: Int, ink: Ink) -> Int {
  here = row.pixel(x)
  min(
    least_in_less_black(here, row, x, ink),
    min(least_in_less_black(here, above, x, ink), least_in_less_black(here, below, x, ink)),
  )
}

// The neighbor's color if the rim strands it, and otherwise paper.
pub spec fn if_stranded(neighbor: Color, rim: Color, allows: Color, step: Int) -> Color {
  opaque

  is_stranded = share_an_ink(neighbor, rim)
    and not share_an_ink(neighbor, allows)
    and has_more_of_an_ink(neighbor, paper, step)
    and neighbor.black == 0
    and not needs_trap(neighbor, rim, step)
  if is_stranded { neighbor } else { paper }
}

// What pixel x of a row is like, if it's a rim.
pub spec fn rim_in(above: Row, row: Row, below: Row, x: Int, step: Int) -> Rim {
  opaque

  (here, sides) = (row.pixel(x), sides_of(above, row, below, x))
  allows = Color {
    cyan: u8(amount_allowed(above, row, below, x, :cyan)),
    magenta: u8(amount_allowed(above, row, below, x, :magenta)),
    yellow: u8(amount_allowed(above, row, below, x, :yellow)),
  }

  is_sharp = any side in sides {
    side.black - here.black >= step or here.black - side.black >= step
  }

  stranded = [
    if_stranded(sides[0], here, allows, step),
    if_stranded(sides[1], here, allows, step),
    if_stranded(sides[2], here, allows, step),
    if_stranded(sides[3], here, allows, step),
  ]

  Rim { is_sharp, allows, stranded }
}
