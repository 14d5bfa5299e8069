// The terms for --keep-away, written from NOTES.md.
part of rules

// The pixels to the left and right of pixel x, and above and below it. Nothing off the page counts,
// so the pixel stands in for a missing one.
spec fn sides_of(above: Row, row: Row, below: Row, x: Int) -> [Color; 4] {
  [row.pixel(max(x - 1, 0)), row.pixel(min(x + 1, row.width - 1)), above.pixel(x), below.pixel(x)]
}

// Whether the row has a black at x or beside it.
pub spec fn has_black_near(row: Row, x: Int, level: Int) -> Bool {
  max(row.pixel(x).black, max(row.pixel(x - 1).black, row.pixel(x + 1).black)) >= level
}

pub spec fn is_rim_in(above: Row, row: Row, below: Row, x: Int, level: Int) -> Bool {
  opaque

  row.pixel(x).black < level
    and (has_black_near(above, x, level)
      or has_black_near(row, x, level)
      or has_black_near(below, x, level))
}

// The least of an ink in the color, and in the row's pixels at x and beside it with less black ink.
spec fn least_in_less_black(color: Color, row: Row, x: Int, ink: Ink) -> Int {
  left = less_black_of(row.pixel(max(x - 1, 0)), color)
  middle = less_black_of(row.pixel(x), color)
  right = less_black_of(row.pixel(min(x + 1, row.width - 1)), color)
  min(min(amount(color, ink), amount(middle, ink)), min(amount(left, ink), amount(right, ink)))
}

spec fn less_black_of(a: Color, b: Color) -> Color {
  if a.black < b.black { a } else { b }
}

spec fn amount_allowed(above: Row, row: Row, below: Row, x: Int, ink: Ink) -> Int {
  here = row.pixel(x)
  min(
    least_in_less_black(here, row, x, ink),
    min(least_in_less_black(here, above, x, ink), least_in_less_black(here, below, x, ink)),
  )
}

// The neighbor's color if the rim strands it, and otherwise paper.
pub spec fn if_stranded(
  neighbor: Color,
  rim: Color,
  allows: Color,
  step: Int,
  drift: Int,
) -> Color {
  opaque

  is_stranded = share_an_ink(neighbor, rim)
    and not share_an_ink(neighbor, allows)
    and has_more_of_an_ink(neighbor, paper, step)
    and neighbor.black == 0
    and (not needs_trap(neighbor, rim, step) or are_close(neighbor, rim, drift))
  if is_stranded { neighbor } else { paper }
}

// What pixel x of a row is like, if it's a rim.
pub spec fn rim_in(above: Row, row: Row, below: Row, x: Int, step: Int, drift: Int) -> Rim {
  opaque

  (here, sides) = (row.pixel(x), sides_of(above, row, below, x))
  allows = Color {
    cyan: u8(amount_allowed(above, row, below, x, :cyan)),
    magenta: u8(amount_allowed(above, row, below, x, :magenta)),
    yellow: u8(amount_allowed(above, row, below, x, :yellow)),
  }

  is_sharp = any side in sides {
    side.black - here.black >= step or here.black - side.black >= step
  }

  stranded = [
    if_stranded(sides[0], here, allows, step, drift),
    if_stranded(sides[1], here, allows, step, drift),
    if_stranded(sides[2], here, allows, step, drift),
    if_stranded(sides[3], here, allows, step, drift),
  ]

  Rim { is_sharp, allows, stranded }
}

// A place on the page, and the rim that might be there.
pub spec data RimPlace { x: Int, y: Int, rim: Rim }

// Without --keep-away, a page has no blacks and no rims.
pub spec fn is_black(color: Color, settings: Settings) -> Bool {
  settings.black_level is some(level) and color.black >= level
}

pub spec fn is_rim(page: [Row], x: Int, y: Int, settings: Settings) -> Bool {
  settings.black_level is some(level)
    and 0 <= y < page.size
    and 0 <= x < page[y].width
    and is_rim_in(page[max(y - 1, 0)], page[y], page[min(y + 1, page.size - 1)], x, level)
}

// What the pixel at (x, y) is like, if it's a rim.
pub spec fn rim_at(page: [Row], x: Int, y: Int, settings: Settings) -> Rim {
  if y < 0 or y >= page.size { return Rim { is_sharp: false, allows: paper } }
  (above, below) = (page[max(y - 1, 0)], page[min(y + 1, page.size - 1)])
  rim_in(above, page[y], below, x, settings.step, drift_of(settings))
}

// Whether the place has that rim, and is within the trap width of (x, y).
pub spec fn is_rim_in_reach(
  page: [Row],
  from: RimPlace,
  x: Int,
  y: Int,
  settings: Settings,
) -> Bool {
  opaque

  is_rim(page, from.x, from.y, settings)
    and from.rim == rim_at(page, from.x, from.y, settings)
    and is_within(from.x - x, from.y - y, settings.trap_width)
}

// Whether the pixel is a black or a rim, within the trap width of a sharp rim.
pub spec fn may_lose_ink(page: [Row], x: Int, y: Int, settings: Settings) -> Bool {
  opaque

  settings.trap_width > 0
    and (is_black(pixel(page, x, y), settings) or is_rim(page, x, y, settings))
    and any from: RimPlace {
      is_rim_in_reach(page, from, x, y, settings) and from.rim.is_sharp
    }
}

// What a black or a rim keeps even if nothing is allowed.
pub spec fn least_kept(color: Color, settings: Settings) -> Color {
  opaque

  if is_black(color, settings) { return Color { black: color.black } }
  Color {
    cyan: u8(max(color.cyan - color.black, 0)),
    magenta: u8(max(color.magenta - color.black, 0)),
    yellow: u8(max(color.yellow - color.black, 0)),
    black: color.black,
  }
}

// Whether `trimmed` is the pixel, cut to the most of each ink that any rim near it allows.
pub spec fn is_trimmed(trimmed: Color, page: [Row], x: Int, y: Int, settings: Settings) -> Bool {
  opaque

  before = pixel(page, x, y)
  if not may_lose_ink(page, x, y, settings) { return trimmed == before }

  least = least_kept(before, settings)
  keeps_enough = has_all_ink_of(trimmed, least) and every from: RimPlace {
    if is_rim_in_reach(page, from, x, y, settings) {
      has_shared_ink(trimmed, before, from.rim.allows)
    }
  }

  keeps_no_more = has_all_ink_of(before, trimmed) and every ink: Ink {
    amount(trimmed, ink) == amount(least, ink) or any from: RimPlace {
      is_rim_in_reach(page, from, x, y, settings)
        and amount(from.rim.allows, ink) >= amount(trimmed, ink)
    }
  }

  keeps_enough and keeps_no_more
}

// Whether a color has all the ink that two others share.
pub spec fn has_shared_ink(color: Color, a: Color, b: Color) -> Bool {
  color.cyan >= min(a.cyan, b.cyan)
    and color.magenta >= min(a.magenta, b.magenta)
    and color.yellow >= min(a.yellow, b.yellow)
    and color.black >= min(a.black, b.black)
}

// The color that a rim strands on one side, if that's in reach of a trimmed pixel, and has no ink
// in common with it. Otherwise it's paper. The rim is this far across and down from the pixel.
pub spec fn parted_color(
  trimmed: Color,
  rim: Rim,
  side: Int,
  across: Int,
  down: Int,
  trap_width: Int,
) -> Color {
  opaque

  if side < 0 or side >= 4 or share_an_ink(trimmed, rim.stranded[side]) { return paper }
  (right, below) = [(-1, 0), (1, 0), (0, -1), (0, 1)][side]
  is_in_reach =
    is_within(across, down, trap_width) and is_within(across + right, down + below, trap_width)
  if is_in_reach { rim.stranded[side] } else { paper }
}

// Whether all that `kept` has beyond `trimmed` is the pixel's own, and shared with a parted color.
pub spec fn regains_no_more(
  kept: Color,
  trimmed: Color,
  page: [Row],
  x: Int,
  y: Int,
  settings: Settings,
) -> Bool {
  opaque

  has_all_ink_of(pixel(page, x, y), kept) and has_all_ink_of(kept, trimmed) and every ink: Ink {
    amount(kept, ink) == amount(trimmed, ink) or any from: RimPlace {
      is_rim_in_reach(page, from, x, y, settings) and any side in 0..4 {
        parted = parted_color(trimmed, from.rim, side, from.x - x, from.y - y, settings.trap_width)
        amount(parted, ink) >= amount(kept, ink)
      }
    }
  }
}

// Whether `kept` has all that the pixel shares with each color that this rim parts it from.
pub spec fn regains_enough(
  kept: Color,
  trimmed: Color,
  page: [Row],
  from: RimPlace,
  x: Int,
  y: Int,
  settings: Settings,
) -> Bool {
  opaque

  every side in 0..4 {
    parted = parted_color(trimmed, from.rim, side, from.x - x, from.y - y, settings.trap_width)
    has_shared_ink(kept, pixel(page, x, y), parted)
  }
}

// Whether this is what the pixel keeps of its own ink. Only one color is.
pub spec fn is_kept(kept: Color, page: [Row], x: Int, y: Int, settings: Settings) -> Bool {
  opaque

  if not may_lose_ink(page, x, y, settings) { return kept == pixel(page, x, y) }
  any trimmed: Color {
    is_trimmed(trimmed, page, x, y, settings)
      and regains_no_more(kept, trimmed, page, x, y, settings)
      and every from: RimPlace {
        if is_rim_in_reach(page, from, x, y, settings) {
          regains_enough(kept, trimmed, page, from, x, y, settings)
        }
      }
  }
}
