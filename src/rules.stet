// The terms that the claims use, written from README.md and NOTES.md. None of this is compiled, and
// it calls none of the code that traps.
import ./color { Color, paper }
import ./row { Row }

// The neutral density, in hundredths for a solid ink.
pub spec fn density(color: Color) -> Int {
  60 * color.cyan + 76 * color.magenta + 16 * color.yellow + 170 * color.black
}

pub spec fn ink_sum(color: Color) -> Int { color.cyan + color.magenta + color.yellow + color.black }

pub spec fn has_all_ink_of(a: Color, b: Color) -> Bool {
  a.cyan >= b.cyan and a.magenta >= b.magenta and a.yellow >= b.yellow and a.black >= b.black
}

pub spec fn has_more_of_an_ink(a: Color, b: Color, step: Int) -> Bool {
  a.cyan - b.cyan >= step
    or a.magenta - b.magenta >= step
    or a.yellow - b.yellow >= step
    or a.black - b.black >= step
}

pub spec fn is_lighter(a: Color, b: Color) -> Bool {
  if density(a) != density(b) { return density(a) < density(b) }
  if a.black != b.black { return a.black < b.black }
  if a.magenta != b.magenta { a.magenta < b.magenta } else { a.cyan < b.cyan }
}

pub spec fn is_boundary(light: Color, dark: Color, step: Int) -> Bool {
  is_lighter(light, dark) and has_more_of_an_ink(dark, light, step)
}

pub spec fn needs_trap(light: Color, dark: Color, step: Int) -> Bool {
  opaque

  is_boundary(light, dark, step) and has_more_of_an_ink(light, dark, step)
}

// Whether a pixel spreads its own color, because of this neighbor.
pub spec fn spreads_itself(here: Color, neighbor: Color, step: Int) -> Bool {
  opaque

  is_boundary(here, neighbor, step) and has_more_of_an_ink(here, paper, step)
}

// Whether a pixel is a blend that spreads its neighbor `light`, because of its neighbor `other`.
pub spec fn spreads_neighbor(here: Color, light: Color, other: Color, step: Int) -> Bool {
  opaque

  (needs_trap(here, other, step) or needs_trap(other, here, step))
    and -4 * 255 <= density(here) - density(other) <= 4 * 255
    and is_lighter(light, here)
    and is_lighter(light, other)
    and not is_boundary(light, here, step)
}

// Whether this color spreads from pixel x of a row.
pub spec fn spreads_from(
  above: Row,
  row: Row,
  below: Row,
  x: Int,
  color: Color,
  step: Int,
) -> Bool {
  opaque

  here = row.pixel(x)
  neighbors = [row.pixel(x - 1), row.pixel(x + 1), above.pixel(x), below.pixel(x)]
  any other in neighbors {
    (color == here and spreads_itself(here, other, step))
      or (neighbors.has(color) and spreads_neighbor(here, color, other, step))
  }
}

// Whether a place that's this far across and down is within the radius.
pub spec fn is_within(across: Int, down: Int, radius: Int) -> Bool {
  opaque

  across * across + down * down <= radius * radius
}

// How far a trap reaches under this color.
pub spec fn reach_under(color: Color, trap_width: Int) -> Int {
  if density(color) >= 120 * 255 { trap_width } else { (trap_width + 1) / 2 }
}
