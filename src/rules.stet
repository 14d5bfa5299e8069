// The terms that the claims use, written from README.md and NOTES.md. None of this is compiled, and
// it uses none of the functions or numbers of the code that traps, so that one slip can't change
// both. Where a term has the same name as one of those, it stands for the same idea.
import ./color { Color, paper }
import ./offers { Offer }
import ./rims { Rim }
import ./row { Ink, Length, Row }
import ./settings { Settings, Step, Strength }
import ./shades { Shades }

part edge_rules, edge_promises, rim_rules, rim_promises, strength_promises

// A neutral density of 1, as `density` counts it.
const unit_density = 50 * 255

// Colors whose densities are within 0.04 are close, whatever the drift.
const close_density = unit_density * 4 / 100

// A color with a density of 1.2 hides a trap.
const hiding_density = unit_density * 120 / 100

// How many rows above and below a pixel can decide what spreads from it. A color is flat within
// three pixels each way, and that's also asked of the pixel's neighbors.
const sight = 3 + 1

// The neutral density. Solid inks have 0.60, 0.76, 0.16 and 1.70, which are this many fiftieths.
pub spec fn density(color: Color) -> Int {
  30 * color.cyan + 38 * color.magenta + 8 * color.yellow + 85 * color.black
}

pub spec fn hides_trap(color: Color) -> Bool { density(color) >= hiding_density }

pub spec fn ink_sum(color: Color) -> Int { color.cyan + color.magenta + color.yellow + color.black }

pub spec fn has_all_ink_of(a: Color, b: Color) -> Bool {
  a.cyan >= b.cyan and a.magenta >= b.magenta and a.yellow >= b.yellow and a.black >= b.black
}

pub spec fn has_more_of_an_ink(a: Color, b: Color, step: Int) -> Bool {
  a.cyan - b.cyan >= step
    or a.magenta - b.magenta >= step
    or a.yellow - b.yellow >= step
    or a.black - b.black >= step
}

pub spec fn is_lighter(a: Color, b: Color) -> Bool {
  if density(a) != density(b) { return density(a) < density(b) }
  if a.black != b.black { return a.black < b.black }
  if a.magenta != b.magenta { a.magenta < b.magenta } else { a.cyan < b.cyan }
}

pub spec fn is_boundary(light: Color, dark: Color, step: Int) -> Bool {
  is_lighter(light, dark) and has_more_of_an_ink(dark, light, step)
}

pub spec fn needs_trap(light: Color, dark: Color, step: Int) -> Bool {
  opaque

  is_boundary(light, dark, step) and has_more_of_an_ink(light, dark, step)
}

// How much of an ink a gentle gradient may lose across a trap: a 255th every 4 pixels, and 2 more.
pub spec fn drift_of(settings: Settings) -> Int { min(settings.trap_width / 4 + 2, widest_margin) }

// How much density a color loses with so much less of each ink.
pub spec fn fading(color: Color, drift: Int) -> Int {
  30 * min(color.cyan, drift)
    + 38 * min(color.magenta, drift)
    + 8 * min(color.yellow, drift)
    + 85 * min(color.black, drift)
}

pub spec fn are_close(a: Color, b: Color, drift: Int) -> Bool {
  opaque

  darker = if density(a) > density(b) { a } else { b }
  (density(a) - density(b)).abs() <= max(close_density, fading(darker, drift))
}

// Whether a pixel spreads its own color, because of this neighbor.
pub spec fn spreads_itself(here: Color, neighbor: Color, step: Int) -> Bool {
  opaque

  is_boundary(here, neighbor, step) and has_more_of_an_ink(here, paper, step)
}

// Whether a place that's this far across and down is within the radius.
pub spec fn is_within(across: Int, down: Int, radius: Int) -> Bool {
  opaque

  across * across + down * down <= radius * radius
}

// How far a trap reaches under this color.
pub spec fn reach_under(color: Color, trap_width: Int) -> Int {
  if hides_trap(color) { trap_width } else { (trap_width + 1) / 2 }
}

// What percentage of a trap goes under this color.
pub spec fn strength_under(color: Color, strength: Strength) -> Strength {
  if hides_trap(color) { 100 } else { strength }
}

// How much of an ink a pixel should end with, if there's no limit and `offered` spreads to it.
pub spec fn amount_due(kept: u8, offered: u8, strength: Strength) -> u8 {
  opaque

  claim kept <= result <= max(kept, offered) and (result > 0) == (max(kept, offered) > 0)
  claim if strength == 100 { result == max(kept, offered) }

  if offered <= kept { return kept }
  u8(max((kept * (100 - strength) + offered * strength) / 100, 1))
}

pub spec fn color_due(kept: Color, offered: Color, strength: Strength) -> Color {
  Color {
    cyan: amount_due(kept.cyan, offered.cyan, strength),
    magenta: amount_due(kept.magenta, offered.magenta, strength),
    yellow: amount_due(kept.yellow, offered.yellow, strength),
    black: amount_due(kept.black, offered.black, strength),
  }
}

// A place on the page, and an offer that might spread from it.
pub spec data Source { x: Int, y: Int, offer: Offer }

// Whether the source spreads under the pixel at (x, y).
pub spec fn spreads_to(page: [Row], from: Source, x: Int, y: Int, settings: Settings) -> Bool {
  opaque

  if from.y < 0 or from.y >= page.size { return false }
  (target, rows) = (pixel(page, x, y), rows_near(page, from.y, sight))
  0 <= from.x < page[from.y].width
    and spreads_from(
      rows,
      from.x,
      min(from.y, sight),
      from.offer,
      settings.step,
      drift_of(settings),
    )
    and is_within(from.x - x, from.y - y, reach_of(from.offer, target, settings.trap_width))
    and goes_under(from.offer, target, settings.step)
}

// The color at any place. Off the page, that's bare paper.
pub spec fn pixel(page: [Row], x: Int, y: Int) -> Color {
  if 0 <= y < page.size { page[y].pixel(x) } else { paper }
}

// The page's rows that are within some distance of row y.
pub spec fn rows_near(page: [Row], y: Int, distance: Int) -> [Row] {
  if y < 0 or y >= page.size or distance < 0 { return [] }
  page[max(y - distance, 0)..min(y + distance + 1, page.size)]
}

pub spec fn amount(color: Color, ink: Ink) -> Int {
  match ink {
    :cyan => color.cyan
    :magenta => color.magenta
    :yellow => color.yellow
    :black => color.black
  }
}

pub spec fn neighbors_of(page: [Row], x: Int, y: Int) -> [Color; 4] {
  [pixel(page, x - 1, y), pixel(page, x + 1, y), pixel(page, x, y - 1), pixel(page, x, y + 1)]
}

// Whether the pixel is on either side of a boundary between two colors. Paper makes none.
pub spec fn is_at_boundary(page: [Row], x: Int, y: Int, step: Int, drift: Int) -> Bool {
  opaque

  any other in neighbors_of(page, x, y) { meet_sharply(pixel(page, x, y), other, step, drift) }
}

// Whether the limit has room for what the pixel kept, and all that spreads to it at full strength.
pub spec fn full_trap_fits(kept: Color, page: [Row], x: Int, y: Int, settings: Settings) -> Bool {
  opaque

  any full: Color {
    ink_sum(full) <= settings.ink_limit and has_all_ink_of(full, kept) and every from: Source {
      if spreads_to(page, from, x, y, settings) { has_all_ink_of(full, from.offer.ink) }
    }
  }
}

// Whether the pixel at (x, y) may become `after`. Without --keep-away, it keeps all it has.
pub spec fn keeps_the_rules(after: Color, page: [Row], x: Int, y: Int, settings: Settings) -> Bool {
  opaque

  any kept: Color {
    is_kept(kept, page, x, y, settings) and is_trapped_over(after, kept, page, x, y, settings)
  }
}

// Whether `after` is what the pixel kept, with its trap. The numbers are those of NOTES.md's rules.
pub spec fn is_trapped_over(
  after: Color,
  kept: Color,
  page: [Row],
  x: Int,
  y: Int,
  settings: Settings,
) -> Bool {
  opaque

  before = pixel(page, x, y)
  strength = strength_under(before, settings.strength)

  // 1. It gains an ink only from a lighter color that has that much, and spreads that much to it.
  // It gains no more of that than its strength gives it. Only a shade takes ink from a darker one.
  only_lighter_spreads = every ink: Ink {
    amount(after, ink) == amount(kept, ink) or any from: Source {
      spreads_to(page, from, x, y, settings)
        and (is_lighter(from.offer.color, before) or is_shade_for(before, from.offer))
        and amount(from.offer.color, ink) >= amount(after, ink)
        and amount(from.offer.ink, ink) >= amount(after, ink)
        and amount(color_due(kept, from.offer.ink, strength), ink) >= amount(after, ink)
    }
  }

  // 2. Bare paper stays bare.
  paper_is_bare = before != paper or after == paper

  // 3. A trap takes no ink away, and doesn't pass the limit. Only a black or a rim near a sharp rim
  // loses ink, and never its black ink.
  loses_only_support = has_all_ink_of(after, before)
    or (may_lose_ink(page, x, y, settings) and after.black >= before.black)
  is_within_limit =
    has_all_ink_of(after, kept) and (after == kept or ink_sum(after) <= settings.ink_limit)

  // 4. It changes only within the trap width of a boundary, or of a sharp rim.
  is_near_boundary = after == before or may_lose_ink(page, x, y, settings) or any from: Source {
    is_at_boundary(page, from.x, from.y, settings.step, drift_of(settings))
      and is_within(from.x - x, from.y - y, settings.trap_width)
  }

  // Toward 5. It gets all the ink that it's due, unless its full trap doesn't fit, and it's at
  // the limit but for rounding.
  is_held_back =
    ink_sum(after) > settings.ink_limit - 4 and not full_trap_fits(kept, page, x, y, settings)
  misses_no_trap = is_held_back or every from: Source {
    if spreads_to(page, from, x, y, settings) {
      has_all_ink_of(after, color_due(kept, from.offer.ink, strength))
    }
  }

  only_lighter_spreads
    and paper_is_bare
    and loses_only_support
    and is_within_limit
    and is_near_boundary
    and misses_no_trap
}

// Whether `row` is row y of the page, trapped. The page has `height` rows in all. `page` is the
// first of them, and has to have every one that could decide a trap within the trap width.
pub spec fn is_trapped(row: Row, page: [Row], y: Int, height: Int, settings: Settings) -> Bool {
  opaque

  0 <= y < page.size
    and min(y + settings.trap_width + sight + 1, height) <= page.size <= height
    and row.width == page[y].width
    and every x in 0..row.width { keeps_the_rules(row.pixel(x), page, x, y, settings) }
}

pub spec fn share_an_ink(a: Color, b: Color) -> Bool {
  min(a.cyan, b.cyan) > 0
    or min(a.magenta, b.magenta) > 0
    or min(a.yellow, b.yellow) > 0
    or min(a.black, b.black) > 0
}
