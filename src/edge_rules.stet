// The terms for what spreads from a pixel, written from README.md and NOTES.md. `rows` may be just
// those of the page that are in sight of row y.
part of rules

// The density of a 255th of every ink, which is the most that rounding can move a blend's by.
const rounding = 30 + 38 + 8 + 85

// How many 255ths a grainy area may stray from a color, in each ink, and still count as flat.
const grain = 12

// The most 255ths that a shade may differ by, in each ink. It's just under the default step.
const widest_margin = 24

// A shade may be 0.08 lighter than its color, whatever the drift.
const shade_density = unit_density * 8 / 100

const nearby_count = 5 * 5

// The color at any place. Off the page, that's the nearest pixel's.
pub spec fn nearest(rows: [Row], x: Int, y: Int) -> Color {
  if rows.size == 0 { return paper }
  row = rows[min(max(y, 0), rows.size - 1)]
  row.pixel(min(max(x, 0), row.width - 1))
}

// One of the 5 by 5 pixels around (x, y), counting a row at a time.
pub spec fn nearby(rows: [Row], x: Int, y: Int, i: Int) -> Color {
  opaque

  nearest(rows, x + i % 5 - 2, y + i / 5 - 2)
}

pub spec fn are_alike(a: Color, b: Color, margin: Int) -> Bool {
  not has_more_of_an_ink(a, b, margin + 1) and not has_more_of_an_ink(b, a, margin + 1)
}

// Whether `a` has some of each ink that `b` has.
pub spec fn has_inks_of(a: Color, b: Color) -> Bool {
  (a.cyan > 0 or b.cyan == 0)
    and (a.magenta > 0 or b.magenta == 0)
    and (a.yellow > 0 or b.yellow == 0)
    and (a.black > 0 or b.black == 0)
}

pub spec fn is_between(color: Color, a: Color, b: Color) -> Bool {
  min(a.cyan, b.cyan) <= color.cyan <= max(a.cyan, b.cyan)
    and min(a.magenta, b.magenta) <= color.magenta <= max(a.magenta, b.magenta)
    and min(a.yellow, b.yellow) <= color.yellow <= max(a.yellow, b.yellow)
    and min(a.black, b.black) <= color.black <= max(a.black, b.black)
}

spec fn change(from: Color, to: Color, ink: Ink) -> Int { amount(to, ink) - amount(from, ink) }

// Whether two inks have come the same part of the way, to within two 255ths.
spec fn keep_pace(color: Color, from: Color, to: Color, a: Ink, b: Ink) -> Bool {
  (whole_a, whole_b) = (change(from, to, a), change(from, to, b))
  (change(from, color, a) * whole_b - change(from, color, b) * whole_a).abs()
    <= 2 * (whole_a.abs() + whole_b.abs())
}

pub spec fn is_blend(color: Color, from: Color, to: Color) -> Bool {
  opaque

  claim if result { is_between(color, from, to) }

  is_between(color, from, to)
    and keep_pace(color, from, to, :cyan, :magenta)
    and keep_pace(color, from, to, :cyan, :yellow)
    and keep_pace(color, from, to, :cyan, :black)
    and keep_pace(color, from, to, :magenta, :yellow)
    and keep_pace(color, from, to, :magenta, :black)
    and keep_pace(color, from, to, :yellow, :black)
}

// Whether `a` is farther than `b`, going the way from one color to another.
pub spec fn is_beyond(a: Color, b: Color, from: Color, to: Color) -> Bool {
  opaque

  cyan = change(b, a, :cyan) * change(from, to, :cyan)
  magenta = change(b, a, :magenta) * change(from, to, :magenta)
  yellow = change(b, a, :yellow) * change(from, to, :yellow)
  black = change(b, a, :black) * change(from, to, :black)
  cyan + magenta + yellow + black > 0
}

// Whether the pixel at (x, y) and the eight around it are all like the color.
pub spec fn fills_square(rows: [Row], x: Int, y: Int, color: Color, margin: Int) -> Bool {
  opaque

  every i in 0..9 {
    are_alike(nearest(rows, x + i % 3 - 1, y + i / 3 - 1), color, margin)
  }
}

// Whether nearby pixel i is like the color, and so is its square, once that's moved onto the page.
pub spec fn is_flat_at(rows: [Row], x: Int, y: Int, i: Int, color: Color, margin: Int) -> Bool {
  opaque

  if y < 0 or y >= rows.size { return false }
  u = min(max(x + i % 5 - 2, 1), rows[y].width - 2)
  v = min(max(y + i / 5 - 2, 1), rows.size - 2)
  are_alike(nearby(rows, x, y, i), color, margin) and fills_square(rows, u, v, color, margin)
}

pub spec fn is_flat(rows: [Row], x: Int, y: Int, color: Color, margin: Int) -> Bool {
  opaque

  any i in 0..nearby_count { is_flat_at(rows, x, y, i, color, margin) }
}

// The pixel's end, if there were only the first `count` nearby pixels to choose from.
pub spec fn end_among(rows: [Row], x: Int, y: Int, other: Color, count: Int) -> Color {
  decreases max(count, 0)
  claim is_between(pixel(rows, x, y), other, result)
  claim result == pixel(rows, x, y) or any i in 0..count { result == nearby(rows, x, y, i) }

  here = pixel(rows, x, y)
  if count <= 0 { return here }

  (best, color) = (end_among(rows, x, y, other, count - 1), nearby(rows, x, y, count - 1))
  is_better = color != here and is_blend(here, other, color) and is_beyond(color, best, other, here)
  if is_better { color } else { best }
}

// The color on the pixel's own side of its edge with `other`.
pub spec fn end_of(rows: [Row], x: Int, y: Int, other: Color) -> Color {
  opaque

  claim is_between(pixel(rows, x, y), other, result)

  here = pixel(rows, x, y)
  if is_flat(rows, x, y, here, 0) { here } else { end_among(rows, x, y, other, nearby_count) }
}

pub spec fn is_third_in_line(third: Color, end: Color, other: Color) -> Bool {
  third != end and third != other and (is_blend(third, end, other) or is_blend(other, end, third))
}

pub spec fn may_be_blend(rows: [Row], x: Int, y: Int, end: Color, other: Color) -> Bool {
  opaque

  not is_flat(rows, x, y, end, grain)
    and any i in 0..nearby_count { is_third_in_line(nearby(rows, x, y, i), end, other) }
}

// The least of an ink in the color, and in the row's lighter pixels at x and beside it.
pub spec fn least_in_lighter(color: Color, row: Row, x: Int, ink: Ink) -> Int {
  opaque

  claim 0 <= result <= amount(color, ink)

  left = lighter_of(row.pixel(max(x - 1, 0)), color)
  middle = lighter_of(row.pixel(x), color)
  right = lighter_of(row.pixel(min(x + 1, row.width - 1)), color)
  min(min(amount(color, ink), amount(middle, ink)), min(amount(left, ink), amount(right, ink)))
}

spec fn lighter_of(a: Color, b: Color) -> Color {
  if is_lighter(a, b) { a } else { b }
}

// The same, for all eight pixels around (x, y).
pub spec fn least_around(rows: [Row], x: Int, y: Int, color: Color, ink: Ink) -> Int {
  if y < 0 or y >= rows.size { return 0 }
  (above, below) = (rows[max(y - 1, 0)], rows[min(y + 1, rows.size - 1)])
  min(
    least_in_lighter(color, rows[y], x, ink),
    min(least_in_lighter(color, above, x, ink), least_in_lighter(color, below, x, ink)),
  )
}

// Whether an ink falls, or rises, from the color to a darker neighbor that it makes a boundary
// with.
pub spec fn falls(ink: Ink, color: Color, neighbors: [Color], step: Int) -> Bool {
  any other in neighbors {
    is_boundary(color, other, step) and amount(other, ink) < amount(color, ink)
  }
}

pub spec fn rises(ink: Ink, color: Color, neighbors: [Color], step: Int) -> Bool {
  any other in neighbors {
    is_boundary(color, other, step) and amount(other, ink) > amount(color, ink)
  }
}

// Whether an ink rises at one of the pixel's boundaries, and falls neither there nor to `other`.
pub spec fn only_rises(
  rows: [Row],
  x: Int,
  y: Int,
  color: Color,
  other: Color,
  ink: Ink,
  step: Int,
) -> Bool {
  neighbors = neighbors_of(rows, x, y)
  rises(ink, color, neighbors, step)
    and not falls(ink, color, neighbors, step)
    and amount(other, ink) >= amount(color, ink)
}

// How much of an ink a color spreads from (x, y), because of its neighbor `other`. That's all it
// has, unless the pixel has none, or the ink only rises. Then it's no more than any lighter pixel
// around it has, or than its end is sure to have.
pub spec fn amount_offered(
  rows: [Row],
  x: Int,
  y: Int,
  color: Color,
  other: Color,
  ink: Ink,
  step: Int,
) -> Int {
  if amount(pixel(rows, x, y), ink) == 0 { return 0 }
  if not only_rises(rows, x, y, color, other, ink, step) { return amount(color, ink) }

  end = end_of(rows, x, y, other)
  if may_be_blend(rows, x, y, end, other) { return 0 }
  min(least_around(rows, x, y, color, ink), amount(end, ink))
}

pub spec fn ink_offered(
  rows: [Row],
  x: Int,
  y: Int,
  color: Color,
  other: Color,
  step: Int,
) -> Color {
  opaque

  claim has_all_ink_of(color, result)
  claim every ink: Ink {
    if amount(pixel(rows, x, y), ink) > 0 and amount(other, ink) < amount(color, ink) {
      amount(result, ink) == amount(color, ink)
    }
  }

  Color {
    cyan: u8(amount_offered(rows, x, y, color, other, :cyan, step)),
    magenta: u8(amount_offered(rows, x, y, color, other, :magenta, step)),
    yellow: u8(amount_offered(rows, x, y, color, other, :yellow, step)),
    black: u8(amount_offered(rows, x, y, color, other, :black, step)),
  }
}

// Whether two colors differ by a step, but are too close in density for that to settle which side
// is the lighter.
pub spec fn is_close_call(a: Color, b: Color, step: Int, drift: Int) -> Bool {
  a != paper and b != paper and not are_alike(a, b, step - 1) and are_close(a, b, drift)
}

// Whether there's a boundary between two colors, either way. Paper makes none.
pub spec fn meet_sharply(a: Color, b: Color, step: Int, drift: Int) -> Bool {
  a != paper
    and b != paper
    and (is_boundary(a, b, step) or is_boundary(b, a, step) or is_close_call(a, b, step, drift))
}

// Whether rounding matters at a pixel's edge with `other`.
pub spec fn is_in_doubt(here: Color, other: Color, step: Int, drift: Int) -> Bool {
  is_close_call(here, other, step, drift)
    or (spreads_itself(here, other, step)
      and (density(other) - density(here)) * step <= rounding * 255)
}

// Whether the pixel `here` spreads its end in place of itself, at a close call.
pub spec fn stands_in(
  end: Color,
  here: Color,
  other: Color,
  far_end: Color,
  step: Int,
  drift: Int,
) -> Bool {
  are_close(end, far_end, drift)
    or is_lighter(other, here)
    or (needs_trap(here, other, step) and not is_boundary(end, here, step))
}

pub spec fn shades_of(color: Color, drift: Int, is_flat_area: Bool) -> Shades {
  opaque

  claim result.color == color and result.margin <= widest_margin and is_shade(color, result)

  least = max(density(color) - max(shade_density, fading(color, drift)), 0)
  margin = if is_flat_area { min(max(drift, 0), widest_margin) } else { widest_margin }
  Shades { color, margin: u8(margin), least_density: u16(least) }
}

pub spec fn is_shade(color: Color, shades: Shades) -> Bool {
  are_alike(color, shades.color, shades.margin) and density(color) >= shades.least_density
}

// The shades that `end` spreads under, on the side of the pixel at (u, v).
pub spec fn shades_across(
  rows: [Row],
  u: Int,
  v: Int,
  end: Color,
  here: Color,
  drift: Int,
) -> Shades? {
  (other, far_end) = (pixel(rows, u, v), end_of(rows, u, v, here))
  is_flat_area = is_flat(rows, u, v, far_end, 0)
  if not share_an_ink(here, other) { return shades_of(other, drift, is_flat_area) }
  if has_inks_of(far_end, end) and may_be_blend(rows, u, v, far_end, here) { return none }
  shades_of(far_end, drift, is_flat_area)
}

// What spreads from the pixel at (x, y), because of its neighbor at (u, v).
pub spec fn offer_toward(
  rows: [Row],
  x: Int,
  y: Int,
  u: Int,
  v: Int,
  step: Step,
  drift: Int,
) -> Offer? {
  opaque

  claim if result is some(offer) {
    meet_sharply(pixel(rows, x, y), pixel(rows, u, v), step, drift)
      and has_all_ink_of(offer.color, offer.ink)
  }

  (here, other) = (pixel(rows, x, y), pixel(rows, u, v))
  (end, far_end) = (end_of(rows, x, y, other), end_of(rows, u, v, here))

  // Between colors that are about equally dark, only the side with the lighter end spreads.
  is_close = is_close_call(here, other, step, drift)
  if is_close and not is_boundary(end, far_end, step) { return none }

  is_standing_in = is_close and stands_in(end, here, other, far_end, step, drift)
  if not is_standing_in and not spreads_itself(here, other, step) { return none }

  // A blend that rounding made lighter than its own end spreads that end.
  in_doubt = is_in_doubt(here, other, step, drift)
  is_turned = in_doubt and needs_trap(here, end, step) and is_lighter(end, other)
  color = if is_standing_in or is_turned { end } else { here }
  Offer {
    color,
    ink: ink_offered(rows, x, y, color, other, step),
    may_be_blend: in_doubt and may_be_blend(rows, x, y, end, other),
    also_under: if is_standing_in { shades_across(rows, u, v, end, here, drift) } else { none },
  }
}

// Whether this offer spreads from pixel x of row y.
pub spec fn spreads_from(
  rows: [Row],
  x: Int,
  y: Int,
  offer: Offer,
  step: Step,
  drift: Int,
) -> Bool {
  opaque

  claim if result {
    is_at_boundary(rows, x, y, step, drift) and has_all_ink_of(offer.color, offer.ink)
  }

  offer_toward(rows, x, y, x - 1, y, step, drift) == offer
    or offer_toward(rows, x, y, x + 1, y, step, drift) == offer
    or offer_toward(rows, x, y, x, y - 1, step, drift) == offer
    or offer_toward(rows, x, y, x, y + 1, step, drift) == offer
}

// Whether the target is one of the shades that an offer also spreads under.
pub spec fn is_shade_for(target: Color, offer: Offer) -> Bool {
  offer.also_under is some(shades) and is_shade(target, shades)
}

// Whether an offer goes under this color, if it reaches it.
pub spec fn goes_under(offer: Offer, target: Color, step: Int) -> Bool {
  opaque

  color = offer.color
  could_be_rounded = offer.may_be_blend
    and has_inks_of(color, target)
    and (density(color) - density(target)).abs() <= rounding
  has_more_of_an_ink(color, target, step)
    and has_more_of_an_ink(target, color, step)
    and (is_lighter(color, target) or is_shade_for(target, offer))
    and not could_be_rounded
}

// How far an offer reaches under this color. The darker of the two decides.
pub spec fn reach_of(offer: Offer, target: Color, trap_width: Length) -> Int {
  opaque

  claim 0 <= reach_under(target, trap_width) <= result <= trap_width

  max(reach_under(target, trap_width), reach_under(offer.color, trap_width))
}
