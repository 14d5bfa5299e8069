// What follows from the rules at an edge, in terms of what a reader of the cover would see.
part of rules

spec fn touch(u: Int, v: Int, s: Int, t: Int) -> Bool { (u - s).abs() + (v - t).abs() == 1 }

// Whether a pixel that was `before` has its strength's share of the color, which is never none, or
// is at the limit.
spec fn is_trapped_with(after: Color, before: Color, color: Color, settings: Settings) -> Bool {
  due = color_due(paper, color, strength_under(before, settings.strength))
  (has_all_ink_of(after, due) and share_an_ink(after, color))
    or ink_sum(after) > settings.ink_limit - 4
}

// Whether the pixel at (u, v) traps the color `under`, wherever that's within the trap's reach.
spec fn traps(page: [Row], u: Int, v: Int, under: Color, settings: Settings) -> Bool {
  every x: Int {
    every y: Int {
      every after: Color {
        is_in_reach = is_within(u - x, v - y, reach_under(under, settings.trap_width))
        if pixel(page, x, y) == under
            and is_in_reach
            and keeps_the_rules(after, page, x, y, settings) {
          is_trapped_with(after, under, pixel(page, u, v), settings)
        }
      }
    }
  }
}

// Rule 5, for two pixels that touch, and each have a step of some ink. Either they share an ink, or
// the lighter traps the darker. If they're close in density, it may be the other way around.
pub proof fn touching_colors_overlap(
  page: [Row],
  u: Int,
  v: Int,
  s: Int,
  t: Int,
  settings: Settings,
) {
  spec (light, dark) = (pixel(page, u, v), pixel(page, s, t))

  require touch(u, v, s, t), is_lighter(light, dark)
  require has_more_of_an_ink(light, paper, settings.step),
    has_more_of_an_ink(dark, paper, settings.step)

  claim share_an_ink(light, dark)
    or traps(page, u, v, dark, settings)
    or (are_close(light, dark, drift_of(settings)) and traps(page, s, t, light, settings))

  if share_an_ink(light, dark) { return }

  if is_lighter_side(page, u, v, s, t, settings) {
    lighter_side_traps(page, u, v, s, t, settings)
  } else {
    lighter_side_traps(page, s, t, u, v, settings)
  }
}

// Whether the page has no color but these two.
spec fn has_only(page: [Row], light: Color, dark: Color) -> Bool {
  every row in page {
    row.width > 0 and every x in 0..row.width { row.pixel(x) == light or row.pixel(x) == dark }
  }
}

// Rule 1, in a reader's terms. However two flat colors are laid out, and however close they are in
// density, the lighter gains no ink if their edges are hard.
pub proof fn lighter_of_two_gains_nothing(
  page: [Row],
  x: Int,
  y: Int,
  dark: Color,
  after: Color,
  settings: Settings,
) {
  spec light = pixel(page, x, y)

  require has_only(page, light, dark), is_lighter(light, dark)
  require keeps_the_rules(after, page, x, y, settings)

  claim has_all_ink_of(light, after)

  prove every from: Source { not spreads_to(page, from, x, y, settings) } by {
    if spreads_to(page, from, x, y, settings) {
      spec (rows, u, v) = (rows_near(page, from.y, sight), from.x, min(from.y, sight))
      only_lighter_is_offered(rows, u, v, u - 1, v, light, dark, settings)
      only_lighter_is_offered(rows, u, v, u + 1, v, light, dark, settings)
      only_lighter_is_offered(rows, u, v, u, v - 1, light, dark, settings)
      only_lighter_is_offered(rows, u, v, u, v + 1, light, dark, settings)
    }
  }

  prove every ink: Ink { amount(after, ink) <= amount(light, ink) }
}

proof fn only_lighter_is_offered(
  rows: [Row],
  u: Int,
  v: Int,
  s: Int,
  t: Int,
  light: Color,
  dark: Color,
  settings: Settings,
) {
  spec (here, other) = (pixel(rows, u, v), pixel(rows, s, t))

  require has_only(rows, light, dark), is_lighter(light, dark)

  claim if offer_toward(rows, u, v, s, t, settings.step, drift_of(settings)) is some(offer) {
    offer.color == light
  }

  // With no third color, each pixel is its own end.
  if here != paper and other != paper and here != other {
    end_is_own_color(rows, u, v, other)
    end_is_own_color(rows, s, t, here)
  }
}

proof fn end_is_own_color(rows: [Row], x: Int, y: Int, other: Color) {
  spec here = pixel(rows, x, y)

  require here != paper, has_only(rows, here, other) or has_only(rows, other, here)

  claim end_of(rows, x, y, other) == here
}

// Whether the pixel at (u, v) is on the lighter side of its edge with the one at (s, t).
spec fn is_lighter_side(page: [Row], u: Int, v: Int, s: Int, t: Int, settings: Settings) -> Bool {
  (here, other) = (pixel(page, u, v), pixel(page, s, t))
  if not are_close(here, other, drift_of(settings)) { return is_lighter(here, other) }
  is_lighter(end_of(page, u, v, other), end_of(page, s, t, here))
}

// Whether the pixel at (u, v) has to spread under the one at (s, t), whatever else is around them.
spec fn must_spread(page: [Row], u: Int, v: Int, s: Int, t: Int, settings: Settings) -> Bool {
  (here, other) = (pixel(page, u, v), pixel(page, s, t))
  touch(u, v, s, t)
    and has_more_of_an_ink(here, other, settings.step)
    and has_more_of_an_ink(other, here, settings.step)
    and is_lighter_side(page, u, v, s, t, settings)
    and not has_inks_of(here, other)
    and not (share_an_ink(here, other) and are_close(here, other, drift_of(settings)))
}

// The color, with just those inks that it has more of than the other.
spec fn inks_ahead(color: Color, other: Color) -> Color {
  Color {
    cyan: if color.cyan > other.cyan { color.cyan } else { 0 },
    magenta: if color.magenta > other.magenta { color.magenta } else { 0 },
    yellow: if color.yellow > other.yellow { color.yellow } else { 0 },
    black: if color.black > other.black { color.black } else { 0 },
  }
}

proof fn lighter_side_traps(page: [Row], u: Int, v: Int, s: Int, t: Int, settings: Settings) {
  spec (here, other) = (pixel(page, u, v), pixel(page, s, t))

  require must_spread(page, u, v, s, t, settings), not share_an_ink(here, other)

  claim traps(page, u, v, other, settings)

  prove every x: Int {
    every y: Int {
      every after: Color {
        is_in_reach = is_within(u - x, v - y, reach_under(other, settings.trap_width))
        if pixel(page, x, y) == other
            and is_in_reach
            and keeps_the_rules(after, page, x, y, settings) {
          is_trapped_with(after, other, here, settings)
        }
      }
    }
  } by {
    trap_arrives(page, u, v, s, t, x, y, after, settings)
  }
}

proof fn trap_arrives(
  page: [Row],
  u: Int,
  v: Int,
  s: Int,
  t: Int,
  x: Int,
  y: Int,
  after: Color,
  settings: Settings,
) {
  spec (here, other) = (pixel(page, u, v), pixel(page, s, t))

  require must_spread(page, u, v, s, t, settings), pixel(page, x, y) == other
  require is_within(u - x, v - y, reach_under(other, settings.trap_width))
  require keeps_the_rules(after, page, x, y, settings)

  claim is_trapped_with(after, other, inks_ahead(here, other), settings)

  spec (rows, top) = (rows_near(page, v, sight), max(v - sight, 0))
  spec strength = strength_under(other, settings.strength)
  end_is_in_sight(page, v, u, v, other)
  end_is_in_sight(page, v, s, t, here)
  offer_is_made(rows, u, v - top, s, t - top, settings)
  if offer_toward(rows, u, v - top, s, t - top, settings.step, drift_of(settings)) is some(offer) {
    prove is_within(u - x, v - y, reach_of(offer, other, settings.trap_width))
    prove spreads_to(page, Source { x: u, y: v, offer }, x, y, settings)
    prove every kept: Color {
      has_all_ink_of(
        color_due(kept, offer.ink, strength),
        color_due(paper, inks_ahead(here, other), strength),
      )
    } by {
      prove every base: u8 {
        every less: u8 {
          every more: u8 {
            if less <= more {
              amount_due(0, less, strength) <= amount_due(base, more, strength)
            }
          }
        }
      }
    }
  }
}

proof fn offer_is_made(rows: [Row], u: Int, v: Int, s: Int, t: Int, settings: Settings) {
  spec (here, other) = (pixel(rows, u, v), pixel(rows, s, t))

  require must_spread(rows, u, v, s, t, settings)

  claim offer_toward(rows, u, v, s, t, settings.step, drift_of(settings)) is some(offer)
    and goes_under(offer, other, settings.step)
    and has_all_ink_of(offer.ink, inks_ahead(here, other))
}

// The rows in sight of row `from` are enough to find an end in that row, or in one that touches it.
proof fn end_is_in_sight(page: [Row], from: Int, x: Int, y: Int, other: Color) {
  spec (rows, top) = (rows_near(page, from, sight), max(from - sight, 0))

  require 0 <= from < page.size, 0 <= y < page.size, (y - from).abs() <= 1

  claim pixel(rows, x, y - top) == pixel(page, x, y)
  claim end_of(rows, x, y - top, other) == end_of(page, x, y, other)

  spec here = pixel(page, x, y)
  prove every u: Int {
    every v in y - 3..y + 4 { nearest(rows, u, v - top) == nearest(page, u, v) }
  }

  prove every i in 0..nearby_count {
    is_flat_at(rows, x, y - top, i, here, 0) == is_flat_at(page, x, y, i, here, 0)
  }

  same_choice(rows, y - top, page, y, x, other, nearby_count)
}

proof fn same_choice(rows: [Row], v: Int, page: [Row], y: Int, x: Int, other: Color, count: Int) {
  require 0 <= count <= nearby_count, pixel(rows, x, v) == pixel(page, x, y)
  require every i in 0..nearby_count { nearby(rows, x, v, i) == nearby(page, x, y, i) }
  claim end_among(rows, x, v, other, count) == end_among(page, x, y, other, count)

  if count > 0 { same_choice(rows, v, page, y, x, other, count - 1) }
}
