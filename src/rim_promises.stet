// What follows from the rules with --keep-away, in terms of what a reader of the cover would see.
part of rules

spec fn is_on_page(page: [Row], x: Int, y: Int) -> Bool {
  0 <= y < page.size and 0 <= x < page[y].width
}

spec fn is_rectangle(page: [Row]) -> Bool {
  every row in page { row.width == page[0].width }
}

// Rule 3. Ink is lost only with --keep-away, from a black or from one of the eight around it.
pub proof fn only_support_is_lost(page: [Row], x: Int, y: Int, after: Color, settings: Settings) {
  require keeps_the_rules(after, page, x, y, settings)

  claim after.black >= pixel(page, x, y).black
  claim if pixel(page, x, y).black == 0 { has_all_ink_of(after, pixel(page, x, y)) }
  claim has_all_ink_of(after, pixel(page, x, y))
    or (settings.black_level is some(level)
      and any v in [y - 1, y, y + 1] { 0 <= v < page.size and has_black_near(page[v], x, level) })
}

// Whether the page has only this color and paper, for a pixel more than the trap width each way.
spec fn is_alone_on_paper(color: Color, page: [Row], x: Int, y: Int, trap_width: Int) -> Bool {
  every v in y - trap_width - 1..y + trap_width + 2 {
    every u in x - trap_width - 1..x + trap_width + 2 {
      pixel(page, u, v) == color or pixel(page, u, v) == paper
    }
  }
}

// Rule 8. A plate that's out of line could move the black at (x, y) onto the paper at (u, v). If
// its edge is sharp and no other color is near, it has no support ink to show there.
pub proof fn no_support_reaches_paper(
  page: [Row],
  u: Int,
  v: Int,
  x: Int,
  y: Int,
  after: Color,
  settings: Settings,
) {
  spec black = pixel(page, x, y)

  require is_rectangle(page), is_on_page(page, u, v), pixel(page, u, v) == paper
  require is_black(black, settings), black.black >= settings.step
  require is_within(u - x, v - y, settings.trap_width)
  require is_alone_on_paper(black, page, x, y, settings.trap_width)
  require keeps_the_rules(after, page, x, y, settings)

  claim after == Color { black: black.black }

  paper_leads_to_a_sharp_rim(page, u, v, x, y, settings)
  prove every from: RimPlace {
    if is_rim_in_reach(page, from, x, y, settings) { from.rim.allows == paper }
  } by {
    prove (from.x - x).abs() <= settings.trap_width and (from.y - y).abs() <= settings.trap_width
    prove pixel(page, from.x, from.y) == paper
  }

  prove every from: Source { not spreads_to(page, from, x, y, settings) } by {
    nothing_spreads_on_paper(page, from, x, y, settings)
  }

  prove every trimmed: Color {
    if is_trimmed(trimmed, page, x, y, settings) { trimmed == Color { black: black.black } }
  }

  prove every from: RimPlace {
    if is_rim_in_reach(page, from, x, y, settings) { from.rim.stranded == [paper; 4] }
  } by {
    prove (from.x - x).abs() <= settings.trap_width and (from.y - y).abs() <= settings.trap_width
    prove pixel(page, from.x, from.y) == paper
  }

  prove every kept: Color {
    if is_kept(kept, page, x, y, settings) { kept == Color { black: black.black } }
  }
}

// Walk from the paper toward the black. The last pixel of paper on the way is a sharp rim.
proof fn paper_leads_to_a_sharp_rim(
  page: [Row],
  u: Int,
  v: Int,
  x: Int,
  y: Int,
  settings: Settings,
) {
  spec black = pixel(page, x, y)

  require is_rectangle(page), is_on_page(page, u, v), pixel(page, u, v) == paper
  require is_black(black, settings), black.black >= settings.step
  require is_within(u - x, v - y, settings.trap_width)
  require is_alone_on_paper(black, page, x, y, settings.trap_width)
  decreases (u - x).abs() + (v - y).abs()

  claim may_lose_ink(page, x, y, settings)

  spec (s, t) = if u != x { (u + (x - u).sign(), v) } else { (u, v + (y - v).sign()) }
  prove (u - x).abs() <= settings.trap_width and (v - y).abs() <= settings.trap_width
  if pixel(page, s, t) == paper {
    paper_leads_to_a_sharp_rim(page, s, t, x, y, settings)
  } else {
    prove is_rim_in_reach(page, place_of(page, u, v, settings), x, y, settings)
  }
}

proof fn nothing_spreads_on_paper(page: [Row], from: Source, x: Int, y: Int, settings: Settings) {
  require is_alone_on_paper(pixel(page, x, y), page, x, y, settings.trap_width)
  claim not spreads_to(page, from, x, y, settings)

  if spreads_to(page, from, x, y, settings) {
    prove (from.x - x).abs() <= settings.trap_width and (from.y - y).abs() <= settings.trap_width
  }
}

spec fn place_of(page: [Row], x: Int, y: Int, settings: Settings) -> RimPlace {
  RimPlace { x, y, rim: rim_at(page, x, y, settings) }
}

// Rule 5, for colors that share an ink in the artwork. If both have black ink, they keep it, and a
// pixel with none loses nothing. So say that the one at (u, v) has none, and touches a black. Then
// each black within the trap width keeps all the ink that the two share.
pub proof fn black_keeps_what_it_shares(
  page: [Row],
  u: Int,
  v: Int,
  x: Int,
  y: Int,
  after: Color,
  settings: Settings,
) {
  spec (other, here) = (pixel(page, u, v), pixel(page, x, y))

  require is_on_page(page, u, v), other.black == 0
  require any neighbor in neighbors_of(page, u, v) { is_black(neighbor, settings) }
  require is_within(u - x, v - y, settings.trap_width)
  require keeps_the_rules(after, page, x, y, settings)

  claim has_shared_ink(after, here, other)

  prove is_rim_in_reach(page, place_of(page, u, v, settings), x, y, settings)
  prove place_of(page, u, v, settings).rim.allows == other
}

// Rule 5 again. Any pixel that touches such a color still shares an ink with it, unless that takes
// a trap for which the limit leaves no room. This is false without the rule for stranded colors.
pub proof fn touching_colors_still_share(
  page: [Row],
  side: Int,
  x: Int,
  y: Int,
  after: Color,
  settings: Settings,
) {
  require 0 <= side < 4, is_rectangle(page)

  spec (other, here) = (neighbors_of(page, x, y)[side], pixel(page, x, y))

  require other.black == 0,
    has_more_of_an_ink(other, paper, settings.step),
    share_an_ink(here, other)
  require keeps_the_rules(after, page, x, y, settings)

  claim share_an_ink(after, other) or ink_sum(after) > settings.ink_limit - 4

  spec (u, v) = [(x - 1, y), (x + 1, y), (x, y - 1), (x, y + 1)][side]
  prove pixel(page, u, v) == other and is_on_page(page, u, v) and neighbors_of(page, u, v).has(here)
  if not may_lose_ink(page, x, y, settings) { return }

  if is_black(here, settings) {
    black_keeps_what_it_shares(page, u, v, x, y, after, settings)
  } else if needs_trap(other, here, settings.step)
      and not are_close(other, here, drift_of(settings)) {
    // A rim with no black ink loses nothing.
    if here.black > 0 { trap_arrives(page, u, v, x, y, x, y, after, settings) }
  } else {
    spec own = place_of(page, x, y, settings)
    prove is_rim_in_reach(page, own, x, y, settings) and has_all_ink_of(here, own.rim.allows)
    prove share_an_ink(own.rim.allows, other) or own.rim.stranded[side] == other
    prove every trimmed: Color {
      if is_trimmed(trimmed, page, x, y, settings) {
        share_an_ink(trimmed, other)
          or parted_color(trimmed, own.rim, side, own.x - x, own.y - y, settings.trap_width)
            == other
      }
    }

    prove every kept: Color {
      if is_kept(kept, page, x, y, settings) { share_an_ink(kept, other) }
    }
  }
}
