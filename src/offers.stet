// Decides what spreads from one pixel.
import arrays
import ./blends { rounding_matters }
import ./boundary { are_close, is_boundary, is_close_call, needs_trap, spreads_itself }
import ./color { Color, is_lighter, share_an_ink }
import ./ends { Spot }
import ./neighbors { color_at, is_on_page, nearest_row, neighbors_of, side_offsets }
import ./row { Ink, Row, block_size }
import ./rules { amount, drift_of, has_all_ink_of, least_around, only_rises, pixel, spreads_from }
import ./settings { Settings, Step }
import ./shades { Shades, widest_margin }

part proofs/offers

// How many rows above and below a pixel may decide what spreads from it.
pub const sight = 4

// What spreads from a pixel. Each pixel that `color` spreads under gets `ink`.
pub data Offer {
  color: Color,
  ink: Color,
  may_be_blend: Bool = false,  // whether the color may be a blend whose true color is out of sight
  also_under: Shades? = none,  // these take the color even if they're the lighter
}

pub spec fn is_offered(rows: [Row], x: Int, y: Int, offer: Offer, settings: Settings) -> Bool {
  spreads_from(rows, x, y, offer, settings.step, drift_of(settings))
}

// Returns all that spreads from a pixel, which is at most one offer for each side. The pixel may be
// in the margin that fills out its row's last block.
pub inline fn offers_from(rows: [Row], x: Int, y: Int, settings: Settings) -> [Offer?; 4] {
  proved require is_on_page(rows, 0, y), 0 <= x < rows[y].width + block_size - 1
  claim every offer: Offer { result.has(offer) == is_offered(rows, x, y, offer, settings) }

  (here, step) = (color_at(rows, x, y), settings.step)
  neighbors = neighbors_of(rows, x, y)
  has_doubt = neighbors.any(other => is_in_doubt(here, other, settings))
  if not has_doubt and not neighbors.any(other => spreads_itself(here, other, step)) {
    proof no_offer(rows, x, y, settings)
    return [none; 4]
  }

  // Finding ends is slow, and at most edges they could change nothing.
  own = sort_inks(here, rows, x, y, here, step)
  if not has_doubt and own.whole.over(own.cut) == own.whole {
    proof only_plain_offer(rows, x, y, own, settings)
    return [Offer { color: here, ink: own.whole }, none, none, none]
  }

  spot = Spot(rows, x, y)
  arrays.map(
    side_offsets,
    ((right, down)) => offer_toward(spot, own, x + right, y + down, settings),
  )
}

// Whether rounding may have turned a blend at this edge the wrong way.
inline fn is_in_doubt(here: Color, other: Color, settings: Settings) -> Bool {
  claim result == rules.is_in_doubt(here, other, settings.step, drift_of(settings))

  is_close_call(here, other, settings.step, settings.drift())
    or (rounding_matters(here, other, settings.step) and spreads_itself(here, other, settings.step))
}

// Returns what spreads from a pixel, because of its neighbor at (u, v). `own` has its own inks.
inline fn offer_toward(spot: Spot, own: Inks, u: Int, v: Int, settings: Settings) -> Offer? {
  proved require (u - spot.x).abs() + (v - spot.y).abs() == 1
  proved require are_inks_of(
    own,
    spot.color(),
    spot.rows,
    spot.x,
    spot.y,
    spot.color(),
    settings.step,
  )
  claim result
    == rules.offer_toward(spot.rows, spot.x, spot.y, u, v, settings.step, drift_of(settings))

  (here, other, step) = (spot.color(), color_at(spot.rows, u, v), settings.step)
  (is_close, is_own_edge) =
    (is_close_call(here, other, step, settings.drift()), spreads_itself(here, other, step))
  if not is_close and not is_own_edge { return none }

  (end, in_doubt) = (spot.find_end(other), is_in_doubt(here, other, settings))
  is_turned = in_doubt and needs_trap(here, end, step) and is_lighter(end, other)
  var color = if is_turned { end } else { here }
  var also_under: Shades? = none
  if is_close {
    far_spot = Spot(spot.rows, u, v)
    far_end = far_spot.find_end(here)
    if not is_boundary(end, far_end, step) { return none }

    if stands_in(end, here, other, far_end, settings) {
      (color, also_under) = (end, shades_across(end, here, far_spot, far_end, settings.drift()))
    } else if not is_own_edge {
      return none
    }
  }

  inks = if color == here and is_own_edge {
    own
  } else {
    sort_inks(color, spot.rows, spot.x, spot.y, other, step)
  }

  prove are_inks_of(inks, color, spot.rows, spot.x, spot.y, other, step) by {
    if color == here and is_own_edge { own_inks_suit(own, spot.rows, spot.x, spot.y, u, v, step) }
  }

  is_lost = spot.may_be_blend(end, other)
  ink = if is_lost { inks.whole } else { inks.whole.over(inks.cut.shared_with(end)) }
  proof inks_are_offered(inks, color, spot.rows, spot.x, spot.y, other, step)
  Offer { color, ink: ink.in_inks_of(here), may_be_blend: in_doubt and is_lost, also_under }
}

// Whether the pixel `here`, on the lighter side of a close call, spreads its end in place of its
// own color. The colors are in their order across the edge.
fn stands_in(end: Color, here: Color, other: Color, far_end: Color, settings: Settings) -> Bool {
  claim result == rules.stands_in(end, here, other, far_end, settings.step, drift_of(settings))

  are_close(end, far_end, settings.drift())
    or is_lighter(other, here)
    or (needs_trap(here, other, settings.step) and not is_boundary(end, here, settings.step))
}

// Returns the shades of the color on the far side of a close call. A gradient or grain there may be
// lighter than `end` a few pixels on, and the trap mustn't stop at those.
inline fn shades_across(
  end: Color,
  here: Color,
  far_spot: Spot,
  far_end: Color,
  drift: u8,
) -> Shades? {
  proved require far_end == rules.end_of(far_spot.rows, far_spot.x, far_spot.y, here),
    drift <= widest_margin
  claim result == rules.shades_across(far_spot.rows, far_spot.x, far_spot.y, end, here, drift)

  is_flat = far_spot.is_flat(far_end, 0)
  if not share_an_ink(far_spot.color(), here) { return Shades(far_spot.color(), drift, is_flat) }

  // A blend's shades could take in the true color on that side, which may be the lighter one.
  if far_end.has_inks_of(end) and far_spot.may_be_blend(far_end, here) { return none }
  Shades(far_end, drift, is_flat)
}

// A color spreads all it has of the inks in `whole`, and at most `cut` of the others.
data Inks { whole: Color, cut: Color }

spec fn are_inks_of(
  inks: Inks,
  color: Color,
  rows: [Row],
  x: Int,
  y: Int,
  other: Color,
  step: Int,
) -> Bool {
  opaque

  every ink: Ink {
    whole = if only_rises(rows, x, y, color, other, ink, step) { 0 } else { amount(color, ink) }
    amount(inks.whole, ink) == whole
      and amount(inks.cut, ink) == least_around(rows, x, y, color, ink)
  }
}

// On a smoothed edge a color is a blend, and what it has from the darker side mustn't reach a third
// color. So an ink that only rises at the pixel's boundaries, and doesn't fall toward `other`, is
// cut to what all the lighter pixels around it have.
inline fn sort_inks(color: Color, rows: [Row], x: Int, y: Int, other: Color, step: Step) -> Inks {
  proved require is_on_page(rows, x, y)
  claim are_inks_of(result, color, rows, x, y, other, step)

  neighbors = neighbors_of(rows, x, y)
  var least = color.shared_with(other), most = color
  for i, neighbor in neighbors {
    invariant has_all_ink_of(color, least) and has_all_ink_of(most, color)
    invariant every ink: Ink {
      (amount(least, ink) < amount(color, ink))
          == (amount(other, ink) < amount(color, ink)
            or rules.falls(ink, color, neighbors[..i], step))
        and (amount(most, ink) > amount(color, ink))
          == rules.rises(ink, color, neighbors[..i], step)
    }

    if is_boundary(color, neighbor, step) {
      (least, most) = (least.shared_with(neighbor), most.over(neighbor))
    }
  }

  whole = Color {
    cyan: if least.cyan == color.cyan < most.cyan { 0 } else { color.cyan },
    magenta: if least.magenta == color.magenta < most.magenta { 0 } else { color.magenta },
    yellow: if least.yellow == color.yellow < most.yellow { 0 } else { color.yellow },
    black: if least.black == color.black < most.black { 0 } else { color.black },
  }

  cut = shared_with_lighter(color, nearest_row(rows, y - 1), x)
    .shared_with(shared_with_lighter(color, rows[y], x))
    .shared_with(shared_with_lighter(color, nearest_row(rows, y + 1), x))
  Inks { whole, cut }
}

// Returns what the color shares with each lighter pixel of the row that's at x or beside it.
inline fn shared_with_lighter(color: Color, row: Row, x: Int) -> Color {
  proved require 0 <= x < row.width
  claim every ink: Ink {
    amount(result, ink) == rules.least_in_lighter(color, row, x, ink)
  }

  var shared = color
  for other in [row.color(max(x - 1, 0)), row.color(x), row.color(min(x + 1, row.width - 1))] {
    if is_lighter(other, color) { shared = shared.shared_with(other) }
  }

  shared
}
