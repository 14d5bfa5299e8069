// Decides what spreads from one pixel, and which colors it goes under.
//
// At a hard edge, the lighter pixel simply offers its own color. The rest is for smoothed edges,
// where a pixel is a blend. Its "end" is the color that was drawn on its side (ends.stet).
import masks
import ./blends { could_be_rounded_from, rounding_matters }
import ./boundary {
  are_close, can_open_gap, is_boundary, is_close_call, needs_trap, spreads_itself,
}
import ./color { Color, is_lighter, paper, share_an_ink }
import ./ends { Spot }
import ./neighbors { color_at, is_on_page, map_four, nearest_row, neighbors_of, side_offsets }
import ./row { Block, Ink, Row, block_size }
import ./rules { amount, drift_of, has_all_ink_of, least_around, pixel, spreads_from }
import ./settings { Settings, Step }
import ./shades { Shades, widest_margin }

part proofs/offers

// How many rows above and below a pixel may decide what spreads from it.
pub const sight = 4

// What spreads from a pixel. Each pixel that `color` spreads under gets `ink`.
pub data Offer {
  color: Color,
  ink: Color,
  may_be_blend: Bool = false,  // whether the color may be a blend whose true color is out of sight
  also_under: Shades? = none,  // these take the color even if they're the lighter
}

// Returns a bit for each pixel of the block that the offer goes under, if it reaches it. Those are
// darker than its color, unless they're among its shades.
pub inline fn lanes_under(offer: Offer, block: Block, step: Step) -> u32 {
  claim every lane in 0..block_size {
    has_bit32(result, lane) == rules.goes_under(offer, block.color(lane), step)
  }

  var lanes = masks.bitmask_x32(lane => needs_trap(offer.color, block.color(lane), step))
  if offer.also_under is some(shades) {
    lanes |= masks.bitmask_x32(lane => {
      shades.has(block.color(lane)) & can_open_gap(offer.color, block.color(lane), step)
    })
  }

  if offer.may_be_blend {
    lanes &= ~masks.bitmask_x32(lane => could_be_rounded_from(offer.color, block.color(lane)))
  }

  lanes
}

// How a pixel meets one of its four neighbors.
type Contact =
  // Nothing spreads this way. There's no sharp change, or one is paper, or the pixel is the darker.
  | quiet
  // The pixel is far lighter, as yellow is beside black.
  | clearly_lighter
  // It's lighter by so little that rounding matters, as solid cyan is beside 90% magenta.
  | barely_lighter
  // They're about equally dark, as 85% cyan and 30% gray are, so their ends have to decide.
  | close_call

// Whether rounding may have turned a blend at this edge the wrong way.
inline fn Contact.is_in_doubt(self) -> Bool { self is :barely_lighter | :close_call }

inline fn contact_between(here: Color, other: Color, settings: Settings) -> Contact {
  claim result.is_in_doubt() == rules.is_in_doubt(here, other, settings.step, drift_of(settings))

  if is_close_call(here, other, settings.step, settings.drift()) { return :close_call }
  if not spreads_itself(here, other, settings.step) { return :quiet }
  if rounding_matters(here, other, settings.step) { :barely_lighter } else { :clearly_lighter }
}

pub spec fn is_offered(rows: [Row], x: Int, y: Int, offer: Offer, settings: Settings) -> Bool {
  spreads_from(rows, x, y, offer, settings.step, drift_of(settings))
}

// Returns all that spreads from a pixel, which is at most one offer for each side. The pixel may be
// in the margin that fills out its row's last block.
pub inline fn offers_from(rows: [Row], x: Int, y: Int, settings: Settings) -> [Offer?; 4] {
  proved require is_on_page(rows, 0, y), 0 <= x < rows[y].width + block_size - 1
  claim every offer: Offer { result.has(offer) == is_offered(rows, x, y, offer, settings) }

  here = color_at(rows, x, y)
  contacts = map_four(neighbors_of(rows, x, y), other => contact_between(here, other, settings))
  if contacts.all(contact => contact is :quiet) {
    proof no_offer(rows, x, y, settings)
    return [none; 4]
  }

  // Finding ends is slow, and at most edges they could change nothing.
  own = split_inks(here, rows, x, y, settings.step)
  if not contacts.any(contact => contact.is_in_doubt()) and own.whole.over(own.cut) == own.whole {
    proof only_plain_offer(rows, x, y, own, settings)
    return [Offer { color: here, ink: own.whole }, none, none, none]
  }

  spot = Spot(rows, x, y)
  var offers: [Offer?; 4] = [none; 4]
  for side, (right, down) in side_offsets {
    offers[side] = offer_toward(spot, own, x + right, y + down, contacts[side], settings)
  }

  offers
}

// Returns what spreads from a pixel, because of its neighbor at (u, v). `own` has its own inks.
inline fn offer_toward(
  spot: Spot,
  own: Inks,
  u: Int,
  v: Int,
  contact: Contact,
  settings: Settings,
) -> Offer? {
  proved require (u - spot.x).abs() + (v - spot.y).abs() == 1
  proved require are_inks_of(own, spot.color(), spot.rows, spot.x, spot.y, settings.step)
  proved require contact == contact_between(spot.color(), pixel(spot.rows, u, v), settings)
  claim result
    == rules.offer_toward(spot.rows, spot.x, spot.y, u, v, settings.step, drift_of(settings))

  if contact is :quiet { return none }

  (here, other, step) = (spot.color(), color_at(spot.rows, u, v), settings.step)
  end = spot.find_end(other)
  (color, also_under) = match contact {
    :close_call => try settle_close_call(spot, end, u, v, settings)
    :barely_lighter => (end_if_turned(end, here, other, step), none)
    else => (here, none)
  }

  // Deep in a sharp corner the drawn color is out of sight, so the end can't vouch for any ink.
  may_be_blend = spot.may_be_blend(end, other)
  vouched = if may_be_blend { paper } else { end }
  inks = if color == here { own } else { split_inks(color, spot.rows, spot.x, spot.y, step) }
  ink = ink_toward(color, inks, other, vouched).in_inks_of(here)
  proof inks_are_offered(inks, color, spot.rows, spot.x, spot.y, other, step)
  Offer { color, ink, may_be_blend: may_be_blend and contact.is_in_doubt(), also_under }
}

// Rounding can make a blend lighter than its own end, so that it would spread the darker side's ink
// back under the lighter side. A pixel that's turned like that spreads its end.
inline fn end_if_turned(end: Color, here: Color, other: Color, step: Step) -> Color {
  if needs_trap(here, end, step) and is_lighter(end, other) { end } else { here }
}

// Returns the color that a pixel spreads at a close call with the one at (u, v), and the shades
// that it also goes under. Only the side with the lighter end spreads.
inline fn settle_close_call(
  spot: Spot,
  end: Color,
  u: Int,
  v: Int,
  settings: Settings,
) -> (Color, Shades?)? {
  proved require is_on_page(spot.rows, u, v)

  far_spot = Spot(spot.rows, u, v)
  (here, other, step) = (spot.color(), far_spot.color(), settings.step)
  far_end = far_spot.find_end(here)
  if not is_boundary(end, far_end, step) { return none }

  if stands_in(end, here, other, far_end, settings) {
    return (end, shades_across(end, here, far_spot, far_end, settings.drift()))
  }

  if not spreads_itself(here, other, step) { return none }
  (end_if_turned(end, here, other, step), none)
}

// Whether the pixel `here`, on the lighter side of a close call, spreads its end in place of its
// own color. The colors are in their order across the edge. It does if the drawn colors are about
// equally dark, if rounding made it darker than its neighbor, or if it needs a trap and its end
// makes no boundary with it, and so wouldn't spread by itself.
fn stands_in(end: Color, here: Color, other: Color, far_end: Color, settings: Settings) -> Bool {
  claim result == rules.stands_in(end, here, other, far_end, settings.step, drift_of(settings))

  are_close(end, far_end, settings.drift())
    or is_lighter(other, here)
    or (needs_trap(here, other, settings.step) and not is_boundary(end, here, settings.step))
}

// Returns the shades of the color on the far side of a close call. A gradient or grain there may be
// lighter than `end` a few pixels on, and the trap mustn't stop at those.
inline fn shades_across(
  end: Color,
  here: Color,
  far_spot: Spot,
  far_end: Color,
  drift: u8,
) -> Shades? {
  proved require far_end == rules.end_of(far_spot.rows, far_spot.x, far_spot.y, here),
    drift <= widest_margin
  claim result == rules.shades_across(far_spot.rows, far_spot.x, far_spot.y, end, here, drift)

  is_flat = far_spot.is_flat(far_end, 0)
  if not share_an_ink(far_spot.color(), here) { return Shades(far_spot.color(), drift, is_flat) }

  // A blend's shades could take in the true color on that side, which may be the lighter one.
  if far_end.has_inks_of(end) and far_spot.may_be_blend(far_end, here) { return none }
  Shades(far_end, drift, is_flat)
}

// On the smoothed edge of black type, a pixel has some black that mustn't reach a third color. An
// ink that only rises at the pixel's boundaries may be such an ink, from the darker side. So a
// color spreads its other inks `whole`, and of those no more than `cut`, which all the lighter
// pixels around it have.
data Inks { whole: Color, cut: Color }

// Returns the ink that a color spreads because of the neighbor `other`. An ink that falls toward
// that neighbor can't be from there, and spreads whole. Of one that's cut, it spreads no more than
// `vouched`, which the pixel's own side is sure to have.
inline fn ink_toward(color: Color, inks: Inks, other: Color, vouched: Color) -> Color {
  falling = color.in_inks_of(color.less(other))
  inks.whole.over(falling).over(inks.cut.shared_with(vouched))
}

spec fn are_inks_of(inks: Inks, color: Color, rows: [Row], x: Int, y: Int, step: Int) -> Bool {
  opaque

  neighbors = rules.neighbors_of(rows, x, y)
  every ink: Ink {
    is_cut =
      rules.rises(ink, color, neighbors, step) and not rules.falls(ink, color, neighbors, step)
    amount(inks.whole, ink) == (if is_cut { 0 } else { amount(color, ink) })
      and amount(inks.cut, ink) == least_around(rows, x, y, color, ink)
  }
}

inline fn split_inks(color: Color, rows: [Row], x: Int, y: Int, step: Step) -> Inks {
  proved require is_on_page(rows, x, y)
  claim are_inks_of(result, color, rows, x, y, step)

  neighbors = neighbors_of(rows, x, y)
  var least = color, most = color
  for i, neighbor in neighbors {
    invariant has_all_ink_of(color, least) and has_all_ink_of(most, color)
    invariant every ink: Ink {
      (amount(least, ink) < amount(color, ink)) == rules.falls(ink, color, neighbors[..i], step)
        and (amount(most, ink) > amount(color, ink))
          == rules.rises(ink, color, neighbors[..i], step)
    }

    if is_boundary(color, neighbor, step) {
      (least, most) = (least.shared_with(neighbor), most.over(neighbor))
    }
  }

  whole = Color {
    cyan: if least.cyan == color.cyan < most.cyan { 0 } else { color.cyan },
    magenta: if least.magenta == color.magenta < most.magenta { 0 } else { color.magenta },
    yellow: if least.yellow == color.yellow < most.yellow { 0 } else { color.yellow },
    black: if least.black == color.black < most.black { 0 } else { color.black },
  }

  cut = shared_with_lighter(color, nearest_row(rows, y - 1), x)
    .shared_with(shared_with_lighter(color, rows[y], x))
    .shared_with(shared_with_lighter(color, nearest_row(rows, y + 1), x))
  Inks { whole, cut }
}

// Returns what the color shares with each lighter pixel of the row that's at x or beside it.
inline fn shared_with_lighter(color: Color, row: Row, x: Int) -> Color {
  proved require 0 <= x < row.width
  claim every ink: Ink {
    amount(result, ink) == rules.least_in_lighter(color, row, x, ink)
  }

  var shared = color
  for other in [row.color(max(x - 1, 0)), row.color(x), row.color(min(x + 1, row.width - 1))] {
    if is_lighter(other, color) { shared = shared.shared_with(other) }
  }

  shared
}
