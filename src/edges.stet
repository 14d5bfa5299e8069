// Finds the pixels that spread: those on the lighter side of a sharp boundary.
import masks
import ./color {
  Color, Offer, Shades, Step, are_about_as_dark, can_open_gap, is_boundary, is_close_call, is_edge,
  is_lighter, rounding_matters, spreads_under,
}
import ./ends { Spot, color_at }
import ./row { Ink, Row, block_size }
import ./rules { amount, has_all_ink_of, has_more_of_an_ink, offer_from, spreads_from }
import ./spread { Settings }

// How many rows above and below a pixel may decide what spreads from it.
pub const sight = 4

// The pixels `start..end` of one row, each of which is at a sharp boundary and makes this offer.
pub data Edge { start: Int, end: Int, offer: Offer }

pub spec fn covers(edges: [Edge], x: Int, offer: Offer) -> Bool {
  opaque

  any edge in edges { edge.start <= x < edge.end and edge.offer == offer }
}

pub spec fn are_within(edges: [Edge], width: Int) -> Bool {
  every edge in edges { 0 <= edge.start < edge.end <= width }
}

// Whether the edges have all that spreads from row y, and nothing else.
pub spec fn are_edges_of(edges: [Edge], rows: [Row], y: Int, step: Int) -> Bool {
  opaque

  if y < 0 or y >= rows.size { return false }
  (above, row, below) = (rows[max(y - 1, 0)], rows[y], rows[min(y + 1, rows.size - 1)])
  are_within(edges, row.width) and every x in 0..row.width {
    every offer: Offer {
      covers(edges, x, offer) == spreads_from(above, row, below, x, offer, step)
    }
  }
}

// Returns the edges of row y from left to right. `rows` are those of the page that are in sight.
// Pixels touch by their sides, and not by corners.
pub simd fn find_edges(rows: [Row], y: Int, settings: Settings) -> List<Edge> {
  require 0 <= y < rows.size, rows.all(row => row.width == rows[0].width)
  claim are_edges_of(result, rows, y, settings.step)

  step = settings.step

  // At the top or the bottom, a row stands in for its missing neighbor, and so makes no boundary.
  (above, row, below) = (rows[max(y - 1, 0)], rows[y], rows[min(y + 1, rows.size - 1)])
  var edges = List<Edge>()
  for start in 0..row.width by block_size {
    invariant every x in 0..row.width {
      every offer: Offer {
        covers(edges, x, offer) == (x < start and spreads_from(above, row, below, x, offer, step))
      }
    }

    var sharp = sharp_pixels(above, row, below, start, step)
    while sharp != 0 {
      invariant every lane in 0..64 {
        if has_bit(sharp, lane) { lane < block_size }
      }

      invariant every x in 0..row.width {
        is_done = x < start or (x < start + block_size and not has_bit(sharp, x - start))
        every offer: Offer {
          covers(edges, x, offer) == (is_done and spreads_from(above, row, below, x, offer, step))
        }
      }

      at = start + masks.first_set_bit(sharp)
      if at < row.width { add_sources(edit edges, rows, at, y, settings) }
      sharp = masks.clear_first_set_bit(sharp)
    }
  }

  edges
}

// Returns a bit for each pixel of a block that may spread. Most blocks have no boundary at all, and
// that can be told without weighing any color.
inline fn sharp_pixels(above: Row, row: Row, below: Row, start: Int, step: Step) -> u64 {
  proved require above.width == row.width, below.width == row.width, 0 <= start < row.width
  claim every lane in 0..64 {
    if has_bit(result, lane) { lane < block_size }
  }

  claim every x in start..start + block_size {
    every offer: Offer {
      if spreads_from(above, row, below, x, offer, step) { has_bit(result, x - start) }
    }
  }

  u64(
    sharp_lanes(row, start, row, start - 1, step)
      | sharp_lanes(row, start, row, start + 1, step)
      | sharp_lanes(row, start, above, start, step)
      | sharp_lanes(row, start, below, start, step)
  )
}

// Compares a block of one row with a block of another, and returns a bit for each sharp change.
inline fn sharp_lanes(row: Row, x: Int, other_row: Row, other_x: Int, step: Step) -> u32 {
  proved require 0 <= x < row.width, -1 <= other_x <= other_row.width
  claim every lane in 0..block_size {
    has_bit32(result, lane)
      == has_more_of_an_ink(other_row.pixel(other_x + lane), row.pixel(x + lane), step)
  }

  block = row.block(x)
  other = other_row.block(other_x)
  masks.bitmask_x32(lane => not block.color(lane).is_near(other.color(lane), step - 1))
}

// Adds each color that spreads from pixel x.
inline fn add_sources(edit edges: List<Edge>, rows: [Row], x: Int, y: Int, settings: Settings) {
  (here, step) = (color_at(rows, x, y), settings.step)
  var has_edge = false, needs_ends = false
  for (u, v) in sides_of(x, y) {
    other = color_at(rows, u, v)
    has_edge = has_edge or is_edge(here, other, step)
    needs_ends = needs_ends or is_in_doubt(here, other, settings)
  }

  if not has_edge and not needs_ends { return }

  // Finding ends is slow, and at most edges they could change nothing.
  own = sort_inks(here, rows, x, y, here, step)
  if not needs_ends and own.whole.over(own.cut) == own.whole {
    return add_pixel(edit edges, x, Offer { color: here, ink: own.whole })
  }

  spot = Spot(rows, x, y)
  for (u, v) in sides_of(x, y) {
    if offer_toward(spot, own, u, v, settings) is some(offer) { add_pixel(edit edges, x, offer) }
  }
}

// Whether rounding may have turned a blend at this edge the wrong way.
inline fn is_in_doubt(here: Color, other: Color, settings: Settings) -> Bool {
  is_close_call(here, other, settings.step, settings.drift())
    or (rounding_matters(here, other, settings.step) and is_edge(here, other, settings.step))
}

inline fn sides_of(x: Int, y: Int) -> [(Int, Int); 4] {
  [(x - 1, y), (x + 1, y), (x, y - 1), (x, y + 1)]
}

// Returns what spreads from a pixel, because of its neighbor at (u, v). `own` has its own inks.
inline fn offer_toward(spot: Spot, own: Inks, u: Int, v: Int, settings: Settings) -> Offer? {
  (here, other, step) = (spot.color(), color_at(spot.rows, u, v), settings.step)
  is_close = is_close_call(here, other, step, settings.drift())
  if not is_close and not is_edge(here, other, step) { return none }

  end = spot.find_end(other)
  in_doubt = is_close or rounding_matters(here, other, step)
  is_turned = in_doubt and spreads_under(here, end, step) and is_lighter(end, other)
  var color = if is_turned { end } else { here }
  var also_under: Shades? = none
  if is_close {
    far_spot = Spot(spot.rows, u, v)
    far_end = far_spot.find_end(here)
    if not is_boundary(end, far_end, step) { return none }

    if stands_in(end, here, other, far_end, settings) {
      (color, also_under) = (end, shades_across(end, here, far_spot, far_end, settings.drift()))
    } else if not is_edge(here, other, step) {
      return none
    }
  }

  is_lost = spot.may_be_blend(end, other)
  inks = if color == here and is_edge(here, other, step) {
    own
  } else {
    sort_inks(color, spot.rows, spot.x, spot.y, other, step)
  }

  ink = if is_lost { inks.whole } else { inks.whole.over(inks.cut.shared_with(end)) }
  Offer { color, ink: ink.in_inks_of(here), may_be_blend: in_doubt and is_lost, also_under }
}

// Whether the pixel `here`, on the lighter side of a close call, spreads its end in place of its
// own color. The colors are in their order across the edge.
fn stands_in(end: Color, here: Color, other: Color, far_end: Color, settings: Settings) -> Bool {
  are_about_as_dark(end, far_end, settings.drift())
    or is_lighter(other, here)
    or (can_open_gap(here, other, settings.step) and not is_boundary(end, here, settings.step))
}

// Returns the shades of the color on the far side of a close call. A gradient or grain there may be
// lighter than `end` a few pixels on, and the trap mustn't stop at those.
inline fn shades_across(
  end: Color,
  here: Color,
  far_spot: Spot,
  far_end: Color,
  drift: u8,
) -> Shades? {
  is_flat = far_spot.is_flat(far_end, 0)
  if not far_spot.color().shares_ink_with(here) { return Shades(far_spot.color(), drift, is_flat) }

  // A blend's shades could include the true color on that side, which may be the lighter of the
  // two.
  if far_end.has_inks_of(end) and far_spot.may_be_blend(far_end, here) { return none }
  Shades(far_end, drift, is_flat)
}

// A color spreads all it has of the inks in `whole`, and at most `cut` of the others.
data Inks { whole: Color, cut: Color }

// On a smoothed edge a color is a blend, and what it has from the darker side mustn't reach a third
// color. So an ink that only rises at the pixel's boundaries, and doesn't fall toward `other`, is
// cut to what all the lighter pixels around it have.
inline fn sort_inks(color: Color, rows: [Row], x: Int, y: Int, other: Color, step: Step) -> Inks {
  var least = color.shared_with(other), most = color
  for (u, v) in sides_of(x, y) {
    neighbor = color_at(rows, u, v)
    if is_boundary(color, neighbor, step) {
      (least, most) = (least.shared_with(neighbor), most.over(neighbor))
    }
  }

  whole = Color {
    cyan: if least.cyan == color.cyan < most.cyan { 0 } else { color.cyan },
    magenta: if least.magenta == color.magenta < most.magenta { 0 } else { color.magenta },
    yellow: if least.yellow == color.yellow < most.yellow { 0 } else { color.yellow },
    black: if least.black == color.black < most.black { 0 } else { color.black },
  }

  cut = shared_with_lighter(color, rows[max(y - 1, 0)], x)
    .shared_with(shared_with_lighter(color, rows[y], x))
    .shared_with(shared_with_lighter(color, rows[min(y + 1, rows.size - 1)], x))
  Inks { whole, cut }
}

// Returns what the color shares with each lighter pixel of the row that's at x or beside it.
inline fn shared_with_lighter(color: Color, row: Row, x: Int) -> Color {
  proved require 0 <= x < row.width
  claim every ink: Ink {
    amount(result, ink) == rules.least_in_lighter(color, row, x, ink)
  }

  var shared = color
  for other in [row.color(max(x - 1, 0)), row.color(x), row.color(min(x + 1, row.width - 1))] {
    if is_lighter(other, color) { shared = shared.shared_with(other) }
  }

  shared
}

fn add_pixel(edit edges: List<Edge>, x: Int, offer: Offer) {
  proved require every edge in edges { edge.start < edge.end }
  claim every width: Int {
    if are_within(old edges, width) and 0 <= x < width { are_within(edges, width) }
  }

  claim every u: Int {
    every source: Offer {
      covers(edges, u, source) == (covers(old edges, u, source) or (u == x and source == offer))
    }
  }

  if edit edges.last() is some(last) and last.start <= x <= last.end and last.offer == offer {
    last.end = max(last.end, x + 1)
  } else {
    edges.push(Edge { start: x, end: x + 1, offer })
  }
}
