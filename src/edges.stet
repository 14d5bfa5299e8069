// Finds the pixels that spread: those on the lighter side of a sharp boundary.
import masks
import ./color { Color, Offer, Step, is_edge, is_lighter, rises_sharply, stands_in }
import ./ends { Spot, color_at }
import ./row { Ink, Row, block_size }
import ./rules { amount, has_all_ink_of, has_more_of_an_ink, offer_from, spreads_from }

// How many rows above and below a pixel may decide what spreads from it.
pub const sight = 4

// The pixels `start..end` of one row, each of which is at a sharp boundary and makes this offer.
pub data Edge { start: Int, end: Int, offer: Offer }

pub spec fn covers(edges: [Edge], x: Int, offer: Offer) -> Bool {
  opaque

  any edge in edges { edge.start <= x < edge.end and edge.offer == offer }
}

pub spec fn are_within(edges: [Edge], width: Int) -> Bool {
  every edge in edges { 0 <= edge.start < edge.end <= width }
}

// Whether the edges have all that spreads from row y, and nothing else.
pub spec fn are_edges_of(edges: [Edge], rows: [Row], y: Int, step: Int) -> Bool {
  opaque

  if y < 0 or y >= rows.size { return false }
  (above, row, below) = (rows[max(y - 1, 0)], rows[y], rows[min(y + 1, rows.size - 1)])
  are_within(edges, row.width) and every x in 0..row.width {
    every offer: Offer {
      covers(edges, x, offer) == spreads_from(above, row, below, x, offer, step)
    }
  }
}

// Returns the edges of row y from left to right. `rows` are those of the page that are in sight.
// Pixels touch by their sides, and not by corners.
pub simd fn find_edges(rows: [Row], y: Int, step: Step) -> List<Edge> {
  require 0 <= y < rows.size, rows.all(row => row.width == rows[0].width)
  claim are_edges_of(result, rows, y, step)

  // At the top or the bottom, a row stands in for its missing neighbor, and so makes no boundary.
  (above, row, below) = (rows[max(y - 1, 0)], rows[y], rows[min(y + 1, rows.size - 1)])
  var edges = List<Edge>()
  for start in 0..row.width by block_size {
    invariant every x in 0..row.width {
      every offer: Offer {
        covers(edges, x, offer) == (x < start and spreads_from(above, row, below, x, offer, step))
      }
    }

    var sharp = sharp_pixels(above, row, below, start, step)
    while sharp != 0 {
      invariant every lane in 0..64 {
        if has_bit(sharp, lane) { lane < block_size }
      }

      invariant every x in 0..row.width {
        is_done = x < start or (x < start + block_size and not has_bit(sharp, x - start))
        every offer: Offer {
          covers(edges, x, offer) == (is_done and spreads_from(above, row, below, x, offer, step))
        }
      }

      at = start + masks.first_set_bit(sharp)
      if at < row.width { add_sources(edit edges, rows, at, y, step) }
      sharp = masks.clear_first_set_bit(sharp)
    }
  }

  edges
}

// Returns a bit for each pixel of a block that may spread. Most blocks have no boundary at all, and
// that can be told without weighing any color.
inline fn sharp_pixels(above: Row, row: Row, below: Row, start: Int, step: Step) -> u64 {
  proved require above.width == row.width, below.width == row.width, 0 <= start < row.width
  claim every lane in 0..64 {
    if has_bit(result, lane) { lane < block_size }
  }

  claim every x in start..start + block_size {
    every offer: Offer {
      if spreads_from(above, row, below, x, offer, step) { has_bit(result, x - start) }
    }
  }

  u64(
    sharp_lanes(row, start, row, start - 1, step)
      | sharp_lanes(row, start, row, start + 1, step)
      | sharp_lanes(row, start, above, start, step)
      | sharp_lanes(row, start, below, start, step)
  )
}

// Compares a block of one row with a block of another, and returns a bit for each sharp rise.
inline fn sharp_lanes(row: Row, x: Int, other_row: Row, other_x: Int, step: Step) -> u32 {
  proved require 0 <= x < row.width, -1 <= other_x <= other_row.width
  claim every lane in 0..block_size {
    has_bit32(result, lane)
      == has_more_of_an_ink(other_row.pixel(other_x + lane), row.pixel(x + lane), step)
  }

  block = row.block(x)
  other = other_row.block(other_x)
  masks.bitmask_x32(lane => rises_sharply(block.color(lane), other.color(lane), step))
}

// Adds each color that spreads from pixel x.
inline fn add_sources(edit edges: List<Edge>, rows: [Row], x: Int, y: Int, step: Step) {
  color = color_at(rows, x, y)
  neighbors = neighbors_of(rows, x, y)
  for other in neighbors {
    if is_edge(color, other, step) {
      add_pixel(edit edges, x, make_offer(color, rows, x, y, other, step))
    }
  }

  for light in neighbors {
    for dark in neighbors {
      if stands_in(color, light, dark, step) {
        add_pixel(edit edges, x, make_offer(light, rows, x, y, dark, step))
      }
    }
  }
}

inline fn neighbors_of(rows: [Row], x: Int, y: Int) -> [Color; 4] {
  [
    color_at(rows, x - 1, y),
    color_at(rows, x + 1, y),
    color_at(rows, x, y - 1),
    color_at(rows, x, y + 1),
  ]
}

// Chooses the ink that a color spreads from pixel x, because of its neighbor `other`. On a smoothed
// edge the color is a blend, and what it has from the darker side mustn't reach a third color. So
// an ink that only rises at the pixel's boundaries is cut to what all the lighter pixels around it
// have, and to what the pixel's end is sure to have.
inline fn make_offer(color: Color, rows: [Row], x: Int, y: Int, other: Color, step: Step) -> Offer {
  var least = color, most = color
  for neighbor in neighbors_of(rows, x, y) {
    if is_lighter(color, neighbor) and rises_sharply(color, neighbor, step) {
      (least, most) = (least.shared_with(neighbor), most.over(neighbor))
    }
  }

  whole = Color {
    cyan: if least.cyan == color.cyan < most.cyan { 0 } else { color.cyan },
    magenta: if least.magenta == color.magenta < most.magenta { 0 } else { color.magenta },
    yellow: if least.yellow == color.yellow < most.yellow { 0 } else { color.yellow },
    black: if least.black == color.black < most.black { 0 } else { color.black },
  }

  cut = shared_with_lighter(color, rows[max(y - 1, 0)], x)
    .shared_with(shared_with_lighter(color, rows[y], x))
    .shared_with(shared_with_lighter(color, rows[min(y + 1, rows.size - 1)], x))

  // Finding the end is slow, and there's usually nothing left for it to cut.
  if whole.over(cut) == whole { return Offer { color, ink: whole } }

  spot = Spot(rows, x, y)
  end = spot.find_end(other)
  ink = if spot.may_be_blend(end, other) { whole } else { whole.over(cut.shared_with(end)) }
  Offer { color, ink }
}

// Returns what the color shares with each lighter pixel of the row that's at x or beside it.
inline fn shared_with_lighter(color: Color, row: Row, x: Int) -> Color {
  proved require 0 <= x < row.width
  claim every ink: Ink {
    amount(result, ink) == rules.least_in_lighter(color, row, x, ink)
  }

  var shared = color
  for other in [row.color(max(x - 1, 0)), row.color(x), row.color(min(x + 1, row.width - 1))] {
    if is_lighter(other, color) { shared = shared.shared_with(other) }
  }

  shared
}

fn add_pixel(edit edges: List<Edge>, x: Int, offer: Offer) {
  proved require every edge in edges { edge.start < edge.end }
  claim every width: Int {
    if are_within(old edges, width) and 0 <= x < width { are_within(edges, width) }
  }

  claim every u: Int {
    every source: Offer {
      covers(edges, u, source) == (covers(old edges, u, source) or (u == x and source == offer))
    }
  }

  if edit edges.last() is some(last) and last.start <= x <= last.end and last.offer == offer {
    last.end = max(last.end, x + 1)
  } else {
    edges.push(Edge { start: x, end: x + 1, offer })
  }
}
