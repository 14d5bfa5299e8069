// Finds the pixels that spread: those on the lighter side of a sharp boundary.
import masks
import ./color { Color, Offer, Step, is_edge, is_lighter, rises_sharply, stands_in }
import ./row { Ink, Row, block_size }
import ./rules { amount, has_all_ink_of, has_more_of_an_ink, offer_from, spreads_from }

// How many rows above and below a pixel may decide what spreads from it.
pub const sight = 4

// The pixels `start..end` of one row, each of which is at a sharp boundary and makes this offer.
pub data Edge { start: Int, end: Int, offer: Offer }

pub spec fn covers(edges: [Edge], x: Int, offer: Offer) -> Bool {
  opaque

  any edge in edges { edge.start <= x < edge.end and edge.offer == offer }
}

pub spec fn are_within(edges: [Edge], width: Int) -> Bool {
  every edge in edges { 0 <= edge.start < edge.end <= width }
}

// Whether the edges have all that spreads from row y, and nothing else.
pub spec fn are_edges_of(edges: [Edge], rows: [Row], y: Int, step: Int) -> Bool {
  opaque

  if y < 0 or y >= rows.size { return false }
  (above, row, below) = (rows[max(y - 1, 0)], rows[y], rows[min(y + 1, rows.size - 1)])
  are_within(edges, row.width) and every x in 0..row.width {
    every offer: Offer {
      covers(edges, x, offer) == spreads_from(above, row, below, x, offer, step)
    }
  }
}

// Returns the edges of row y from left to right. `rows` are those of the page that are in sight.
// Pixels touch by their sides, and not by corners.
pub simd fn find_edges(rows: [Row], y: Int, step: Step) -> List<Edge> {
  require 0 <= y < rows.size, rows.all(row => row.width == rows[0].width)
  claim are_edges_of(result, rows, y, step)

  // At the top or the bottom, a row stands in for its missing neighbor, and so makes no boundary.
  (above, row, below) = (rows[max(y - 1, 0)], rows[y], rows[min(y + 1, rows.size - 1)])
  var edges = List<Edge>()
  for start in 0..row.width by block_size {
    invariant every x in 0..row.width {
      every offer: Offer {
        covers(edges, x, offer) == (x < start and spreads_from(above, row, below, x, offer, step))
      }
    }

    var sharp = sharp_pixels(above, row, below, start, step)
    while sharp != 0 {
      invariant every lane in 0..64 {
        if has_bit(sharp, lane) { lane < block_size }
      }

      invariant every x in 0..row.width {
        is_done = x < start or (x < start + block_size and not has_bit(sharp, x - start))
        every offer: Offer {
          covers(edges, x, offer) == (is_done and spreads_from(above, row, below, x, offer, step))
        }
      }

      add_sources(edit edges, above, row, below, start + masks.first_set_bit(sharp), step)
      sharp = masks.clear_first_set_bit(sharp)
    }
  }

  edges
}

// Returns a bit for each pixel of a block that may spread. Most blocks have no boundary at all, and
// that can be told without weighing any color.
inline fn sharp_pixels(above: Row, row: Row, below: Row, start: Int, step: Step) -> u64 {
  proved require above.width == row.width, below.width == row.width, 0 <= start < row.width
  claim every lane in 0..64 {
    if has_bit(result, lane) { lane < block_size }
  }

  claim every x in start..start + block_size {
    every offer: Offer {
      if spreads_from(above, row, below, x, offer, step) { has_bit(result, x - start) }
    }
  }

  u64(
    sharp_lanes(row, start, row, start - 1, step)
      | sharp_lanes(row, start, row, start + 1, step)
      | sharp_lanes(row, start, above, start, step)
      | sharp_lanes(row, start, below, start, step)
  )
}

// Compares a block of one row with a block of another, and returns a bit for each sharp rise.
inline fn sharp_lanes(row: Row, x: Int, other_row: Row, other_x: Int, step: Step) -> u32 {
  proved require 0 <= x < row.width, -1 <= other_x <= other_row.width
  claim every lane in 0..block_size {
    has_bit32(result, lane)
      == has_more_of_an_ink(other_row.pixel(other_x + lane), row.pixel(x + lane), step)
  }

  block = row.block(x)
  other = other_row.block(other_x)
  masks.bitmask_x32(lane => rises_sharply(block.color(lane), other.color(lane), step))
}

// Adds each color that spreads from pixel x.
inline fn add_sources(
  edit edges: List<Edge>,
  above: Row,
  row: Row,
  below: Row,
  x: Int,
  step: Step,
) {
  proved require above.width == row.width, below.width == row.width
  proved require 0 <= x < row.width + block_size - 1, are_within(edges, row.width)
  claim are_within(edges, row.width)
  claim every u in 0..row.width {
    every source: Offer {
      covers(edges, u, source)
        == (covers(old edges, u, source)
          or (u == x and spreads_from(above, row, below, x, source, step)))
    }
  }

  color = row.color(x)
  neighbors = [row.color(x - 1), row.color(x + 1), above.color(x), below.color(x)]
  if neighbors.any(neighbor => is_edge(color, neighbor, step)) {
    add_pixel(edit edges, x, make_offer(color, above, row, below, x, step))
  }

  spec own = edges
  for i, light in neighbors {
    invariant are_within(edges, row.width)
    invariant every u in 0..row.width {
      every source: Offer {
        covers(edges, u, source)
          == (covers(own, u, source)
            or (u == x
              and neighbors[..i].has(source.color)
              and source == offer_from(above, row, below, x, source.color, step)
              and any dark in neighbors {
                rules.spreads_neighbor(color, source.color, dark, step)
              }))
      }
    }

    if neighbors.any(dark => stands_in(color, light, dark, step)) {
      add_pixel(edit edges, x, make_offer(light, above, row, below, x, step))
    }
  }
}

// Chooses the ink that a color spreads from pixel x. On a smoothed edge the color is a blend, and
// what it has from the darker side mustn't reach a third color. So an ink that only rises at the
// pixel's boundaries is cut to what all the lighter pixels around it have.
inline fn make_offer(color: Color, above: Row, row: Row, below: Row, x: Int, step: Step) -> Offer {
  proved require above.width == row.width, below.width == row.width, 0 <= x < row.width
  claim result == offer_from(above, row, below, x, color, step)

  neighbors = [row.color(x - 1), row.color(x + 1), above.color(x), below.color(x)]
  var least = color, most = color
  for i, other in neighbors {
    invariant has_all_ink_of(color, least) and has_all_ink_of(most, color)
    invariant every ink: Ink {
      (amount(least, ink) < amount(color, ink)) == rules.falls(ink, color, neighbors[..i], step)
        and (amount(most, ink) > amount(color, ink))
          == rules.rises(ink, color, neighbors[..i], step)
    }

    if is_lighter(color, other) and rises_sharply(color, other, step) {
      (least, most) = (least.shared_with(other), most.over(other))
    }
  }

  cut = shared_with_lighter(color, above, x)
    .shared_with(shared_with_lighter(color, row, x))
    .shared_with(shared_with_lighter(color, below, x))
  ink = Color {
    cyan: if least.cyan == color.cyan < most.cyan { cut.cyan } else { color.cyan },
    magenta: if least.magenta == color.magenta < most.magenta {
      cut.magenta
    } else {
      color.magenta
    },
    yellow: if least.yellow == color.yellow < most.yellow { cut.yellow } else { color.yellow },
    black: if least.black == color.black < most.black { cut.black } else { color.black },
  }

  Offer { color, ink }
}

// Returns what the color shares with each lighter pixel of the row that's at x or beside it.
inline fn shared_with_lighter(color: Color, row: Row, x: Int) -> Color {
  proved require 0 <= x < row.width
  claim every ink: Ink {
    amount(result, ink) == rules.least_in_lighter(color, row, x, ink)
  }

  var shared = color
  for other in [row.color(max(x - 1, 0)), row.color(x), row.color(min(x + 1, row.width - 1))] {
    if is_lighter(other, color) { shared = shared.shared_with(other) }
  }

  shared
}

fn add_pixel(edit edges: List<Edge>, x: Int, offer: Offer) {
  proved require every edge in edges { edge.start < edge.end }
  claim every width: Int {
    if are_within(old edges, width) and 0 <= x < width { are_within(edges, width) }
  }

  claim every u: Int {
    every source: Offer {
      covers(edges, u, source) == (covers(old edges, u, source) or (u == x and source == offer))
    }
  }

  if edit edges.last() is some(last) and last.end == x and last.offer == offer {
    last.end += 1
  } else {
    edges.push(Edge { start: x, end: x + 1, offer })
  }
}
