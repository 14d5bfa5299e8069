// Finds the pixels that spread: those on the lighter side of a sharp boundary.
import masks
import ./color { Color, Step, is_edge, rises_sharply, stands_in }
import ./row { Row, block_size }
import ./rules { has_more_of_an_ink, spreads_from }

// The pixels `start..end` of one row, each of which is at a sharp boundary and spreads this color.
pub data Edge { start: Int, end: Int, color: Color }

pub spec fn covers(edges: [Edge], x: Int, color: Color) -> Bool {
  opaque

  any edge in edges { edge.start <= x < edge.end and edge.color == color }
}

pub spec fn are_within(edges: [Edge], width: Int) -> Bool {
  every edge in edges { 0 <= edge.start < edge.end <= width }
}

// Whether the edges have all that spreads from the row, and nothing else.
pub spec fn are_edges_of(edges: [Edge], above: Row, row: Row, below: Row, step: Int) -> Bool {
  opaque

  are_within(edges, row.width) and every x in 0..row.width {
    every color: Color {
      covers(edges, x, color) == spreads_from(above, row, below, x, color, step)
    }
  }
}

// Returns the row's edges from left to right. Pixels touch by their sides, and not by corners.
pub simd fn find_edges(above: Row, row: Row, below: Row, step: Step) -> List<Edge> {
  require above.width == row.width, below.width == row.width
  claim are_edges_of(result, above, row, below, step)

  var edges = List<Edge>()
  for start in 0..row.width by block_size {
    invariant every x in 0..row.width {
      every color: Color {
        covers(edges, x, color) == (x < start and spreads_from(above, row, below, x, color, step))
      }
    }

    var sharp = sharp_pixels(above, row, below, start, step)
    while sharp != 0 {
      invariant every lane in 0..64 {
        if has_bit(sharp, lane) { lane < block_size }
      }

      invariant every x in 0..row.width {
        is_done = x < start or (x < start + block_size and not has_bit(sharp, x - start))
        every color: Color {
          covers(edges, x, color) == (is_done and spreads_from(above, row, below, x, color, step))
        }
      }

      add_sources(edit edges, above, row, below, start + masks.first_set_bit(sharp), step)
      sharp = masks.clear_first_set_bit(sharp)
    }
  }

  edges
}

// Returns a bit for each pixel of a block that may spread. Most blocks have no boundary at all, and
// that can be told without weighing any color.
inline fn sharp_pixels(above: Row, row: Row, below: Row, start: Int, step: Step) -> u64 {
  proved require above.width == row.width, below.width == row.width, 0 <= start < row.width
  claim every lane in 0..64 {
    if has_bit(result, lane) { lane < block_size }
  }

  claim every x in start..start + block_size {
    every color: Color {
      if spreads_from(above, row, below, x, color, step) { has_bit(result, x - start) }
    }
  }

  u64(
    sharp_lanes(row, start, row, start - 1, step)
      | sharp_lanes(row, start, row, start + 1, step)
      | sharp_lanes(row, start, above, start, step)
      | sharp_lanes(row, start, below, start, step)
  )
}

// Compares a block of one row with a block of another, and returns a bit for each sharp rise.
inline fn sharp_lanes(row: Row, x: Int, other_row: Row, other_x: Int, step: Step) -> u32 {
  proved require 0 <= x < row.width, -1 <= other_x <= other_row.width
  claim every lane in 0..block_size {
    has_bit32(result, lane)
      == has_more_of_an_ink(other_row.pixel(other_x + lane), row.pixel(x + lane), step)
  }

  block = row.block(x)
  other = other_row.block(other_x)
  masks.bitmask_x32(lane => rises_sharply(block.color(lane), other.color(lane), step))
}

// Adds each color that spreads from pixel x.
inline fn add_sources(
  edit edges: List<Edge>,
  above: Row,
  row: Row,
  below: Row,
  x: Int,
  step: Step,
) {
  proved require above.width == row.width, below.width == row.width
  proved require 0 <= x < row.width + block_size - 1, are_within(edges, row.width)
  claim are_within(edges, row.width)
  claim every u in 0..row.width {
    every source: Color {
      covers(edges, u, source)
        == (covers(old edges, u, source)
          or (u == x and spreads_from(above, row, below, x, source, step)))
    }
  }

  color = row.color(x)
  neighbors = [row.color(x - 1), row.color(x + 1), above.color(x), below.color(x)]
  if neighbors.any(neighbor => is_edge(color, neighbor, step)) { add_pixel(edit edges, x, color) }

  spec own = edges
  for i, light in neighbors {
    invariant are_within(edges, row.width)
    invariant every u in 0..row.width {
      every source: Color {
        covers(edges, u, source)
          == (covers(own, u, source)
            or (u == x
              and neighbors[..i].has(source)
              and any dark in neighbors { rules.spreads_neighbor(color, source, dark, step) }))
      }
    }

    if neighbors.any(dark => stands_in(color, light, dark, step)) {
      add_pixel(edit edges, x, light)
    }
  }
}

fn add_pixel(edit edges: List<Edge>, x: Int, color: Color) {
  proved require every edge in edges { edge.start < edge.end }
  claim every width: Int {
    if are_within(old edges, width) and 0 <= x < width { are_within(edges, width) }
  }

  claim every u: Int {
    every source: Color {
      covers(edges, u, source) == (covers(old edges, u, source) or (u == x and source == color))
    }
  }

  if edit edges.last() is some(last) and last.end == x and last.color == color {
    last.end += 1
  } else {
    edges.push(Edge { start: x, end: x + 1, color })
  }
}
