// Finds the pixels that spread: those on the lighter side of a sharp boundary.
import masks
import ./color { Color, Step, is_edge, rises_sharply, stands_in }
import ./row { Row, block_size }

// The pixels `start..end` of one row, each of which is at a sharp boundary and spreads this color.
pub data Edge { start: Int, end: Int, color: Color }

// Returns the row's edges from left to right. Pixels touch by their sides, and not by corners.
pub simd fn find_edges(above: Row, row: Row, below: Row, step: Step) -> List<Edge> {
  require above.width == row.width, below.width == row.width

  var edges = List<Edge>()
  for start in 0..row.width by block_size {
    // Most blocks have no boundary at all, and that can be told without weighing any color.
    var sharp = u64(
      sharp_lanes(row, start, row, start - 1, step)
        | sharp_lanes(row, start, row, start + 1, step)
        | sharp_lanes(row, start, above, start, step)
        | sharp_lanes(row, start, below, start, step)
    )
    while sharp != 0 {
      x = start + masks.first_set_bit(sharp)
      sharp = masks.clear_first_set_bit(sharp)
      color = row.color(x)
      neighbors = [row.color(x - 1), row.color(x + 1), above.color(x), below.color(x)]
      if neighbors.any(neighbor => is_edge(color, neighbor, step)) {
        add_pixel(edit edges, x, color)
      }

      for light in neighbors {
        if neighbors.any(dark => stands_in(color, light, dark, step)) {
          add_pixel(edit edges, x, light)
        }
      }
    }
  }

  edges
}

// Compares a block of one row with a block of another, and returns a bit for each sharp rise.
inline fn sharp_lanes(row: Row, x: Int, other_row: Row, other_x: Int, step: Step) -> u32 {
  block = row.block(x)
  other = other_row.block(other_x)
  masks.bitmask_x32(lane => rises_sharply(block.color(lane), other.color(lane), step))
}

fn add_pixel(edit edges: List<Edge>, x: Int, color: Color) {
  if edit edges.last() is some(last) and last.end == x and last.color == color {
    last.end += 1
  } else {
    edges.push(Edge { start: x, end: x + 1, color })
  }
}
