// Scans a row for sharp changes, and gathers what spreads from those pixels into runs. What each
// pixel spreads is up to offers.stet.
import masks
import ./color { are_alike }
import ./neighbors { is_on_page, nearest_row, side_offsets }
import ./offers { Offer, is_offered, offers_from }
import ./row { Row, block_size }
import ./rules
import ./runs { Run, add_pixel, are_within, covers }
import ./settings { Settings, Step }

// A run of pixels, each of which is at a sharp boundary and makes this offer.
pub type Edge = Run<Offer>

// Whether the edges have all that spreads from row y, and nothing else.
pub spec fn are_edges_of(edges: [Edge], rows: [Row], y: Int, settings: Settings) -> Bool {
  opaque

  0 <= y < rows.size and are_within(edges, rows[y].width) and every x in 0..rows[y].width {
    every offer: Offer {
      covers(edges, x, offer) == is_offered(rows, x, y, offer, settings)
    }
  }
}

// Returns the edges of row y from left to right. `rows` are those of the page that are in sight.
pub simd fn find_edges(rows: [Row], y: Int, settings: Settings) -> List<Edge> {
  proved require 0 <= y < rows.size and every row in rows { row.width == rows[y].width }
  claim are_edges_of(result, rows, y, settings)

  row = rows[y]
  var edges = List<Edge>()
  for start in 0..row.width by block_size {
    invariant every x in 0..row.width {
      every offer: Offer {
        covers(edges, x, offer) == (x < start and is_offered(rows, x, y, offer, settings))
      }
    }

    var sharp = sharp_pixels(rows, start, y, settings)
    while sharp != 0 {
      invariant every lane in 0..64 {
        if has_bit(sharp, lane) { lane < block_size }
      }

      invariant every x in 0..row.width {
        is_done = x < start or (x < start + block_size and not has_bit(sharp, x - start))
        every offer: Offer {
          covers(edges, x, offer) == (is_done and is_offered(rows, x, y, offer, settings))
        }
      }

      add_offers(edit edges, rows, start + masks.first_set_bit(sharp), y, settings)
      sharp = masks.clear_first_set_bit(sharp)
    }
  }

  edges
}

// Returns a bit for each pixel of a block that may spread. Most blocks have no boundary at all, and
// that can be told without weighing any color.
inline fn sharp_pixels(rows: [Row], start: Int, y: Int, settings: Settings) -> u64 {
  proved require is_on_page(rows, start, y)
  claim every lane in 0..64 {
    if has_bit(result, lane) { lane < block_size }
  }

  claim every x in start..start + block_size {
    every offer: Offer {
      if is_offered(rows, x, y, offer, settings) { has_bit(result, x - start) }
    }
  }

  prove every x in start..start + block_size {
    every offer: Offer {
      if is_offered(rows, x, y, offer, settings) {
        any side in side_offsets {
          other = nearest_row(rows, y + side.1).pixel(x + side.0)
          not rules.are_alike(other, rows[y].pixel(x), settings.step - 1)
        }
      }
    }
  }

  // At the top or the bottom, a row stands in for its missing neighbor, and so makes no boundary.
  var lanes: u32 = 0
  for (right, down) in side_offsets {
    lanes |= sharp_lanes(rows[y], start, nearest_row(rows, y + down), start + right, settings.step)
  }

  u64(lanes)
}

// Compares a block of one row with a block of another, and returns a bit for each sharp change.
inline fn sharp_lanes(row: Row, x: Int, other_row: Row, other_x: Int, step: Step) -> u32 {
  proved require 0 <= x < row.width, -1 <= other_x <= other_row.width
  claim every lane in 0..block_size {
    has_bit32(result, lane)
      != rules.are_alike(other_row.pixel(other_x + lane), row.pixel(x + lane), step - 1)
  }

  block = row.block(x)
  other = other_row.block(other_x)
  masks.bitmask_x32(lane => not are_alike(block.color(lane), other.color(lane), step - 1))
}

// Adds each offer that pixel x makes.
inline fn add_offers(edit edges: List<Edge>, rows: [Row], x: Int, y: Int, settings: Settings) {
  proved require is_on_page(rows, 0, y), 0 <= x < rows[y].width + block_size - 1
  proved require are_within(edges, rows[y].width)
  claim are_within(edges, rows[y].width)
  claim every u in 0..rows[y].width {
    every offer: Offer {
      covers(edges, u, offer)
        == (covers(old edges, u, offer) or (u == x and is_offered(rows, x, y, offer, settings)))
    }
  }

  for found in offers_from(rows, x, y, settings) {
    if found is some(offer) { add_pixel(edit edges, x, offer) }
  }
}
