// Finds the rims: the pixels that aren't blacks, but have one among the eight around them.
import masks
import ./boundary { are_close, needs_trap }
import ./color { Color, has_more_of_an_ink, paper, share_an_ink }
import ./neighbors {
  corner_offsets, is_on_page, map_four, nearest_color, nearest_row, side_offsets,
}
import ./row { Row, block_size }
import ./rules { has_black_near, is_rim, is_rim_in, rim_at }
import ./runs { Run, add_pixel, are_within, covers }
import ./settings { BlackLevel, Settings }

// `is_sharp` is whether its black ink differs by a step from that of a pixel that it touches.
// `allows` is how much of each support ink the rim lets the pixels near it keep. `stranded` has
// the color of each neighbor that the rim strands, or paper, in the order of `side_offsets`.
pub data Rim { is_sharp: Bool, allows: Color, stranded: [Color; 4] = [paper; 4] }

pub type RimRun = Run<Rim>

// Whether the runs have all the rims of row y, and nothing else.
pub spec fn are_rims_of(runs: [RimRun], rows: [Row], y: Int, settings: Settings) -> Bool {
  opaque

  if settings.black_level is none { return runs.is_empty() }
  0 <= y < rows.size and are_rims_before(rows[y].width, runs, rows, y, settings)
}

// The same, for just those that are left of `end`.
spec fn are_rims_before(end: Int, runs: [RimRun], rows: [Row], y: Int, settings: Settings) -> Bool {
  0 <= y < rows.size and are_within(runs, rows[y].width) and every x in 0..rows[y].width {
    every rim: Rim {
      covers(runs, x, rim)
        == (x < end and is_rim(rows, x, y, settings) and rim == rim_at(rows, x, y, settings))
    }
  }
}

// Returns the rims of row y from left to right. Without --keep-away there are none.
pub simd fn find_rims(rows: [Row], y: Int, settings: Settings) -> List<RimRun> {
  proved require 0 <= y < rows.size and every row in rows { row.width == rows[y].width }
  claim are_rims_of(result, rows, y, settings)

  level = settings.black_level else return []
  (above, row, below) = (nearest_row(rows, y - 1), rows[y], nearest_row(rows, y + 1))
  var runs = List<RimRun>()
  for start in 0..row.width by block_size {
    lanes = rim_lanes(above, row, below, start, level)
    if lanes == 0 { continue }

    for x in start..min(start + block_size, row.width) {
      invariant are_rims_before(x, runs, rows, y, settings)

      if (lanes >> (x - start)) & 1 == 1 {
        add_pixel(edit runs, x, measure_rim(rows, x, y, settings))
      }
    }
  }

  runs
}

// Returns a bit for each rim in the block that starts at pixel `start`. This runs for every block
// of the page, so the caller looks the rows up once.
inline fn rim_lanes(above: Row, row: Row, below: Row, start: Int, level: BlackLevel) -> u32 {
  proved require above.width == row.width, below.width == row.width, 0 <= start < row.width
  claim every lane in 0..block_size {
    has_bit32(result, lane) == is_rim_in(above, row, below, start + lane, level)
  }

  near_black = lanes_near_black(above, start, level)
    | lanes_near_black(row, start, level)
    | lanes_near_black(below, start, level)
  near_black & ~black_lanes(row, start, level)
}

// Returns a bit for each pixel of a block that's a black, or beside one.
inline fn lanes_near_black(row: Row, start: Int, level: BlackLevel) -> u32 {
  proved require 0 <= start < row.width
  claim every lane in 0..block_size {
    has_bit32(result, lane) == has_black_near(row, start + lane, level)
  }

  black_lanes(row, start - 1, level)
    | black_lanes(row, start, level)
    | black_lanes(row, start + 1, level)
}

pub inline fn black_lanes(row: Row, start: Int, level: BlackLevel) -> u32 {
  proved require -1 <= start <= row.width
  claim every lane in 0..block_size {
    has_bit32(result, lane) == (row.pixel(start + lane).black >= level)
  }

  block = row.block(start)
  masks.bitmask_x32(lane => block.color(lane).black >= level)
}

// Nothing off the page counts, so at its sides a pixel stands in for its missing neighbor.
inline fn measure_rim(rows: [Row], x: Int, y: Int, settings: Settings) -> Rim {
  proved require is_on_page(rows, x, y)
  claim result == rim_at(rows, x, y, settings)

  color = rows[y].color(x)
  sides = map_four(side_offsets, ((right, down)) => nearest_color(rows, x + right, y + down))
  corners = map_four(corner_offsets, ((right, down)) => nearest_color(rows, x + right, y + down))
  allows = least_support(color, sides).shared_with(least_support(color, corners))
  prove allows == rim_at(rows, x, y, settings).allows

  Rim {
    is_sharp: sides.any(side => (Int(side.black) - Int(color.black)).abs() >= settings.step),
    allows,
    stranded: map_four(sides, side => if_stranded(side, color, allows, settings)),
  }
}

// Returns the least of each support ink in the color, and in the others that have less black ink.
inline fn least_support(color: Color, others: [Color; 4]) -> Color {
  var least = Color { ..color, black: 0 }
  for other in others {
    if other.black < color.black { least = least.shared_with(other) }
  }

  least
}

// Returns the neighbor's color if the rim strands it, and otherwise paper. A stranded one relies on
// sharing support ink with the rim, which allows none of that. A neighbor that's about as dark as
// the rim can't count on spreading under it.
inline fn if_stranded(neighbor: Color, rim: Color, allows: Color, settings: Settings) -> Color {
  claim result == rules.if_stranded(neighbor, rim, allows, settings.step, rules.drift_of(settings))

  is_stranded = neighbor.black == 0
    and share_an_ink(neighbor, rim)
    and not share_an_ink(neighbor, allows)
    and has_more_of_an_ink(neighbor, paper, settings.step)
    and (not needs_trap(neighbor, rim, settings.step) or are_close(neighbor, rim, settings.drift()))
  if is_stranded { neighbor } else { paper }
}
