// Finds the rims: the pixels that aren't blacks, but have one among the eight around them.
import masks
import ./boundary { are_close, needs_trap }
import ./color { Color, has_more_of_an_ink, paper, share_an_ink }
import ./row { Row, block_size }
import ./rules { has_black_near, is_rim_in, rim_in }
import ./runs { Run, add_pixel, are_within, covers }
import ./settings { BlackLevel, Step }

// `allows` is how much of each support ink the rim lets the pixels near it keep. `stranded` has
// the color of each neighbor that the rim strands, or paper, in the order of `side_offsets`.
pub data Rim { is_sharp: Bool, allows: Color, stranded: [Color; 4] = [paper; 4] }

// How far right and down a pixel's four neighbors are.
pub const side_offsets = [(-1, 0), (1, 0), (0, -1), (0, 1)]

pub type RimRun = Run<Rim>

// Whether the runs have all of the row's rims that are left of `end`, and nothing else.
pub spec fn are_rims_before(
  end: Int,
  runs: [RimRun],
  above: Row,
  row: Row,
  below: Row,
  level: Int,
  step: Int,
  drift: Int,
) -> Bool {
  are_within(runs, row.width) and every x in 0..row.width {
    every rim: Rim {
      covers(runs, x, rim)
        == (x < end
          and is_rim_in(above, row, below, x, level)
          and rim == rim_in(above, row, below, x, step, drift))
    }
  }
}

// Returns the row's rims from left to right.
pub simd fn find_rims(
  above: Row,
  row: Row,
  below: Row,
  level: BlackLevel,
  step: Step,
  drift: u8,
) -> List<RimRun> {
  require above.width == row.width, below.width == row.width
  claim are_rims_before(row.width, result, above, row, below, level, step, drift)

  var runs = List<RimRun>()
  for start in 0..row.width by block_size {
    lanes = rim_lanes(above, row, below, start, level)
    if lanes == 0 { continue }

    for x in start..min(start + block_size, row.width) {
      invariant are_rims_before(x, runs, above, row, below, level, step, drift)

      if (lanes >> (x - start)) & 1 == 1 {
        add_pixel(edit runs, x, measure_rim(above, row, below, x, step, drift))
      }
    }
  }

  runs
}

// Returns a bit for each rim in the block that starts at pixel `start`.
inline fn rim_lanes(above: Row, row: Row, below: Row, start: Int, level: BlackLevel) -> u32 {
  proved require above.width == row.width, below.width == row.width, 0 <= start < row.width
  claim every lane in 0..block_size {
    has_bit32(result, lane) == is_rim_in(above, row, below, start + lane, level)
  }

  near_black = lanes_near_black(above, start, level)
    | lanes_near_black(row, start, level)
    | lanes_near_black(below, start, level)
  near_black & ~black_lanes(row, start, level)
}

// Returns a bit for each pixel of a block that's a black, or beside one.
inline fn lanes_near_black(row: Row, start: Int, level: BlackLevel) -> u32 {
  proved require 0 <= start < row.width
  claim every lane in 0..block_size {
    has_bit32(result, lane) == has_black_near(row, start + lane, level)
  }

  black_lanes(row, start - 1, level)
    | black_lanes(row, start, level)
    | black_lanes(row, start + 1, level)
}

pub inline fn black_lanes(row: Row, start: Int, level: BlackLevel) -> u32 {
  proved require -1 <= start <= row.width
  claim every lane in 0..block_size {
    has_bit32(result, lane) == (row.pixel(start + lane).black >= level)
  }

  block = row.block(start)
  masks.bitmask_x32(lane => block.color(lane).black >= level)
}

// Nothing off the page counts, so at its sides a pixel stands in for its missing neighbor.
inline fn measure_rim(above: Row, row: Row, below: Row, x: Int, step: Step, drift: u8) -> Rim {
  proved require above.width == row.width, below.width == row.width, 0 <= x < row.width
  claim result == rim_in(above, row, below, x, step, drift)

  (left, right) = (max(x - 1, 0), min(x + 1, row.width - 1))
  color = row.color(x)
  sides = [row.color(left), row.color(right), above.color(x), below.color(x)]
  corners = [above.color(left), above.color(right), below.color(left), below.color(right)]
  allows = least_support(color, sides).shared_with(least_support(color, corners))
  var stranded = [paper; 4]
  for i, side in sides {
    if strands(color, allows, side, step, drift) { stranded[i] = side }
  }

  Rim {
    is_sharp: sides.any(side => (Int(side.black) - Int(color.black)).abs() >= step),
    allows,
    stranded,
  }
}

// Returns the least of each support ink in the color, and in the others that have less black ink.
inline fn least_support(color: Color, others: [Color; 4]) -> Color {
  var least = Color { ..color, black: 0 }
  for other in others {
    if other.black < color.black { least = least.shared_with(other) }
  }

  least
}

// Whether a neighbor relies on sharing support ink with the rim, and the rim allows none of that.
// A neighbor that's about as dark as the rim can't count on spreading under it.
inline fn strands(rim: Color, allows: Color, neighbor: Color, step: Step, drift: u8) -> Bool {
  neighbor.black == 0
    and share_an_ink(neighbor, rim)
    and not share_an_ink(neighbor, allows)
    and has_more_of_an_ink(neighbor, paper, step)
    and (not needs_trap(neighbor, rim, step) or are_close(neighbor, rim, drift))
}
