// Keeps a rich black's support inks away from its edges, in one row.
//
// Each run of rims covers a span of the row. The blocks gather what all those spans allow, and then
// their pixels are cut to that.
import masks
import ./color { BlackLevel, Color, paper }
import ./rims { Rim, RimRun, black_lanes, side_offsets }
import ./row { Block, Length, Row, block_size }
import ./spread { Settings, half_chord, with_lanes }

// What the rims within the trap width say of one block. `allowed` has the most of each ink that any
// of them allows. The masks have a bit for each pixel that's near a sharp rim, or is itself a rim.
data Allowance { allowed: Block = Block {}, near_sharp: u32 = 0, rims: u32 = 0 }

// Returns what a row of the artwork keeps, or none if nothing could take ink from it. `rims` has
// the rims of the rows around it, from the top, and its own are at `own`.
pub fn kept_row(row: Row, rims: Deque<List<RimRun>>, own: Int, settings: Settings) -> Row? {
  level = try settings.black_level
  if settings.trap_width == 0 or rims.all(runs => runs.is_empty()) { return none }

  var blocks = List.filled(row.block_count(), Allowance {})
  for i, runs in rims {
    add_runs(edit blocks, runs, (i - own).abs(), settings.trap_width)
  }

  trimmed = cut_row(row, blocks, level)
  var kept = copy trimmed
  for i, runs in rims {
    for run in runs {
      if run.rim.stranded == [paper; 4] { continue }
      for x in run.start..run.end {
        give_back(edit kept, trimmed, row, run.rim, x, i - own, settings.trap_width)
      }
    }
  }

  kept
}

// Notes the rims of a row that's `distance` rows above or below.
simd fn add_runs(edit blocks: [Allowance], runs: [RimRun], distance: Length, trap_width: Length) {
  reach = half_chord(trap_width, distance) else return
  for run in runs {
    first = max(run.start - reach, 0) / block_size
    end = min((run.end + reach).ceil_div(block_size), blocks.size)
    for index in first..end {
      blocks[index].add_run(index * block_size, run, distance, reach)
    }
  }
}

// Notes a run that reaches this far sideways, in the block that starts at pixel `start`.
inline fn Allowance.add_run(edit self, start: Int, run: RimRun, distance: Length, reach: Int) {
  reached = with_lanes(0, run.start - reach - start, run.end + reach - start)
  if run.rim.allows != paper { @allowed.add_ink(reached, run.rim.allows) }
  if run.rim.is_sharp { @near_sharp |= reached }
  if distance == 0 {
    @rims = with_lanes(@rims, run.start - start, run.end - start)
  }
}

// Returns the row with each black or rim that's near a sharp rim cut to what's allowed.
simd fn cut_row(row: Row, blocks: [Allowance], level: BlackLevel) -> Row {
  var kept = copy row
  for index, block in blocks {
    start = index * block_size
    var lanes = u64(block.near_sharp & (block.rims | black_lanes(row, start, level)))
    while lanes != 0 {
      lane = masks.first_set_bit(lanes)
      lanes = masks.clear_first_set_bit(lanes)
      kept.set_color(start + lane, cut(row.color(start + lane), block.allowed.color(lane), level))
    }
  }

  kept
}

// Cuts the support inks of a black or a rim. A rim loses no more of one than it has black ink.
inline fn cut(color: Color, allowed: Color, level: BlackLevel) -> Color {
  most_lost: u8 = if color.black >= level { 255 } else { color.black }
  least = Color {
    cyan: color.cyan.saturating_sub(most_lost),
    magenta: color.magenta.saturating_sub(most_lost),
    yellow: color.yellow.saturating_sub(most_lost),
    black: color.black,
  }

  color.shared_with(allowed).over(least)
}

// Keeps white from opening beside the colors that a rim strands. A pixel within the trap width of
// both, which was trimmed of all the ink that it shared with such a color, gets that ink back. The
// rim is at `rim_x`, in the row that's `down` rows below this one.
fn give_back(
  edit kept: Row,
  trimmed: Row,
  artwork: Row,
  rim: Rim,
  rim_x: Int,
  down: Int,
  trap_width: Length,
) {
  reach = half_chord(trap_width, down.abs()) else return
  for side, color in rim.stranded {
    if color == paper { continue }

    (right, below) = side_offsets[side]
    color_reach = half_chord(trap_width, (down + below).abs()) else continue
    start = max(rim_x + max(-reach, right - color_reach), 0)
    end = min(rim_x + min(reach, right + color_reach) + 1, kept.width)
    for x in start..end {
      if not trimmed.color(x).shares_ink_with(color) {
        kept.set_color(x, kept.color(x).over(artwork.color(x).shared_with(color)))
      }
    }
  }
}
