// Keeps a rich black's support inks away from its edges, in one row.
//
// Each run of rims covers a span of the row. The blocks gather what all those spans allow, and then
// their pixels are cut to that.
import masks
import ./color { BlackLevel, Color, paper }
import ./rims { RimRun, black_lanes }
import ./row { Block, Length, Row, block_size }
import ./spread { Settings, half_chord, with_lanes }

// What the rims within the trap width say of one block. `allowed` has the most of each ink that any
// of them allows. The masks have a bit for each pixel that's near a sharp rim, or is itself a rim.
data Allowance { allowed: Block = Block {}, near_sharp: u32 = 0, rims: u32 = 0 }

// Returns what a row of the artwork keeps, or none if nothing could take ink from it. `rims` has
// the rims of the rows around it, from the top, and its own are at `own`.
pub fn kept_row(row: Row, rims: Deque<List<RimRun>>, own: Int, settings: Settings) -> Row? {
  level = try settings.black_level
  if settings.trap_width == 0 or rims.all(runs => runs.is_empty()) { return none }

  var blocks = List.filled(row.block_count(), Allowance {})
  for i, runs in rims {
    add_runs(edit blocks, runs, (i - own).abs(), settings.trap_width)
  }

  cut_row(row, blocks, level)
}

// Notes the rims of a row that's `distance` rows above or below.
simd fn add_runs(edit blocks: [Allowance], runs: [RimRun], distance: Length, trap_width: Length) {
  reach = half_chord(trap_width, distance) else return
  for run in runs {
    first = max(run.start - reach, 0) / block_size
    end = min((run.end + reach).ceil_div(block_size), blocks.size)
    for index in first..end {
      blocks[index].add_run(index * block_size, run, distance, reach)
    }
  }
}

// Notes a run that reaches this far sideways, in the block that starts at pixel `start`.
inline fn Allowance.add_run(edit self, start: Int, run: RimRun, distance: Length, reach: Int) {
  reached = with_lanes(0, run.start - reach - start, run.end + reach - start)
  if run.rim.allows != paper { @allowed.add_ink(reached, run.rim.allows) }
  if run.rim.is_sharp { @near_sharp |= reached }
  if distance == 0 {
    @rims = with_lanes(@rims, run.start - start, run.end - start)
  }
}

// Returns the row with each black or rim that's near a sharp rim cut to what's allowed.
simd fn cut_row(row: Row, blocks: [Allowance], level: BlackLevel) -> Row {
  var kept = copy row
  for index, block in blocks {
    start = index * block_size
    var lanes = u64(block.near_sharp & (block.rims | black_lanes(row, start, level)))
    while lanes != 0 {
      lane = masks.first_set_bit(lanes)
      lanes = masks.clear_first_set_bit(lanes)
      kept.set_color(start + lane, cut(row.color(start + lane), block.allowed.color(lane), level))
    }
  }

  kept
}

// Cuts the support inks of a black or a rim. A rim loses no more of one than it has black ink.
inline fn cut(color: Color, allowed: Color, level: BlackLevel) -> Color {
  most_lost: u8 = if color.black >= level { 255 } else { color.black }
  least = Color {
    cyan: color.cyan.saturating_sub(most_lost),
    magenta: color.magenta.saturating_sub(most_lost),
    yellow: color.yellow.saturating_sub(most_lost),
    black: color.black,
  }

  color.shared_with(allowed).over(least)
}
