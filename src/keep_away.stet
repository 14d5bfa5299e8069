// Keeps a rich black's support inks away from its edges, in one row.
//
// Each run of rims covers a span of the row. The blocks gather what all those spans allow, and then
// their pixels are cut to that.
import masks
import ./color { Color, paper, share_an_ink }
import ./neighbors { side_offsets }
import ./rims { Rim, RimRun, are_rims_of, black_lanes }
import ./row { Block, Ink, Lane, Length, Row, block_size }
import ./rules {
  RimPlace, amount, has_all_ink_of, is_kept, is_rim, is_rim_in_reach, is_trimmed, is_within,
  may_lose_ink, parted_color, pixel, regains_enough, regains_no_more, rim_at,
}
import ./runs { are_within, covers }
import ./settings { BlackLevel, Settings }
import ./spread { half_chord, is_half_chord, with_lanes }

part give_back, proofs/keep_away

// What the rims within the trap width say of one block. `allowed` has the most of each ink that any
// of them allows. The masks have a bit for each pixel that's near a sharp rim, or is itself a rim.
data Allowance { allowed: Block = Block {}, near_sharp: u32 = 0, rims: u32 = 0 }

// Whether `rims` has the rims of every row within the trap width of row y, whose own are at `own`.
pub spec fn are_rims_around(
  rims: Deque<List<RimRun>>,
  own: Int,
  page: [Row],
  y: Int,
  settings: Settings,
) -> Bool {
  first_y = y - own
  0 <= y < page.size
    and 0 <= first_y <= max(y - settings.trap_width, 0)
    and min(y + settings.trap_width + 1, page.size) <= first_y + rims.size <= page.size < 1 << 31
    and every i, runs in rims {
      are_rims_of(runs, page, first_y + i, settings) and are_within(runs, page[y].width)
    }
}

// Returns what a row of the artwork keeps, or none if nothing could take ink from it. `rims` has
// the rims of the rows around it, from the top, and its own are at `own`.
pub fn kept_row(
  row: Row,
  rims: Deque<List<RimRun>>,
  own: Int,
  settings: Settings,
  page: ProofOnly<List<Row>>,
  y: ProofOnly<Int>,
) -> Row? {
  proved require are_rims_around(rims, own, page, y, settings), row == page[y]
  claim (result else row).width == row.width
  claim every x in 0..row.width { is_kept((result else row).pixel(x), page, x, y, settings) }

  prove every x in 0..row.width {
    if may_lose_ink(page, x, y, settings) {
      any runs in rims { runs.size > 0 }
    }
  } by {
    near_rims_have_runs(rims, own, page, x, y, settings)
  }

  level = try settings.black_level
  if settings.trap_width == 0 or rims.all(runs => runs.is_empty()) { return none }

  trimmed = trim_row(row, rims, own, level, settings, page, y)
  give_back(trimmed, row, rims, own, settings, page, y)
}

// Returns the row, cut to what the rims allow.
fn trim_row(
  row: Row,
  rims: Deque<List<RimRun>>,
  own: Int,
  level: BlackLevel,
  settings: Settings,
  page: ProofOnly<List<Row>>,
  y: ProofOnly<Int>,
) -> Row {
  proved require are_rims_around(rims, own, page, y, settings), row == page[y]
  proved require settings.black_level == level, settings.trap_width > 0
  claim result.width == row.width
  claim every x in 0..row.width { is_trimmed(result.pixel(x), page, x, y, settings) }

  var blocks = List.filled(row.block_count(), Allowance {})
  for i, runs in rims {
    invariant every x in 0..row.width {
      is_noted(noted_at(blocks, x), page, y - own + i, x, y, settings)
    }

    spec before = blocks
    add_runs(edit blocks, runs, (i - own).abs(), settings.trap_width)
    prove every x in 0..row.width {
      is_noted(noted_at(blocks, x), page, y - own + i + 1, x, y, settings)
    } by {
      one_more_row(noted_at(before, x), runs, page, y - own + i, x, y, settings)
    }
  }

  prove every x in 0..row.width {
    is_trimmed(cut_by(row.pixel(x), noted_at(blocks, x), level), page, x, y, settings)
  } by {
    all_rims_trim_by_the_rules(
      noted_at(blocks, x),
      page,
      y - own + rims.size,
      x,
      y,
      level,
      settings,
    )
  }

  cut_row(row, blocks, level)
}

// Notes the rims of a row that's `distance` rows above or below.
simd fn add_runs(edit blocks: [Allowance], runs: [RimRun], distance: Length, trap_width: Length) {
  proved require are_within(runs, 1 << 31)
  claim every x: Length {
    if x / block_size < blocks.size {
      noted_at(blocks, x) == with_runs(noted_at(old blocks, x), runs, distance, x, trap_width)
    }
  }

  reach = half_chord(trap_width, distance) else return
  for run in runs {
    add_run(edit blocks, run, distance, reach, proof_only(trap_width))
  }
}

// Notes a run that reaches this far sideways.
inline fn add_run(
  edit blocks: [Allowance],
  run: RimRun,
  distance: Length,
  reach: Int,
  trap_width: ProofOnly<Length>,
) {
  proved require 0 <= run.start < run.end <= 1 << 31, is_half_chord(reach, trap_width, distance)
  claim every x: Length {
    if x / block_size < blocks.size {
      noted_at(blocks, x) == with_run(noted_at(old blocks, x), run, distance, x, trap_width)
    }
  }

  first = max(run.start - reach, 0) / block_size
  end = min((run.end + reach).ceil_div(block_size), blocks.size)
  for index in first..end {
    blocks[index].add_run(index * block_size, run, distance, reach, trap_width)
  }
}

// The same, for the block that starts at pixel `start`.
inline fn Allowance.add_run(
  edit self,
  start: Int,
  run: RimRun,
  distance: Length,
  reach: Int,
  trap_width: ProofOnly<Length>,
) {
  proved require 0 <= run.start < run.end <= 1 << 31, is_half_chord(reach, trap_width, distance)
  claim every x: Length {
    if start <= x < start + block_size {
      @noted_at(x - start) == with_run((old self).noted_at(x - start), run, distance, x, trap_width)
    }
  }

  reached = with_lanes(0, run.start - reach - start, run.end + reach - start)
  if run.value.allows != paper { @allowed.add_ink(reached, run.value.allows) }
  if run.value.is_sharp { @near_sharp |= reached }
  if distance == 0 {
    @rims = with_lanes(@rims, run.start - start, run.end - start)
  }
}

// Returns the row with each black or rim that's near a sharp rim cut to what's allowed.
simd fn cut_row(row: Row, blocks: [Allowance], level: BlackLevel) -> Row {
  proved require blocks.size == row.block_count()
  claim result.width == row.width
  claim every x in 0..row.width {
    result.pixel(x) == cut_by(row.pixel(x), noted_at(blocks, x), level)
  }

  var kept = copy row
  for index, block in blocks {
    invariant every x in 0..row.width {
      before = row.pixel(x)
      kept.pixel(x)
        == if x / block_size < index { cut_by(before, noted_at(blocks, x), level) } else { before }
    }

    start = index * block_size
    var lanes = u64(block.near_sharp & (block.rims | black_lanes(row, start, level)))
    while lanes != 0 {
      invariant every lane in 0..64 {
        if has_bit(lanes, lane) {
          lane < block_size and is_cut(row.pixel(start + lane), block.noted_at(lane), level)
        }
      }

      invariant every x in 0..row.width {
        before = row.pixel(x)
        is_done = x < start or (x < start + block_size and not has_bit(lanes, x - start))
        kept.pixel(x) == if is_done { cut_by(before, noted_at(blocks, x), level) } else { before }
      }

      lane = masks.first_set_bit(lanes)
      lanes = masks.clear_first_set_bit(lanes)
      kept.set_color(start + lane, cut(row.color(start + lane), block.allowed.color(lane), level))
    }
  }

  kept
}

// Cuts the support inks of a black or a rim. A rim loses no more of one than it has black ink.
inline fn cut(color: Color, allowed: Color, level: BlackLevel) -> Color {
  most_lost: u8 = if color.black >= level { 255 } else { color.black }
  least = Color {
    cyan: color.cyan.saturating_sub(most_lost),
    magenta: color.magenta.saturating_sub(most_lost),
    yellow: color.yellow.saturating_sub(most_lost),
    black: color.black,
  }

  color.shared_with(allowed).over(least)
}
