// The one exception to what the rims allow. NOTES.md has the rule, under "strands".
part of keep_away

// Keeps white from opening beside the colors that rims strand. A pixel within the trap width of
// both, which was trimmed of all the ink that it shared with such a color, gets that ink back.
fn give_back(
  trimmed: Row,
  artwork: Row,
  rims: Deque<List<RimRun>>,
  own: Int,
  settings: Settings,
  page: ProofOnly<List<Row>>,
  y: ProofOnly<Int>,
) -> Row {
  proved require are_rims_around(rims, own, page, y, settings), artwork == page[y]
  proved require trimmed.width == artwork.width
  proved require every x in 0..artwork.width { is_trimmed(trimmed.pixel(x), page, x, y, settings) }
  claim result.width == artwork.width
  claim every x in 0..artwork.width { is_kept(result.pixel(x), page, x, y, settings) }

  var kept = copy trimmed
  for i, runs in rims {
    invariant kept.width == artwork.width and row_regains_no_more(kept, trimmed, page, y, settings)
    invariant every from: RimPlace {
      if 0 <= from.y - y + own < i and covers(rims[from.y - y + own], from.x, from.rim) {
        row_regains_enough(kept, trimmed, page, from, y, settings)
      }
    }

    give_back_for_runs(edit kept, trimmed, artwork, runs, i - own, settings, page, y)
  }

  prove every x in 0..artwork.width { is_kept(kept.pixel(x), page, x, y, settings) } by {
    near_rims_have_runs(rims, own, page, x, y, settings)
  }

  kept
}

// The same, for the rims of the row that's `down` rows below this one.
fn give_back_for_runs(
  edit kept: Row,
  trimmed: Row,
  artwork: Row,
  runs: [RimRun],
  down: Int,
  settings: Settings,
  page: ProofOnly<List<Row>>,
  y: ProofOnly<Int>,
) {
  proved require 0 <= y < page.size,
    artwork == page[y],
    kept.width == trimmed.width == artwork.width
  proved require are_rims_of(runs, page, y + down, settings), are_within(runs, artwork.width)
  proved require row_regains_no_more(kept, trimmed, page, y, settings)
  claim kept.width == artwork.width and row_regains_no_more(kept, trimmed, page, y, settings)
  claim every from: RimPlace {
    if row_regains_enough(old kept, trimmed, page, from, y, settings)
        or (from.y == y + down and covers(runs, from.x, from.rim)) {
      row_regains_enough(kept, trimmed, page, from, y, settings)
    }
  }

  for run in runs {
    if run.value.stranded == [paper; 4] { continue }

    spec earlier = kept
    for x in run.start..run.end {
      invariant every from: RimPlace {
        if row_regains_enough(earlier, trimmed, page, from, y, settings)
            or (from.y == y + down and run.start <= from.x < x and from.rim == run.value) {
          row_regains_enough(kept, trimmed, page, from, y, settings)
        }
      }

      spec before = kept
      give_back_for_rim(edit kept, trimmed, artwork, run.value, x, down, settings.trap_width)
      proof one_more_rim(
        before,
        kept,
        trimmed,
        runs,
        page,
        RimPlace { x, y: y + down, rim: run.value },
        y,
        settings,
      )
    }
  }
}

// The same, for the rim at `rim_x`.
fn give_back_for_rim(
  edit kept: Row,
  trimmed: Row,
  artwork: Row,
  rim: Rim,
  rim_x: Length,
  down: Int,
  trap_width: Length,
) {
  proved require kept.width == trimmed.width == artwork.width
  claim kept.width == artwork.width
  claim every x in 0..kept.width {
    parted = all_parted(trimmed.pixel(x), rim, 4, rim_x - x, down, trap_width)
    kept.pixel(x) == (old kept).pixel(x).over(artwork.pixel(x).shared_with(parted))
  }

  reach = half_chord(trap_width, down.abs()) else return
  for side, color in rim.stranded {
    invariant every x in 0..kept.width {
      parted = all_parted(trimmed.pixel(x), rim, side, rim_x - x, down, trap_width)
      kept.pixel(x) == (old kept).pixel(x).over(artwork.pixel(x).shared_with(parted))
    }

    if color == paper { continue }

    (right, below) = side_offsets[side]
    color_reach = half_chord(trap_width, (down + below).abs()) else continue
    start = max(rim_x + max(-reach, right - color_reach), 0)
    end = min(rim_x + min(reach, right + color_reach) + 1, kept.width)
    prove every x in 0..kept.width {
      (start <= x < end)
        == (is_within(rim_x - x, down, trap_width)
          and is_within(rim_x - x + right, down + below, trap_width))
    } by {
      chord_reaches_both_ways(reach, trap_width, rim_x - x, down)
      chord_reaches_both_ways(color_reach, trap_width, rim_x - x + right, down + below)
    }

    spec before = kept
    for x in start..end {
      invariant every u in 0..kept.width {
        is_done = start <= u < x and not share_an_ink(trimmed.pixel(u), color)
        kept.pixel(u)
          == if is_done {
            before.pixel(u).over(artwork.pixel(u).shared_with(color))
          } else {
            before.pixel(u)
          }
      }

      if not share_an_ink(trimmed.color(x), color) {
        kept.set_color(x, kept.color(x).over(artwork.color(x).shared_with(color)))
      }
    }
  }
}
