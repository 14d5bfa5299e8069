// Traps a page as it streams past, holding only the rows within the trap width, and a few more.
import ./color { Color, paper }
import ./edges { Edge, are_edges_of, find_edges }
import ./keep_away { kept_row }
import ./offers { sight }
import ./rims { RimRun, are_rims_of, find_rims }
import ./row { Ink, Length, Row }
import ./rules {
  Source, amount, drift_of, has_all_ink_of, is_at_boundary, is_kept, is_lighter, is_shade_for,
  is_trapped, is_trapped_over, is_within, keeps_the_rules, pixel, reach_of, rows_near, spreads_to,
}
import ./runs { covers }
import ./settings { Settings }
import ./spread { Counts, Spreader, gap_to, is_accepted, with_edges, with_trap }

part proofs/trapper

// Add the page's rows from the top, and after each one, take all the trapped rows that are ready.
pub type Trapper {
  pub readonly height: Length,
  pub readonly settings: Settings,
  spreader: Spreader,
  pub readonly next_y: Int = 0,  // the next row to trap
  rows: List<Row> = [],  // the rows from `next_y` on, as they were read
  edges_end: Int = 0,  // the first row whose edges haven't been found
  edges: Deque<List<Edge>> = Deque(),  // the edges of the last few rows before `edges_end`
  rims: Deque<List<RimRun>> = Deque(),  // the rims of those same rows
  pub readonly page: ProofOnly<List<Row>> = proof_only([]),  // every row that has been added
}
  // What it holds depends on the trap width, and not on the page's height.
  claim @rows.size <= @settings.trap_width + 9 and @edges.size <= 2 * @settings.trap_width + 10
  claim @rims.size == @edges.size

  claim @spreader.settings == @settings and @spreader.is_empty()
  claim 0 <= @next_y and @next_y + @rows.size == @page.size and @page.size <= @height
  claim every at, row in @rows { row == @page[@next_y + at] }
  claim every row in @page { row.width == @page[0].width }
  claim @edges_end == if @page.size == @height { @height } else { max(@page.size - sight, 0) }
  claim @next_y == 0 or @next_y + sight <= @edges_end or @edges_end == @height
  claim @edges_end - @edges.size == max(@next_y - 1 - @settings.trap_width, 0)
  claim every at, edges in @edges {
    are_edges_at(edges, @page, @edges_end - @edges.size + at, @settings)
  }

  claim every at, runs in @rims {
    are_rims_of(runs, @page, @edges_end - @rims.size + at, @settings)
  }

spec fn are_edges_at(edges: [Edge], page: [Row], y: Int, settings: Settings) -> Bool {
  0 <= y < page.size and are_edges_of(edges, rows_near(page, y, sight), min(y, sight), settings)
}

// A row is ready once the page has ended, or has come `sight` rows past the trap width below it.
pub spec fn Trapper.has_row_ready(self) -> Bool {
  @next_y < @height
    and @page.size >= min(@next_y + max(@settings.trap_width, sight) + sight + 1, @height)
}

pub fn Trapper.new(height: Length, settings: Settings) -> Trapper {
  Trapper { height, settings, spreader: Spreader(settings) }
}

pub fn Trapper.counts(self) -> Counts { @spreader.counts }

pub fn Trapper.add_row(edit self, take row: Row) {
  require @next_y + @rows.size < @height
  proved require not @has_row_ready()
  proved require every earlier in @page { earlier.width == row.width }
  claim @height == old @height and @settings == old @settings and @next_y == old @next_y
  claim @page == old @page + [row]

  @page = proof_only(@page + [row])
  @rows.push(row)
  rows_added = @next_y + @rows.size
  end = if rows_added == @height { @height } else { max(rows_added - sight, 0) }
  for y in @edges_end..end {
    @edges.push_back(edges_at(@rows, y - @next_y, @settings))
    @rims.push_back(find_rims(@rows, y - @next_y, @settings))
  }

  @edges_end = end
}

fn edges_at(rows: [Row], at: Int, settings: Settings) -> List<Edge> {
  proved require 0 <= at < rows.size and every row in rows { row.width == rows[at].width }

  find_edges(rows[max(at - sight, 0)..min(at + sight + 1, rows.size)], min(at, sight), settings)
}

// Returns the next trapped row, or none if that needs more input or the page is finished.
pub fn Trapper.next_row(edit self) -> Row? {
  claim @height == old @height and @settings == old @settings and @page == old @page
  claim @next_y == old @next_y + Int(result is not none)
  claim (result is not none) == (old self).has_row_ready()
  claim if result is some(row) { is_trapped(row, @page, old @next_y, @height, @settings) }

  // Even at a width of 0, a row has to stay until the edges of all that can see it have been found.
  lookahead = max(@settings.trap_width, sight)
  if @rows.is_empty() or @edges_end < min(@next_y + lookahead + 1, @height) { return none }

  var row = @rows.remove(0)
  if @edges_end - @edges.size < @next_y - @settings.trap_width {
    @edges.pop_front()
    @rims.pop_front()
  }

  first_y = @edges_end - @edges.size
  prove every x in 0..row.width { is_trap(paper, @page, first_y, x, @next_y, @settings) } by {
    far_rows_do_not_spread(@page, x, @next_y, @settings)
  }

  for i, edges in @edges {
    invariant every x in 0..row.width {
      is_trap(@spreader.trap_at(row, x), @page, first_y + i, x, @next_y, @settings)
    }

    spec before = @spreader
    @spreader.add_edges(row, edges, (first_y + i - @next_y).abs())
    prove every x in 0..row.width {
      is_trap(@spreader.trap_at(row, x), @page, first_y + i + 1, x, @next_y, @settings)
    } by {
      one_more_row(before.trap_at(row, x), edges, @page, first_y + i, x, @next_y, @settings)
    }
  }

  spec noted = @spreader
  var artwork: Row? = none
  if kept_row(row, @rims, @next_y - first_y, @settings, @page, proof_only(@next_y)) is some(kept) {
    artwork = replace(edit row, kept)
  }

  spec untrapped = row
  @spreader.apply(edit row, artwork)
  prove every x in 0..row.width { keeps_the_rules(row.pixel(x), @page, x, @next_y, @settings) } by {
    whole_trap_keeps_the_rules(
      untrapped.pixel(x),
      noted.trap_at(@page[@next_y], x),
      @page,
      @edges_end,
      x,
      @next_y,
      @settings,
    )
  }

  @next_y += 1
  row
}
