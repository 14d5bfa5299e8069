// Traps a page as it streams past, holding only the rows within the trap width.
import ./edges { Edge, find_edges }
import ./row { Length, Row }
import ./spread { Counts, Settings, Spreader }

// Add the page's rows from the top, and after each one, take all the trapped rows that are ready.
pub type Trapper {
  height: Length,
  settings: Settings,
  spreader: Spreader,
  next_y: Int = 0,                     // the next row to trap
  rows: Deque<Row> = Deque(),          // the rows from `next_y` on, as they were read
  edges_end: Int = 0,                  // the first row whose edges haven't been found
  edges: Deque<List<Edge>> = Deque(),  // the edges of the last few rows before `edges_end`
}

pub fn Trapper.new(height: Length, settings: Settings) -> Trapper {
  Trapper { height, settings, spreader: Spreader(settings) }
}

pub fn Trapper.counts(self) -> Counts { @spreader.counts }

pub fn Trapper.add_row(edit self, take row: Row) {
  require @next_y + @rows.size < @height

  @rows.push_back(row)
  rows_added = @next_y + @rows.size
  if rows_added > 1 { @find_next_edges() }
  if rows_added == @height { @find_next_edges() }
}

// At the top or the bottom, a row stands in for its missing neighbor, and so makes no boundary.
fn Trapper.find_next_edges(edit self) {
  at = @edges_end - @next_y
  (above, below) = (max(at - 1, 0), min(at + 1, @rows.size - 1))
  @edges.push_back(find_edges(@rows[above], @rows[at], @rows[below], @settings.step))
  @edges_end += 1
}

// Returns the next trapped row, or none if that needs more input or the page is finished.
pub fn Trapper.next_row(edit self) -> Row? {
  // Even at a width of 0, a row has to stay until the edges of the row below have been found.
  lookahead = max(@settings.trap_width, 1)
  if @edges_end < min(@next_y + lookahead + 1, @height) { return none }

  var row = try @rows.pop_front()
  if @edges_end - @edges.size < @next_y - @settings.trap_width { @edges.pop_front() }
  first_y = @edges_end - @edges.size
  for i, edges in @edges {
    @spreader.add_edges(row, edges, (first_y + i - @next_y).abs())
  }

  @spreader.apply(edit row)
  @next_y += 1
  row
}
