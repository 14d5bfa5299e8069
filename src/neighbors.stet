// Looks up the pixels around a place on the page. `rows` are those of the page that are in sight.
import ./color { Color, paper }
import ./row { Row, block_size }
import ./rules { nearest, pixel }

// How far right and down a pixel's four neighbors are. Pixels touch by sides, and not by corners.
pub const side_offsets = [(-1, 0), (1, 0), (0, -1), (0, 1)]

pub const corner_offsets = [(-1, -1), (1, -1), (-1, 1), (1, 1)]

// Like `map`, for a pixel's sides or corners, but it allocates nothing.
pub inline fn map_four<T, U>(items: [T; 4], f: fn(T) -> U) -> [U; 4] {
  [f(items[0]), f(items[1]), f(items[2]), f(items[3])]
}

pub spec fn is_on_page(rows: [Row], x: Int, y: Int) -> Bool {
  0 <= y < rows.size and 0 <= x < rows[y].width and every row in rows { row.width == rows[y].width }
}

// Off the page, the color is bare paper.
pub inline fn color_at(rows: [Row], x: Int, y: Int) -> Color {
  proved require every row in rows { -1 <= x < row.width + block_size }
  claim result == pixel(rows, x, y)

  if 0 <= y < rows.size { rows[y].color(x) } else { paper }
}

// Off the page, the nearest row stands in.
pub inline fn nearest_row(rows: [Row], y: Int) -> read Row {
  proved require rows.size > 0

  rows[y.clamp(0, rows.size - 1)]
}

// Off the page, the nearest pixel stands in.
pub inline fn nearest_color(rows: [Row], x: Int, y: Int) -> Color {
  proved require is_on_page(rows, 0, 0)
  claim result == nearest(rows, x, y)

  row = nearest_row(rows, y)
  row.color(x.clamp(0, row.width - 1))
}

// Returns the colors that touch a pixel, in the order of `side_offsets`.
pub inline fn neighbors_of(rows: [Row], x: Int, y: Int) -> [Color; 4] {
  proved require every row in rows { 0 <= x < row.width + block_size - 1 }
  claim result == rules.neighbors_of(rows, x, y)

  map_four(side_offsets, ((right, down)) => color_at(rows, x + right, y + down))
}
