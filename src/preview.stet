// Shows how a page would print with its plates out of line, as a binary PPM picture.
import ./color { Color, paper }
import ./plates { PageSize }
import ./row { Ink, Length, Row, block_size }

pub const file_name = "preview.ppm"

pub fn header(size: PageSize) -> Text { "P6\n{size.width} {size.height}\n255\n" }

data Offset { right: Int, down: Int }

// Each plate moves a different way, so that every pair of inks is put to the test.
fn offset(ink: Ink, shift: Length) -> Offset {
  half = shift / 2
  match ink {
    :cyan => Offset { right: -half, down: 0 }
    :magenta => Offset { right: shift - half, down: 0 }
    :yellow => Offset { right: 0, down: -half }
    :black => Offset { right: 0, down: half }
  }
}

// Add the page's rows from the top, and after each one, take all the preview's rows that are ready.
pub type Preview {
  height: Length,
  shift: Length,
  next_y: Int = 0,             // the next row to draw
  first_y: Int = 0,            // the first row that a plate may still need
  rows: Deque<Row> = Deque(),  // the rows from `first_y` on
}
  // What it holds depends on the shift, and not on the page's height.
  claim @rows.size <= @shift + 1

  claim 0 <= @first_y <= @next_y <= @first_y + @rows.size and @first_y + @rows.size <= @height
  claim @next_y == @height or @first_y == max(@next_y - @shift / 2, 0)

pub spec fn Preview.rows_to_come(self) -> Int { @height - @first_y - @rows.size }

pub spec fn Preview.has_row_ready(self) -> Bool {
  @next_y < @height and @first_y + @rows.size > min(@next_y + @shift / 2, @height - 1)
}

pub fn Preview.new(height: Length, shift: Length) -> Preview { Preview { height, shift } }

pub fn Preview.add_row(edit self, take row: Row) {
  proved require @rows_to_come() > 0 and not @has_row_ready()
  claim @rows_to_come() == (old self).rows_to_come() - 1

  @rows.push_back(row)
}

// Returns the next row's red, green and blue bytes, or none if that needs more input or the page is
// finished.
pub fn Preview.next_row(edit self) -> List<u8>? {
  claim (result is not none) == (old self).has_row_ready()
  claim @rows_to_come() == (old self).rows_to_come()

  if @next_y == @height { return none }
  if Ink.all.any(ink => @source_y(ink) >= @first_y + @rows.size) { return none }

  var printed = Row(@rows[0].width)
  for ink in Ink.all {
    plane = @rows[@source_y(ink) - @first_y].plane(ink)
    move_right(plane, offset(ink, @shift).right, edit printed.plane(ink))
  }

  // No plate moves down by more than half the shift.
  @next_y += 1
  if @first_y < @next_y - @shift / 2 {
    @rows.pop_front()
    @first_y += 1
  }

  render(printed)
}

// A cover bleeds past its trim, so where a plate has moved off the page its last pixel is repeated.
fn Preview.source_y(self, ink: Ink) -> Int {
  (@next_y - offset(ink, @shift).down).clamp(0, @height - 1)
}

fn move_right(from: [u8], distance: Int, edit to: [u8]) {
  require from.size == to.size, from.size > 0

  gap = min(distance.abs(), from.size)
  kept = from.size - gap
  if distance >= 0 {
    to[..gap].fill(from[0])
    to[gap..].copy_from(from[..kept])
  } else {
    to[..kept].copy_from(from[gap..])
    to[kept..].fill(from[from.size - 1])
  }
}

simd fn render(row: Row) -> List<u8> {
  var output = List<u8>()
  output.reserve(3 * block_size * row.block_count())
  for x in 0..row.width by block_size {
    block = row.block(x)
    var pixels = [u8(0); 3 * block_size]
    for lane in 0..block_size {
      (red, green, blue) = screen_color(block.color(lane))
      pixels[3 * lane] = red
      pixels[3 * lane + 1] = green
      pixels[3 * lane + 2] = blue
    }

    output.extend(pixels)
  }

  output.truncate(3 * row.width)
  output
}

// Each ink is a filter. The numbers are how much red, green and blue a solid ink absorbs, of 255.
inline fn screen_color(color: Color) -> (u8, u8, u8) {
  (
    reflected(color, Color { cyan: 255, magenta: 19, yellow: 0, black: 220 }),
    reflected(color, Color { cyan: 81, magenta: 255, yellow: 13, black: 224 }),
    reflected(color, Color { cyan: 16, magenta: 115, yellow: 255, black: 223 }),
  )
}

inline fn reflected(color: Color, absorbs: Color) -> u8 {
  times(
    times(passed(color.cyan, absorbs.cyan), passed(color.magenta, absorbs.magenta)),
    times(passed(color.yellow, absorbs.yellow), passed(color.black, absorbs.black)),
  )
}

// The light that's absorbed is rounded up, so that the faintest tint isn't mistaken for a sliver.
inline fn passed(ink: u8, absorbs: u8) -> u8 { 255 - u8((u16(ink) * u16(absorbs) + 254) / 255) }

// Multiplies two fractions of 255.
inline fn times(a: u8, b: u8) -> u8 { u8(u16(a) * u16(b) / 255) }

// No two plates are more than the shift apart, so a trap that reaches that far covers the preview.
pub proof fn plates_are_within_the_shift(a: Ink, b: Ink, shift: Length) {
  claim squared_distance(offset(a, shift), offset(b, shift)) <= shift * shift
}

spec fn squared_distance(a: Offset, b: Offset) -> Int {
  (a.right - b.right) * (a.right - b.right) + (a.down - b.down) * (a.down - b.down)
}

// White in the preview means bare paper, and nothing else does.
pub proof fn only_paper_is_white(color: Color) {
  claim (screen_color(color) == (255, 255, 255)) == (color == paper)
}
