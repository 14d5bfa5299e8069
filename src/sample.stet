// Draws a cover to try the command on, a row at a time. Every shape knocks out what's behind it, so
// the cover has no traps of its own.
import ./color { Color, paper }
import ./plates { PageSize }
import ./row { Length, Row }

// Shapes are placed in hundredths of an inch, on a page of 8.5 by 11 inches.
const page_width = 850
const page_height = 1100

// The top of this range is far beyond any platesetter, and keeps the page's size within a Length.
pub type Dpi = Int where 1 <= it <= 100_000

const cyan = Color { cyan: 255 }
const yellow = Color { yellow: 255 }
const black = Color { black: 255 }
const rich_black = Color { cyan: 153, magenta: 102, yellow: 102, black: 255 }

table glyph(letter: u8) -> [u8; 5] {
  'A'  => [0b0110, 0b1001, 0b1111, 0b1001, 0b1001]
  'P'  => [0b1110, 0b1001, 0b1110, 0b1000, 0b1000]
  'R'  => [0b1110, 0b1001, 0b1110, 0b1010, 0b1001]
  'T'  => [0b1110, 0b0100, 0b0100, 0b0100, 0b0100]
  else => [0, 0, 0, 0, 0]
}

pub fn size(dpi: Dpi) -> PageSize {
  PageSize { width: page_width * dpi / 100, height: page_height * dpi / 100 }
}

pub fn draw_row(dpi: Dpi, y: Length) -> Row {
  scale = F64(dpi) / 100.0
  var line = Scanline { row: Row(size(dpi).width), scale, y: (F64(y) + 0.5) / scale }

  // The sky changes gradually, so it has no boundaries of its own.
  glow = (line.y / 4.0 - 50.0).to_int_clamped(0, 255)
  line.fill(0.0, F64(page_width), Color { magenta: u8(255 - glow / 2), yellow: u8(glow / 4) })
  line.text("TRAP", 65.0, 60.0, 40.0, cyan)
  line.disc(540.0, 600.0, 210.0, yellow)
  line.peak(690.0, 590.0, Color { cyan: 255, magenta: 200 })
  line.peak(250.0, 470.0, black)
  line.box(0.0, 820.0, F64(page_width), 90.0, cyan)
  line.box(0.0, 910.0, F64(page_width), 190.0, rich_black)
  for i in 0..4 {
    line.box(430.0 + 20.0 * F64(i), 832.0 + 19.0 * F64(i), 220.0 - 40.0 * F64(i), 8.0, yellow)
  }

  line.text("RAPT ART", 65.0, 945.0, 12.0, yellow)
  line.text("PART ART PART TRAP", 65.0, 1030.0, 5.0, paper)
  line.box(640.0, 945.0, 150.0, 110.0, paper)
  for i in 0..16 {
    line.box(652.0 + 8.0 * F64(i), 957.0, F64(2 + i * i % 5), 86.0, black)
  }

  line.row
}

// A row that's being drawn. `y` is its place on the page, and `scale` is its pixels for each unit.
type Scanline { row: Row, scale: F64, y: F64 }

fn Scanline.fill(edit self, left: F64, right: F64, color: Color) {
  start = (left * @scale).round().to_int_clamped(0, @row.width)
  end = (right * @scale).round().to_int_clamped(start, @row.width)
  @row.plane(:cyan)[start..end].fill(color.cyan)
  @row.plane(:magenta)[start..end].fill(color.magenta)
  @row.plane(:yellow)[start..end].fill(color.yellow)
  @row.plane(:black)[start..end].fill(color.black)
}

fn Scanline.box(edit self, left: F64, top: F64, width: F64, height: F64, color: Color) {
  if top <= @y < top + height { @fill(left, left + width, color) }
}

fn Scanline.disc(edit self, x: F64, y: F64, radius: F64, color: Color) {
  square = radius * radius - (@y - y) * (@y - y)
  if square > 0.0 { @fill(x - square.sqrt(), x + square.sqrt(), color) }
}

fn Scanline.peak(edit self, x: F64, top: F64, color: Color) {
  if @y > top { @fill(x - 0.9 * (@y - top), x + 1.1 * (@y - top), color) }
}

// `dot` is the size of each square in a letter.
fn Scanline.text(edit self, text: Str, left: F64, top: F64, dot: F64, color: Color) {
  if not (top <= @y < top + 5.0 * dot) { return }

  var column = 0
  for letter in text.bytes {
    dots = glyph(letter)[((@y - top) / dot).to_int_clamped(0, 4)]
    width = if letter is 'T' | ' ' { 3 } else { 4 }
    for i in 0..width {
      if (dots >> (3 - i)) & 1 == 1 {
        @fill(left + dot * F64(column + i), left + dot * F64(column + i + 1), color)
      }
    }

    column += width + 1
  }
}
