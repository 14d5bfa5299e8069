// Pages for tests: drawn as text, with a letter for each pixel, or generated.
import random
import ./color { Color }
import ./row { Row }

pub type Page = List<List<Color>>

pub const cyan = Color { cyan: 255 }
pub const magenta = Color { magenta: 255 }
pub const yellow = Color { yellow: 255 }
pub const black = Color { black: 255 }
pub const rich_black = Color { cyan: 153, magenta: 102, yellow: 102, black: 255 }

const legend: List<(u8, Color)> = [
  ('.', Color {}),
  ('C', Color { cyan: 255 }),
  ('M', Color { magenta: 255 }),
  ('Y', Color { yellow: 255 }),
  ('K', Color { black: 255 }),
  ('R', Color { magenta: 255, yellow: 255 }),
  ('G', Color { cyan: 255, yellow: 255 }),
  ('B', Color { cyan: 255, magenta: 255 }),
  ('c', Color { cyan: 255, black: 255 }),
  ('m', Color { magenta: 255, black: 255 }),
  ('y', Color { yellow: 255, black: 255 }),
  ('r', Color { magenta: 255, yellow: 255, black: 255 }),
  ('g', Color { cyan: 255, yellow: 255, black: 255 }),
]

pub fn cmyk(c: u8, m: u8, y: u8, k: u8) -> Color {
  Color { cyan: c, magenta: m, yellow: y, black: k }
}

pub fn color_of(letter: u8) -> Color {
  (legend.first_where(entry => entry.0 == letter) else panic("not in the legend")).1
}

// The rows are separated by spaces or line breaks.
pub fn picture(text: Str) -> Page { text.words().map(line => line.bytes.map(color_of)) }

// Returns a page of one row, with so many pixels of each color.
pub fn bands(parts: [(Int, Color)]) -> Page {
  [parts.flat_map(((count, color)) => List.filled(count, color))]
}

pub fn row_of(colors: [Color]) -> Row {
  var row = Row.new(colors.size)
  for x, color in colors { row.set_color(x, color) }
  row
}

pub fn colors_of(row: Row) -> List<Color> { List.filled_by(row.width, x => row.color(x)) }

// Favors no ink, solid ink, amounts around a step of 25, and colors that tie in density.
pub fn random_color(edit rng: random.Rng) -> Color {
  amounts = [0, 0, 0, 0, 255, 255, 24, 25, 60, 150, 170, 180, 190, 225, rng.below(256)]
  inks = List.filled_by(4, _ => u8(amounts[rng.below(amounts.size)]))
  Color { cyan: inks[0], magenta: inks[1], yellow: inks[2], black: inks[3] }
}

// Returns a color with at least this much black ink, and often just that much.
pub fn random_black(edit rng: random.Rng, level: u8) -> Color {
  amount = [255, Int(level), level + rng.below(256 - Int(level))][rng.below(3)]
  Color { ..random_color(edit rng), black: u8(amount) }
}

// Returns a page of up to three blocks' width, with boxes, hairlines and specks in these colors.
pub fn random_page(edit rng: random.Rng, palette: [Color]) -> Page {
  (width, height) = (1 + rng.below(80), 1 + rng.below(14))
  var page = List.filled(height, List.filled(width, palette[0]))
  for _ in 0..rng.below(40) {
    color = palette[rng.below(palette.size)]
    (left, top) = (rng.below(width), rng.below(height))
    (right, bottom) = (left + rng.below(1 << rng.below(7)), top + rng.below(1 << rng.below(5)))
    for y in top..=min(bottom, height - 1) {
      for x in left..=min(right, width - 1) { page[y][x] = color }
    }
  }

  page
}

// Returns a random page that has been moved by part of a pixel, which smooths its edges.
pub fn smoothed_boxes(edit rng: random.Rng, palette: [Color]) -> Page {
  page = random_page(edit rng, palette)
  (right, down) = (rng.below(4), rng.below(4))
  smoothed(page[0].size, page.size, (u, v) => page[max(v - down, 0) / 4][max(u - right, 0) / 4])
}

// Returns a page of discs in two colors, whose edges are smoothed, and run at every angle.
pub fn smoothed_page(edit rng: random.Rng, a: Color, b: Color) -> Page {
  (width, height) = (1 + rng.below(40), 1 + rng.below(14))
  discs = List.filled_by(1 + rng.below(3), _ => {
    (rng.below(4 * width), rng.below(4 * height), 1 + rng.below(60))
  })

  smoothed(width, height, (u, v) => {
    covering = discs.count(((s, t, r)) => (u - s) * (u - s) + (v - t) * (v - t) <= r * r)
    if covering % 2 == 0 { a } else { b }
  })
}

// Returns a page of smoothed rings, in these colors from the middle out. Each is from 3 to 4 pixels
// thick, and the last color fills the rest of the page.
pub fn smoothed_rings(edit rng: random.Rng, colors: [Color]) -> Page {
  var radii = List<Int>()
  for _ in colors[1..] { radii.push((radii.last() else 0) + 12 + rng.below(5)) }
  size = 8 * colors.size
  (s, t) = (2 * size + rng.below(4), 2 * size + rng.below(4))
  smoothed(size, size, (u, v) => {
    colors[radii.count(r => (u - s) * (u - s) + (v - t) * (v - t) > r * r)]
  })
}

// Each pixel is the average of 16 points, whose places are in quarters of a pixel.
pub fn smoothed(width: Int, height: Int, color_at: fn(Int, Int) -> Color) -> Page {
  List.filled_by(height, y => List.filled_by(width, x => {
    points = List.filled_by(16, point => color_at(4 * x + point % 4, 4 * y + point / 4))
    Color {
      cyan: u8((points.sum(color => Int(color.cyan)) + 8) / 16),
      magenta: u8((points.sum(color => Int(color.magenta)) + 8) / 16),
      yellow: u8((points.sum(color => Int(color.yellow)) + 8) / 16),
      black: u8((points.sum(color => Int(color.black)) + 8) / 16),
    }
  }))
}

// A broad shape near the middle of a square page.
pub data Shape { x: F64, y: F64, outline: Outline, is_hole: Bool }

// A corner's sides are at these angles, and it has a straight edge if they're half a turn apart.
pub type Outline = disc(radius: F64) | corner(from: F64, to: F64)

pub const shape_page_size = 22

// Its corner, if it has one, is at least this many degrees.
pub fn random_shape(edit rng: random.Rng, sharpest: Int) -> Shape {
  from = if rng.below(4) == 0 { 45.0 * F64(rng.below(8)) } else { 360.0 * rng.float() }
  outline: Outline = match rng.below(4) {
    0 => :disc(2.0 + 7.0 * rng.float())
    1 => :corner(from, from + 180.0)
    else => :corner(from, from + F64(sharpest + rng.below(120 - sharpest)))
  }

  Shape { x: 10.0 + rng.float(), y: 10.0 + rng.float(), outline, is_hole: rng.below(2) == 0 }
}

// Returns how many of 64 points are in the shape, for each pixel. The points fill a square that's
// `blur` pixels wide, so the edge is hard if that's 0.
pub fn Shape.coverage(self, blur: Int) -> List<List<Int>> {
  (from, to) = if @outline is :corner(a, b) { (a.to_radians(), b.to_radians()) } else { (0.0, 0.0) }
  first = (from.cos(), from.sin())
  second = (to.cos(), to.sin())
  offsets = List.filled_by(8, i => F64(blur) * (F64(i) - 3.5) / 8.0)
  List.filled_by(shape_page_size, y => List.filled_by(shape_page_size, x => {
    offsets.sum(down => offsets.count(right => {
      (u, v) = (F64(x) + right - @x, F64(y) + down - @y)
      @is_hole != match @outline {
        :disc(radius) => u * u + v * v <= radius * radius
        :corner(_, _) => first.0 * v >= first.1 * u and second.0 * v <= second.1 * u
      }
    }))
  }))
}

// Returns the color that's so many 64ths of the way from one to the other.
pub fn mix(from: Color, to: Color, part: Int) -> Color {
  cmyk(
    u8((Int(from.cyan) * (64 - part) + Int(to.cyan) * part + 32) / 64),
    u8((Int(from.magenta) * (64 - part) + Int(to.magenta) * part + 32) / 64),
    u8((Int(from.yellow) * (64 - part) + Int(to.yellow) * part + 32) / 64),
    u8((Int(from.black) * (64 - part) + Int(to.black) * part + 32) / 64),
  )
}
