// Helpers that let a test draw a page as text, with a letter for each pixel.
import ./color { Color }
import ./row { Row }

pub type Page = List<List<Color>>

const legend: List<(u8, Color)> = [
  ('.', Color {}),
  ('C', Color { cyan: 255 }),
  ('M', Color { magenta: 255 }),
  ('Y', Color { yellow: 255 }),
  ('K', Color { black: 255 }),
  ('R', Color { magenta: 255, yellow: 255 }),
  ('G', Color { cyan: 255, yellow: 255 }),
  ('B', Color { cyan: 255, magenta: 255 }),
  ('c', Color { cyan: 255, black: 255 }),
  ('y', Color { yellow: 255, black: 255 }),
  ('g', Color { cyan: 255, yellow: 255, black: 255 }),
]

pub fn color_of(letter: u8) -> Color {
  (legend.first_where(entry => entry.0 == letter) else panic("not in the legend")).1
}

// The rows are separated by spaces or line breaks.
pub fn picture(text: Str) -> Page { text.words().map(line => line.bytes.map(color_of)) }

pub fn row_of(colors: [Color]) -> Row {
  var row = Row.new(colors.size)
  for x, color in colors { row.set_color(x, color) }
  row
}

pub fn colors_of(row: Row) -> List<Color> { List.filled_by(row.width, x => row.color(x)) }
