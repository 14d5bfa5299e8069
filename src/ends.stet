// Looks past the blends of a smoothed edge, for the colors that the artwork was drawn in.
//
// Few of the pixels nearby are worth weighing, so each search first picks those out with a mask.
import masks
import ./blends { is_between, is_blend }
import ./color { Color, are_alike }
import ./neighbors { is_on_page, nearest_color }
import ./row { Block, Row }
import ./rules { end_among, pixel }

// How far the pixels of a grainy area may be from a color, in each ink, and still pass for it.
const grain = 12

// Pixel x of row y. `rows` has to have all those of the page that are within 3 of that row.
pub type Spot {
  pub readonly rows: [Row],
  pub readonly x: Int,
  pub readonly y: Int,
  nearby: Block,  // the 5 by 5 pixels around it, a row at a time, and then bare paper
}
  claim is_on_page(@rows, @x, @y)
  claim every i in 0..nearby_count { @nearby.color(i) == rules.nearby(@rows, @x, @y, i) }

const nearby_count = 25

pub inline fn Spot.new(rows: [Row], x: Int, y: Int) -> Spot {
  proved require is_on_page(rows, x, y)
  claim result.rows == rows and result.x == x and result.y == y

  var nearby = Block {}
  for down in 0..5 {
    for across in 0..5 {
      nearby.set_color(5 * down + across, nearest_color(rows, x + across - 2, y + down - 2))
    }
  }

  Spot { rows, x, y, nearby }
}

pub inline fn Spot.color(self) -> Color {
  claim result == pixel(@rows, @x, @y)

  @nearby.color(nearby_count / 2)
}

inline fn Spot.lanes_where(self, test: fn(Color) -> Bool) -> u32 {
  masks.bitmask_x32(lane => test(@nearby.color(lane))) & ((1 << nearby_count) - 1)
}

// Returns the color on the pixel's own side of its edge with `other`. That's the farthest nearby
// one of which the pixel is a blend with `other`, or else the pixel's own.
pub inline fn Spot.find_end(self, other: Color) -> Color {
  claim result == rules.end_of(@rows, @x, @y, other)

  here = @color()
  var end = here
  lanes = @lanes_where(color => is_between(here, other, color) & (not are_alike(color, here, 0)))
  if lanes == 0 { return here }

  for lane in 0..nearby_count {
    invariant end == end_among(@rows, @x, @y, other, lane)

    if (lanes >> lane) & 1 == 0 { continue }
    color = @nearby.color(lane)
    if is_beyond(color, end, other, here) and is_blend(here, other, color) { end = color }
  }

  if end == here or @is_flat(here, 0) { here } else { end }
}

// Whether `a` is farther than `b`, going the way from one color to another.
inline fn is_beyond(a: Color, b: Color, from: Color, to: Color) -> Bool {
  claim result == rules.is_beyond(a, b, from, to)

  cyan = (Int(a.cyan) - b.cyan) * (Int(to.cyan) - from.cyan)
  magenta = (Int(a.magenta) - b.magenta) * (Int(to.magenta) - from.magenta)
  yellow = (Int(a.yellow) - b.yellow) * (Int(to.yellow) - from.yellow)
  black = (Int(a.black) - b.black) * (Int(to.black) - from.black)
  cyan + magenta + yellow + black > 0
}

// Whether some nearby pixel and the eight around it are all within a margin of the color. A square
// that would hang off the page is moved onto it, so that two pixels can't pass for three.
pub inline fn Spot.is_flat(self, color: Color, margin: u8) -> Bool {
  claim result == rules.is_flat(@rows, @x, @y, color, margin)

  lanes = @lanes_where(middle => are_alike(middle, color, margin))
  for lane in 0..nearby_count {
    if (lanes >> lane) & 1 == 0 { continue }
    x = min(max(@x + lane % 5 - 2, 1), @rows[@y].width - 2)
    y = min(max(@y + lane / 5 - 2, 1), @rows.size - 2)
    if fills_square(@rows, x, y, color, margin) { return true }
  }

  false
}

fn fills_square(rows: [Row], x: Int, y: Int, color: Color, margin: u8) -> Bool {
  proved require is_on_page(rows, 0, 0)
  claim result == rules.fills_square(rows, x, y, color, margin)

  for at in 0..9 {
    if not are_alike(nearest_color(rows, x + at % 3 - 1, y + at / 3 - 1), color, margin) {
      return false
    }
  }

  true
}

// Whether the end that was found may itself be a blend, as it is deep in a sharp corner, where the
// true color is out of sight. That takes an end that isn't flat, and a third color in line with the
// two to show that the edge is smoothed.
pub inline fn Spot.may_be_blend(self, end: Color, other: Color) -> Bool {
  claim result == rules.may_be_blend(@rows, @x, @y, end, other)

  lanes = @lanes_where(third => {
    (is_between(third, end, other) | is_between(other, end, third))
      & (not are_alike(third, end, 0))
      & (not are_alike(third, other, 0))
  })

  if lanes == 0 { return false }

  for lane in 0..nearby_count {
    if (lanes >> lane) & 1 == 0 { continue }
    third = @nearby.color(lane)
    if is_blend(third, end, other) or is_blend(other, end, third) {
      return not @is_flat(end, grain)
    }
  }

  false
}
