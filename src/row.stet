// One row of the page, kept as four planes so that vector code can work on a block of it at once.
import ./color { Color, paper }

pub type Ink = cyan | magenta | yellow | black

// A size or a distance on the page, in pixels. The square of one fits in an Int.
pub type Length = Int where 0 <= it < 1 << 31

pub const block_size = 32

pub type Lane = Int where 0 <= it < block_size

// Neighboring pixels of a row. Each array is one vector.
pub data Block {
  cyan: [u8; block_size] = [0; block_size],
  magenta: [u8; block_size] = [0; block_size],
  yellow: [u8; block_size] = [0; block_size],
  black: [u8; block_size] = [0; block_size],
}

pub inline fn Block.color(self, lane: Lane) -> Color {
  Color { cyan: @cyan[lane], magenta: @magenta[lane], yellow: @yellow[lane], black: @black[lane] }
}

pub inline fn Block.set_color(edit self, lane: Lane, color: Color) {
  @cyan[lane] = color.cyan
  @magenta[lane] = color.magenta
  @yellow[lane] = color.yellow
  @black[lane] = color.black
}

// Spreads the ink beneath each pixel that has a bit in `lanes`.
pub inline fn Block.add_ink(edit self, lanes: u32, ink: Color) {
  claim every lane in 0..block_size {
    before = (old self).color(lane)
    @color(lane) == if has_bit32(lanes, lane) { before.over(ink) } else { before }
  }

  // Working on a copy, with a mask in place of a branch, is what lets this loop be vectorized.
  var block = self
  for lane in 0..block_size {
    mask: u8 = if (lanes >> lane) & 1 == 1 { 255 } else { 0 }
    added = Color {
      cyan: ink.cyan & mask,
      magenta: ink.magenta & mask,
      yellow: ink.yellow & mask,
      black: ink.black & mask,
    }

    block.set_color(lane, block.color(lane).over(added))
  }

  self = block
}

// Each plane is filled out to whole blocks, and has a block of margin on both sides. All of that is
// bare paper, which makes no boundary and takes no ink, so the page's edges need no special code.
pub type Row { pub readonly width: Length, samples: List<u8> }
  claim @samples.size == 4 * stride(@width)
  claim every at, amount in @samples { amount == 0 or is_on_page(@width, at) }

spec fn is_on_page(width: Length, at: Int) -> Bool {
  x = at - block_size
  0 <= x < width
    or 0 <= x - stride(width) < width
    or 0 <= x - 2 * stride(width) < width
    or 0 <= x - 3 * stride(width) < width
}

// The color at any x. Beyond the page's sides, that's bare paper.
pub spec fn Row.pixel(self, x: Int) -> Color {
  opaque

  if x < 0 or x >= @width { return paper }
  Color {
    cyan: @samples[block_size + x],
    magenta: @samples[stride(@width) + block_size + x],
    yellow: @samples[2 * stride(@width) + block_size + x],
    black: @samples[3 * stride(@width) + block_size + x],
  }
}

// Returns a row of bare paper.
pub fn Row.new(width: Length) -> Row {
  claim result.width == width and every x in 0..width { result.pixel(x) == paper }

  Row { width, samples: List.filled(4 * stride(width), u8(0)) }
}

inline fn stride(width: Length) -> Int { width.round_up(block_size) + 2 * block_size }

inline fn Row.position(self, ink: Ink, x: Int) -> Int { Int(ink) * stride(@width) + block_size + x }

pub inline fn Row.block_count(self) -> Int { @width.ceil_div(block_size) }

pub fn Row.plane(self, ink: Ink) -> edit [u8] {
  start = @position(ink, 0)
  @samples[start..start + @width]
}

pub inline fn Row.color(self, x: Int) -> Color {
  claim if -block_size <= x < @width + block_size { result == @pixel(x) }

  Color {
    cyan: @samples[@position(:cyan, x)],
    magenta: @samples[@position(:magenta, x)],
    yellow: @samples[@position(:yellow, x)],
    black: @samples[@position(:black, x)],
  }
}

pub inline fn Row.set_color(edit self, x: Int, color: Color) {
  require 0 <= x < @width
  claim every u in 0..@width {
    @pixel(u) == if u == x { color } else { (old self).pixel(u) }
  }

  @samples[@position(:cyan, x)] = color.cyan
  @samples[@position(:magenta, x)] = color.magenta
  @samples[@position(:yellow, x)] = color.yellow
  @samples[@position(:black, x)] = color.black
}

// Returns the block that starts at pixel x. It may reach into a margin.
pub inline fn Row.block(self, x: Int) -> Block {
  claim if -block_size <= x <= @width {
    every lane in 0..block_size { result.color(lane) == @pixel(x + lane) }
  }

  Block {
    cyan: @load(:cyan, x),
    magenta: @load(:magenta, x),
    yellow: @load(:yellow, x),
    black: @load(:black, x),
  }
}

inline fn Row.load(self, ink: Ink, x: Int) -> [u8; block_size] {
  start = @position(ink, x)
  var vector = [u8(0); block_size]
  vector[..].copy_from(@samples[start..start + block_size])
  vector
}
