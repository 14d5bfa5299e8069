// The rules of trapping, for one pixel or one pair of pixels.
//
// The vector loops inline these functions, so they use narrow numbers, and `&` and `|` in place of
// branches.
import ./rules { density, has_all_ink_of, has_more_of_an_ink }
import ./settings { Step }

// How much of each ink a pixel has, from 0 for none to 255 for solid.
pub data Color { cyan: u8 = 0, magenta: u8 = 0, yellow: u8 = 0, black: u8 = 0 }

pub const paper = Color {}

// What spreads from a pixel. Each pixel that `color` spreads under gets `ink`.
pub data Offer {
  color: Color,
  ink: Color,
  may_be_blend: Bool = false,  // whether the color may be a blend whose true color is out of sight
  also_under: Shades? = none,  // these take the color even if they're the lighter
}

// The colors that have within a margin of this one's amount of each ink, and aren't too light.
pub data Shades { color: Color, margin: u8, least_darkness: u16 }

// No margin is wider than this, which is just under the default step. A color that differs by more
// is another color, and not a shade.
pub const widest_margin = 24

// A sum of the four inks.
pub type Total = u16 where it <= 4 * 255

// Returns the neutral density, in units of 1 / (50 * 255). Solid process inks have densities of
// about 0.60, 0.76, 0.16 and 1.70.
pub inline fn Color.darkness(self) -> u16 {
  30 * u16(@cyan) + 38 * u16(@magenta) + 8 * u16(@yellow) + 85 * u16(@black)
}

pub inline fn Color.total(self) -> Total { u16(@cyan) + u16(@magenta) + u16(@yellow) + u16(@black) }

// Whether the color is dark enough, at a density of 1.2, to hide a trap of the full width.
pub inline fn Color.hides_trap(self) -> Bool { @darkness() >= 60 * 255 }

// Ties are broken, so that of two different colors exactly one is the lighter.
pub inline fn is_lighter(a: Color, b: Color) -> Bool {
  claim result == rules.is_lighter(a, b)

  wins_tie = (a.black < b.black)
    | ((a.black == b.black)
      & ((a.magenta < b.magenta) | ((a.magenta == b.magenta) & (a.cyan < b.cyan))))
  (a.darkness() < b.darkness()) | ((a.darkness() == b.darkness()) & wins_tie)
}

// Returns the most that any one ink falls on the way from one color to the other.
inline fn largest_fall(from: Color, to: Color) -> u8 {
  max(
    max(from.cyan.saturating_sub(to.cyan), from.magenta.saturating_sub(to.magenta)),
    max(from.yellow.saturating_sub(to.yellow), from.black.saturating_sub(to.black)),
  )
}

pub inline fn rises_sharply(from: Color, to: Color, step: Step) -> Bool {
  claim result == has_more_of_an_ink(to, from, step)

  largest_fall(to, from) >= step
}

pub inline fn is_boundary(light: Color, dark: Color, step: Step) -> Bool {
  claim result == rules.is_boundary(light, dark, step)

  rises_sharply(light, dark, step) and is_lighter(light, dark)
}

// Whether a pixel is on the lighter side of a sharp boundary with its neighbor, and has ink to
// spread. It needn't spread under that neighbor. A green hairline between yellow and cyan needs no
// trap, but it's too thin to be one, so the yellow has to reach past it.
pub inline fn is_edge(color: Color, neighbor: Color, step: Step) -> Bool {
  // No boundary that needs a trap is missed.
  claim if spreads_under(color, neighbor, step) { result }
  claim result == rules.spreads_itself(color, neighbor, step)

  is_boundary(color, neighbor, step) and rises_sharply(paper, color, step)
}

// Rounding can make a blend this much lighter or darker than it should be: a 255th of every ink.
const rounding = 30 + 38 + 8 + 85

inline fn darkness_between(a: Color, b: Color) -> u16 {
  max(a.darkness(), b.darkness()) - min(a.darkness(), b.darkness())
}

// Whether two colors are within 0.04 in density, or either could fade past the other by losing
// `drift` of each ink.
pub inline fn are_about_as_dark(a: Color, b: Color, drift: u8) -> Bool {
  claim result == rules.are_close(a, b, drift)

  darkness_between(a, b) <= 2 * 255
    or (a.faded_by(drift).darkness() <= b.darkness()
      and b.faded_by(drift).darkness() <= a.darkness())
}

// Returns the shades that a gradient can reach by changing each ink by `drift`. Grain can change an
// ink by more, but what's then over 0.08 lighter in density is taken for another color.
pub fn Shades.new(color: Color, drift: u8, is_flat: Bool) -> Shades {
  claim if drift <= widest_margin { result == rules.shades_of(color, drift, is_flat) }

  Shades {
    color,
    margin: if is_flat { drift } else { widest_margin },
    least_darkness: min(color.faded_by(drift).darkness(), color.darkness().saturating_sub(4 * 255)),
  }
}

pub inline fn Shades.has(self, color: Color) -> Bool {
  claim result == rules.is_shade(color, self)

  color.is_near(@color, @margin) & (color.darkness() >= @least_darkness)
}

inline fn Color.faded_by(self, drift: u8) -> Color {
  Color {
    cyan: @cyan.saturating_sub(drift),
    magenta: @magenta.saturating_sub(drift),
    yellow: @yellow.saturating_sub(drift),
    black: @black.saturating_sub(drift),
  }
}

// Whether two touching pixels differ sharply, but are too close in density to say which side of
// their edge is the lighter.
pub inline fn is_close_call(a: Color, b: Color, step: Step, drift: u8) -> Bool {
  claim result == rules.is_close_call(a, b, step, drift)

  not a.is_near(b, step - 1) and are_about_as_dark(a, b, drift) and a != paper and b != paper
}

// Whether a blend that's a step of the way from one color to the other could be rounded lighter
// than both.
pub inline fn rounding_matters(a: Color, b: Color, step: Step) -> Bool {
  Int(darkness_between(a, b)) * step <= rounding * 255
}

// Whether the color could be a blend of `target` and something darker, and lighter only by
// rounding.
pub inline fn could_be_rounded_from(color: Color, target: Color) -> Bool {
  color.has_inks_of(target) & (darkness_between(color, target) <= rounding)
}

// Whether a gap could open between two colors. That takes one ink that stops and another that
// starts. If inks only start, as from yellow to red, the shared ink already runs under the edge.
pub inline fn can_open_gap(a: Color, b: Color, step: Step) -> Bool {
  claim result == (has_more_of_an_ink(a, b, step) and has_more_of_an_ink(b, a, step))

  rises_sharply(a, b, step) & rises_sharply(b, a, step)
}

pub inline fn spreads_under(source: Color, target: Color, step: Step) -> Bool {
  claim result == rules.needs_trap(source, target, step)

  // A darker color never spreads into a lighter one.
  claim if result { density(source) <= density(target) }

  // Nothing spreads onto bare paper.
  claim if target == paper { not result }

  can_open_gap(source, target, step) & is_lighter(source, target)
}

// Where a gap could open exactly one color spreads, and anywhere else neither does.
pub proof fn one_side_spreads(a: Color, b: Color, step: Step) {
  claim can_open_gap(a, b, step) == (spreads_under(a, b, step) or spreads_under(b, a, step))
  claim not (spreads_under(a, b, step) and spreads_under(b, a, step))
}

// Returns the color with another spread beneath it, which has the larger amount of each ink.
pub inline fn Color.over(self, other: Color) -> Color {
  claim has_all_ink_of(result, self) and has_all_ink_of(result, other)

  Color {
    cyan: max(@cyan, other.cyan),
    magenta: max(@magenta, other.magenta),
    yellow: max(@yellow, other.yellow),
    black: max(@black, other.black),
  }
}

// Returns the smaller amount of each ink.
pub inline fn Color.shared_with(self, other: Color) -> Color {
  Color {
    cyan: min(@cyan, other.cyan),
    magenta: min(@magenta, other.magenta),
    yellow: min(@yellow, other.yellow),
    black: min(@black, other.black),
  }
}

// Returns the color without the inks that the other has none of.
pub inline fn Color.in_inks_of(self, other: Color) -> Color {
  Color {
    cyan: if other.cyan == 0 { 0 } else { @cyan },
    magenta: if other.magenta == 0 { 0 } else { @magenta },
    yellow: if other.yellow == 0 { 0 } else { @yellow },
    black: if other.black == 0 { 0 } else { @black },
  }
}

// Whether the color has some of each ink that the other has.
pub inline fn Color.has_inks_of(self, other: Color) -> Bool {
  claim result == rules.has_inks_of(self, other)

  largest_fall(other, other.in_inks_of(self)) == 0
}

// Whether no ink differs by more than the margin.
pub inline fn Color.is_near(self, other: Color, margin: u8) -> Bool {
  claim result == rules.are_alike(self, other, margin)

  max(largest_fall(self, other), largest_fall(other, self)) <= margin
}

// Whether each of the color's inks is between those of two others.
pub inline fn is_between(color: Color, a: Color, b: Color) -> Bool {
  claim result == rules.is_between(color, a, b)

  max(largest_fall(a.shared_with(b), color), largest_fall(color, a.over(b))) == 0
}

// Whether the color is a mix of two others, as smoothing makes. Its inks are all the same part of
// the way from one to the other, to within two 255ths.
pub fn is_blend(color: Color, from: Color, to: Color) -> Bool {
  claim result == rules.is_blend(color, from, to)

  if not is_between(color, from, to) { return false }

  cyan = (Int(color.cyan) - from.cyan, Int(to.cyan) - from.cyan)
  magenta = (Int(color.magenta) - from.magenta, Int(to.magenta) - from.magenta)
  yellow = (Int(color.yellow) - from.yellow, Int(to.yellow) - from.yellow)
  black = (Int(color.black) - from.black, Int(to.black) - from.black)
  keep_pace(cyan, magenta)
    and keep_pace(cyan, yellow)
    and keep_pace(cyan, black)
    and keep_pace(magenta, yellow)
    and keep_pace(magenta, black)
    and keep_pace(yellow, black)
}

// Each ink has how far it has come, and how far it goes in all.
inline fn keep_pace(a: (Int, Int), b: (Int, Int)) -> Bool {
  (a.0 * b.1 - b.0 * a.1).abs() <= 2 * (a.1.abs() + b.1.abs())
}

// Whether two colors have an ink in common, and so can't show white between them.
pub inline fn Color.shares_ink_with(self, other: Color) -> Bool {
  claim result == rules.share_an_ink(self, other)

  @shared_with(other) != paper
}
