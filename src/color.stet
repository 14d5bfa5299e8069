// A color, and the arithmetic on its four inks.
//
// The vector loops inline these functions, so they use narrow numbers, and `&` and `|` in place of
// branches.
import ./rules { has_all_ink_of }
import ./settings { Step }

// How much of each ink a pixel has, from 0 for none to 255 for solid.
pub data Color { cyan: u8 = 0, magenta: u8 = 0, yellow: u8 = 0, black: u8 = 0 }

pub const paper = Color {}

// A sum of the four inks.
pub type InkSum = u16 where it <= 4 * 255

// A neutral density of 1. At this scale every color's density fits in 16 bits.
pub const unit_density = 50 * 255

const hiding_density = unit_density * 120 / 100

// Solid inks have neutral densities of 0.60, 0.76, 0.16 and 1.70, which are this many fiftieths.
pub inline fn Color.density(self) -> u16 {
  30 * u16(@cyan) + 38 * u16(@magenta) + 8 * u16(@yellow) + 85 * u16(@black)
}

pub inline fn Color.ink_sum(self) -> InkSum {
  u16(@cyan) + u16(@magenta) + u16(@yellow) + u16(@black)
}

// Whether the color is dark enough, at a density of 1.2, to hide a trap of the full width.
pub inline fn Color.hides_trap(self) -> Bool { @density() >= hiding_density }

// Ties are broken, so that of two different colors exactly one is the lighter.
pub inline fn is_lighter(a: Color, b: Color) -> Bool {
  claim result == rules.is_lighter(a, b)

  wins_tie = (a.black < b.black)
    | ((a.black == b.black)
      & ((a.magenta < b.magenta) | ((a.magenta == b.magenta) & (a.cyan < b.cyan))))
  (a.density() < b.density()) | ((a.density() == b.density()) & wins_tie)
}

// Returns the most that any one ink falls on the way from one color to the other.
pub inline fn largest_fall(from: Color, to: Color) -> u8 {
  max(
    max(from.cyan.saturating_sub(to.cyan), from.magenta.saturating_sub(to.magenta)),
    max(from.yellow.saturating_sub(to.yellow), from.black.saturating_sub(to.black)),
  )
}

// Whether `a` has at least a step more of some ink than `b` has.
pub inline fn has_more_of_an_ink(a: Color, b: Color, step: Step) -> Bool {
  claim result == rules.has_more_of_an_ink(a, b, step)

  largest_fall(a, b) >= step
}

pub inline fn density_between(a: Color, b: Color) -> u16 {
  max(a.density(), b.density()) - min(a.density(), b.density())
}

// Returns the ink that's left when the other color's is taken away.
pub inline fn Color.less(self, other: Color) -> Color {
  Color {
    cyan: @cyan.saturating_sub(other.cyan),
    magenta: @magenta.saturating_sub(other.magenta),
    yellow: @yellow.saturating_sub(other.yellow),
    black: @black.saturating_sub(other.black),
  }
}

// Returns the color with so much less of each ink.
pub inline fn Color.faded_by(self, drift: u8) -> Color {
  @less(Color { cyan: drift, magenta: drift, yellow: drift, black: drift })
}

// Returns the color with another spread beneath it, which has the larger amount of each ink.
pub inline fn Color.over(self, other: Color) -> Color {
  claim has_all_ink_of(result, self) and has_all_ink_of(result, other)

  Color {
    cyan: max(@cyan, other.cyan),
    magenta: max(@magenta, other.magenta),
    yellow: max(@yellow, other.yellow),
    black: max(@black, other.black),
  }
}

// Returns the smaller amount of each ink.
pub inline fn Color.shared_with(self, other: Color) -> Color {
  Color {
    cyan: min(@cyan, other.cyan),
    magenta: min(@magenta, other.magenta),
    yellow: min(@yellow, other.yellow),
    black: min(@black, other.black),
  }
}

// Returns the color without the inks that the other has none of.
pub inline fn Color.in_inks_of(self, other: Color) -> Color {
  Color {
    cyan: if other.cyan == 0 { 0 } else { @cyan },
    magenta: if other.magenta == 0 { 0 } else { @magenta },
    yellow: if other.yellow == 0 { 0 } else { @yellow },
    black: if other.black == 0 { 0 } else { @black },
  }
}

// Whether the color has some of each ink that the other has.
pub inline fn Color.has_inks_of(self, other: Color) -> Bool {
  claim result == rules.has_inks_of(self, other)

  largest_fall(other, other.in_inks_of(self)) == 0
}

// Whether no ink differs by more than the margin.
pub inline fn are_alike(a: Color, b: Color, margin: u8) -> Bool {
  claim result == rules.are_alike(a, b, margin)

  max(largest_fall(a, b), largest_fall(b, a)) <= margin
}

// Whether two colors have an ink in common, and so can't show white between them.
pub inline fn share_an_ink(a: Color, b: Color) -> Bool {
  claim result == rules.share_an_ink(a, b)

  a.shared_with(b) != paper
}
