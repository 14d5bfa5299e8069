// A blend is a mix of two colors, as the pixels along a smoothed edge are. Its inks have been
// rounded, which can make it lighter or darker than both.
import ./color { Color, density_between, largest_fall }
import ./rules
import ./settings { Step }

// Whether each of the color's inks is between those of two others.
pub inline fn is_between(color: Color, a: Color, b: Color) -> Bool {
  claim result == rules.is_between(color, a, b)

  max(largest_fall(a.shared_with(b), color), largest_fall(color, a.over(b))) == 0
}

// Whether the color is a mix of two others, as smoothing makes. Its inks are all the same part of
// the way from one to the other, to within two 255ths.
pub fn is_blend(color: Color, from: Color, to: Color) -> Bool {
  claim result == rules.is_blend(color, from, to)

  if not is_between(color, from, to) { return false }

  cyan = (Int(color.cyan) - from.cyan, Int(to.cyan) - from.cyan)
  magenta = (Int(color.magenta) - from.magenta, Int(to.magenta) - from.magenta)
  yellow = (Int(color.yellow) - from.yellow, Int(to.yellow) - from.yellow)
  black = (Int(color.black) - from.black, Int(to.black) - from.black)
  keep_pace(cyan, magenta)
    and keep_pace(cyan, yellow)
    and keep_pace(cyan, black)
    and keep_pace(magenta, yellow)
    and keep_pace(magenta, black)
    and keep_pace(yellow, black)
}

// Each ink has how far it has come, and how far it goes in all.
inline fn keep_pace(a: (Int, Int), b: (Int, Int)) -> Bool {
  (a.0 * b.1 - b.0 * a.1).abs() <= 2 * (a.1.abs() + b.1.abs())
}

// Rounding can make a blend this much lighter or darker than it should be: a 255th of every ink.
const rounding = Color { cyan: 1, magenta: 1, yellow: 1, black: 1 }.density()

// Whether a blend that's a step of the way from one color to the other could be rounded lighter
// than both.
pub inline fn rounding_matters(a: Color, b: Color, step: Step) -> Bool {
  Int(density_between(a, b)) * step <= rounding * 255
}

// Whether the color could be a blend of `target` and something darker, and lighter only by
// rounding.
pub inline fn could_be_rounded_from(color: Color, target: Color) -> Bool {
  color.has_inks_of(target) & (density_between(color, target) <= rounding)
}
