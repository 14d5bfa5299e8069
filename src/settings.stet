// What a page is trapped with. Amounts of ink are in 255ths, where the command line has
// percentages.
import ./color { InkSum }
import ./row { Length }
import ./rules
import ./shades { widest_margin }

// How much an ink has to change between two pixels to count as a sharp change.
pub type Step = u8 where it >= 1

// How much black ink makes a pixel a black. It's at least 75%.
pub type BlackLevel = u8 where it >= 191

// What percentage of its trap a pixel gets.
pub type Strength = Int where 1 <= it <= 100

pub const full_strength = 100

// Support inks are kept away from a black's edges only if there's a `black_level`.
pub data Settings {
  trap_width: Length,
  step: Step,
  ink_limit: InkSum,
  black_level: BlackLevel? = none,
  strength: Strength = full_strength,
}

// How far ink spreads under a color that's too light to hide a trap of the full width.
pub fn Settings.narrow_width(self) -> Length { @trap_width.ceil_div(2) }

// How much of an ink a gentle gradient, of one 255th every 4 pixels, can lose across a trap. The
// trap's edge may be a few pixels from where the gradient was looked at.
pub fn Settings.drift(self) -> u8 {
  claim result == rules.drift_of(self)

  u8(min(@trap_width / 4 + 2, widest_margin))
}
