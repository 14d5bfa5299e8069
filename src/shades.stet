// The shades of a color: what a gradient or grain in that color may turn into across a trap.
import ./color { Color, are_alike, unit_density }
import ./rules

// The colors that have within a margin of this one's amount of each ink, and aren't too light.
pub data Shades { color: Color, margin: u8, least_density: u16 }

// No margin is wider than this, which is just under the default step. A color that differs by more
// is another color, and not a shade.
pub const widest_margin = 24

// Grain can change an ink by more than the drift, but what's then over 0.08 lighter is taken for
// another color.
const shade_density = unit_density * 8 / 100

// Returns the shades that a gradient can reach by changing each ink by `drift`. If the color isn't
// flat, it may be grainy, and gets the widest margin.
pub fn Shades.new(color: Color, drift: u8, is_flat: Bool) -> Shades {
  claim if drift <= widest_margin { result == rules.shades_of(color, drift, is_flat) }

  Shades {
    color,
    margin: if is_flat { drift } else { widest_margin },
    least_density: min(
      color.faded_by(drift).density(),
      color.density().saturating_sub(shade_density),
    ),
  }
}

pub inline fn Shades.has(self, color: Color) -> Bool {
  claim result == rules.is_shade(color, self)

  are_alike(color, @color, @margin) & (color.density() >= @least_density)
}
