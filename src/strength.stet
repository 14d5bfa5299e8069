// Makes a pixel's trap fainter, for --strength.
import ./color { Color }
import ./rules
import ./settings { Strength, full_strength }

// Returns `kept` with a percentage of what the trap would add to it. A pixel whose `artwork` is
// dark enough to hide the trap gets all of it.
pub inline fn add_at_strength(
  kept: Color,
  trap: Color,
  artwork: Color,
  strength: Strength,
) -> Color {
  claim result == rules.color_due(kept, trap, rules.strength_under(artwork, strength))

  full = kept.over(trap)
  if strength == full_strength or artwork.hides_trap() { return full }

  Color {
    cyan: fade(kept.cyan, full.cyan, strength),
    magenta: fade(kept.magenta, full.magenta, strength),
    yellow: fade(kept.yellow, full.yellow, strength),
    black: fade(kept.black, full.black, strength),
  }
}

// Rounds down, but never to none of an ink, which could let white open.
inline fn fade(kept: u8, full: u8, strength: Strength) -> u8 {
  require kept <= full
  claim result == rules.amount_due(kept, full, strength)

  // What's added is right to within one 255th.
  claim ((result - kept) * 100 - (full - kept) * strength).abs() < 100

  max(kept + u8(Int(full - kept) * strength / 100), min(full, 1))
}
