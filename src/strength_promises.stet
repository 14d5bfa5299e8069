// What follows from the rules when one page is trapped at two strengths.
part of rules

// Rule 9. The pixel at (x, y) becomes `strong` with the settings, and `faint` at a lower strength.
pub proof fn lower_strength_adds_no_more(
  page: [Row],
  x: Int,
  y: Int,
  faint: Color,
  strong: Color,
  lower: Strength,
  settings: Settings,
) {
  spec fainter = Settings { ..settings, strength: lower }

  require lower <= settings.strength
  require keeps_the_rules(faint, page, x, y, fainter), keeps_the_rules(strong, page, x, y, settings)
  require every kept: Color {
    if is_kept(kept, page, x, y, settings) { full_trap_fits(kept, page, x, y, settings) }
  }

  claim has_all_ink_of(strong, faint)

  // Rule 5. The same plates print here at both strengths, so no shift shows any new white.
  claim every ink: Ink { (amount(faint, ink) > 0) == (amount(strong, ink) > 0) }

  // A pixel that hides its trap comes out the same.
  claim if hides_trap(pixel(page, x, y)) { faint == strong }

  strength_changes_nothing_else(page, x, y, lower, settings)
  spec (low, high) =
    (strength_under(pixel(page, x, y), lower), strength_under(pixel(page, x, y), settings.strength))
  prove every kept: u8 {
    every offered: u8 {
      amount_due(kept, offered, low) <= amount_due(kept, offered, high)
    }
  }
}

// At any strength, the same colors spread to a pixel, and it keeps the same ink.
pub proof fn strength_changes_nothing_else(
  page: [Row],
  x: Int,
  y: Int,
  strength: Strength,
  settings: Settings,
) {
  spec other = Settings { ..settings, strength }

  claim every from: Source {
    spreads_to(page, from, x, y, settings) == spreads_to(page, from, x, y, other)
  }

  claim every a: Color {
    every b: Color {
      if is_kept(a, page, x, y, settings) and is_kept(b, page, x, y, other) { a == b }
    }
  }

  prove every a: Color {
    every b: Color {
      if is_kept(a, page, x, y, settings) and is_kept(b, page, x, y, other) { a == b }
    }
  } by {
    keeps_no_less(a, b, page, x, y, settings, other)
    keeps_no_less(b, a, page, x, y, other, settings)
  }
}

// Both are trimmed alike, so any rim that gives ink back to `b` gives it back to `a` too.
proof fn keeps_no_less(
  a: Color,
  b: Color,
  page: [Row],
  x: Int,
  y: Int,
  settings: Settings,
  other: Settings,
) {
  require other == Settings { ..settings, strength: other.strength }
  require is_kept(a, page, x, y, settings), is_kept(b, page, x, y, other)
  claim has_all_ink_of(a, b)

  prove every from: RimPlace {
    is_rim_in_reach(page, from, x, y, settings) == is_rim_in_reach(page, from, x, y, other)
  }

  prove may_lose_ink(page, x, y, settings) == may_lose_ink(page, x, y, other)

  if not may_lose_ink(page, x, y, settings) { return }

  prove every first: Color {
    every second: Color {
      if is_trimmed(first, page, x, y, settings) and is_trimmed(second, page, x, y, other) {
        first == second
      }
    }
  }

  prove any trimmed: Color {
    has_all_ink_of(a, trimmed)
      and regains_no_more(b, trimmed, page, x, y, other)
      and every from: RimPlace {
        if is_rim_in_reach(page, from, x, y, other) {
          regains_enough(a, trimmed, page, from, x, y, settings)
        }
      }
  }

  prove every ink: Ink { amount(a, ink) >= amount(b, ink) }
}
