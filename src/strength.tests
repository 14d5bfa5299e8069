// These tests trap whole pages, with fainter traps.
import random
import ./jobs { defaults, expect_matches_model, random_job, trap, without_limit }
import ./model { inks }
import ./pictures { Page, bands, cmyk, yellow }
import ./settings { Settings }
import ./spread { Counts }

test "a pixel gets one 255th of an ink that it would otherwise have none of" {
  cyan = cmyk(76, 0, 0, 0)
  faintest = Settings { ..defaults, trap_width: 1, strength: 1 }
  expect trap([[cyan, cmyk(0, 76, 0, 0)]], faintest).0 == [[cyan, cmyk(1, 76, 0, 0)]]

  // The yellow from one side does nothing for a gap on the other.
  expect trap([[cyan, cmyk(0, 76, 0, 0), yellow]], faintest).0
    == [[cyan, cmyk(1, 76, 2, 0), yellow]]

  // A pixel that has some of the ink needs no more.
  page: Page = [[cyan, cmyk(1, 76, 0, 0)]]
  expect trap(page, faintest) == (page, Counts {})
}

test "a rim that's dark in the artwork gets the full trap, however little it keeps" {
  page = bands([(1, yellow), (1, cmyk(120, 120, 0, 120)), (1, cmyk(0, 0, 0, 255))])
  expect trap(page, Settings { ..defaults, black_level: 229, strength: 40 }).0[0][1]
    == cmyk(0, 0, 255, 120)
}

// Half of these jobs keep support inks away, and many are faint enough to round a trap to nothing.
fn faint_job(seed: Int) -> (Page, Settings) {
  var rng = random.new(seed)
  (page, settings) = random_job(rng.below(1 << 40), keeps_away: true)
  black_level = if rng.below(2) == 0 { settings.black_level } else { none }
  strength = 1 + rng.below([4, 99][rng.below(2)])
  (page, Settings { ..settings, black_level, strength })
}

test "a page with fainter traps and its counts match the plain version's" (seed: Int) {
  (page, settings) = faint_job(seed)
  expect_matches_model(page, settings)
}

test "where the full trap fits, a lower strength gives no more of any ink" (
  seed: Int,
  other: Strength,
) {
  (page, settings) = faint_job(seed)
  lower = trap(page, Settings { ..settings, strength: min(settings.strength, other) }).0
  higher = trap(page, Settings { ..settings, strength: max(settings.strength, other) }).0
  for y, row in trap(page, Settings { ..without_limit(settings), strength: 100 }).0 {
    for x, full in row {
      if inks(full).sum() > settings.ink_limit { continue }
      for i, amount in inks(lower[y][x]) { expect amount <= inks(higher[y][x])[i] }
    }
  }
}

// White shows where no plate prints, so the same inks leave no new white at any shift.
test "every plate prints on the same pixels as at full strength" (seed: Int) {
  (page, settings) = faint_job(seed)
  faint = trap(page, settings).0
  for y, row in trap(page, Settings { ..without_limit(settings), strength: 100 }).0 {
    for x, full in row {
      if inks(full).sum() > settings.ink_limit { continue }
      for i, amount in inks(faint[y][x]) { expect (amount > 0) == (inks(full)[i] > 0) }
    }
  }
}
