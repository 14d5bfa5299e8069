// Rule 1 of NOTES.md on smoothed edges, judged by the colors that the artwork was drawn in.
import random
import ./color { Color, paper }
import ./jobs { at_width, defaults, trap, without_limit }
import ./model { density, hundredths, is_lighter, places_near }
import ./pictures {
  bands, black, cmyk, mix, random_color, random_shape, rich_black, shape_page_size, smoothed,
  yellow,
}
import ./slivers { random_pair, reach, shows_white }
import ./spread { Counts }

const blue = Color { cyan: 255, magenta: 255 }

test "resampled black type leaves a color across paper as it was" {
  ramp = [(20, black), (1, cmyk(0, 0, 0, 191)), (1, cmyk(0, 0, 0, 64))]
  page = bands(ramp + [(4, paper), (20, blue)])
  expect trap(page, defaults) == (page, Counts {})
}

test "a color across yellow from resampled black type gets only the yellow" {
  ramp = [(20, black), (1, cmyk(0, 0, 64, 191)), (1, cmyk(0, 0, 191, 64))]
  (trapped, counts) = trap(bands(ramp + [(4, yellow), (20, blue)]), defaults)
  expect trapped[0][26..] == bands([(8, blue.over(yellow)), (12, blue)])[0] and counts.limited == 0
}

test "a color across a gray from resampled black type gets no more black than the gray has" {
  ramp = [(10, u8(255)), (1, 223), (1, 160), (4, 128)]
  page = bands(ramp.map(((count, k)) => (count, cmyk(128, 128, 128, k))))[0]
    + List.filled(10, cmyk(255, 255, 128, 128))
  expect trap([page], without_limit(defaults)) == ([page], Counts {})
}

// The panel is all that's more than a pixel or a few from the black, so it follows every curve and
// runs into every corner.
test "a broad black's smoothed edge puts no black in a color that it doesn't touch" (seed: Int) {
  var rng = random.new(seed)
  ink = [black, rich_black][rng.below(2)]
  ground = [paper, yellow, Color { ..random_color(edit rng), black: 0 }][rng.below(3)]
  panel = [blue, Color { ..random_color(edit rng), black: 0 }][rng.below(2)]
  (covered, gap) = (random_shape(edit rng, 10).coverage(1 + rng.below(2)), 1 + rng.below(3))
  blank = List.filled(shape_page_size, List.filled(shape_page_size, paper))
  is_panel = List.filled_by(shape_page_size, y => List.filled_by(shape_page_size, x => {
    places_near(blank, x, y, gap).all(((u, v)) => covered[v][u] == 0)
  }))

  page = List.filled_by(shape_page_size, y => List.filled_by(shape_page_size, x => {
    if is_panel[y][x] { panel } else { mix(ground, ink, covered[y][x]) }
  }))

  for y, row in trap(page, at_width(rng.below(17))).0 {
    for x, after in row { expect not is_panel[y][x] or after.black == 0 }
  }
}

const pale_cyan = Color { cyan: 217 }
const gray = Color { black: 77 }  // It's darker than that cyan, by 0.003.

test "a blend that's rounded lighter than both its sides spreads the lighter one" {
  page = bands([(20, pale_cyan), (1, cmyk(each(27, 28), 0, 0, 67)), (20, gray)])
  trapped = trap(page, defaults).0[0]
  expect trapped[..20] == page[0][..20]
  expect trapped[21..24].all(color => color == gray.over(pale_cyan))
}

test "a smoothed gray disc on cyan grows no bumps, and shows no white" {
  page = smoothed(72, 72, (u, v) => {
    if (u - 144) * (u - 144) + (v - 144) * (v - 144) <= 112 * 112 { gray } else { pale_cyan }
  })

  for y, row in trap(page, defaults).0 {
    for x, after in row { expect page[y][x] != pale_cyan or after == pale_cyan }
  }

  expect not shows_white(page, defaults, 4)
}

// Most of these pairs are close enough in density for rounding to turn a blend the wrong way.
test "between two flat colors, the darker never spreads under the lighter" (seed: Int) {
  var rng = random.new(seed), (a, b) = random_pair(edit rng, 75)
  closeness = hundredths([1, 1, 3, 13, 400][rng.below(5)])
  while (density(a) - density(b)).abs() > closeness { (a, b) = random_pair(edit rng, 75) }
  (light, dark) = if is_lighter(a, b) { (a, b) } else { (b, a) }
  covered = random_shape(edit rng, 45).coverage(min(rng.below(4), 1))
  page = covered.map(row => row.map(part => mix(light, dark, part)))
  settings = without_limit(at_width(rng.below(11)))
  for y, row in trap(page, settings).0 {
    for x, after in row { expect page[y][x] != light or after == light }
  }

  expect not shows_white(page, settings, reach(light, dark, settings.trap_width))
}
