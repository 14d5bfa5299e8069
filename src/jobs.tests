// Jobs for tests. A job is a page, and the settings to trap it with.
import random
import ./color { paper }
import ./model { plain_trap }
import ./pictures {
  Page, cmyk, colors_of, random_black, random_color, random_page, rich_black, row_of,
  smoothed_boxes, smoothed_page,
}
import ./row { Length }
import ./settings { Settings }
import ./spread { Counts }
import ./trapper { Trapper }

// What the command uses with no options, and with just --keep-away.
pub const defaults = Settings { trap_width: 8, step: 25, ink_limit: 765 }
pub const keeping_away = Settings { ..defaults, black_level: 229 }

pub fn at_width(trap_width: Length) -> Settings { Settings { ..defaults, trap_width } }

pub fn without_limit(settings: Settings) -> Settings { Settings { ..settings, ink_limit: 4 * 255 } }

pub fn trap(page: Page, settings: Settings) -> (Page, Counts) {
  var trapper = Trapper(page.size, settings), trapped: Page = []
  for colors in page {
    trapper.add_row(row_of(colors))
    while trapper.next_row() is some(row) { trapped.push(colors_of(row)) }
  }

  (trapped, trapper.counts())
}

// Checks the trapped page against the slow model's, and the counts against that page.
pub fn expect_matches_model(page: Page, settings: Settings) {
  Settings { trap_width, step, ink_limit, black_level, strength } = settings
  expected =
    plain_trap(page, trap_width, step, ink_limit, black_level.map(level => Int(level)), strength)
  unlimited = trap(page, without_limit(settings)).0
  expect trap(page, settings) == (expected, counts_of(page, expected, unlimited))
}

// Returns the counts for a page that became `trapped`, and would be `unlimited` with no ink limit.
fn counts_of(page: Page, trapped: Page, unlimited: Page) -> Counts {
  var counts = Counts {}
  for y, row in trapped {
    for x, after in row {
      most = after.over(page[y][x])
      counts.changed += Int(most != page[y][x])
      counts.kept_away += Int(most != after)
      counts.limited += Int(after != unlimited[y][x])
    }
  }

  counts
}

pub fn random_job(seed: Int, keeps_away: Bool = false) -> (Page, Settings) {
  var rng = random.new(seed)
  settings = Settings {
    trap_width: if rng.below(20) == 0 { 30 + rng.below(10) } else { rng.below(8) },
    step: random_step(edit rng, 255),
    ink_limit: u16([765, 1020, rng.below(1021)][rng.below(3)]),
  }

  if keeps_away {
    level = u8([229, 191, 255, 191 + rng.below(65)][rng.below(4)])
    return (page_with_blacks(edit rng, level), Settings { ..settings, black_level: level })
  }

  palette = List.filled_by(1 + rng.below(8), _ => random_color(edit rng)) + [paper]
  (random_page(edit rng, palette), settings)
}

// Favors the default step and the smallest.
pub fn random_step(edit rng: random.Rng, largest: Int) -> u8 {
  [defaults.step, defaults.step, 1, u8(1 + rng.below(largest))][rng.below(4)]
}

// Some of the page's blacks fall just short of the level.
fn page_with_blacks(edit rng: random.Rng, level: u8) -> Page {
  var palette = List.filled_by(rng.below(5), _ => random_color(edit rng))
    + List.filled_by(1 + rng.below(2), _ => random_black(edit rng, level - 1))
    + [paper]
  rng.shuffle(edit palette)
  match rng.below(5) {
    0 => smoothed_page(edit rng, palette[0], rich_black)
    1 | 2 => smoothed_boxes(edit rng, palette + [rich_black, cmyk(100, 0, 0, 0)])
    else => random_page(edit rng, palette)
  }
}
