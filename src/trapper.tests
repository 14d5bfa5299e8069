import random
import ./color { Color, paper }
import ./model { density, inks, places_near, plain_trap, sources_at }
import ./pictures {
  Page, bands, cmyk, colors_of, picture, random_color, random_page, row_of, smoothed_rings,
}

pub fn trap(page: Page, settings: Settings) -> (Page, Counts) {
  var trapper = Trapper(page.size, settings), trapped: Page = []
  for colors in page {
    trapper.add_row(row_of(colors))
    while trapper.next_row() is some(row) { trapped.push(colors_of(row)) }
  }

  (trapped, trapper.counts())
}

fn trap_picture(text: Str, trap_width: Length) -> Page {
  trap(picture(text), Settings { trap_width, step: 25, ink_limit: 765 }).0
}

test "yellow spreads the whole width under black, and half of it under magenta" {
  expect trap_picture("YYKKKKKK", 4) == picture("YYyyyyKK")
  expect trap_picture("MMMMMMYY", 4) == picture("MMMMRRYY")
  expect trap_picture("M M M M Y Y", 3) == picture("M M R R Y Y")
}

test "a trap is round" {
  before = "KKKKKKK KKKKKKK KKKKKKK KKKCKKK KKKKKKK KKKKKKK KKKKKKK"
  after = "KKKcKKK KcccccK KcccccK cccCccc KcccccK KcccccK KKKcKKK"
  expect trap_picture(before, 3) == picture(after)
}

test "a trap stops short of bare paper" {
  expect trap_picture("YYK... YY.... ......", 4) == picture("YYy... YY.... ......")
}

test "colors with paper between them aren't trapped" {
  expect trap_picture("YY.KK", 4) == picture("YY.KK")
}

test "colors that share an ink need no trap" {
  expect trap_picture("YYRRRMM", 4) == picture("YYRRRMM")
}

test "a hairline that shares the lighter ink is widened into a full trap" {
  expect trap_picture("YYGCCCC", 6) == picture("YYGGGCC")
}

test "a width of 0 changes nothing" { expect trap_picture("YK KY CM", 0) == picture("YK KY CM") }

test "a color passes on its own ink, and not what has spread under it" {
  expect trap_picture("YY CC KK KK", 2) == picture("YY GG gg cc")
}

test "an edge that's smoothed by a blended pixel still spreads the solid ink" {
  (cyan, magenta) = (Color { cyan: 255 }, Color { magenta: 255 })
  page: Page = [[cyan, Color { cyan: 128, magenta: 127 }, magenta, magenta, magenta]]
  expect trap(page, Settings { trap_width: 4, step: 25, ink_limit: 765 }).0[0] == [
    cyan,
    Color { cyan: 255, magenta: 127 },
    cyan.over(magenta),
    Color { cyan: 128, magenta: 255 },
    magenta,
  ]
}

test "a blend that's about as dark as the far side stands in for its lighter neighbor" {
  (cyan, blend) = (Color { cyan: 190 }, Color { cyan: 178, magenta: 10 })
  settings = Settings { trap_width: 4, step: 25, ink_limit: 765 }

  // Of these magentas, only the first is lighter than the blend, and the last isn't within 0.04.
  for (amount, spread) in [(u8(150), u8(190)), (163, 190), (164, 178)] {
    magenta = Color { magenta: amount }
    trapped = magenta.over(Color { cyan: spread })
    expect trap([[cyan, blend, magenta, magenta, magenta]], settings).0[0]
      == [cyan, blend, trapped, trapped, magenta]
  }
}

test "the smoothed edge of a black shape puts no black in a lighter color nearby" {
  [yellow, cyan, red, black] = picture("YCRK")[0] else panic("there are four")
  settings = Settings { trap_width: 8, step: 25, ink_limit: 765 }

  // Black type has a thin white outline, on cyan.
  outlined: Page = [[black, Color { black: 77 }, paper, cyan, cyan]]
  expect trap(outlined, settings).0 == outlined

  // A red shape has a thin black outline, on yellow.
  page: Page = [[yellow, Color { yellow: 155, black: 100 }, black, red, red]]
  expect trap(page, settings).0[0]
    == [yellow, Color { yellow: 255, black: 100 }, black.over(red), red, red]
}

test "a gradual blend isn't a boundary" {
  page: Page = [List.filled_by(16, x => Color { cyan: u8(17 * x), magenta: u8(255 - 17 * x) })]
  expect trap(page, Settings { trap_width: 4, step: 25, ink_limit: 765 }).0 == page
}

test "a width far beyond the page fills it" {
  expect trap_picture("YKK KKK", (1 << 31) - 1) == picture("Yyy yyy")
}

test "the counts say what changed, and what the limit cut short" {
  settings = Settings { trap_width: 2, step: 25, ink_limit: 510 }
  expect trap(picture("KKKYBBB"), settings).1 == Counts { changed: 2, limited: 2 }
}

test "only a few rows are held, however tall the page is" {
  var trapper = Trapper(100, Settings { trap_width: 3, step: 25, ink_limit: 765 })
  for _ in 0..100 {
    trapper.add_row(row_of(picture("YK")[0]))
    expect trapper.rows.size <= 9 and trapper.edges.size <= 13
    while trapper.next_row() is not none {}
  }

  expect trapper.next_y == 100
}

fn random_job(seed: Int) -> (Page, Settings) {
  var rng = random.new(seed)
  palette = List.filled_by(1 + rng.below(8), _ => random_color(edit rng)) + [paper]
  settings = Settings {
    trap_width: if rng.below(20) == 0 { 30 + rng.below(10) } else { rng.below(8) },
    step: u8([25, 25, 1, 1 + rng.below(255)][rng.below(4)]),
    ink_limit: u16([765, 1020, rng.below(1021)][rng.below(3)]),
  }

  (random_page(edit rng, palette), settings)
}

test "matches the plain version" (seed: Int) {
  (page, settings) = random_job(seed)
  expect trap(page, settings).0
    == plain_trap(page, settings.trap_width, settings.step, settings.ink_limit)
}

test "a pixel only gains lighter ink from a nearby boundary, within the limit" (seed: Int) {
  (page, settings) = random_job(seed)
  (trapped, counts) = trap(page, settings)
  sources = List.filled_by(page.size, y => {
    List.filled_by(page[y].size, x => sources_at(page, x, y, settings.trap_width, settings.step))
  })

  var changed = 0
  for y, row in page {
    for x, before in row {
      after = trapped[y][x]
      if after == before { continue }

      changed += 1
      expect before != paper and inks(after).sum() <= settings.ink_limit
      lighter = places_near(page, x, y, settings.trap_width)
        .flat_map(((u, v)) => sources[v][u])
        .filter(
          source => density(source.color) <= density(before) or source.counts_as_shade(before)
        )
        .map(source => source.color)
        .filter(color => color != before)
      for i, amount in inks(after) {
        expect amount >= inks(before)[i]
        expect amount == inks(before)[i] or lighter.any(color => inks(color)[i] >= amount)
      }
    }
  }

  expect counts.changed == changed
}

// The ring is about as dark as the first color, and the blend has nearly the ring's inks.
test "a trap stops where the shades of a thin ring fade into a lighter color" {
  (light, ring, blend) =
    (cmyk(150, 225, 190, 150), cmyk(150, 170, 255, 170), cmyk(163, 156, 255, 149))
  page = bands([(4, light), (2, ring), (1, blend), (4, cmyk(255, 60, 255, 0))])
  expect trap(page, Settings { trap_width: 8, step: 25, ink_limit: 1020 }).0[0][6].black
    == blend.black
}

// This judges by the colors that the artwork was drawn in, and not by the pixels that smoothing
// made of them. It allows for rounding, which can turn a blend the wrong way between colors that
// are within 0.13 in density, and can hide an ink's rise at a boundary if that's under 10 in all.
test "in smoothed artwork, no ink comes from a darker color" (seed: Int) {
  var rng = random.new(seed)
  colors = List.filled_by(4, _ => if rng.below(4) == 0 { paper } else { random_color(edit rng) })
  page = smoothed_rings(edit rng, colors)
  trapped = trap(page, Settings { trap_width: rng.below(17), step: 25, ink_limit: 1020 }).0
  for y, row in page {
    for x, before in row {
      lighter = colors.filter(color => density(color) <= density(before) + 13 * 255)
      for i, amount in inks(trapped[y][x]) {
        expect amount == inks(before)[i] or lighter.any(color => amount - inks(color)[i] < 10)
      }
    }
  }
}

// This asks only what a reader would call a boundary, so it shares no rule with the plain version.
test "a pixel that's farther than the width from any sharp change stays as it was" (seed: Int) {
  (page, settings) = random_job(seed)
  trapped = trap(page, settings).0
  is_sharp = List.filled_by(page.size, y => List.filled_by(page[y].size, x => {
    places_near(page, x, y, 1).any(((u, v)) => {
      page[v][u] != paper
        and page[y][x] != paper
        and [0, 1, 2, 3].any(
          i => (inks(page[v][u])[i] - inks(page[y][x])[i]).abs() >= settings.step
        )
    })
  }))

  for y, row in page {
    for x, before in row {
      if trapped[y][x] == before { continue }
      expect places_near(page, x, y, settings.trap_width).any(((u, v)) => is_sharp[v][u])
    }
  }
}

// Two plates that are out of line print, at one spot, two pixels that are that far apart.
test "two inks that are out of line by the trap's reach leave no gap" (seed: Int) {
  var rng = random.new(seed), solids = copy picture("CMYK")[0]
  rng.shuffle(edit solids)
  page = random_page(edit rng, solids[..2])
  trap_width = rng.below(7)
  trapped = trap(page, Settings { trap_width, step: 25, ink_limit: 765 }).0
  reach = if solids[..2].has(Color { black: 255 }) { trap_width } else { trap_width.ceil_div(2) }
  for y, row in trapped {
    for x, here in row {
      if here.over(solids[0]) == here { continue }
      for (u, v) in places_near(page, x, y, reach) {
        expect trapped[v][u].over(solids[1]) == trapped[v][u]
      }
    }
  }
}
