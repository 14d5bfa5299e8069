import random
import ./jobs { at_width, defaults, expect_matches_model, random_job, trap, without_limit }
import ./model { density, hundredths, inks, places_near, sources_at }
import ./pictures {
  Page, bands, black, cmyk, cyan, magenta, picture, random_color, random_page, row_of,
  smoothed_rings, yellow,
}

fn trap_picture(text: Str, trap_width: Length) -> Page {
  trap(picture(text), at_width(trap_width)).0
}

test "yellow spreads the whole width under black, and half of it under magenta" {
  expect trap_picture("YYKKKKKK", 4) == picture("YYyyyyKK")
  expect trap_picture("MMMMMMYY", 4) == picture("MMMMRRYY")
  expect trap_picture("M M M M Y Y", 3) == picture("M M R R Y Y")
}

test "a trap is round" {
  before = "KKKKKKK KKKKKKK KKKKKKK KKKCKKK KKKKKKK KKKKKKK KKKKKKK"
  after = "KKKcKKK KcccccK KcccccK cccCccc KcccccK KcccccK KKKcKKK"
  expect trap_picture(before, 3) == picture(after)
}

test "a trap stops short of bare paper" {
  expect trap_picture("YYK... YY.... ......", 4) == picture("YYy... YY.... ......")
}

test "colors with paper between them aren't trapped" {
  expect trap_picture("YY.KK", 4) == picture("YY.KK")
}

test "colors that share an ink need no trap" {
  expect trap_picture("YYRRRMM", 4) == picture("YYRRRMM")
}

test "a hairline that shares the lighter ink is widened into a full trap" {
  expect trap_picture("YYGCCCC", 6) == picture("YYGGGCC")
}

test "a width of 0 changes nothing" { expect trap_picture("YK KY CM", 0) == picture("YK KY CM") }

test "a color passes on its own ink, and not what has spread under it" {
  expect trap_picture("YY CC KK KK", 2) == picture("YY GG gg cc")
}

test "an edge that's smoothed by a blended pixel still spreads the solid ink" {
  page: Page = [[cyan, Color { cyan: 128, magenta: 127 }, magenta, magenta, magenta]]
  expect trap(page, at_width(4)).0[0] == [
    cyan,
    Color { cyan: 255, magenta: 127 },
    cyan.over(magenta),
    Color { cyan: 128, magenta: 255 },
    magenta,
  ]
}

test "a blend that's about as dark as the far side stands in for its lighter neighbor" {
  (light, blend) = (Color { cyan: 190 }, Color { cyan: 178, magenta: 10 })
  settings = at_width(4)

  // Of these magentas, only the first is lighter than the blend, and the last isn't within 0.04.
  for (amount, spread) in [(u8(150), u8(190)), (163, 190), (164, 178)] {
    dark = Color { magenta: amount }
    trapped = dark.over(Color { cyan: spread })
    expect trap([[light, blend, dark, dark, dark]], settings).0[0]
      == [light, blend, trapped, trapped, dark]
  }
}

test "the smoothed edge of a black shape puts no black in a lighter color nearby" {
  red = magenta.over(yellow)

  // Black type has a thin white outline, on cyan.
  outlined: Page = [[black, Color { black: 77 }, paper, cyan, cyan]]
  expect trap(outlined, defaults).0 == outlined

  // A red shape has a thin black outline, on yellow.
  page: Page = [[yellow, Color { yellow: 155, black: 100 }, black, red, red]]
  expect trap(page, defaults).0[0]
    == [yellow, Color { yellow: 255, black: 100 }, black.over(red), red, red]
}

test "a gradual blend isn't a boundary" {
  page: Page = [List.filled_by(16, x => Color { cyan: u8(17 * x), magenta: u8(255 - 17 * x) })]
  expect trap(page, at_width(4)).0 == page
}

test "a width far beyond the page fills it" {
  expect trap_picture("YKK KKK", (1 << 31) - 1) == picture("Yyy yyy")
}

test "the counts say what changed, and what the limit cut short" {
  settings = Settings { ..at_width(2), ink_limit: 510 }
  expect trap(picture("KKKYBBB"), settings).1 == Counts { changed: 2, limited: 2 }
}

test "only a few rows are held, however tall the page is" {
  var trapper = Trapper(100, at_width(3))
  for _ in 0..100 {
    trapper.add_row(row_of(picture("YK")[0]))
    expect trapper.rows.size <= 9 and trapper.edges.size <= 13
    while trapper.next_row() is not none {}
  }

  expect trapper.next_y == 100
}

test "a trapped page and its counts match the plain version's" (seed: Int) {
  (page, settings) = random_job(seed)
  expect_matches_model(page, settings)
}

test "a pixel only gains lighter ink from a nearby boundary, within the limit" (seed: Int) {
  (page, settings) = random_job(seed)
  (trapped, counts) = trap(page, settings)
  sources = List.filled_by(page.size, y => {
    List.filled_by(page[y].size, x => sources_at(page, x, y, settings.trap_width, settings.step))
  })

  var changed = 0
  for y, row in page {
    for x, before in row {
      after = trapped[y][x]
      if after == before { continue }

      changed += 1
      expect before != paper and inks(after).sum() <= settings.ink_limit
      lighter = places_near(page, x, y, settings.trap_width)
        .flat_map(((u, v)) => sources[v][u])
        .filter(
          source => density(source.color) <= density(before) or source.counts_as_shade(before)
        )
        .map(source => source.color)
        .filter(color => color != before)
      for i, amount in inks(after) {
        expect amount >= inks(before)[i]
        expect amount == inks(before)[i] or lighter.any(color => inks(color)[i] >= amount)
      }
    }
  }

  expect counts.changed == changed
}

// The ring is about as dark as the first color, and the blend has nearly the ring's inks.
test "a trap stops where the shades of a thin ring fade into a lighter color" {
  (light, ring, blend) =
    (cmyk(150, 225, 190, 150), cmyk(150, 170, 255, 170), cmyk(163, 156, 255, 149))
  page = bands([(4, light), (2, ring), (1, blend), (4, cmyk(255, 60, 255, 0))])
  expect trap(page, without_limit(defaults)).0[0][6].black == blend.black
}

// This judges by the colors that the artwork was drawn in, and not by the pixels that smoothing
// made of them. It allows for rounding, which can turn a blend the wrong way between colors that
// are within 0.13 in density, and can hide an ink's rise at a boundary if that's under 10 in all.
test "in smoothed artwork, no ink comes from a darker color" (seed: Int) {
  var rng = random.new(seed)
  colors = List.filled_by(4, _ => if rng.below(4) == 0 { paper } else { random_color(edit rng) })
  page = smoothed_rings(edit rng, colors)
  trapped = trap(page, without_limit(at_width(rng.below(17)))).0
  for y, row in page {
    for x, before in row {
      lighter = colors.filter(color => density(color) <= density(before) + hundredths(13))
      for i, amount in inks(trapped[y][x]) {
        expect amount == inks(before)[i] or lighter.any(color => amount - inks(color)[i] < 10)
      }
    }
  }
}

// This asks only what a reader would call a boundary, so it shares no rule with the plain version.
test "a pixel that's farther than the width from any sharp change stays as it was" (seed: Int) {
  (page, settings) = random_job(seed)
  trapped = trap(page, settings).0
  is_sharp = List.filled_by(page.size, y => List.filled_by(page[y].size, x => {
    places_near(page, x, y, 1).any(((u, v)) => {
      page[v][u] != paper
        and page[y][x] != paper
        and [0, 1, 2, 3].any(
          i => (inks(page[v][u])[i] - inks(page[y][x])[i]).abs() >= settings.step
        )
    })
  }))

  for y, row in page {
    for x, before in row {
      if trapped[y][x] == before { continue }
      expect places_near(page, x, y, settings.trap_width).any(((u, v)) => is_sharp[v][u])
    }
  }
}

// Two plates that are out of line print, at one spot, two pixels that are that far apart.
test "two inks that are out of line by the trap's reach leave no gap" (seed: Int) {
  var rng = random.new(seed), solids = copy picture("CMYK")[0]
  rng.shuffle(edit solids)
  page = random_page(edit rng, solids[..2])
  trap_width = rng.below(7)
  trapped = trap(page, at_width(trap_width)).0
  reach = if solids[..2].has(black) { trap_width } else { trap_width.ceil_div(2) }
  for y, row in trapped {
    for x, here in row {
      if here.over(solids[0]) == here { continue }
      for (u, v) in places_near(page, x, y, reach) {
        expect trapped[v][u].over(solids[1]) == trapped[v][u]
      }
    }
  }
}
