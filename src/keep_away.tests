// These tests trap whole pages, with support inks kept away.
import random
import ./jobs { expect_matches_model, keeping_away, random_job, trap }
import ./model { colors_around, inks, places_near }
import ./pictures {
  Page, bands, black, cmyk, picture, random_black, random_page, rich_black, smoothed_rings,
}
import ./spread { Counts }

test "a rich black loses all its support near paper" {
  expect trap(bands([(20, paper), (20, rich_black)]), keeping_away)
    == (bands([(20, paper), (8, black), (12, rich_black)]), Counts { kept_away: 8 })
}

test "the blend on a smoothed edge loses all its support near paper" {
  expect trap(bands([(20, paper), (1, cmyk(76, 51, 51, 127)), (20, rich_black)]), keeping_away).0
    == bands([(20, paper), (1, cmyk(0, 0, 0, 127)), (8, black), (12, rich_black)])
}

test "a rich black keeps what it shares with a tint" {
  pink = cmyk(0, 51, 0, 0)
  expect trap(bands([(20, pink), (20, rich_black)]), keeping_away).0
    == bands([(20, pink), (8, cmyk(0, 51, 0, 255)), (12, rich_black)])
}

test "the removed ink makes room for a trap, unless the pixel is still over the limit" {
  (yellow, full) = (cmyk(0, 0, 255, 0), cmyk(255, 255, 0, 255))
  page = bands([(20, yellow), (20, full)])
  expect trap(page, keeping_away)
    == (
      bands([(20, yellow), (8, black.over(yellow)), (12, full)]),
      Counts { changed: 8, kept_away: 8 },
    )
  expect trap(page, Settings { ..keeping_away, ink_limit: 254 })
    == (bands([(20, yellow), (8, black), (12, full)]), Counts { limited: 8, kept_away: 8 })
}

test "a rim loses no more of an ink than it has black ink" {
  expect trap([[paper, cmyk(255, 20, 0, 30), black]], keeping_away).0[0][1] == cmyk(225, 0, 0, 30)
}

test "a black keeps its support where it bleeds off the page" {
  expect trap(picture("cccc cccc ccc."), Settings { ..keeping_away, trap_width: 2 }).0
    == picture("cccK ccKK cKK.")
}

test "a soft shadow is left alone" {
  page: Page = [List.filled_by(16, x => cmyk(u8(10 * x), 0, 0, u8(17 * x)))]
  expect trap(page, keeping_away).0 == page
}

test "a thin black between two colors keeps the inks of both" {
  (pink, cream) = (cmyk(0, 20, 0, 0), cmyk(0, 0, 20, 0))
  expect trap([[pink, rich_black, cream]], keeping_away).0 == [[pink, cmyk(0, 20, 20, 255), cream]]

  // The yellow's trap reaches across the black.
  expect trap(picture("MMrrYY"), keeping_away).0 == picture("RRrrYY")
}

test "a width of 0 keeps nothing away, and one far beyond the page clears it" {
  page: Page = [[paper, cmyk(76, 51, 51, 127), rich_black]]
  expect trap(page, Settings { ..keeping_away, trap_width: 0 }) == (page, Counts {})
  expect trap(picture(".cc ccc"), Settings { ..keeping_away, trap_width: (1 << 31) - 1 }).0
    == picture(".KK KKK")
}

test "a page with ink kept away and its counts match the plain version's" (seed: Int) {
  (page, settings) = random_job(seed, keeps_away: true)
  expect_matches_model(page, settings)
}

test "only support ink is lost, at a black, near a sharp change in black ink" (seed: Int) {
  (page, settings) = random_job(seed, keeps_away: true)
  level = settings.black_level else panic("the job keeps ink away")
  is_sharp = List.filled_by(page.size, y => List.filled_by(page[y].size, x => {
    places_near(page, x, y, 1).any(((u, v)) => {
      (Int(page[v][u].black) - Int(page[y][x].black)).abs() >= settings.step
    })
  }))

  for y, row in trap(page, settings).0 {
    for x, after in row {
      before = page[y][x]
      expect after.black >= before.black
      if after.over(before) != before {
        expect before != paper and inks(after).sum() <= settings.ink_limit
      }

      if after.over(before) != after {
        expect colors_around(page, x, y).any(color => color.black >= level)
        expect places_near(page, x, y, settings.trap_width).any(((u, v)) => is_sharp[v][u])
      }
    }
  }
}

// Two plates that are out of line print, at one spot, two pixels that are that far apart.
fn expect_no_support_near_paper(page: Page, trap_width: Length) {
  for y, row in trap(page, Settings { ..keeping_away, trap_width }).0 {
    for x, after in row {
      if places_near(page, x, y, trap_width).any(((u, v)) => page[v][u] == paper) {
        expect after == Color { black: page[y][x].black }
      }
    }
  }
}

test "no support ink shows on the paper around a black, at any shift up to the width" (seed: Int) {
  var rng = random.new(seed), colors = [paper, random_black(edit rng, 229)]
  rng.shuffle(edit colors)
  (page, trap_width) = (random_page(edit rng, colors), rng.below(9))
  expect_no_support_near_paper(page, trap_width)
}

test "no support ink shows around a smoothed disc, or inside a smoothed hole" (seed: Int) {
  var rng = random.new(seed), colors = [paper, rich_black]
  rng.shuffle(edit colors)
  (page, trap_width) = (smoothed_rings(edit rng, colors), 1 + rng.below(8))
  expect_no_support_near_paper(page, trap_width)
}

test "a blend that touches no paper lets the blacks near it keep its support" {
  hairline = cmyk(76, 51, 51, 127)
  expect trap([[paper, rich_black, hairline, rich_black]], keeping_away).0[0][1]
    == cmyk(76, 51, 51, 255)
}

test "a blend keeps the support that it has beyond its black ink" {
  page: Page = [[paper, cmyk(128, 0, 0, 115), cmyk(255, 0, 0, 230)]]
  expect trap(page, keeping_away).0 == [[paper, cmyk(13, 0, 0, 115), cmyk(0, 0, 0, 230)]]
}

// The rim is darker than the tint only by rounding, so it's the rim's gray that spreads.
test "a tint that's about as dark as a rim still shares its ink with it" {
  (tint, rim, gray) = (cmyk(217, 0, 0, 0), cmyk(55, 0, 0, 58), cmyk(0, 0, 0, 76))
  page: Page = [[tint, tint, rim, gray], [paper, paper, gray, black]]
  expect trap(page, keeping_away).0[0][2].cyan > 0
}
