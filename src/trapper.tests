import ./pictures { Page, colors_of, picture, row_of }

fn trap(page: Page, settings: Settings) -> (Page, Counts) {
  var trapper = Trapper(page.size, settings), trapped: Page = []
  for colors in page {
    trapper.add_row(row_of(colors))
    while trapper.next_row() is some(row) { trapped.push(colors_of(row)) }
  }

  (trapped, trapper.counts())
}

fn trap_picture(text: Str, trap_width: Length) -> Page {
  trap(picture(text), Settings { trap_width, step: 25, ink_limit: 765 }).0
}

test "yellow spreads the whole width under black, and half of it under magenta" {
  expect trap_picture("YYKKKKKK", 4) == picture("YYyyyyKK")
  expect trap_picture("MMMMMMYY", 4) == picture("MMMMRRYY")
  expect trap_picture("M M M M Y Y", 3) == picture("M M R R Y Y")
}

test "a trap is round" {
  before = "KKKKKKK KKKKKKK KKKKKKK KKKCKKK KKKKKKK KKKKKKK KKKKKKK"
  after = "KKKcKKK KcccccK KcccccK cccCccc KcccccK KcccccK KKKcKKK"
  expect trap_picture(before, 3) == picture(after)
}

test "a trap stops short of bare paper" {
  expect trap_picture("YYK... YY.... ......", 4) == picture("YYy... YY.... ......")
}

test "colors with paper between them aren't trapped" {
  expect trap_picture("YY.KK", 4) == picture("YY.KK")
}

test "a width of 0 changes nothing" { expect trap_picture("YK KY CM", 0) == picture("YK KY CM") }

test "a color passes on its own ink, and not what has spread under it" {
  expect trap_picture("YY CC KK KK", 2) == picture("YY GG gg cc")
}

test "a width far beyond the page fills it" {
  expect trap_picture("YKK KKK", (1 << 31) - 1) == picture("Yyy yyy")
}

test "the counts say what changed, and what the limit cut short" {
  settings = Settings { trap_width: 2, step: 25, ink_limit: 510 }
  expect trap(picture("KKKYBBB"), settings).1 == Counts { changed: 2, limited: 2 }
}

test "only a few rows are held, however tall the page is" {
  var trapper = Trapper(100, Settings { trap_width: 3, step: 25, ink_limit: 765 })
  for _ in 0..100 {
    trapper.add_row(row_of(picture("YK")[0]))
    expect trapper.rows.size <= 5 and trapper.edges.size <= 9
    while trapper.next_row() is not none {}
  }

  expect trapper.next_y == 100
}
