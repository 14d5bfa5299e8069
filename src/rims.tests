import ./jobs { keeping_away }
import ./pictures { color_of, picture, row_of }

// Returns the rims of the middle one of three rows.
fn rims_in(text: Str) -> List<RimRun> {
  rows = picture(text).map(colors => row_of(colors))
  find_rims(rows, 1, keeping_away)
}

// Returns the rims of a page that has just this row.
fn rims_of(colors: [Color]) -> List<Rim> {
  find_rims([row_of(colors)], 0, keeping_away).map(found => found.value)
}

fn run(start: Int, end: Int, letter: u8, is_sharp: Bool = true) -> RimRun {
  RimRun { start, end, value: Rim { is_sharp, allows: color_of(letter) } }
}

test "any pixel beside a black is a rim, unless it's a black too" {
  expect rims_in("..KcYY ..KcYY ..KcYY") == [run(1, 2, '.'), run(4, 5, 'Y')]
}

test "a black at a corner makes a rim that isn't sharp" {
  expect rims_in(each(".KK.. CCCCC .....", "..... CCCCC .KK.."))
    == [run(0, 1, 'C', is_sharp: false), run(1, 3, 'C'), run(3, 4, 'C', is_sharp: false)]
}

test "a rim is found at any place in a block, and never off the page" {
  for x in 0..66 {
    line = "K".repeat(x) + "Y" + "K".repeat(65 - x)
    expect rims_in("{line} {line} {line}") == [run(x, x + 1, 'Y')]
  }
}

test "a rim is sharp if its black ink differs by a step, either way" {
  for (outer, inner, is_sharp) in [(186, 234, false), (185, 234, true), (186, 235, true)] {
    expect rims_of([outer, 210, inner].map(black => Color { black: u8(black) }))
      == [Rim { is_sharp, allows: Color {} }]
  }
}

test "a rim allows only what it shares with the pixels that have less black ink" {
  blend = Color { cyan: 80, magenta: 90, yellow: 100, black: 127 }
  letter = Color { cyan: 200, magenta: 40, black: 126 }
  expect rims_of([letter, blend, color_of('K')])[0].allows == Color { cyan: 80, magenta: 40 }

  // Neither as much black ink nor the side of the page takes anything from it.
  own = Color { ..blend, black: 0 }
  expect rims_of([Color { ..letter, black: 127 }, blend, color_of('K')])[0].allows == own
  expect rims_of([blend, color_of('K'), blend]).map(rim => rim.allows) == [own, own]
}
