// Rule 5 of NOTES.md, from the artwork to the preview: which colors show no white between them.
import random
import ./color { Color, paper }
import ./jobs { at_width, defaults, random_step, trap, without_limit }
import ./model { density, hundredths, inks, places_near }
import ./pictures {
  Page, bands, cmyk, cyan, magenta, mix, random_black, random_color, random_page, random_shape,
  rich_black, shape_page_size, smoothed, smoothed_page,
}
import ./preview { has_white, preview_of }
import ./row { Length }
import ./settings { Settings }

// Whether any white shows on the trapped page, when its plates are out of line by the shift.
pub fn shows_white(page: Page, settings: Settings, shift: Length) -> Bool {
  trapped = trap(page, settings).0
  if has_white(preview_of(trapped, shift)) { return true }

  // The preview tries one direction for each plate. In any other, some plates could print one pixel
  // while the rest print another, which is white unless the two share an ink.
  for y, row in trapped {
    for x, here in row {
      if places_near(page, x, y, shift).any(((u, v)) => not share_an_ink(here, trapped[v][u])) {
        return true
      }
    }
  }

  false
}

fn share_an_ink(a: Color, b: Color) -> Bool {
  (a.cyan > 0 and b.cyan > 0)
    or (a.magenta > 0 and b.magenta > 0)
    or (a.yellow > 0 and b.yellow > 0)
    or (a.black > 0 and b.black > 0)
}

// Returns two colors that each have at least this much of some ink, and often just that much.
// Colors that share an ink can't show white, so most of these pairs don't.
pub fn random_pair(edit rng: random.Rng, least: u8) -> (Color, Color) {
  var order = [0, 1, 2, 3]
  rng.shuffle(edit order)
  (split, may_share) = (1 + rng.below(3), rng.below(4) == 0)
  colors = [order[..split], order[split..]].map(own => {
    var amounts = inks(random_color(edit rng))
    for ink in 0..4 {
      if not may_share and not own.has(ink) { amounts[ink] = 0 }
    }

    amounts[own[0]] = max(amounts[own[0]], least)
    cmyk(u8(amounts[0]), u8(amounts[1]), u8(amounts[2]), u8(amounts[3]))
  })

  (colors[0], colors[1])
}

pub fn reach(a: Color, b: Color, trap_width: Length) -> Length {
  if max(density(a), density(b)) >= hundredths(120) { trap_width } else { (trap_width + 1) / 2 }
}

test "two tints that each have a step of some ink show no white" (seed: Int) {
  var rng = random.new(seed)
  step = random_step(edit rng, 255)
  (a, b) = random_pair(edit rng, step)

  // This limit leaves just enough room.
  settings = Settings { trap_width: rng.below(7), step, ink_limit: a.over(b).ink_sum() }
  page = random_page(edit rng, [a, b])
  expect not shows_white(page, settings, reach(a, b, settings.trap_width))
}

test "a tint beside a rich black shows no white at the default limit" (seed: Int) {
  var rng = random.new(seed)
  black = [
    rich_black,
    Color { cyan: 153, black: 255 },
    Color { cyan: 255, magenta: 200, black: 255 },
  ][rng.below(3)]
  tint = random_pair(edit rng, 25).0
  settings = at_width(rng.below(7))
  expect not shows_white(random_page(edit rng, [black, tint]), settings, settings.trap_width)
}

test "a smoothed edge shows no white if each color has three steps of some ink" (seed: Int) {
  var rng = random.new(seed)
  step = random_step(edit rng, 85)
  (a, b) = random_pair(edit rng, 3 * step)
  settings = without_limit(Settings { ..at_width(rng.below(7)), step })
  expect not shows_white(smoothed_page(edit rng, a, b), settings, reach(a, b, settings.trap_width))
}

test "a smoothed edge between colors that are about equally dark shows no white" (seed: Int) {
  var rng = random.new(seed), (a, b) = random_pair(edit rng, 75)
  while (density(a) - density(b)).abs() > hundredths(2) { (a, b) = random_pair(edit rng, 75) }
  settings = without_limit(at_width(rng.below(7)))
  expect not shows_white(smoothed_page(edit rng, a, b), settings, reach(a, b, settings.trap_width))
}

test "two tints with a fainter trap show no white" (seed: Int) {
  var rng = random.new(seed)
  (a, b) = random_pair(edit rng, 25)
  strength = 1 + rng.below([3, 99][rng.below(2)])
  settings = Settings { ..at_width(rng.below(7)), ink_limit: a.over(b).ink_sum(), strength }
  page = random_page(edit rng, [a, b])
  expect not shows_white(page, settings, reach(a, b, settings.trap_width))
}

fn side_by_side(colors: [Color]) -> Page { [copy colors] }

test "a blend that's rounded darker than both its sides doesn't stop the trap" {
  for (a, blend, b, step) in [
    (Color { cyan: 190 }, Color { cyan: 178, magenta: 10 }, Color { magenta: 150 }, u8(25)),
    (
      Color { magenta: 252 },
      Color { cyan: 16, magenta: 236, black: 2 },
      Color { cyan: 252, black: 24 },
      u8(84),
    ),
  ] {
    colors = [a, a, a, blend, b, b, b]
    for page in [side_by_side(colors), colors.map(color => List.filled(1, color))] {
      expect not shows_white(page, Settings { ..at_width(5), step }, 3)
    }
  }
}

test "a color with less than a step of every ink isn't trapped, unless the step is lowered" {
  pale = Color { cyan: 20 }  // 8%
  page = side_by_side([pale, pale, pale, magenta, magenta, magenta])
  expect shows_white(page, at_width(4), 2)
  expect not shows_white(page, Settings { ..at_width(4), step: 20 }, 2)
}

test "smoothing can split a pale tint's edge into changes of less than a step" {
  (a, blend, b) = (Color { cyan: 40 }, Color { cyan: 20, magenta: 20 }, Color { magenta: 40 })
  settings = at_width(4)
  expect not shows_white(side_by_side([a, a, b, b]), settings, 2)
  expect shows_white(side_by_side([a, a, blend, b, b]), settings, 2)
}

test "white shows where the limit leaves no room" {
  (yellow, dark) = (Color { yellow: 255 }, Color { cyan: 255, magenta: 255, black: 255 })
  page = side_by_side([yellow, yellow, dark, dark])
  expect shows_white(page, at_width(2), 2)
  expect not shows_white(page, Settings { ..at_width(2), ink_limit: 766 }, 2)
}

fn with_keep_away(settings: Settings) -> Settings { Settings { ..settings, black_level: 191 } }

test "keeping ink away opens no white between a black and one other color" (seed: Int) {
  var rng = random.new(seed)
  (black, tint) = (random_black(edit rng, 191), random_pair(edit rng, 25).0)
  page = if rng.below(2) == 0 {
    random_page(edit rng, [black, tint])
  } else {
    smoothed_page(edit rng, black, tint)
  }

  settings = at_width(rng.below(7))
  shift = reach(black, tint, settings.trap_width)
  expect not shows_white(page, with_keep_away(settings), shift)
    or shows_white(page, settings, shift)
}

// The tint needs no trap, since the black has its ink. But each rim at the line's end touches
// paper.
test "a thin tint that runs into a smoothed black keeps its ink under it" {
  tint = cmyk(100, 0, 0, 0)
  line = bands([(2, tint), (1, cmyk(126, 51, 51, 127)), (4, rich_black)])
  margin = bands([(2, paper), (1, cmyk(76, 51, 51, 127)), (4, rich_black)])
  settings = with_keep_away(at_width(3))
  expect trap(margin + line + margin, settings).0[1] == [
    tint,
    tint,
    cmyk(100, 0, 0, 127),
    cmyk(100, 0, 0, 255),
    cmyk(100, 0, 0, 255),
    cmyk(0, 0, 0, 255),
    rich_black,
  ]
}

test "no thin line shows white where it runs into a smoothed black" (seed: Int) {
  var rng = random.new(seed)
  (tint, other) = random_pair(edit rng, 75)
  ground = if rng.below(2) == 0 { paper } else { other }
  (edge, thickness, direction) = (20 + rng.below(4), 4 + rng.below(8), rng.below(4))
  page = smoothed(12, 12, (u, v) => {
    (along, across) = [(u, v), (v, u), (47 - u, v), (47 - v, u)][direction]
    if along >= edge { rich_black } else if 20 <= across < 20 + thickness { tint } else { ground }
  })

  settings = with_keep_away(without_limit(at_width(rng.below(7))))
  trapped = trap(page, settings).0
  for y, row in page {
    for x, color in row {
      if color != tint { continue }
      for (u, v) in places_near(page, x, y, settings.trap_width) {
        expect page[v][u] != rich_black or share_an_ink(trapped[y][x], trapped[v][u])
      }
    }
  }
}

// The owner accepts this case, which README.md lists as a limit.
test "a tint can part from a black if two pixels of a third color lie between them" {
  (tint, gray) = (cmyk(100, 0, 0, 0), cmyk(100, 0, 0, 100))
  line = bands([(2, tint), (2, gray), (2, rich_black)])
  margin = bands([(4, paper), (2, rich_black)])
  settings = with_keep_away(at_width(3))
  expect trap(margin + line + margin, settings).0[1]
    == [tint, tint, gray, cmyk(0, 0, 0, 100), cmyk(0, 0, 0, 255), cmyk(0, 0, 0, 255)]
}

fn magenta_of(amount: Int) -> Color { Color { magenta: u8(amount) } }

// Solid cyan is lighter than 202 of magenta, and darker than 201.
test "cyan shows no white where a magenta gradient fades past its density" {
  (trap_width, count) = (each(8, 16), each(0..10))
  page = bands([(20, cyan), (count, magenta_of(202)), (20, magenta_of(201)), (20, magenta_of(200))])
  expect not shows_white(page, at_width(trap_width), trap_width / 2)
}

test "cyan shows no white along an edge that slants across a magenta gradient of its density" {
  set_time_limit(120s)
  trap_width = each(8, 16)
  page = List.filled_by(300, y => List.filled_by(120, x => {
    if x < 55 + y / 50 { cyan } else { magenta_of(204 - x / 20) }
  }))

  expect not shows_white(page, at_width(trap_width), trap_width / 2)
}

// Returns a page that has this color in its middle. Each of its inks fades by at most a 255th every
// 4 pixels, and most of them that fast.
fn gentle_gradient(edit rng: random.Rng, color: Color) -> Page {
  angle =
    (if rng.below(2) == 0 { 90.0 * F64(rng.below(4)) } else { 360.0 * rng.float() }).to_radians()
  slopes = List.filled_by(4, _ => [0.25, -0.25, 0.25 * rng.float()][rng.below(3)])
  phases = List.filled_by(4, _ => rng.float())
  List.filled_by(shape_page_size, y => List.filled_by(shape_page_size, x => {
    along = F64(x - 10) * angle.cos() + F64(y - 10) * angle.sin()
    amounts = List.filled_by(4, i => {
      amount = (F64(inks(color)[i]) + slopes[i] * along + phases[i]).floor().to_int_clamped(0, 255)
      if inks(color)[i] == 0 { u8(0) } else { u8(amount) }
    })

    cmyk(amounts[0], amounts[1], amounts[2], amounts[3])
  }))
}

// Either side may be a gradient. Each shade has three steps of some ink, so alone it opens no
// white.
test "a gentle gradient opens no white where it crosses another color's density" (seed: Int) {
  var rng = random.new(seed), (a, b) = random_pair(edit rng, 80)
  while (density(a) - density(b)).abs() > hundredths(1) { (a, b) = random_pair(edit rng, 80) }
  flat = List.filled(shape_page_size, List.filled(shape_page_size, a))
  first = if rng.below(3) == 0 { gentle_gradient(edit rng, a) } else { flat }
  second = gentle_gradient(edit rng, b)
  covered = random_shape(edit rng, 10).coverage(rng.below(2))
  page = List.filled_by(shape_page_size, y => List.filled_by(shape_page_size, x => {
    mix(first[y][x], second[y][x], covered[y][x])
  }))

  settings = without_limit(at_width(rng.below(17)))
  expect not shows_white(page, settings, settings.narrow_width())
}

test "a gradient that fades past a very dark color shows no white, at a shift of the whole width" {
  (dark, offset) = (Color { black: 180 }, each(0..12))
  shades = List.filled_by(30, x => cmyk(255, u8(204 - (x + offset) / 4), 0, 0))
  page = side_by_side(List.filled(10, dark) + shades)
  expect not shows_white(page, defaults, 8)
}

// The gray is lighter than the cyan from 89 down, which may be anywhere in the trap's reach.
test "a gentle gradient shows no white under a trap that reaches up to 88 pixels" {
  (trap_width, first) = (each(40, 100, 176), each(90..112))
  fading = List.filled_by(100, x => cmyk(0, 0, 0, u8(first - (x + 3) / 4)))
  page = side_by_side(List.filled(100, cyan) + fading)
  expect not shows_white(page, at_width(trap_width), trap_width / 2)
}

test "grain of up to four 255ths shows no white at a hard edge" (seed: Int) {
  var rng = random.new(seed), (a, b) = random_pair(edit rng, 80)
  while (density(a) - density(b)).abs() > hundredths(2) { (a, b) = random_pair(edit rng, 80) }
  page = random_shape(edit rng, 45).coverage(0).map(row => row.map(part => {
    amounts = inks(b).map(amount => if amount < 4 { u8(amount) } else { u8(amount - rng.below(5)) })
    if part == 0 { a } else { cmyk(amounts[0], amounts[1], amounts[2], amounts[3]) }
  }))

  settings = without_limit(defaults)
  expect not shows_white(page, settings, 4)
}

test "a lighter color that's beyond a thin darker one is no shade of it" {
  page = bands([(20, cyan), (2, magenta_of(202)), (20, magenta_of(177))])
  expect trap(page, defaults).0[0][22..] == page[0][22..]
}
