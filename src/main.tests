// These tests run the real main on a simulated machine, and try each option. files.tests uses the
// same helpers, to try which files a run refuses or replaces.
import random
import server/scenarios { CommandResult, main_host, read_file_bytes, run_command, write_file }
import ./color { Color }
import ./model { inks, places_near, plain_trap }
import ./pictures {
  Page, bands, cmyk, picture, random_black, random_color, random_page, rich_black, smoothed_page,
  yellow,
}

// A gray letter, a rich black panel, and that panel with only the letter's support inks.
const letter = cmyk(128, 128, 128, 128)
const panel = cmyk(200, 200, 200, 255)
const cut_panel = cmyk(128, 128, 128, 255)

// Runs a scene on a machine that has the page's plates under these names, in the order of `Ink`.
pub fn with_plates(page: Page, names: [Text], scene: fn()) {
  scenarios.run(main, autostart: false, () => {
    for i, name in names { write_file(name, encode(page, Ink.all[i])) }
    scene()
  })
}

// The same, with the names c, m, y and k.
pub fn with_page(page: Page, scene: fn()) { with_plates(page, ["c", "m", "y", "k"], scene) }

pub fn encode(page: Page, ink: Ink) -> List<u8> {
  grays = page.flat_map(row => row.map(color => u8(255 - inks(color)[Int(ink)])))
  concat(["P5\n{page[0].size} {page.size}\n255\n", grays])
}

pub fn expect_plates(folder: Str, page: Page) {
  for ink in Ink.all {
    expect read_file_bytes("{folder}/{ink.name}.pgm") == encode(page, ink)
  }
}

// Returns the bytes of each file whose path starts with the prefix, by the rest of its path.
pub fn files_under(prefix: Str) -> Map<Text, List<u8>> {
  var found = Map<Text, List<u8>>()
  main_host().edit_disk(
    disk => for path, bytes in disk.files {
      if path.strip_prefix(prefix) is some(name) { found[name] = bytes }
    }
  )

  found
}

// Checks that the command line is refused, with a message that has this text, and nothing changes.
pub fn expect_refused(command: Str, text: Str) {
  before = files_under("")
  result = run_command(command)
  expect result.exit_code == 2 and result.stdout == "" and result.stderr.lines()[0].contains(text)
  expect files_under("") == before
}

// Traps a page, checks the plates that are written, and returns what's printed.
fn expect_trapped(page: Page, options: Str, expected: Page) -> Text {
  var printed = ""
  with_page(page, () => {
    result = run_command("plates c m y k -o o {options}")
    expect result.exit_code == 0
    expect_plates("o", expected)
    printed = result.stdout
  })

  printed
}

// The same, for a page that --keep-away only takes ink from.
fn expect_kept_away(page: Page, options: Str, expected: Page, count: Int) {
  pixels = page.size * page[0].size
  expect expect_trapped(page, "--keep-away {options}", expected)
    == "Added ink to 0 of {pixels} pixels. The ink limit held back 0.\n"
      + "Kept ink away from {count} of {pixels} pixels.\n"
}

fn preview_with(options: Str) -> List<u8> {
  expect run_command("plates c m y k -o o {options}").exit_code == 0
  read_file_bytes("o/preview.ppm") else panic("there's no preview")
}

// Returns a page of 2 by 8 pixels: four of the top row, then the fifth, then three of the bottom.
fn halves(top: List<Color>, fifth: List<Color>, bottom: List<Color>) -> Page {
  [top, top, top, top, fifth, bottom, bottom, bottom]
}

test "writes the trapped plates" with scenarios {
  with_page(picture("YKKK. CMMM."), () => {
    expect run_command("plates c m y k --out o --width 1")
      == CommandResult { stdout: "Added ink to 5 of 10 pixels. The ink limit held back 0.\n" }
    expect_plates("o", picture("Yrmm. GBMM."))
  })
}

test "the plates match the plain version's, for any options" (seed: Int) with scenarios {
  var rng = random.new(seed)
  palette = List.filled_by(4, _ => random_color(edit rng)) + [random_black(edit rng, 191)]
  page = if rng.below(2) == 0 {
    random_page(edit rng, palette)
  } else {
    smoothed_page(edit rng, palette[0], palette[1 + rng.below(4)])
  }

  (width, step, limit) = (rng.below(7), 1 + rng.below(30), rng.below(401))
  (black, faint) = (75 + rng.below(26), 1 + rng.below(100))
  with_page(page, () => {
    options = "--width {width} --step {step} --limit {limit}"
    for (more, level) in [("", none), ("--keep-away --black {black}", some(black * 255 / 100))] {
      for (fainter, strength) in [("", 100), ("--strength {faint}", faint)] {
        expected = plain_trap(page, width, step * 255 / 100, limit * 255 / 100, level, strength)
        expect run_command("plates c m y k -o o {options} {more} {fainter}").exit_code == 0
        expect_plates("o", expected)
      }
    }
  })
}

test "the default width is 8" with scenarios {
  with_page(picture("MMMMMYKKKKKKKKK"), () => {
    expect run_command("plates c m y k -o o").exit_code == 0
    expect_plates("o", picture("MRRRRYyyyyyyyyK"))
  })
}

test "the default limit is 300%" with scenarios {
  // The dark color has 200% of ink and one 255th, so all but a 255th of the yellow fits.
  with_page(picture("YB"), () => {
    write_file("k", concat(["P5\n2 1\n255\n", [255, 254]]))
    expect run_command("plates c m y k -o o").stdout.ends_with("held back 1.\n")
    expect read_file_bytes("o/yellow.pgm") == concat(["P5\n2 1\n255\n", [0, 1]])
  })
}

test "the default step is 10%, which is 25 of 255" with scenarios {
  with_page(picture("YK"), () => {
    for (gray, changed) in [(u8(230), 1), (u8(231), 0)] {
      write_file("y", concat(["P5\n2 1\n255\n", [gray, 255]]))
      expect run_command("plates c m y k -o o").stdout.starts_with("Added ink to {changed} ")
    }
  })
}

test "the default shift is half the width, rounded up" with scenarios {
  with_page(picture("....CCCCCCCC........MMMMMMMM...."), () => {
    for (width, default_shift) in [("", 4), ("--width 5", 3), ("--width 0", 0)] {
      default = preview_with(width)
      for shift in 0..6 {
        expect (preview_with("{width} --shift {shift}") == default) == (shift == default_shift)
      }
    }
  })
}

test "--limit holds ink back" with scenarios {
  with_page(picture("YK"), () => {
    expect run_command("plates c m y k -o o --limit 150").stdout
      == "Added ink to 1 of 2 pixels. The ink limit held back 1.\n"
    expect read_file_bytes("o/yellow.pgm") == concat(["P5\n2 1\n255\n", [0, 128]])
  })
}

test "--step says how sharp a boundary has to be" with scenarios {
  with_page(picture("YK"), () => {
    write_file("y", concat(["P5\n2 1\n255\n", [230, 255]]))
    expect run_command("plates c m y k -o o").stdout.starts_with("Added ink to 1 ")
    expect run_command("plates c m y k -o o --step 11").stdout.starts_with("Added ink to 0 ")
  })
}

// These two have the same density, so the one with less black is the lighter.
const bluish = cmyk(213, 128, 128, 128)
const grayish = cmyk(128, 128, 128, 158)
const both = cmyk(213, 128, 128, 158)

test "equally dark colors are trapped, unless the step is more than the black's rise"
    with scenarios {
  page = bands([(2, bluish), (6, grayish)])
  (step, changed) = each((12, 4), (13, 0))
  expected = bands([(2, bluish), (changed, both), (6 - changed, grayish)])
  expect expect_trapped(page, "--width 4 --step {step}", expected)
    == "Added ink to {changed} of 8 pixels. The ink limit held back 0.\n"
}

test "a trap goes on under a gradient that fades past its density" with scenarios {
  page =
    bands([(4, bluish), (2, grayish), (4, cmyk(128, 128, 128, 157)), (4, cmyk(128, 128, 128, 156))])
  var expected = copy page
  for edit color in expected[0][4..12] { color.cyan = 213 }
  expect expect_trapped(page, "", expected)
    == "Added ink to 8 of 14 pixels. The ink limit held back 0.\n"
}

test "a trap is measured from a blend that's lighter than both its sides" with scenarios {
  blend = cmyk(138, 128, 128, 154)
  page = bands([(6, bluish), (1, blend), (6, grayish)])
  expected = bands([(6, bluish), (1, blend), (3, both), (3, grayish)])
  expect expect_trapped(page, "--width 4", expected)
    == "Added ink to 3 of 13 pixels. The ink limit held back 0.\n"
}

test "half of an odd width is rounded up" with scenarios {
  top: List<Color> = [cmyk(160, 61, 61, 61), cmyk(160, 64, 64, 64)]
  bottom: List<Color> = [cmyk(61, 160, 61, 61), cmyk(64, 160, 64, 64)]
  trapped: List<Color> = [cmyk(160, 160, 64, 64), cmyk(160, 160, 64, 64)]
  var expected = halves(top, trapped, bottom)
  expected[5] = [cmyk(160, 160, 61, 61), cmyk(160, 160, 64, 64)]
  expect expect_trapped(halves(top, bottom, bottom), "--width 3", expected)
    == "Added ink to 4 of 16 pixels. The ink limit held back 0.\n"
}

test "a wrong option is refused" with scenarios {
  with_page(picture("YK"), () => {
    for option in ["--width=-1", "--width 2147483648", "--limit 401", "--step 0", "extra"] {
      expect run_command("plates c m y k -o o {option}").exit_code == 2
    }
  })
}

test "the preview shows a sliver only if the shift is more than the trap covers" with scenarios {
  with_page(picture("CCCCCCCCMMMMMMMM"), () => {
    for (options, white_pixels) in [("", 0), ("--shift 5", 1), ("--width 0 --shift 4", 4)] {
      file = preview_with(options)
      pixels = file.strip_prefix("P6\n16 1\n255\n") else panic("the header is wrong")
      expect pixels.size == 3 * 16
      expect pixels.chunks(3).list().count(pixel => pixel == [255, 255, 255]) == white_pixels
    }
  })
}

test "an outline on paper that's thinner than the shift shows a sliver inside it" with scenarios {
  with_page(picture("..KMMMMMMM"), () => {
    for (shift, slivers) in [(2, 0), (4, 1), (8, 3)] {
      file = preview_with("--shift {shift}")
      inside = file.last_items(3 * 7)
      expect inside.chunks(3).list().count(pixel => pixel == [255, 255, 255]) == slivers
    }
  })
}

test "the preview has every row, when the plates move up and down" with scenarios {
  with_page(picture("Y Y Y K K K"), () => {
    rows: List<List<u8>> = [[255, 242, 0], [255, 255, 255], [35, 31, 32]]
    expect preview_with("--width 0 --shift 2")
      == concat(["P6\n1 6\n255\n", rows.flat_map(row => row + row)])
  })
}

test "--keep-away clears a circle around a dot" with scenarios {
  var page = List.filled(7, List.filled(7, panel))
  page[3][3] = letter
  var expected = copy page
  for (x, y) in places_near(page, 3, 3, 2) { expected[y][x] = cut_panel }
  expected[3][3] = letter
  expect_kept_away(page, "--width 2", expected, 12)
}

test "--keep-away makes room for a trap that the limit held back" with scenarios {
  (light, dark) = (cmyk(128, 128, 255, 128), cmyk(255, 255, 128, 255))
  page = bands([(3, light), (5, dark)])
  expect expect_trapped(page, "--width 2 --limit 310", page)
    == "Added ink to 0 of 8 pixels. The ink limit held back 2.\n"

  expected = bands([(3, light), (2, cmyk(128, 128, 255, 255)), (3, dark)])
  expect expect_trapped(page, "--width 2 --limit 310 --keep-away", expected)
    == "Added ink to 2 of 8 pixels. The ink limit held back 0.\nKept ink away from 2 of 8 pixels.\n"
}

test "a smoothed edge allows only the letter's own color" with scenarios {
  page = bands([(2, letter), (1, cmyk(164, 164, 164, 191)), (5, panel)])
  expected = bands([(2, letter), (1, cmyk(128, 128, 128, 191)), (2, cut_panel), (3, panel)])
  expect_kept_away(page, "--width 2", expected, 3)
}

test "a rim that isn't sharp still allows ink" with scenarios {
  (soft, near) = (cmyk(200, 200, 200, 228), cmyk(200, 200, 200, 229))
  page: Page = [[letter, panel, panel, panel, near, soft]]
  expect_kept_away(page, "--width 3", [[letter, cut_panel, panel, panel, near, soft]], 1)
}

test "a black keeps the most that any rim near it allows" with scenarios {
  rich = cmyk(200, 200, 200, 128)
  page = bands([(1, letter), (4, panel), (1, rich)])
  expect_kept_away(
    page,
    "--width 3",
    bands([(1, letter), (1, cut_panel), (3, panel), (1, rich)]),
    1,
  )
}

test "--black is rounded down, and its default of 90% is 229 of 255" with scenarios {
  (left, right) = (cmyk(200, 200, 200, 229), cmyk(200, 200, 200, 228))
  page = bands([(3, left), (3, letter), (3, right)])
  var expected = copy page
  expected[0][1..3].fill(cmyk(128, 128, 128, 229))
  if each(false, true) {
    expected[0][6..8].fill(cmyk(128, 128, 128, 228))
    expect_kept_away(page, "--width 2 --black 89", expected, 4)
  } else {
    expect_kept_away(page, "--width 2", expected, 2)
  }
}

test "--black needs --keep-away, and is from 75 to 100" with scenarios {
  with_page(picture("YK"), () => {
    expect_refused("plates c m y k -o o --black {each(90, 95)}", "--black needs --keep-away")
    for (percent, exit_code) in [(74, 2), (75, 0), (100, 0), (101, 2)] {
      expect run_command("plates c m y k -o o --keep-away --black {percent}").exit_code == exit_code
    }
  })
}

test "the preview shows a fringe only without --keep-away" with scenarios {
  with_page(picture("....cccccccccccc"), () => {
    for (options, fringe) in [("", 2), ("--keep-away", 0)] {
      file = preview_with(options)
      expect file.last_items(3 * 16).chunks(3).list().count(pixel => pixel == [0, 174, 239])
        == fringe
    }
  })
}

test "the limit holds back only a fainter trap that doesn't fit" with scenarios {
  (strength, left, right, held) = each((50, 110, 112, 0), (60, 120, 120, 1), (100, 126, 120, 2))
  top: List<Color> = [cmyk(160, 61, 61, 61), cmyk(160, 64, 64, 64)]
  bottom: List<Color> = [cmyk(61, 160, 61, 61), cmyk(64, 160, 64, 64)]
  expected = halves(top, [cmyk(u8(left), 160, 61, 61), cmyk(u8(right), 160, 64, 64)], bottom)
  options = "--width 2 --limit 160 --strength {strength}"
  expect expect_trapped(halves(top, bottom, bottom), options, expected)
    == "Added ink to 2 of 16 pixels. The ink limit held back {held}.\n"
}

test "--strength scales what's added to each ink" with scenarios {
  top: List<Color> = [cmyk(160, 61, 200, 61), cmyk(160, 64, 200, 64)]
  bottom: List<Color> = [cmyk(61, 190, 61, 61), cmyk(64, 190, 64, 64)]
  expected = halves(top, [cmyk(85, 190, 95, 61), cmyk(88, 190, 98, 64)], bottom)
  expect expect_trapped(halves(top, bottom, bottom), "--width 2 --strength 25", expected)
    == "Added ink to 2 of 16 pixels. The ink limit held back 0.\n"
}

test "a trap is fainter only under a density of 1.2, and reaches as far" with scenarios {
  (light, dark, reach, trapped) = each(
    (cmyk(76, 0, 0, 0), cmyk(0, 76, 0, 0), 4, cmyk(30, 76, 0, 0)),
    (cmyk(0, 0, 255, 0), cmyk(0, 0, 0, 179), 4, cmyk(0, 0, 102, 179)),
    (cmyk(0, 0, 255, 0), cmyk(0, 0, 0, 180), 8, cmyk(0, 0, 255, 180)),
  )

  expected = bands([(20, light), (reach, trapped), (20 - reach, dark)])
  expect expect_trapped(bands([(20, light), (20, dark)]), "--strength 40", expected)
    == "Added ink to {reach} of 40 pixels. The ink limit held back 0.\n"
}

test "a black gets its trap at full strength" with scenarios {
  light = cmyk(128, 128, 200, 128)
  expected = bands([(4, light), (4, cmyk(128, 128, 200, 255)), (2, cut_panel)])
  expect expect_trapped(bands([(4, light), (6, cut_panel)]), "--width 4 --strength 10", expected)
    == "Added ink to 4 of 10 pixels. The ink limit held back 0.\n"
}

test "a black whose support is kept away gets its trap at full strength" with scenarios {
  light = cmyk(128, 128, 255, 128)
  expected = bands([(4, light), (2, cmyk(128, 128, 255, 255)), (4, panel)])
  options = "--width 2 --limit 310 --keep-away --strength 30"
  expect expect_trapped(bands([(4, light), (6, panel)]), options, expected)
    == "Added ink to 2 of 10 pixels. The ink limit held back 0.\n"
      + "Kept ink away from 2 of 10 pixels.\n"
}

test "a rim's fainter trap is added to what it kept" with scenarios {
  page = bands([(20, yellow), (1, cmyk(38, 25, 217, 64)), (20, rich_black)])
  expected = bands([
    (20, yellow),
    (1, cmyk(0, 0, 232, 64)),
    (7, cmyk(0, 0, 255, 255)),
    (1, cmyk(0, 0, 217, 255)),
    (12, rich_black),
  ])

  expect expect_trapped(page, "--keep-away --strength 40", expected)
    == "Added ink to 9 of 41 pixels. The ink limit held back 0.\n"
      + "Kept ink away from 9 of 41 pixels.\n"
}

test "--strength is a whole number from 1 to 100" with scenarios {
  with_page(picture("YK"), () => {
    strength = each("0", "101", "-1", "40.5", "40%", "")
    expect_refused("plates c m y k -o o --strength {strength}", "--strength")
  })
}

test "the preview shows a gap filled with the fainter trap" with scenarios {
  with_page(picture("CCCCCCCCMMMMMMMM"), () => {
    for (strength, fill) in [
      (100, [u8(0), 174, 239]),
      (40, [153, 222, 248]),
      (1, [253, 254, 254]),
    ] {
      pixels = preview_with("--strength {strength}").last_items(3 * 16).chunks(3).map(p => copy p)
      expect pixels[6..10].all(pixel => pixel == fill)
    }
  })
}

test "the sample cover can be trapped" with scenarios {
  scenarios.run(main, autostart: false, () => {
    expect run_command("sample -o s --dpi 10") == CommandResult {}
    result = run_command("plates s/cyan.pgm s/magenta.pgm s/yellow.pgm s/black.pgm -o o --width 1")
    expect result.stdout.contains(" of 9,350 pixels") and not result.stdout.contains(" to 0 ")
  })
}
