// These tests run the real main on a simulated machine.
import random
import server/scenarios {
  CommandResult, check_concurrent, main_host, read_file_bytes, run_command, write_file,
}
import ./color { Color }
import ./model { inks, places_near, plain_trap }
import ./pictures {
  Page, bands, cmyk, picture, random_black, random_color, random_page, rich_black, smoothed_page,
}

fn plate_of(text: Str, ink: Ink) -> List<u8> { encode(picture(text), ink) }

fn encode(page: Page, ink: Ink) -> List<u8> {
  grays = page.flat_map(row => row.map(color => u8(255 - inks(color)[Int(ink)])))
  concat(["P5\n{page[0].size} {page.size}\n255\n", grays])
}

// Runs a scene on a machine whose files c, m, y and k are the plates of this picture.
fn with_page(text: Str, scene: fn()) {
  scenarios.run(main, autostart: false, () => {
    for i, name in ["c", "m", "y", "k"] { write_file(name, plate_of(text, Ink.all[i])) }
    scene()
  })
}

fn expect_plates(folder: Str, text: Str) {
  for ink in Ink.all {
    expect read_file_bytes("{folder}/{ink.name}.pgm") == plate_of(text, ink)
  }
}

test "writes the trapped plates" with scenarios {
  with_page("YKKK. CMMM.", () => {
    expect run_command("plates c m y k --out o --width 1")
      == CommandResult { stdout: "Added ink to 5 of 10 pixels. The ink limit held back 0.\n" }
    expect_plates("o", "Yrmm. GBMM.")
  })
}

test "the plates match the plain version's, for any options" (seed: Int) with scenarios {
  var rng = random.new(seed)
  palette = List.filled_by(4, _ => random_color(edit rng)) + [random_black(edit rng, 191)]
  page = if rng.below(2) == 0 {
    random_page(edit rng, palette)
  } else {
    smoothed_page(edit rng, palette[0], palette[1 + rng.below(4)])
  }

  (width, step, limit) = (rng.below(7), 1 + rng.below(30), rng.below(401))
  (black, faint) = (75 + rng.below(26), 1 + rng.below(100))
  scenarios.run(main, autostart: false, () => {
    for i, name in ["c", "m", "y", "k"] { write_file(name, encode(page, Ink.all[i])) }
    options = "--width {width} --step {step} --limit {limit}"
    for (more, level) in [("", none), ("--keep-away --black {black}", some(black * 255 / 100))] {
      for (fainter, strength) in [("", 100), ("--strength {faint}", faint)] {
        expected = plain_trap(page, width, step * 255 / 100, limit * 255 / 100, level, strength)
        expect run_command("plates c m y k -o o {options} {more} {fainter}").exit_code == 0
        for ink in Ink.all {
          expect read_file_bytes("o/{ink.name}.pgm") == encode(expected, ink)
        }
      }
    }
  })
}

test "the default width is 8" with scenarios {
  with_page("MMMMMYKKKKKKKKK", () => {
    expect run_command("plates c m y k -o o").exit_code == 0
    expect_plates("o", "MRRRRYyyyyyyyyK")
  })
}

test "the default limit is 300%" with scenarios {
  // The dark color has 200% of ink and one 255th, so all but a 255th of the yellow fits.
  with_page("YB", () => {
    write_file("k", concat(["P5\n2 1\n255\n", [255, 254]]))
    expect run_command("plates c m y k -o o").stdout.ends_with("held back 1.\n")
    expect read_file_bytes("o/yellow.pgm") == concat(["P5\n2 1\n255\n", [0, 1]])
  })
}

test "the default step is 10%, which is 25 of 255" with scenarios {
  with_page("YK", () => {
    for (gray, changed) in [(u8(230), 1), (u8(231), 0)] {
      write_file("y", concat(["P5\n2 1\n255\n", [gray, 255]]))
      expect run_command("plates c m y k -o o").stdout.starts_with("Added ink to {changed} ")
    }
  })
}

fn preview_with(options: Str) -> List<u8> {
  expect run_command("plates c m y k -o o {options}").exit_code == 0
  read_file_bytes("o/preview.ppm") else panic("there's no preview")
}

test "the default shift is half the width, rounded up" with scenarios {
  with_page("....CCCCCCCC........MMMMMMMM....", () => {
    for (width, default_shift) in [("", 4), ("--width 5", 3), ("--width 0", 0)] {
      default = preview_with(width)
      for shift in 0..6 {
        expect (preview_with("{width} --shift {shift}") == default) == (shift == default_shift)
      }
    }
  })
}

test "--limit holds ink back" with scenarios {
  with_page("YK", () => {
    expect run_command("plates c m y k -o o --limit 150").stdout
      == "Added ink to 1 of 2 pixels. The ink limit held back 1.\n"
    expect read_file_bytes("o/yellow.pgm") == concat(["P5\n2 1\n255\n", [0, 128]])
  })
}

test "--step says how sharp a boundary has to be" with scenarios {
  with_page("YK", () => {
    write_file("y", concat(["P5\n2 1\n255\n", [230, 255]]))
    expect run_command("plates c m y k -o o").stdout.starts_with("Added ink to 1 ")
    expect run_command("plates c m y k -o o --step 11").stdout.starts_with("Added ink to 0 ")
  })
}

test "the preview shows a sliver only if the shift is more than the trap covers" with scenarios {
  with_page("CCCCCCCCMMMMMMMM", () => {
    for (options, white_pixels) in [("", 0), ("--shift 5", 1), ("--width 0 --shift 4", 4)] {
      file = preview_with(options)
      pixels = file.strip_prefix("P6\n16 1\n255\n") else panic("the header is wrong")
      expect pixels.size == 3 * 16
      expect pixels.chunks(3).list().count(pixel => pixel == [255, 255, 255]) == white_pixels
    }
  })
}

test "an outline on paper that's thinner than the shift shows a sliver inside it" with scenarios {
  with_page("..KMMMMMMM", () => {
    for (shift, slivers) in [(2, 0), (4, 1), (8, 3)] {
      file = preview_with("--shift {shift}")
      inside = file.last_items(3 * 7)
      expect inside.chunks(3).list().count(pixel => pixel == [255, 255, 255]) == slivers
    }
  })
}

test "the preview has every row, when the plates move up and down" with scenarios {
  with_page("Y Y Y K K K", () => {
    rows: List<List<u8>> = [[255, 242, 0], [255, 255, 255], [35, 31, 32]]
    expect preview_with("--width 0 --shift 2")
      == concat(["P6\n1 6\n255\n", rows.flat_map(row => row + row)])
  })
}

// Traps a page, checks the plates that are written, and returns what's printed.
fn expect_trapped(page: Page, options: Str, expected: Page) -> Text {
  var printed = ""
  scenarios.run(main, autostart: false, () => {
    for i, name in ["c", "m", "y", "k"] { write_file(name, encode(page, Ink.all[i])) }
    result = run_command("plates c m y k -o o {options}")
    expect result.exit_code == 0
    for ink in Ink.all {
      expect read_file_bytes("o/{ink.name}.pgm") == encode(expected, ink)
    }

    printed = result.stdout
  })

  printed
}

// The same, for a page that --keep-away only takes ink from.
fn expect_kept_away(page: Page, options: Str, expected: Page, count: Int) {
  pixels = page.size * page[0].size
  expect expect_trapped(page, "--keep-away {options}", expected)
    == "Added ink to 0 of {pixels} pixels. The ink limit held back 0.\n"
      + "Kept ink away from {count} of {pixels} pixels.\n"
}

const letter = cmyk(128, 128, 128, 128)
const panel = cmyk(200, 200, 200, 255)
const cut_panel = cmyk(128, 128, 128, 255)

test "--keep-away clears a circle around a dot" with scenarios {
  var page = List.filled(7, List.filled(7, panel))
  page[3][3] = letter
  var expected = copy page
  for (x, y) in places_near(page, 3, 3, 2) { expected[y][x] = cut_panel }
  expected[3][3] = letter
  expect_kept_away(page, "--width 2", expected, 12)
}

test "--keep-away makes room for a trap that the limit held back" with scenarios {
  (light, dark) = (cmyk(128, 128, 255, 128), cmyk(255, 255, 128, 255))
  page = bands([(3, light), (5, dark)])
  expect expect_trapped(page, "--width 2 --limit 310", page)
    == "Added ink to 0 of 8 pixels. The ink limit held back 2.\n"

  expected = bands([(3, light), (2, cmyk(128, 128, 255, 255)), (3, dark)])
  expect expect_trapped(page, "--width 2 --limit 310 --keep-away", expected)
    == "Added ink to 2 of 8 pixels. The ink limit held back 0.\nKept ink away from 2 of 8 pixels.\n"
}

test "a smoothed edge allows only the letter's own color" with scenarios {
  page = bands([(2, letter), (1, cmyk(164, 164, 164, 191)), (5, panel)])
  expected = bands([(2, letter), (1, cmyk(128, 128, 128, 191)), (2, cut_panel), (3, panel)])
  expect_kept_away(page, "--width 2", expected, 3)
}

test "a rim that isn't sharp still allows ink" with scenarios {
  (soft, near) = (cmyk(200, 200, 200, 228), cmyk(200, 200, 200, 229))
  page: Page = [[letter, panel, panel, panel, near, soft]]
  expect_kept_away(page, "--width 3", [[letter, cut_panel, panel, panel, near, soft]], 1)
}

test "a black keeps the most that any rim near it allows" with scenarios {
  rich = cmyk(200, 200, 200, 128)
  page = bands([(1, letter), (4, panel), (1, rich)])
  expect_kept_away(
    page,
    "--width 3",
    bands([(1, letter), (1, cut_panel), (3, panel), (1, rich)]),
    1,
  )
}

test "--black is rounded down, and its default of 90% is 229 of 255" with scenarios {
  (left, right) = (cmyk(200, 200, 200, 229), cmyk(200, 200, 200, 228))
  page = bands([(3, left), (3, letter), (3, right)])
  var expected = copy page
  expected[0][1..3].fill(cmyk(128, 128, 128, 229))
  if each(false, true) {
    expected[0][6..8].fill(cmyk(128, 128, 128, 228))
    expect_kept_away(page, "--width 2 --black 89", expected, 4)
  } else {
    expect_kept_away(page, "--width 2", expected, 2)
  }
}

test "--black needs --keep-away, and is from 75 to 100" with scenarios {
  with_page("YK", () => {
    result = run_command("plates c m y k -o o --black {each(90, 95)}")
    expect result.exit_code == 2 and result.stdout == ""
    expect result.stderr.contains("--black needs --keep-away") and files_in("o").is_empty()
    for (percent, exit_code) in [(74, 2), (75, 0), (100, 0), (101, 2)] {
      expect run_command("plates c m y k -o o --keep-away --black {percent}").exit_code == exit_code
    }
  })
}

test "the preview shows a fringe only without --keep-away" with scenarios {
  with_page("....cccccccccccc", () => {
    for (options, fringe) in [("", 2), ("--keep-away", 0)] {
      file = preview_with(options)
      expect file.last_items(3 * 16).chunks(3).list().count(pixel => pixel == [0, 174, 239])
        == fringe
    }
  })
}

// Returns a page of 2 by 8 pixels: four of the top row, then the fifth, then three of the bottom.
fn halves(top: List<Color>, fifth: List<Color>, bottom: List<Color>) -> Page {
  [top, top, top, top, fifth, bottom, bottom, bottom]
}

test "the limit holds back only a fainter trap that doesn't fit" with scenarios {
  (strength, left, right, held) = each((50, 110, 112, 0), (60, 120, 120, 1), (100, 126, 120, 2))
  top: List<Color> = [cmyk(160, 61, 61, 61), cmyk(160, 64, 64, 64)]
  bottom: List<Color> = [cmyk(61, 160, 61, 61), cmyk(64, 160, 64, 64)]
  expected = halves(top, [cmyk(u8(left), 160, 61, 61), cmyk(u8(right), 160, 64, 64)], bottom)
  options = "--width 2 --limit 160 --strength {strength}"
  expect expect_trapped(halves(top, bottom, bottom), options, expected)
    == "Added ink to 2 of 16 pixels. The ink limit held back {held}.\n"
}

test "--strength scales what's added to each ink" with scenarios {
  top: List<Color> = [cmyk(160, 61, 200, 61), cmyk(160, 64, 200, 64)]
  bottom: List<Color> = [cmyk(61, 190, 61, 61), cmyk(64, 190, 64, 64)]
  expected = halves(top, [cmyk(85, 190, 95, 61), cmyk(88, 190, 98, 64)], bottom)
  expect expect_trapped(halves(top, bottom, bottom), "--width 2 --strength 25", expected)
    == "Added ink to 2 of 16 pixels. The ink limit held back 0.\n"
}

test "a trap is fainter only under a density of 1.2, and reaches as far" with scenarios {
  (light, dark, reach, trapped) = each(
    (cmyk(76, 0, 0, 0), cmyk(0, 76, 0, 0), 4, cmyk(30, 76, 0, 0)),
    (cmyk(0, 0, 255, 0), cmyk(0, 0, 0, 179), 4, cmyk(0, 0, 102, 179)),
    (cmyk(0, 0, 255, 0), cmyk(0, 0, 0, 180), 8, cmyk(0, 0, 255, 180)),
  )

  expected = bands([(20, light), (reach, trapped), (20 - reach, dark)])
  expect expect_trapped(bands([(20, light), (20, dark)]), "--strength 40", expected)
    == "Added ink to {reach} of 40 pixels. The ink limit held back 0.\n"
}

test "a black gets its trap at full strength" with scenarios {
  light = cmyk(128, 128, 200, 128)
  expected = bands([(4, light), (4, cmyk(128, 128, 200, 255)), (2, cut_panel)])
  expect expect_trapped(bands([(4, light), (6, cut_panel)]), "--width 4 --strength 10", expected)
    == "Added ink to 4 of 10 pixels. The ink limit held back 0.\n"
}

test "a black whose support is kept away gets its trap at full strength" with scenarios {
  light = cmyk(128, 128, 255, 128)
  expected = bands([(4, light), (2, cmyk(128, 128, 255, 255)), (4, panel)])
  options = "--width 2 --limit 310 --keep-away --strength 30"
  expect expect_trapped(bands([(4, light), (6, panel)]), options, expected)
    == "Added ink to 2 of 10 pixels. The ink limit held back 0.\n"
      + "Kept ink away from 2 of 10 pixels.\n"
}

test "a rim's fainter trap is added to what it kept" with scenarios {
  yellow = cmyk(0, 0, 255, 0)
  page = bands([(20, yellow), (1, cmyk(38, 25, 217, 64)), (20, rich_black)])
  expected = bands([
    (20, yellow),
    (1, cmyk(0, 0, 232, 64)),
    (7, cmyk(0, 0, 255, 255)),
    (1, cmyk(0, 0, 217, 255)),
    (12, rich_black),
  ])

  expect expect_trapped(page, "--keep-away --strength 40", expected)
    == "Added ink to 9 of 41 pixels. The ink limit held back 0.\n"
      + "Kept ink away from 9 of 41 pixels.\n"
}

test "--strength is a whole number from 1 to 100" with scenarios {
  with_page("YK", () => {
    result =
      run_command("plates c m y k -o o --strength {each("0", "101", "-1", "40.5", "40%", "")}")
    expect result.exit_code == 2 and result.stdout == "" and files_in("o").is_empty()
    expect result.stderr.lines()[0].contains("--strength")
  })
}

test "the preview shows a gap filled with the fainter trap" with scenarios {
  with_page("CCCCCCCCMMMMMMMM", () => {
    for (strength, fill) in [
      (100, [u8(0), 174, 239]),
      (40, [153, 222, 248]),
      (1, [253, 254, 254]),
    ] {
      pixels = preview_with("--strength {strength}").last_items(3 * 16).chunks(3).map(p => copy p)
      expect pixels[6..10].all(pixel => pixel == fill)
    }
  })
}

test "the sample cover can be trapped" with scenarios {
  scenarios.run(main, autostart: false, () => {
    expect run_command("sample -o s --dpi 10") == CommandResult {}
    result = run_command("plates s/cyan.pgm s/magenta.pgm s/yellow.pgm s/black.pgm -o o --width 1")
    expect result.stdout.contains(" of 9,350 pixels") and not result.stdout.contains(" to 0 ")
  })
}

test "a sample doesn't leave another page's preview beside its plates" with scenarios {
  with_page("YK", () => {
    expect run_command("plates c m y k -o o").exit_code == 0
    expect run_command("sample -o o --dpi 1") == CommandResult {}
    expect read_file_bytes("o/preview.ppm") is none
  })
}

// Returns the names and the bytes of a folder's files.
fn files_in(folder: Str) -> Map<Text, List<u8>> {
  var found = Map<Text, List<u8>>()
  main_host().edit_disk(
    disk => for path, bytes in disk.files {
      if path.strip_prefix("{folder}/") is some(name) { found[name] = bytes }
    }
  )

  found
}

test "a run leaves nothing of earlier results or their drafts, but spares a sample" with scenarios {
  commands = ["plates c m y k", "sample --dpi 1"]
  (earlier, later) = (commands[each(0..commands.size)], commands[each(0..commands.size)])
  with_page("YK", () => {
    expect run_command("{earlier} -o used").exit_code == 0
    for name, bytes in files_in("used") { write_file("used/{name}.partial", bytes) }
    if earlier.starts_with("sample") { return expect_refused("{later} -o used", "--out") }

    for folder in ["used", "fresh"] { expect run_command("{later} -o {folder}").exit_code == 0 }
    expect files_in("used") == files_in("fresh") and files_in("fresh").has("cyan.pgm")
  })
}

test "a wrong option is refused" with scenarios {
  with_page("YK", () => {
    for option in ["--width=-1", "--width 2147483648", "--limit 401", "--step 0", "extra"] {
      expect run_command("plates c m y k -o o {option}").exit_code == 2
    }
  })
}

test "a plate that's missing or damaged leaves the last results alone" with scenarios {
  with_page("YK YK", () => {
    expect run_command("plates c m y k -o o").exit_code == 0
    write_file("short", "P5\n2 2\n255\nabc")
    write_file("long", "P5\n2 2\n255\nabcde")
    for (name, message) in [
      ("absent", "no such file or folder"),
      ("short", "it ends before its last row"),
      ("long", "it has more data after its last row"),
    ] {
      expect run_command("plates c m y {name} -o o --width 0")
        == CommandResult { exit_code: 1, stderr: "trap: {name}: {message}\n" }
      expect_plates("o", "Yy Yy")
      expect read_file_bytes("o/cyan.pgm.partial") is none
    }
  })
}

test "an input is never replaced" with scenarios {
  with_page("YK", () => {
    name = each("black.pgm", "cyan.pgm.partial")
    write_file(name, plate_of("YK", :black))
    result = run_command("plates c m y {name} -o .")
    expect result.exit_code == 2 and result.stderr.contains("would replace an input plate")
    expect read_file_bytes(name) == plate_of("YK", :black)
  })
}

test "two runs into one folder act as if one ran after the other" with scenarios {
  with_page("YKCM", () => check_concurrent("plates c m y k -o o", "plates k y m c -o o"))
}

// The ticket's pages are written in these colors.
const pale = cmyk(128, 128, 200, 128)
const cover = bands([(4, pale), (6, cut_panel)])
const trapped_cover = bands([(4, pale), (4, cmyk(128, 128, 200, 255)), (2, cut_panel)])

// Writes the cover's plates under these names, in the order of `Ink`.
fn write_cover(names: [Text]) {
  for i, name in names { write_file(name, encode(cover, Ink.all[i])) }
}

// Checks that the command line is refused, with a message that has this text, and nothing changes.
fn expect_refused(command: Str, text: Str) {
  before = all_files()
  result = run_command(command)
  expect result.exit_code == 2 and result.stdout == "" and result.stderr.lines()[0].contains(text)
  expect all_files() == before
}

fn all_files() -> Map<Text, List<u8>> {
  var found = Map<Text, List<u8>>()
  main_host().edit_disk(disk => for path, bytes in disk.files { found[path] = bytes })
  found
}

fn expect_cover_trapped(plates: Str) {
  expect run_command("plates {plates} --out trapped --width 4")
    == CommandResult { stdout: "Added ink to 4 of 10 pixels. The ink limit held back 0.\n" }
  for ink in Ink.all {
    expect read_file_bytes("trapped/{ink.name}.pgm") == encode(trapped_cover, ink)
  }
}

test "plates in the shell's order are refused" with scenarios {
  scenarios.run(main, autostart: false, () => {
    write_cover(plate_names.map(name => "cover/{name}"))
    expect_refused(
      "plates cover/black.pgm cover/cyan.pgm cover/magenta.pgm cover/yellow.pgm --out trapped",
      "black.pgm",
    )
  })
}

test "the first plate that's named for another ink is the one reported" with scenarios {
  scenarios.run(main, autostart: false, () => {
    names = ["Cyan", "Magenta", "Yellow", "Black"].map(ink => "cover({ink}).pgm")
    write_cover(names)
    [c, m, y, k] = names.map(name => "'{name}'") else panic("there are four")
    expect_refused("plates {c} {y} {m} {k} --out trapped", "cover(Yellow).pgm")
    expect_cover_trapped("{c} {m} {y} {k}")
  })
}

test "only the last word of a file's own name counts" with scenarios {
  scenarios.run(main, autostart: false, () => {
    names = ["c", "magenta", "y", "k"].map(ink => "black/yellow-pages-{ink}.pgm")
    write_cover(names)
    expect_cover_trapped(names.join(" "))
  })
}

fn pick(edit rng: random.Rng, choices: [Text]) -> Text { choices[rng.below(choices.size)] }

// Returns a path whose file name has this as its last word. Other inks are named around it.
fn path_ending_in(edit rng: random.Rng, word: Str) -> Text {
  var spelled = ""
  for char in word.chars {
    spelled.add(if rng.below(3) == 0 { "{char}".upper_ascii() } else { "{char}" })
  }

  folder = pick(edit rng, ["", "black/", "a.b/", "cyan.d/yellow/"])
  start = pick(edit rng, ["", "cover(", "yellow-", "black.", "magenta 2", "cyan_", "été–", "."])
  end = pick(edit rng, ["", ")", "2", " (1)", "_", "»"])
  extension =
    pick(edit rng, [".pgm", ".PGM", ".cyan", ".", if start == "black." { ".x" } else { "" }])
  folder + start + spelled + end + extension
}

test "a run goes ahead only if no plate is named for another ink" (seed: Int) with scenarios {
  var rng = random.new(seed)
  others: List<Text> = ["k", "blacks", "richblack", "écyan", "pgm"]
  words = Ink.all.map(ink => match rng.below(6) {
    0 => pick(edit rng, Ink.all.map(other => "{other.name}"))
    1 | 2 => pick(edit rng, others)
    else => "{ink.name}"
  })

  paths = List.filled_by(4, i => "{i}/" + path_ending_in(edit rng, words[i]))
  plates = paths.map(path => "'{path}'").join(" ")
  scenarios.run(main, autostart: false, () => {
    write_cover(paths)
    for i, word in words {
      if word != Ink.all[i].name and not others.has(word) {
        return expect_refused("plates {plates} --out trapped", paths[i])
      }
    }

    expect_cover_trapped(plates)
  })
}

test "neither command replaces original plates" with scenarios {
  scenarios.run(main, autostart: false, () => {
    write_cover(plate_names.map(name => "cover/{name}"))
    expect_refused("sample --out cover --dpi 10", "--out")
    expect_cover_trapped(plate_names.map(name => "cover/{name}").join(" "))
    expect_refused(
      "plates {plate_names.map(name => "trapped/{name}").join(" ")} --out cover",
      "--out",
    )
  })
}

test "a folder's plates are replaced only if a preview is beside them" (seed: Int) with scenarios {
  var rng = random.new(seed)
  names = (result_names + ["notes.txt"]).filter(_ => rng.below(3) == 0)
  drafts = result_names.filter(_ => rng.below(3) == 0).map(name => "{name}.partial")
  command = pick(edit rng, ["plates c m y k", "sample --dpi 1"])
  is_cut_short =
    drafts.size > 1 and result_names.all(name => names.has(name) != drafts.has("{name}.partial"))
  has_originals =
    plate_names.any(name => names.has(name)) and not names.has("preview.ppm") and not is_cut_short
  with_page("YK", () => {
    for name in names + drafts { write_file("o/{name}", "my {name}") }
    if has_originals { return expect_refused("{command} -o o", "--out") }

    for folder in ["o", "fresh"] { expect run_command("{command} -o {folder}").exit_code == 0 }
    if names.has("notes.txt") { write_file("fresh/notes.txt", "my notes.txt") }
    expect files_in("o") == files_in("fresh")
  })
}

test "an earlier version's run that was cut short is replaced, if it lacks a plate" with scenarios {
  renamed = each(1..5)
  with_page("YK", () => {
    for i, name in result_names {
      write_file(if i < renamed { "o/{name}" } else { "o/{name}.partial" }, "old")
    }

    if renamed == 4 { return expect_refused("plates c m y k -o o", "--out") }
    expect run_command("plates c m y k -o o").exit_code == 0 and files_in("o").size == 5
    expect_plates("o", "Yy")
  })
}
