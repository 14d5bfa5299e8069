// Which files the command replaces, and which it refuses to touch or to take for a plate.
import random
import server/scenarios {
  CommandResult, check_concurrent, read_file_bytes, run_command, write_file,
}
import ./main { encode, expect_plates, expect_refused, files_under, with_page, with_plates }
import ./pictures { bands, cmyk, picture }
import ./row { Ink }

const plate_names: List<Text> = ["cyan.pgm", "magenta.pgm", "yellow.pgm", "black.pgm"]
const result_names = plate_names + ["preview.ppm"]

const pale = cmyk(128, 128, 200, 128)
const dark = cmyk(128, 128, 128, 255)
const cover = bands([(4, pale), (6, dark)])

// Checks that the cover is trapped, when it's read from these plates.
fn expect_cover_trapped(plates: Str) {
  expect run_command("plates {plates} --out trapped --width 4")
    == CommandResult { stdout: "Added ink to 4 of 10 pixels. The ink limit held back 0.\n" }
  expect_plates("trapped", bands([(4, pale), (4, cmyk(128, 128, 200, 255)), (2, dark)]))
}

fn plates_in(folder: Str) -> List<Text> { plate_names.map(name => "{folder}/{name}") }

fn pick(edit rng: random.Rng, choices: [Text]) -> Text { choices[rng.below(choices.size)] }

test "a sample doesn't leave another page's preview beside its plates" with scenarios {
  with_page(picture("YK"), () => {
    expect run_command("plates c m y k -o o").exit_code == 0
    expect run_command("sample -o o --dpi 1") == CommandResult {}
    expect read_file_bytes("o/preview.ppm") is none
  })
}

test "a run leaves nothing of earlier results or their drafts, but spares a sample" with scenarios {
  commands = ["plates c m y k", "sample --dpi 1"]
  (earlier, later) = (commands[each(0..commands.size)], commands[each(0..commands.size)])
  with_page(picture("YK"), () => {
    expect run_command("{earlier} -o used").exit_code == 0
    for name, bytes in files_under("used/") { write_file("used/{name}.partial", bytes) }
    if earlier.starts_with("sample") { return expect_refused("{later} -o used", "--out") }

    for folder in ["used", "fresh"] { expect run_command("{later} -o {folder}").exit_code == 0 }
    expect files_under("used/") == files_under("fresh/") and files_under("fresh/").has("cyan.pgm")
  })
}

test "a plate that's missing or damaged leaves the last results alone" with scenarios {
  with_page(picture("YK YK"), () => {
    expect run_command("plates c m y k -o o").exit_code == 0
    write_file("short", "P5\n2 2\n255\nabc")
    write_file("long", "P5\n2 2\n255\nabcde")
    for (name, message) in [
      ("absent", "no such file or folder"),
      ("short", "it ends before its last row"),
      ("long", "it has more data after its last row"),
    ] {
      expect run_command("plates c m y {name} -o o --width 0")
        == CommandResult { exit_code: 1, stderr: "trap: {name}: {message}\n" }
      expect_plates("o", picture("Yy Yy"))
      expect read_file_bytes("o/cyan.pgm.partial") is none
    }
  })
}

test "a plate that's a pixel short leaves nothing in a new folder" with scenarios {
  with_plates(cover, plate_names, () => {
    whole = encode(cover, :yellow)
    write_file("yellow.pgm", whole[..whole.size - 1])
    expect run_command("plates {plate_names.join(" ")} --out o")
      == CommandResult { exit_code: 1, stderr: "trap: yellow.pgm: it ends before its last row\n" }
    expect files_under("o/").is_empty()
  })
}

test "results can't be trapped again into their own folder" with scenarios {
  with_page(cover, () => {
    expect_cover_trapped("c m y k")
    expect_refused("plates {plates_in("trapped").join(" ")} --out trapped", "--out")
  })
}

test "an input is never replaced" with scenarios {
  with_page(picture("YK"), () => {
    name = each("black.pgm", "cyan.pgm.partial")
    write_file(name, encode(picture("YK"), :black))
    result = run_command("plates c m y {name} -o .")
    expect result.exit_code == 2 and result.stderr.contains("would replace an input plate")
    expect read_file_bytes(name) == encode(picture("YK"), :black)
  })
}

test "two runs into one folder act as if one ran after the other" with scenarios {
  with_page(picture("YKCM"), () => check_concurrent("plates c m y k -o o", "plates k y m c -o o"))
}

test "neither command replaces original plates" with scenarios {
  with_plates(cover, plates_in("cover"), () => {
    expect_refused("sample --out cover --dpi 10", "--out")
    expect_cover_trapped(plates_in("cover").join(" "))
    expect_refused("plates {plates_in("trapped").join(" ")} --out cover", "--out")
  })
}

test "a folder's plates are replaced only if a preview is beside them" (seed: Int) with scenarios {
  var rng = random.new(seed)
  names = (result_names + ["notes.txt"]).filter(_ => rng.below(3) == 0)
  drafts = result_names.filter(_ => rng.below(3) == 0).map(name => "{name}.partial")
  command = pick(edit rng, ["plates c m y k", "sample --dpi 1"])
  is_cut_short =
    drafts.size > 1 and result_names.all(name => names.has(name) != drafts.has("{name}.partial"))
  has_originals =
    plate_names.any(name => names.has(name)) and not names.has("preview.ppm") and not is_cut_short
  with_page(picture("YK"), () => {
    for name in names + drafts { write_file("o/{name}", "my {name}") }
    if has_originals { return expect_refused("{command} -o o", "--out") }

    for folder in ["o", "fresh"] { expect run_command("{command} -o {folder}").exit_code == 0 }
    if names.has("notes.txt") { write_file("fresh/notes.txt", "my notes.txt") }
    expect files_under("o/") == files_under("fresh/")
  })
}

test "an earlier version's run that was cut short is replaced, if it lacks a plate" with scenarios {
  renamed = each(1..5)
  with_page(picture("YK"), () => {
    for i, name in result_names {
      write_file(if i < renamed { "o/{name}" } else { "o/{name}.partial" }, "old")
    }

    if renamed == 4 { return expect_refused("plates c m y k -o o", "--out") }
    expect run_command("plates c m y k -o o").exit_code == 0
    expect files_under("o/").keys().sorted() == result_names.sorted()
    expect_plates("o", picture("Yy"))
  })
}

test "plates in the shell's order are refused" with scenarios {
  with_plates(cover, plates_in("cover"), () => {
    expect_refused(
      "plates cover/black.pgm cover/cyan.pgm cover/magenta.pgm cover/yellow.pgm --out trapped",
      "black.pgm",
    )
  })
}

test "the first plate that's named for another ink is the one reported" with scenarios {
  names = ["Cyan", "Magenta", "Yellow", "Black"].map(ink => "cover({ink}).pgm")
  with_plates(cover, names, () => {
    [c, m, y, k] = names.map(name => "'{name}'") else panic("there are four")
    expect_refused("plates {c} {y} {m} {k} --out trapped", "cover(Yellow).pgm")
    expect_cover_trapped("{c} {m} {y} {k}")
  })
}

test "only the last word of a file's own name counts" with scenarios {
  names = ["c", "magenta", "y", "k"].map(ink => "black/yellow-pages-{ink}.pgm")
  with_plates(cover, names, () => { expect_cover_trapped(names.join(" ")) })
}

// Returns a path whose file name has this as its last word. Other inks are named around it.
fn path_ending_in(edit rng: random.Rng, word: Str) -> Text {
  var spelled = ""
  for char in word.chars {
    spelled.add(if rng.below(3) == 0 { "{char}".upper_ascii() } else { "{char}" })
  }

  folder = pick(edit rng, ["", "black/", "a.b/", "cyan.d/yellow/"])
  start = pick(edit rng, ["", "cover(", "yellow-", "black.", "magenta 2", "cyan_", "été–", "."])
  end = pick(edit rng, ["", ")", "2", " (1)", "_", "»"])
  extension =
    pick(edit rng, [".pgm", ".PGM", ".cyan", ".", if start == "black." { ".x" } else { "" }])
  folder + start + spelled + end + extension
}

test "a run goes ahead only if no plate is named for another ink" (seed: Int) with scenarios {
  var rng = random.new(seed)
  others: List<Text> = ["k", "blacks", "richblack", "écyan", "pgm"]
  words = Ink.all.map(ink => match rng.below(6) {
    0 => pick(edit rng, Ink.all.map(other => "{other.name}"))
    1 | 2 => pick(edit rng, others)
    else => "{ink.name}"
  })

  paths = List.filled_by(4, i => "{i}/" + path_ending_in(edit rng, words[i]))
  plates = paths.map(path => "'{path}'").join(" ")
  with_plates(cover, paths, () => {
    for i, word in words {
      if word != Ink.all[i].name and not others.has(word) {
        return expect_refused("plates {plates} --out trapped", paths[i])
      }
    }

    expect_cover_trapped(plates)
  })
}
