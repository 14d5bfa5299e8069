// These tests run the real main on a simulated machine.
import random
import server/scenarios {
  CommandResult, check_concurrent, main_host, read_file_bytes, run_command, write_file,
}
import ./model { inks, plain_trap }
import ./pictures { Page, picture, random_color, random_page, smoothed_page }

fn plate_of(text: Str, ink: Ink) -> List<u8> { encode(picture(text), ink) }

fn encode(page: Page, ink: Ink) -> List<u8> {
  grays = page.flat_map(row => row.map(color => u8(255 - inks(color)[Int(ink)])))
  concat(["P5\n{page[0].size} {page.size}\n255\n", grays])
}

// Runs a scene on a machine whose files c, m, y and k are the plates of this picture.
fn with_page(text: Str, scene: fn()) {
  scenarios.run(main, autostart: false, () => {
    for i, name in ["c", "m", "y", "k"] { write_file(name, plate_of(text, Ink.all[i])) }
    scene()
  })
}

fn expect_plates(folder: Str, text: Str) {
  for ink in Ink.all {
    expect read_file_bytes("{folder}/{ink.name}.pgm") == plate_of(text, ink)
  }
}

test "writes the trapped plates" with scenarios {
  with_page("YKKK. CMMM.", () => {
    expect run_command("plates c m y k --out o --width 1")
      == CommandResult { stdout: "Added ink to 5 of 10 pixels. The ink limit held back 0.\n" }
    expect_plates("o", "Yrmm. GBMM.")
  })
}

test "the plates match the plain version's, for any options" (seed: Int) with scenarios {
  var rng = random.new(seed)
  palette = List.filled_by(4, _ => random_color(edit rng))
  page = if rng.below(2) == 0 {
    random_page(edit rng, palette)
  } else {
    smoothed_page(edit rng, palette[0], palette[1])
  }

  (width, step, limit) = (rng.below(7), 1 + rng.below(30), rng.below(401))
  expected = plain_trap(page, width, step * 255 / 100, limit * 255 / 100)
  scenarios.run(main, autostart: false, () => {
    for i, name in ["c", "m", "y", "k"] { write_file(name, encode(page, Ink.all[i])) }
    options = "--width {width} --step {step} --limit {limit}"
    expect run_command("plates c m y k -o o {options}").exit_code == 0
    for ink in Ink.all {
      expect read_file_bytes("o/{ink.name}.pgm") == encode(expected, ink)
    }
  })
}

test "the default width is 8" with scenarios {
  with_page("MMMMMYKKKKKKKKK", () => {
    expect run_command("plates c m y k -o o").exit_code == 0
    expect_plates("o", "MRRRRYyyyyyyyyK")
  })
}

test "the default limit is 300%" with scenarios {
  // The dark color has 200% of ink and one 255th, so all but a 255th of the yellow fits.
  with_page("YB", () => {
    write_file("k", concat(["P5\n2 1\n255\n", [255, 254]]))
    expect run_command("plates c m y k -o o").stdout.ends_with("held back 1.\n")
    expect read_file_bytes("o/yellow.pgm") == concat(["P5\n2 1\n255\n", [0, 1]])
  })
}

test "the default step is 10%, which is 25 of 255" with scenarios {
  with_page("YK", () => {
    for (gray, changed) in [(u8(230), 1), (u8(231), 0)] {
      write_file("y", concat(["P5\n2 1\n255\n", [gray, 255]]))
      expect run_command("plates c m y k -o o").stdout.starts_with("Added ink to {changed} ")
    }
  })
}

fn preview_with(options: Str) -> List<u8> {
  expect run_command("plates c m y k -o o {options}").exit_code == 0
  read_file_bytes("o/preview.ppm") else panic("there's no preview")
}

test "the default shift is half the width, rounded up" with scenarios {
  with_page("....CCCCCCCC........MMMMMMMM....", () => {
    for (width, default_shift) in [("", 4), ("--width 5", 3), ("--width 0", 0)] {
      default = preview_with(width)
      for shift in 0..6 {
        expect (preview_with("{width} --shift {shift}") == default) == (shift == default_shift)
      }
    }
  })
}

test "--limit holds ink back" with scenarios {
  with_page("YK", () => {
    expect run_command("plates c m y k -o o --limit 150").stdout
      == "Added ink to 1 of 2 pixels. The ink limit held back 1.\n"
    expect read_file_bytes("o/yellow.pgm") == concat(["P5\n2 1\n255\n", [0, 128]])
  })
}

test "--step says how sharp a boundary has to be" with scenarios {
  with_page("YK", () => {
    write_file("y", concat(["P5\n2 1\n255\n", [230, 255]]))
    expect run_command("plates c m y k -o o").stdout.starts_with("Added ink to 1 ")
    expect run_command("plates c m y k -o o --step 11").stdout.starts_with("Added ink to 0 ")
  })
}

test "the preview shows a sliver only if the shift is more than the trap covers" with scenarios {
  with_page("CCCCCCCCMMMMMMMM", () => {
    for (options, white_pixels) in [("", 0), ("--shift 5", 1), ("--width 0 --shift 4", 4)] {
      file = preview_with(options)
      pixels = file.strip_prefix("P6\n16 1\n255\n") else panic("the header is wrong")
      expect pixels.size == 3 * 16
      expect pixels.chunks(3).list().count(pixel => pixel == [255, 255, 255]) == white_pixels
    }
  })
}

test "an outline on paper that's thinner than the shift shows a sliver inside it" with scenarios {
  with_page("..KMMMMMMM", () => {
    for (shift, slivers) in [(2, 0), (4, 1), (8, 3)] {
      file = preview_with("--shift {shift}")
      inside = file.last_items(3 * 7)
      expect inside.chunks(3).list().count(pixel => pixel == [255, 255, 255]) == slivers
    }
  })
}

test "the preview has every row, when the plates move up and down" with scenarios {
  with_page("Y Y Y K K K", () => {
    rows: List<List<u8>> = [[255, 242, 0], [255, 255, 255], [35, 31, 32]]
    expect preview_with("--width 0 --shift 2")
      == concat(["P6\n1 6\n255\n", rows.flat_map(row => row + row)])
  })
}

test "the sample cover can be trapped" with scenarios {
  scenarios.run(main, autostart: false, () => {
    expect run_command("sample -o s --dpi 10") == CommandResult {}
    result = run_command("plates s/cyan.pgm s/magenta.pgm s/yellow.pgm s/black.pgm -o o --width 1")
    expect result.stdout.contains(" of 9,350 pixels") and not result.stdout.contains(" to 0 ")
  })
}

test "a sample doesn't leave another page's preview beside its plates" with scenarios {
  with_page("YK", () => {
    expect run_command("plates c m y k -o o").exit_code == 0
    expect run_command("sample -o o --dpi 1") == CommandResult {}
    expect read_file_bytes("o/preview.ppm") is none
  })
}

// Returns the names and the bytes of a folder's files.
fn files_in(folder: Str) -> Map<Text, List<u8>> {
  var found = Map<Text, List<u8>>()
  main_host().edit_disk(
    disk => for path, bytes in disk.files {
      if path.strip_prefix("{folder}/") is some(name) { found[name] = bytes }
    }
  )

  found
}

test "a run leaves nothing of any earlier run, or of its drafts" with scenarios {
  commands = ["plates c m y k", "sample --dpi 1"]
  (earlier, later) = (commands[each(0..commands.size)], commands[each(0..commands.size)])
  with_page("YK", () => {
    expect run_command("{earlier} -o used").exit_code == 0
    for name, bytes in files_in("used") { write_file("used/{name}.partial", bytes) }
    for folder in ["used", "fresh"] { expect run_command("{later} -o {folder}").exit_code == 0 }
    expect files_in("used") == files_in("fresh") and files_in("fresh").has("cyan.pgm")
  })
}

test "a wrong option is refused" with scenarios {
  with_page("YK", () => {
    for option in ["--width=-1", "--width 2147483648", "--limit 401", "--step 0", "extra"] {
      expect run_command("plates c m y k -o o {option}").exit_code == 2
    }
  })
}

test "a plate that's missing or damaged leaves the last results alone" with scenarios {
  with_page("YK YK", () => {
    expect run_command("plates c m y k -o o").exit_code == 0
    write_file("short", "P5\n2 2\n255\nabc")
    write_file("long", "P5\n2 2\n255\nabcde")
    for (name, message) in [
      ("absent", "no such file or folder"),
      ("short", "it ends before its last row"),
      ("long", "it has more data after its last row"),
    ] {
      expect run_command("plates c m y {name} -o o --width 0")
        == CommandResult { exit_code: 1, stderr: "trap: {name}: {message}\n" }
      expect_plates("o", "Yy Yy")
      expect read_file_bytes("o/cyan.pgm.partial") is none
    }
  })
}

test "an input is never replaced" with scenarios {
  with_page("YK", () => {
    name = each("black.pgm", "cyan.pgm.partial")
    write_file(name, plate_of("YK", :black))
    result = run_command("plates c m y {name} -o .")
    expect result.exit_code == 2 and result.stderr.contains("would replace an input plate")
    expect read_file_bytes(name) == plate_of("YK", :black)
  })
}

test "two runs into one folder act as if one ran after the other" with scenarios {
  with_page("YKCM", () => check_concurrent("plates c m y k -o o", "plates k y m c -o o"))
}
