import system { FakeDisk }
import ./color { Color }
import ./pictures { colors_of }

with Fs, Disk, FileInfo, FileControl = FakeDisk.new()

const good = "P5\n2 1\n255\nab"

// Reads a whole page, whose yellow plate is the one that's given.
fn read_page(yellow: [u8]) -> List<Row> {
  Fs.files["good"] = copy good.bytes
  Fs.files["yellow"] = copy yellow
  var reader = PlateReader.open(["good", "good", "yellow", "good"])
  rows = List.filled_by(reader.size.height, _ => reader.read_row())
  reader.expect_end()
  rows
}

fn problem_with(yellow: [u8]) -> Problem? {
  _ = read_page(yellow) catch BadPlate(e) {
    expect e.name == "yellow"
    return e.problem
  }

  none
}

test "black is solid ink, and a row is written as it was read" {
  rows = read_page(concat(["P5\n2 1\n255\n", [0, 255]]))
  expect colors_of(rows[0]) == [
    Color { cyan: 158, magenta: 158, yellow: 255, black: 158 },
    Color { cyan: 157, magenta: 157, yellow: 0, black: 157 },
  ]
  expect concat([header(PageSize { width: 2, height: 1 }), encode_row(rows[0], :cyan)])
    == good.bytes
}

test "a header may have comments and any white space" {
  expect problem_with("P5 # made by hand\r\n\t02#wide\n 1\r255 ab") is none
}

test "pixels that look like white space or a comment are still pixels" {
  expect encode_row(read_page("P5\n2 1\n255\n\n#")[0], :yellow) == "\n#".bytes
}

test "another format is refused" {
  expect problem_with(each("", "P", "P2\n2 1\n255\n1 2", "P52 1\n255\nab")) == :not_pgm
}

test "a header that's damaged or unsupported is refused" {
  expect problem_with("P5\n2 x\n255\nab") == :bad_header
  expect problem_with("P5\n-2 1\n255\nab") == :bad_header
  expect problem_with("P5\n2 1 # no end") == :bad_header
  expect problem_with("P5\n0 1\n255\n") == :bad_size
  expect problem_with("P5\n2 2147483648\n255\nab") == :bad_size
  expect problem_with("P5\n2 1\n65535\naabb") == :not_8_bit
  expect problem_with("P5\n1 2\n255\nab") == :other_size
}

test "a plate has to have exactly its pixels" {
  expect problem_with("P5\n2 1\n255\na") == :too_short
  expect problem_with("P5\n2 1\n255\nabc") == :too_long
}

test "a plate that's cut short anywhere is refused" {
  expect problem_with(good.bytes[..each(0..good.size)]) is not none
}

test "a changed byte is read or refused, and never panics" (position: u8, byte: u8) {
  var plate = copy good.bytes
  at = Int(position) % plate.size
  plate[at] = byte
  if good[at].is_digit() and byte != good[at] {
    expect problem_with(plate) is not none
  } else {
    _ = problem_with(plate)
  }
}
