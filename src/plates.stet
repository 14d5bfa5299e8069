// Reads and writes plates. A plate is an 8-bit binary PGM file that looks as it prints, so 0 is
// solid ink and 255 is none.
import io
import unicode
import ./row { Ink, Length, Row }
import ./rules { amount }

pub data PageSize { width: Length, height: Length }

pub table Problem | message: Str {
  not_pgm         | "it isn't a binary PGM file (P5)"
  bad_header      | "its header is damaged"
  bad_size        | "its width and height have to be from 1 to 2,147,483,647"
  not_8_bit       | "its maximum gray value isn't 255"
  other_size      | "its size differs from the cyan plate's"
  too_short       | "it ends before its last row"
  too_long        | "it has more data after its last row"
}

pub data BadPlate { name: Text, problem: Problem }

// The four plates of a page, in the order of `Ink`.
pub type PlateReader { pub readonly size: PageSize, readers: List<io.Reader> }
  claim @readers.size == 4

// Whether these are the bytes of one ink of a row, as a plate has them.
spec fn are_grays_of(grays: [u8], row: Row, ink: Ink) -> Bool {
  grays.size == row.width and every x, gray in grays { gray == 255 - amount(row.pixel(x), ink) }
}

pub fn PlateReader.open(paths: [Path; 4]) -> PlateReader {
  var readers = paths.map(path => io.reader(path))
  size = read_header(edit readers[0])
  for edit reader in readers[1..] {
    if read_header(edit reader) != size { fail bad(reader, :other_size) }
  }

  PlateReader { size, readers }
}

pub fn PlateReader.read_row(edit self) -> Row {
  claim if succeeds { result.width == @size.width }

  // Each ink is made from the next bytes of its own plate, if nothing changes that meanwhile.
  claim never uses files except [files.read]
  claim every ink: Ink {
    (name, start) = ((old @readers)[Int(ink)].name, (old @readers)[Int(ink)].position())
    end = start + @size.width
    every contents: List<u8> {
      if succeeds and io.holds(name, contents) and start < end {
        @readers[Int(ink)].position() == end
          and end <= contents.size
          and are_grays_of(contents[start..end], result, ink)
      }
    }
  }

  // The row is made only once its bytes have come, so a false header can't use up the memory.
  width = @size.width
  for edit reader in @readers {
    if reader.fill(width) < width { fail bad(reader, :too_short) }
  }

  prove every at, reader in @readers {
    reader.name == (old @readers)[at].name
      and reader.position() == (old @readers)[at].position()
      and reader.buffered().size >= width
  }

  prove every reader in @readers {
    every contents: List<u8> {
      if io.holds(reader.name, contents) and width > 0 {
        appears_at(contents, reader.buffered(), reader.position())
      }
    }
  }

  @take_row()
}

// Makes a row of the bytes that each reader has buffered.
fn PlateReader.take_row(edit self) -> Row {
  claim result.width == @size.width
  claim every ink: Ink {
    reader = (old @readers)[Int(ink)]
    reader.buffered().size >= @size.width
      and are_grays_of(reader.buffered()[..@size.width], result, ink)
      and @readers[Int(ink)].position() == reader.position() + @size.width
  }

  width = @size.width
  var row = Row(width)
  for ink in Ink.all {
    edit reader = @readers[Int(ink)]
    invert(reader.buffered()[..width], edit row.plane(ink))
    reader.skip(width)
  }

  row
}

// Call this after the last row. More data would mean a wrong header, or a second page.
pub fn PlateReader.expect_end(edit self) {
  for edit reader in @readers {
    if reader.fill(1) > 0 { fail bad(reader, :too_long) }
  }
}

fn bad(reader: io.Reader, problem: Problem) -> BadPlate { BadPlate { name: reader.name, problem } }

fn read_header(edit reader: io.Reader) -> PageSize {
  if reader.fill(2) < 2 or not reader.buffered().starts_with("P5") { fail bad(reader, :not_pgm) }
  reader.skip(2)
  if not read_header_byte(edit reader).is_space() { fail bad(reader, :not_pgm) }

  width = read_number(edit reader) else fail bad(reader, :bad_size)
  height = read_number(edit reader) else fail bad(reader, :bad_size)
  if width == 0 or height == 0 { fail bad(reader, :bad_size) }
  if read_number(edit reader) != 255 { fail bad(reader, :not_8_bit) }
  PageSize { width, height }
}

// Reads white space, digits and exactly one more white space, since pixels may follow that. Returns
// none if the number is too large.
fn read_number(edit reader: io.Reader) -> Length? {
  var byte = read_header_byte(edit reader), number: Length = 0
  while byte.is_space() { byte = read_header_byte(edit reader) }
  while byte.to_digit(10) is some(digit) {
    number = try Length.of(number * 10 + digit)
    byte = read_header_byte(edit reader)
  }

  if not byte.is_space() { fail bad(reader, :bad_header) }
  number
}

// A comment runs from # to the end of its line, and reads as that line break.
fn read_header_byte(edit reader: io.Reader) -> u8 {
  var is_comment = false
  loop {
    if reader.fill(1) == 0 { fail bad(reader, :bad_header) }
    byte = reader.buffered()[0]
    reader.skip(1)
    is_comment = byte == '#' or (is_comment and byte is not '\n' | '\r')
    if not is_comment { return byte }
  }
}

pub fn file_name(ink: Ink) -> Text { "{ink.name}.pgm" }

// Returns the ink that's the last word of the file's own name, leaving out its extension.
pub fn ink_named_by(path: Str) -> Ink? {
  name = path.cut_last('/').1 else path
  stem = name.cut_last('.').0

  // A dot that starts a name hides the file, and doesn't start an extension.
  chars = (if stem.is_empty() { name } else { stem }).char_list()
  end = 1 + try chars.find_last_where(unicode.is_letter)
  start = 1 + (chars[..end].find_last_where(char => not unicode.is_letter(char)) else -1)
  Ink.from_name(chars[start..end].map(char => "{char.lower_ascii()}").join(""))
}

// The files start with the four plates, in the order of `Ink`.
pub fn write_headers(files: [io.File], size: PageSize) {
  for ink in Ink.all { files[Int(ink)].add(header(size)) }
}

pub fn write_row(files: [io.File], row: Row) {
  // Each ink is added once, to its own plate.
  claim before io.File.add(file, grays) {
    at = io.File.add.calls.size
    at < 4
      and at < files.size
      and file.name == files[at].name
      and are_grays_of(grays, row, Ink.all[at])
  }

  claim if succeeds { io.File.add.calls.size == 4 and io.File.add never failed }

  for ink in Ink.all { files[Int(ink)].add(encode_row(row, ink)) }
}

fn header(size: PageSize) -> Text { "P5\n{size.width} {size.height}\n255\n" }

fn encode_row(row: Row, ink: Ink) -> List<u8> {
  claim are_grays_of(result, row, ink)

  var grays = List.filled(row.width, u8(0))
  invert(row.plane(ink), edit grays)
  grays
}

simd fn invert(from: [u8], edit to: [u8]) {
  require from.size == to.size
  claim every x in 0..from.size { to[x] == 255 - from[x] }

  for x in 0..from.size { to[x] = 255 - from[x] }
}
