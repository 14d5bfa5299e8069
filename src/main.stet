// The command line, and the loop that streams a page from its plates to the output folder.
import cli
import io
import system
import ./output
import ./plates { BadPlate, PlateReader }
import ./preview { Preview }
import ./row { Ink, Length, Row }
import ./rules { is_trapped }
import ./sample
import ./settings { Settings, Strength }
import ./spread { Counts }
import ./trapper { Trapper }

// Spreads lighter inks beneath darker neighbors, so that plates that are out of line show no white.
// A plate is an 8-bit binary PGM file, in which black is solid ink.
type Command =
  // trap a page
  | plates(cyan: cli.File, magenta: cli.File, yellow: cli.File, black: cli.File, Options)
  // draw the plates of a cover to try it on
  | sample(SampleOptions)

data Options {
  out: cli.File,             // the folder for the results
  width: Length = 8,         // how far ink spreads under dark colors. It's half as far under others
  limit: InkPercent = 300,   // the total ink that a trap may bring a pixel to
  step: StepPercent = 10,    // how much two inks have to change to make a sharp boundary
  strength: Strength = 100,  // how much of a trap goes under a color that's too light to hide it
  shift: Length?,            // how far apart the preview's plates are (half the width by default)
  keep_away: Bool,           // keep cyan, magenta and yellow away from the edges of a black
  black: BlackPercent?,      // the black ink that makes a black, for --keep-away (90 by default)
}

data SampleOptions {
  out: cli.File,          // the folder for the plates
  dpi: sample.Dpi = 300,  // pixels for each inch of an 8.5 by 11 inch page
}

Command is cli.Cli
SampleOptions is cli.Cli { out as "-o --out FOLDER" }

Options is cli.Cli {
  out as "-o --out FOLDER",
  width as "--width PIXELS",
  limit as "--limit PERCENT",
  step as "--step PERCENT",
  strength as "--strength PERCENT",
  shift as "--shift PIXELS",
  black as "--black PERCENT"
}

type InkPercent = Int where 0 <= it <= 400
type StepPercent = Int where 1 <= it <= 100
type BlackPercent = Int where 75 <= it <= 100

const default_black = 90

fn Options.settings(self) -> Settings {
  // The limit is rounded down, so it's never more than was asked for.
  claim result.ink_limit * 100 <= @limit * 255 < (result.ink_limit + 1) * 100
  claim result.step * 100 <= @step * 255 < (result.step + 1) * 100
  claim result.trap_width == @width and result.strength == @strength
  claim (result.black_level is not none) == @keep_away
  claim if result.black_level is some(level) {
    level * 100 <= (@black else 90) * 255 < (level + 1) * 100
  }

  Settings {
    trap_width: @width,
    step: u8(@step * 255 / 100),
    ink_limit: u16(@limit * 255 / 100),
    black_level: if @keep_away { u8((@black else default_black) * 255 / 100) } else { none },
    strength: @strength,
  }
}

const plate_names = Ink.all.map(plates.file_name)

// Plates with no preview beside them may be originals, so it's the preview that marks results.
const results = output.FileSet { mark: preview.file_name, guarded: plate_names }

// Every command clears its folder of all results, even those that it doesn't write.
claim before output.save_together(_, replaced, _, _) { replaced == results }

type WouldReplaceInput {}
type BlackWithoutKeepAway {}
type MisplacedPlate { name: Text, named_for: Ink, given_as: Ink }

fn trap_plates(inputs: [Path; 4], out: Path, options: Options) {
  // Nothing is saved until each input is known not to be among the files that would be replaced.
  claim before output.save_together(folder, replaced, _, _) {
    every input in inputs {
      any output.would_replace(place, checked, file) returned false {
        place == folder and checked == replaced and file == input
      }
    }
  }

  claim never uses files except [files.read, output.save_together, io.File.add]

  claim before stream_page(_, _, used, _) { used == options.settings() }
  claim if succeeds { stream_page returned _ }

  var reader = PlateReader.open(inputs)
  if inputs.any(input => output.would_replace(out, results, input)) { fail WouldReplaceInput {} }

  settings = options.settings()
  shift = options.shift else settings.narrow_width()
  var counts = Counts {}
  output.save_together(out, results, plate_names + [preview.file_name], files => {
    counts = stream_page(edit reader, files, settings, shift)
  })

  Console.print(summary(counts, reader.size.width * reader.size.height, options.keep_away))
}

// No other code writes a row of a plate, so the claims below cover them all.
claim never uses plates.write_row except [stream_page, save_sample]

spec fn rows_read() -> [Row] { PlateReader.read_row.calls.filter_map(call => call.result) }
spec fn count_written() -> Int { plates.write_row.calls.size }

fn stream_page(
  edit reader: PlateReader,
  files: [io.File],
  settings: Settings,
  shift: Length,
) -> Counts {
  // Each row that's written is the next of those that were read, trapped by the rules.
  claim before plates.write_row(_, row) {
    is_trapped(row, rows_read(), count_written(), (old reader).size.height, settings)
  }

  // No row is left out.
  claim if succeeds { count_written() == reader.size.height }

  size = reader.size
  var trapper = Trapper(size.height, settings), shifted = Preview(size.height, shift)
  plates.write_headers(files, size)
  preview_file = files[Ink.all.size]
  preview_file.add(preview.header(size))

  for y in 0..size.height {
    invariant trapper.page == rows_read() and trapper.next_y == count_written()
    invariant trapper.page.size == y and not trapper.has_row_ready()
    invariant every row in trapper.page { row.width == size.width }
    invariant shifted.rows_to_come() == size.height - trapper.next_y and not shifted.has_row_ready()

    trapper.add_row(reader.read_row())
    while trapper.next_row() is some(row) {
      invariant trapper.page == rows_read() and trapper.next_y == count_written()
      invariant shifted.rows_to_come() == size.height - trapper.next_y
        and not shifted.has_row_ready()

      plates.write_row(files, row)
      write_preview(edit shifted, row, preview_file)
    }
  }

  reader.expect_end()
  trapper.counts()
}

// Adds a row to the preview, and writes all of the preview's rows that are then ready.
fn write_preview(edit shifted: Preview, take row: Row, file: io.File) {
  proved require shifted.rows_to_come() > 0 and not shifted.has_row_ready()
  claim shifted.rows_to_come() == (old shifted).rows_to_come() - 1
  claim if succeeds { not shifted.has_row_ready() }

  shifted.add_row(row)
  while shifted.next_row() is some(pixels) { file.add(pixels) }
}

fn summary(counts: Counts, pixels: Int, keep_away: Bool) -> Text {
  added = "Added ink to {counts.changed.with_commas()} of {pixels.with_commas()} pixels. "
    + "The ink limit held back {counts.limited.with_commas()}."
  if not keep_away { return added }
  "{added}\nKept ink away from {counts.kept_away.with_commas()} of {pixels.with_commas()} pixels."
}

fn save_sample(out: Path, dpi: sample.Dpi) {
  size = sample.size(dpi)
  output.save_together(out, results, plate_names, files => {
    plates.write_headers(files, size)
    for y in 0..size.height { plates.write_row(files, sample.draw_row(dpi, y)) }
  })
}

// A plate's ink comes from its place on the command line, so its name mustn't say otherwise.
fn check_name(plate: cli.File, given_as: Ink) {
  if plates.ink_named_by(plate.text()) is some(named_for) and named_for != given_as {
    fail MisplacedPlate { name: plate.text(), named_for, given_as }
  }
}

fn MisplacedPlate.message(self) -> LogLine {
  name = system.unquoted_line(@name)
  "{name} is named for {@named_for.name}, but it's in the place of the {@given_as.name} plate"
}

fn run(command: Command) {
  match command {
    :plates(cyan, magenta, yellow, black, options) => {
      if options.black is not none and not options.keep_away { fail BlackWithoutKeepAway {} }
      for i, plate in [cyan, magenta, yellow, black] { check_name(plate, Ink.all[i]) }

      inputs = [cyan.path(), magenta.path(), yellow.path(), black.path()]
      trap_plates(inputs, options.out.path(), options)
    }
    :sample(options) => save_sample(options.out.path(), options.dpi)
  }
}

fn main() -> u8 {
  command = cli.read<Command>("trap") catch e { return cli.report(e) }
  run(command) catch failure {
    return match failure {
      BadPlate(e) => io.report(1, "trap: {e.name}: {system.unquoted_line(e.problem.message)}")
      io.Error(e) => io.report(1, "trap: {system.unquoted_line(e.unquoted())}")
      WouldReplaceInput(_) => cli.report(cli.invalid("trap", "--out would replace an input plate"))
      output.UnmarkedFiles(_) => {
        cli.report(cli.invalid("trap", "--out has plates but no preview, so they may be originals"))
      }
      MisplacedPlate(e) => cli.report(cli.invalid("trap", e.message()))
      BlackWithoutKeepAway(_) => cli.report(cli.invalid("trap", "--black needs --keep-away"))
    }
  }

  0
}
