import random
import ./jobs { at_width, trap }
import ./pictures { Page, picture, random_color, random_page, row_of }

pub fn preview_of(page: Page, shift: Length) -> List<u8> {
  var preview = Preview(page.size, shift), pixels = List<u8>()
  for colors in page {
    preview.add_row(row_of(colors))
    expect preview.rows.size <= shift + 1
    while preview.next_row() is some(row) { pixels.extend(row) }
  }

  pixels
}

pub fn has_white(pixels: [u8]) -> Bool { pixels.chunks(3).any(pixel => pixel == [255, 255, 255]) }

test "paper is white, and each solid ink has its usual color" {
  expect preview_of(picture(". C M Y K"), 0)
    == [255, 255, 255, 0, 174, 239, 236, 0, 140, 255, 242, 0, 35, 31, 32]
}

test "a shift opens a sliver between colors that aren't trapped" {
  expect preview_of(picture("CCCMMM"), 2) == preview_of(picture("CC..MM"), 0)
  expect preview_of(picture("Y Y Y K K K"), 2) == preview_of(picture("Y Y . . K K"), 0)
}

test "the page's sides show no white, however far the plates move" {
  page = picture("gg gg gg")
  expect preview_of(page, each(1, 5, (1 << 31) - 1)) == preview_of(page, 0)
}

test "the preview matches a plain version" (seed: Int) {
  var rng = random.new(seed)
  palette = List.filled_by(5, _ => random_color(edit rng))
  page = random_page(edit rng, palette)
  shift = rng.below(1 << rng.below(8))
  (height, width) = (page.size, page[0].size)
  var expected = List<u8>()
  for y in 0..height {
    for x in 0..width {
      (red, green, blue) = screen_color(Color {
        cyan: page[y][min(x + shift / 2, width - 1)].cyan,
        magenta: page[y][max(x - (shift + 1) / 2, 0)].magenta,
        yellow: page[min(y + shift / 2, height - 1)][x].yellow,
        black: page[max(y - shift / 2, 0)][x].black,
      })

      expected.extend([red, green, blue])
    }
  }

  expect preview_of(page, shift) == expected
}

test "once it's trapped, a page of solid inks shows no white at the default shift" (seed: Int) {
  var rng = random.new(seed), palette = copy picture("CMYKRGB")[0]
  rng.shuffle(edit palette)
  page = random_page(edit rng, palette[..2 + rng.below(6)])
  settings = at_width(rng.below(12))
  expect not has_white(preview_of(trap(page, settings).0, settings.narrow_width()))
}
