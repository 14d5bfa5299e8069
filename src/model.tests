// A slow, plain version of trapping, written from README.md and NOTES.md. It calls none of the
// program's code.
import ./color { Color }
import ./pictures { Page, cmyk }

pub fn inks(color: Color) -> [Int; 4] {
  [Int(color.cyan), Int(color.magenta), Int(color.yellow), Int(color.black)]
}

// A neutral density of so many hundredths, rounded down to the units of `density`.
pub fn hundredths(count: Int) -> Int { count * 50 * 255 / 100 }

// Each ink is weighed by its solid density, in fiftieths.
pub fn density(color: Color) -> Int {
  [c, m, y, k] = inks(color)
  30 * c + 38 * m + 8 * y + 85 * k
}

// The most that rounding its inks can move a color's density by.
const rounding = density(cmyk(1, 1, 1, 1))

// In 255ths of each ink, how far grain may stray from a flat color, and a shade from its own.
const grain = 12
const widest_margin = 24

fn has_more_of_an_ink(a: Color, b: Color, step: Int) -> Bool {
  [0, 1, 2, 3].any(i => inks(a)[i] - inks(b)[i] >= step)
}

pub fn is_lighter(a: Color, b: Color) -> Bool {
  (density(a), a.black, a.magenta, a.cyan) < (density(b), b.black, b.magenta, b.cyan)
}

fn is_boundary(light: Color, dark: Color, step: Int) -> Bool {
  has_more_of_an_ink(dark, light, step) and is_lighter(light, dark)
}

fn needs_trap(source: Color, target: Color, step: Int) -> Bool {
  is_boundary(source, target, step) and has_more_of_an_ink(source, target, step)
}

// Returns the places on the page that are no farther than `radius` from (x, y).
pub fn places_near(page: Page, x: Int, y: Int, radius: Int) -> List<(Int, Int)> {
  var places = List<(Int, Int)>()
  for v in max(y - radius, 0)..min(y + radius + 1, page.size) {
    for u in max(x - radius, 0)..min(x + radius + 1, page[v].size) {
      if (u - x) * (u - x) + (v - y) * (v - y) <= radius * radius { places.push((u, v)) }
    }
  }

  places
}

// Returns the colors of the pixel and of the eight around it, as far as they're on the page.
pub fn colors_around(page: Page, x: Int, y: Int) -> List<Color> {
  places_near(page, x, y, 2)
    .filter(((u, v)) => (u - x).abs() <= 1 and (v - y).abs() <= 1)
    .map(((u, v)) => page[v][u])
}

fn are_alike(a: Color, b: Color, margin: Int) -> Bool {
  not has_more_of_an_ink(a, b, margin + 1) and not has_more_of_an_ink(b, a, margin + 1)
}

fn change(from: Color, to: Color) -> [Int; 4] {
  (a, b) = (inks(from), inks(to))
  [b[0] - a[0], b[1] - a[1], b[2] - a[2], b[3] - a[3]]
}

fn is_blend(color: Color, from: Color, to: Color) -> Bool {
  (part, whole) = (change(from, color), change(from, to))
  [0, 1, 2, 3].all(
    i => min(whole[i], 0) <= part[i] <= max(whole[i], 0) and [0, 1, 2, 3].all(j => {
      (part[i] * whole[j] - part[j] * whole[i]).abs() <= 2 * (whole[i].abs() + whole[j].abs())
    })
  )
}

// Returns the colors that are within two pixels of (x, y) each way, a row at a time.
fn nearby(page: Page, x: Int, y: Int) -> List<Color> {
  page[max(y - 2, 0)..min(y + 3, page.size)].flat_map(
    row => copy row[max(x - 2, 0)..min(x + 3, row.size)]
  )
}

// Whether the color fills a square of 3 by 3 within three pixels each way, or all the page allows.
fn is_flat(page: Page, x: Int, y: Int, color: Color, margin: Int) -> Bool {
  (width, height) = (min(page[0].size, 3), min(page.size, 3))
  for top in max(y - 3, 0)..=min(y + 4, page.size) - height {
    for left in max(x - 3, 0)..=min(x + 4, page[0].size) - width {
      if page[top..top + height].all(
        row => row[left..left + width].all(c => are_alike(c, color, margin))
      ) {
        return true
      }
    }
  }

  false
}

fn end_at(page: Page, x: Int, y: Int, other: Color) -> Color {
  here = page[y][x]
  if is_flat(page, x, y, here, 0) { return here }

  ends = [here] + nearby(page, x, y).filter(color => is_blend(here, color, other))
  progress = ends.map(end => [0, 1, 2, 3].sum(i => inks(end)[i] * change(other, here)[i]))
  ends[progress.find(progress.max() else panic("there's one")) else panic("it's there")]
}

fn may_be_blend(page: Page, x: Int, y: Int, other: Color) -> Bool {
  end = end_at(page, x, y, other)
  thirds = nearby(page, x, y).filter(color => color != end and color != other)
  thirds.any(third => is_blend(third, end, other) or is_blend(other, end, third))
    and not is_flat(page, x, y, end, grain)
}

// A color that spreads from a pixel, and how much of each ink it gives.
pub data Source { color: Color, gives: List<Int>, may_be_blend: Bool, shades: Shades? }

data Shades { color: Color, margin: Int, drift: Int }

pub fn Source.counts_as_shade(self, target: Color) -> Bool {
  shades = @shades else return false
  are_alike(target, shades.color, shades.margin)
    and density(shades.color) - density(target)
      <= max(hundredths(8), fading(shades.color, shades.drift))
}

// How much density a color loses with so much less of each ink.
fn fading(color: Color, drift: Int) -> Int {
  [c, m, y, k] = inks(color)
  30 * min(c, drift) + 38 * min(m, drift) + 8 * min(y, drift) + 85 * min(k, drift)
}

fn drift_at(width: Int) -> Int { min(2 + width / 4, widest_margin) }

fn are_close(a: Color, b: Color, drift: Int) -> Bool {
  darker = if is_lighter(a, b) { b } else { a }
  (density(a) - density(b)).abs() <= max(hundredths(4), fading(darker, drift))
}

fn can_open_gap(a: Color, b: Color, step: Int) -> Bool {
  needs_trap(a, b, step) or needs_trap(b, a, step)
}

fn has_inks_of(a: Color, b: Color) -> Bool {
  [0, 1, 2, 3].all(i => inks(a)[i] > 0 or inks(b)[i] == 0)
}

// Returns what spreads from (x, y), because of each pixel that touches it.
pub fn sources_at(page: Page, x: Int, y: Int, width: Int, step: Int) -> List<Source> {
  drift = drift_at(width)
  places_near(page, x, y, 1).filter_map(((u, v)) => {
    (here, other) = (page[y][x], page[v][u])
    if here == Color {} or other == Color {} or are_alike(here, other, step - 1) { return none }

    is_close = are_close(here, other, drift)
    if not is_close and not is_boundary(here, other, step) { return none }

    (end, far_end) = (end_at(page, x, y, other), end_at(page, u, v, here))
    if is_close and not is_boundary(end, far_end, step) { return none }

    stands_in = is_close
      and (are_close(end, far_end, drift)
        or is_lighter(other, here)
        or (can_open_gap(here, other, step) and not is_boundary(end, here, step)))
    if not stands_in and not is_boundary(here, other, step) { return none }

    margin = if is_flat(page, u, v, far_end, 0) { drift } else { widest_margin }
    var shades: Shades? = none
    if stands_in and [0, 1, 2, 3].all(i => inks(here)[i] * inks(other)[i] == 0) {
      shades = Shades { color: other, margin, drift }
    } else if stands_in and not (has_inks_of(far_end, end) and may_be_blend(page, u, v, here)) {
      shades = Shades { color: far_end, margin, drift }
    }

    rounding_matters = is_close or (density(other) - density(here)) * step <= rounding * 255
    is_turned = rounding_matters and needs_trap(here, end, step) and is_lighter(end, other)
    color = if stands_in or is_turned { end } else { here }
    is_unsure = may_be_blend(page, x, y, other)
    gives = inks_offered(page, x, y, color, other, if is_unsure { Color {} } else { end }, step)
    Source { color, gives, may_be_blend: rounding_matters and is_unsure, shades }
  })
}

fn Source.goes_under(self, target: Color, step: Int) -> Bool {
  is_rounded = @may_be_blend
    and has_inks_of(@color, target)
    and (density(target) - density(@color)).abs() <= rounding
  is_shade = @counts_as_shade(target)
  can_open_gap(@color, target, step) and (is_lighter(@color, target) or is_shade) and not is_rounded
}

// Returns how much of each ink a color spreads from (x, y), because of its neighbor `toward`.
fn inks_offered(
  page: Page,
  x: Int,
  y: Int,
  color: Color,
  toward: Color,
  known: Color,
  step: Int,
) -> List<Int> {
  darker = places_near(page, x, y, 1)
    .map(((u, v)) => page[v][u])
    .filter(other => is_boundary(color, other, step))
  lighter = colors_around(page, x, y).filter(other => is_lighter(other, color))

  List.filled_by(4, i => {
    var offered = inks(color)[i]
    changes = darker.map(other => inks(other)[i] - inks(color)[i])
    if inks(page[y][x])[i] == 0 { return 0 }
    if changes.any(rise => rise > 0)
        and changes.all(rise => rise >= 0)
        and inks(toward)[i] >= offered {
      for other in lighter + [known] { offered = min(offered, inks(other)[i]) }
    }

    offered
  })
}

fn share_support(a: [Int], b: [Int]) -> Bool { [0, 1, 2].any(i => a[i] > 0 and b[i] > 0) }

data Rim { x: Int, y: Int, is_sharp: Bool, allows: [Int; 4] }

fn rim_at(page: Page, x: Int, y: Int, step: Int, black: Int) -> Rim? {
  (here, around) = (page[y][x], colors_around(page, x, y))
  if here.black >= black or around.all(other => other.black < black) { return none }

  var allows = inks(here)
  for other in around.filter(color => color.black < here.black) {
    for i in 0..3 { allows[i] = min(allows[i], inks(other)[i]) }
  }

  is_sharp = places_near(page, x, y, 1)
    .any(((u, v)) => { (Int(page[v][u].black) - Int(here.black)).abs() >= step })

  Rim { x, y, is_sharp, allows }
}

fn places_stranded(page: Page, rim: Rim, width: Int, step: Int) -> List<(Int, Int)> {
  places_near(page, rim.x, rim.y, 1).filter(((u, v)) => {
    (here, other) = (page[rim.y][rim.x], page[v][u])
    other.black == 0
      and inks(other).any(amount => amount >= step)
      and share_support(inks(other), inks(here))
      and not share_support(inks(other), rim.allows)
      and (not needs_trap(other, here, step) or are_close(other, here, drift_at(width)))
  })
}

// Returns what each pixel keeps, when a black is one with at least this much black ink.
fn keep_away(page: Page, width: Int, step: Int, black: Int) -> Page {
  if width == 0 { return page }

  rims = List.filled_by(page.size, y => {
    List.filled_by(page[y].size, x => rim_at(page, x, y, step, black))
  })

  stranded = rims.map(
    row => row.map(rim => rim.map(found => places_stranded(page, found, width, step)) else [])
  )

  List.filled_by(page.size, y => List.filled_by(page[y].size, x => {
    (here, is_rim) = (page[y][x], rims[y][x] is not none)
    if here.black < black and not is_rim { return here }

    near = places_near(page, x, y, width).filter_map(((u, v)) => rims[v][u])
    if not near.any(rim => rim.is_sharp) { return here }

    trimmed = List.filled_by(3, i => {
      allowed = near.map(rim => rim.allows[i]).max() else panic("one of them is sharp")
      lost = max(inks(here)[i] - allowed, 0)
      inks(here)[i] - if is_rim { min(lost, Int(here.black)) } else { lost }
    })

    var kept = copy trimmed
    for (u, v) in near.flat_map(rim => stranded[rim.y][rim.x]) {
      other = inks(page[v][u])
      if (u - x) * (u - x) + (v - y) * (v - y) > width * width { continue }
      if share_support(trimmed, other) { continue }
      for i in 0..3 { kept[i] = max(kept[i], min(inks(here)[i], other[i])) }
    }

    cmyk(u8(kept[0]), u8(kept[1]), u8(kept[2]), here.black)
  }))
}

// Support inks are kept away if `black` is given.
pub fn plain_trap(
  page: Page,
  width: Int,
  step: Int,
  limit: Int,
  black: Int? = none,
  strength: Int = 100,
) -> Page {
  kept = if black is some(level) { keep_away(page, width, step, level) } else { page }
  sources = List.filled_by(page.size, y => {
    List.filled_by(page[y].size, x => sources_at(page, x, y, width, step))
  })

  List.filled_by(page.size, y => List.filled_by(page[y].size, x => {
    (target, base) = (page[y][x], inks(kept[y][x]))
    hides_trap = density(target) >= hundredths(120)
    var added = [0; 4]
    for (u, v) in places_near(page, x, y, width) {
      for source in sources[v][u] {
        reach = if hides_trap or density(source.color) >= hundredths(120) {
          width
        } else {
          (width + 1) / 2
        }

        if (u - x) * (u - x) + (v - y) * (v - y) > reach * reach { continue }
        if not source.goes_under(target, step) { continue }
        for i in 0..4 { added[i] = max(added[i], source.gives[i] - base[i]) }
      }
    }

    for i in 0..4 {
      if hides_trap or added[i] == 0 { continue }
      added[i] = added[i] * strength / 100
      if base[i] + added[i] == 0 { added[i] = 1 }
    }

    room = max(limit - base.sum(), 0)
    needed = added.sum()
    mixed = List.filled_by(4, i => {
      u8(base[i] + if needed > room { added[i] * room / needed } else { added[i] })
    })

    Color { cyan: mixed[0], magenta: mixed[1], yellow: mixed[2], black: mixed[3] }
  }))
}
