// Why gathering the rims of the nearby rows, one row after another, trims a pixel by the rules.
part of keep_away

// What has been noted for one pixel.
spec data Noted { allowed: Color, is_near_sharp: Bool, is_rim: Bool }

spec fn Allowance.noted_at(self, lane: Lane) -> Noted {
  opaque

  Noted {
    allowed: @allowed.color(lane),
    is_near_sharp: has_bit32(@near_sharp, lane),
    is_rim: has_bit32(@rims, lane),
  }
}

spec fn noted_at(blocks: [Allowance], x: Int) -> Noted {
  if x < 0 or x / block_size >= blocks.size {
    return Noted { allowed: paper, is_near_sharp: false, is_rim: false }
  }

  blocks[x / block_size].noted_at(x % block_size)
}

spec fn reaches(run: RimRun, distance: Int, x: Int, trap_width: Int) -> Bool {
  is_within(max(max(run.start - x, x - (run.end - 1)), 0), distance, trap_width)
}

spec fn with_run(noted: Noted, run: RimRun, distance: Int, x: Int, trap_width: Int) -> Noted {
  opaque

  if not reaches(run, distance, x, trap_width) { return noted }
  Noted {
    allowed: noted.allowed.over(run.value.allows),
    is_near_sharp: noted.is_near_sharp or run.value.is_sharp,
    is_rim: noted.is_rim or (distance == 0 and run.start <= x < run.end),
  }
}

spec fn with_runs(
  noted: Noted,
  runs: [RimRun],
  distance: Int,
  x: Int,
  trap_width: Length,
) -> Noted {
  claim if distance > trap_width { result == noted }

  last = runs.last() else return noted
  before = with_runs(noted, runs[..runs.size - 1], distance, x, trap_width)
  with_run(before, last, distance, x, trap_width)
}

spec fn has_noted(noted: Noted, rim: Rim, is_own: Bool) -> Bool {
  has_all_ink_of(noted.allowed, rim.allows)
    and (noted.is_near_sharp or not rim.is_sharp)
    and (noted.is_rim or not is_own)
}

// Whether `noted` has every rim near (x, y) from the rows above `end`, and only rims that are near.
spec fn is_noted(noted: Noted, page: [Row], end: Int, x: Int, y: Int, settings: Settings) -> Bool {
  opaque

  has_enough = every from: RimPlace {
    if from.y < end and is_rim_in_reach(page, from, x, y, settings) {
      has_noted(noted, from.rim, from.x == x and from.y == y)
    }
  }

  allows_no_more = every ink: Ink {
    amount(noted.allowed, ink) == 0 or any from: RimPlace {
      is_rim_in_reach(page, from, x, y, settings)
        and amount(from.rim.allows, ink) == amount(noted.allowed, ink)
    }
  }

  is_near_sharp = any from: RimPlace {
    is_rim_in_reach(page, from, x, y, settings) and from.rim.is_sharp
  }

  has_enough
    and allows_no_more
    and (is_near_sharp or not noted.is_near_sharp)
    and (is_rim(page, x, y, settings) or not noted.is_rim)
}

proof fn far_rims_are_not_near(page: [Row], x: Int, y: Int, settings: Settings) {
  claim every from: RimPlace {
    if is_rim_in_reach(page, from, x, y, settings) {
      max(y - settings.trap_width, 0) <= from.y <= min(y + settings.trap_width, page.size - 1)
    }
  }
}

proof fn runs_add_their_rims(
  noted: Noted,
  runs: [RimRun],
  distance: Int,
  x: Int,
  trap_width: Length,
) {
  spec sum = with_runs(noted, runs, distance, x, trap_width)
  claim has_all_ink_of(sum.allowed, noted.allowed)
  claim (sum.is_near_sharp or not noted.is_near_sharp) and (sum.is_rim or not noted.is_rim)
  claim every run in runs {
    if reaches(run, distance, x, trap_width) {
      has_noted(sum, run.value, distance == 0 and run.start <= x < run.end)
    }
  }

  claim every ink: Ink {
    amount(sum.allowed, ink) == amount(noted.allowed, ink) or any run in runs {
      reaches(run, distance, x, trap_width)
        and amount(run.value.allows, ink) == amount(sum.allowed, ink)
    }
  }

  claim sum.is_near_sharp == noted.is_near_sharp
    or any run in runs { reaches(run, distance, x, trap_width) and run.value.is_sharp }

  claim sum.is_rim == noted.is_rim or any run in runs {
    reaches(run, distance, x, trap_width) and distance == 0 and run.start <= x < run.end
  }

  if runs.size > 0 {
    runs_add_their_rims(noted, runs[..runs.size - 1], distance, x, trap_width)
  }
}

// A run reaches a pixel exactly if its nearest pixel does.
proof fn reaching_run_is_near(
  run: RimRun,
  runs: [RimRun],
  page: [Row],
  v: Length,
  x: Length,
  y: Int,
  settings: Settings,
) {
  require are_rims_of(runs, page, v, settings), runs.has(run)
  require reaches(run, (v - y).abs(), x, settings.trap_width)
  claim any from: RimPlace {
    is_rim_in_reach(page, from, x, y, settings) and from.rim == run.value
  }

  claim if run.start <= x < run.end { is_rim(page, x, v, settings) }

  spec nearest = min(max(x, run.start), run.end - 1)
  prove covers(runs, nearest, run.value)
  prove is_rim_in_reach(page, RimPlace { x: nearest, y: v, rim: run.value }, x, y, settings)
}

proof fn near_rim_has_a_run(
  from: RimPlace,
  runs: [RimRun],
  page: [Row],
  x: Int,
  y: Int,
  settings: Settings,
) {
  require are_rims_of(runs, page, from.y, settings), is_rim_in_reach(page, from, x, y, settings)
  claim any run in runs {
    run.value == from.rim
      and run.start <= from.x < run.end
      and reaches(run, (from.y - y).abs(), x, settings.trap_width)
  }

  prove covers(runs, from.x, from.rim)
}

proof fn one_more_row(
  noted: Noted,
  runs: [RimRun],
  page: [Row],
  v: Length,
  x: Length,
  y: Length,
  settings: Settings,
) {
  require is_noted(noted, page, v, x, y, settings), are_rims_of(runs, page, v, settings)

  spec distance = (v - y).abs()
  spec sum = with_runs(noted, runs, distance, x, settings.trap_width)
  claim is_noted(sum, page, v + 1, x, y, settings)

  runs_add_their_rims(noted, runs, distance, x, settings.trap_width)
  prove every from: RimPlace {
    if from.y == v and is_rim_in_reach(page, from, x, y, settings) {
      has_noted(sum, from.rim, from.x == x and from.y == y)
    }
  } by {
    near_rim_has_a_run(from, runs, page, x, y, settings)
  }

  prove every run in runs {
    if reaches(run, distance, x, settings.trap_width) {
      (x < run.start or x >= run.end or is_rim(page, x, v, settings)) and any from: RimPlace {
        is_rim_in_reach(page, from, x, y, settings) and from.rim == run.value
      }
    }
  } by {
    reaching_run_is_near(run, runs, page, v, x, y, settings)
  }
}

spec fn is_cut(color: Color, noted: Noted, level: Int) -> Bool {
  noted.is_near_sharp and (noted.is_rim or color.black >= level)
}

// The color, cut by what has been noted for its pixel.
spec fn cut_by(color: Color, noted: Noted, level: BlackLevel) -> Color {
  opaque

  if is_cut(color, noted, level) { cut(color, noted.allowed, level) } else { color }
}

proof fn all_rims_trim_by_the_rules(
  noted: Noted,
  page: [Row],
  end: Int,
  x: Int,
  y: Int,
  level: BlackLevel,
  settings: Settings,
) {
  require is_noted(noted, page, end, x, y, settings),
    end >= min(y + settings.trap_width + 1, page.size)
  require settings.black_level == level, settings.trap_width > 0, 0 <= y < page.size

  spec before = pixel(page, x, y)
  claim is_trimmed(cut_by(before, noted, level), page, x, y, settings)

  far_rims_are_not_near(page, x, y, settings)
  spec rim = rim_at(page, x, y, settings)
  prove if is_rim(page, x, y, settings) {
    is_rim_in_reach(page, RimPlace { x, y, rim }, x, y, settings)
  }
}

proof fn near_rims_have_runs(
  rims: Deque<List<RimRun>>,
  own: Int,
  page: [Row],
  x: Int,
  y: Int,
  settings: Settings,
) {
  require are_rims_around(rims, own, page, y, settings)
  claim every from: RimPlace {
    if is_rim_in_reach(page, from, x, y, settings) {
      0 <= from.y - y + own < rims.size and covers(rims[from.y - y + own], from.x, from.rim)
    }
  }

  far_rims_are_not_near(page, x, y, settings)
}

// The most of each ink in the colors that a pixel is parted from, on a rim's first `count` sides.
spec fn all_parted(
  trimmed: Color,
  rim: Rim,
  count: Int,
  across: Int,
  down: Int,
  trap_width: Length,
) -> Color {
  claim if down.abs() > trap_width { result == paper }
  claim every side in 0..count {
    has_all_ink_of(result, parted_color(trimmed, rim, side, across, down, trap_width))
  }

  claim every ink: Ink {
    amount(result, ink) == 0 or any side in 0..count {
      amount(parted_color(trimmed, rim, side, across, down, trap_width), ink) == amount(result, ink)
    }
  }

  if count <= 0 { return paper }
  before = all_parted(trimmed, rim, count - 1, across, down, trap_width)
  before.over(parted_color(trimmed, rim, count - 1, across, down, trap_width))
}

spec fn row_regains_no_more(
  kept: Row,
  trimmed: Row,
  page: [Row],
  y: Int,
  settings: Settings,
) -> Bool {
  opaque

  every x in 0..trimmed.width {
    regains_no_more(kept.pixel(x), trimmed.pixel(x), page, x, y, settings)
  }
}

spec fn row_regains_enough(
  kept: Row,
  trimmed: Row,
  page: [Row],
  from: RimPlace,
  y: Int,
  settings: Settings,
) -> Bool {
  opaque

  claim if from.rim.stranded == [paper; 4] { result }

  every x in 0..trimmed.width {
    regains_enough(kept.pixel(x), trimmed.pixel(x), page, from, x, y, settings)
  }
}

proof fn one_more_rim(
  before: Row,
  kept: Row,
  trimmed: Row,
  runs: [RimRun],
  page: [Row],
  next: RimPlace,
  y: Int,
  settings: Settings,
) {
  require are_rims_of(runs, page, next.y, settings), covers(runs, next.x, next.rim)
  require row_regains_no_more(before, trimmed, page, y, settings)
  require every x in 0..trimmed.width {
    parted = all_parted(trimmed.pixel(x), next.rim, 4, next.x - x, next.y - y, settings.trap_width)
    kept.pixel(x) == before.pixel(x).over(pixel(page, x, y).shared_with(parted))
  }

  claim row_regains_no_more(kept, trimmed, page, y, settings)
  claim every from: RimPlace {
    if from == next or row_regains_enough(before, trimmed, page, from, y, settings) {
      row_regains_enough(kept, trimmed, page, from, y, settings)
    }
  }

  prove every x in 0..trimmed.width {
    is_rim_in_reach(page, next, x, y, settings)
      == is_within(next.x - x, next.y - y, settings.trap_width)
  }
}

proof fn chord_reaches_both_ways(reach: Int, radius: Int, across: Int, down: Int) {
  require is_half_chord(reach, radius, down.abs()), across.abs() < 1 << 32
  claim is_within(across, down, radius) == (across.abs() <= reach)
}
