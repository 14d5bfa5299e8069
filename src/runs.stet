// A row's edges and its rims are both kept as runs, since neighboring pixels tend to be the same.

// The pixels `start..end` of one row, each of which has this value.
pub data Run<T> { start: Int, end: Int, value: T }

pub spec fn covers<T: Equal>(runs: [Run<T>], x: Int, value: T) -> Bool {
  opaque

  any run in runs { run.start <= x < run.end and run.value == value }
}

pub spec fn are_within<T>(runs: [Run<T>], width: Int) -> Bool {
  every run in runs { 0 <= run.start < run.end <= width }
}

// Notes that pixel x has this value. A pixel may have several, or be given the same one twice.
pub fn add_pixel<T: Equal + Plain>(edit runs: List<Run<T>>, x: Int, value: T) {
  proved require every run in runs { run.start < run.end }
  claim every width: Int {
    if are_within(old runs, width) and 0 <= x < width { are_within(runs, width) }
  }

  claim every u: Int {
    every other: T {
      covers(runs, u, other) == (covers(old runs, u, other) or (u == x and other == value))
    }
  }

  if edit runs.last() is some(last) and last.start <= x <= last.end and last.value == value {
    last.end = max(last.end, x + 1)
  } else {
    runs.push(Run { start: x, end: x + 1, value })
  }
}
