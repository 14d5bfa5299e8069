// Holds a pixel's trap to the total ink limit.
import ./color { Color, InkSum }
import ./rules { has_all_ink_of, ink_sum }

// Spreads as much of `trap` beneath `original` as the limit allows. If it doesn't all fit, each
// added ink is cut in the same proportion, which keeps the trap's hue.
pub fn add_within_limit(original: Color, trap: Color, limit: InkSum) -> Color {
  // Added ink never takes a pixel past the limit.
  claim result == original or ink_sum(result) <= limit

  // No ink is taken away, and none is added that the trap doesn't have.
  claim has_all_ink_of(result, original) and has_all_ink_of(original.over(trap), result)

  // A trap that fits is added whole. One that doesn't fills the room, but for rounding.
  claim if ink_sum(original.over(trap)) <= limit {
    result == original.over(trap)
  } else {
    ink_sum(result) > limit - 4
  }

  wanted = original.over(trap)
  if wanted.ink_sum() <= limit { return wanted }
  if original.ink_sum() >= limit { return original }

  room = Int(limit - original.ink_sum())
  needed = Int(wanted.ink_sum() - original.ink_sum())
  cut = Color {
    cyan: part_way(original.cyan, wanted.cyan, room, needed),
    magenta: part_way(original.magenta, wanted.magenta, room, needed),
    yellow: part_way(original.yellow, wanted.yellow, room, needed),
    black: part_way(original.black, wanted.black, room, needed),
  }

  // Each of the four divisions rounds down by less than one.
  prove (room - 4) * needed < (ink_sum(cut) - ink_sum(original)) * needed <= room * needed
  cut
}

fn part_way(from: u8, to: u8, room: Int, needed: Int) -> u8 {
  require from <= to, 0 < room < needed <= 4 * 255
  claim from <= result <= to
  claim 0 <= (to - from) * room - (result - from) * needed < needed

  from + u8(Int(to - from) * room / needed)
}
