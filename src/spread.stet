// Spreads nearby edges into one row.
//
// Each edge covers a span of the row. Deciding which pixels take a color costs far more than noting
// a span, and the edges near a block nearly always have one color. So each block gathers spans as
// bit masks, and only looks at its pixels when the color changes or the row is finished.
import masks
import ./color { Color, Step, Total, add_within_limit, paper, spreads_under }
import ./edges { Edge }
import ./row { Block, Length, Row, block_size }

pub data Settings { trap_width: Length, step: Step, ink_limit: Total }

// How far ink spreads under a color that's too light to hide a trap of the full width.
pub fn Settings.narrow_width(self) -> Length { @trap_width.ceil_div(2) }

// How many pixels gained ink, and how many got less than their whole trap because of the limit.
pub data Counts { changed: Int = 0, limited: Int = 0 }

// The ink on its way into one block. `wide` and `narrow` have a bit for each pixel that `color`
// reaches at those widths. `trap` has the colors that came before it, where they were accepted.
data Pending { trap: Block = Block {}, color: Color = paper, wide: u32 = 0, narrow: u32 = 0 }

pub type Spreader { settings: Settings, blocks: List<Pending> = [], pub readonly counts: Counts }

pub fn Spreader.new(settings: Settings) -> Spreader { Spreader { settings, counts: Counts {} } }

// Notes the edges of a row that's `distance` rows above or below `row`.
pub simd fn Spreader.add_edges(edit self, row: Row, edges: [Edge], distance: Length) {
  wide = half_chord(@settings.trap_width, distance) else return
  narrow = half_chord(@settings.narrow_width(), distance)
  @blocks.grow_to(row.block_count(), Pending {})

  for edge in edges {
    first = max(edge.start - wide, 0) / block_size
    last = (min(edge.end + wide, row.width) - 1) / block_size
    for index in first..=last {
      x = index * block_size
      edit pending = @blocks[index]
      if pending.color != edge.color {
        if pending.wide != 0 { pending.settle(row.block(x), @settings.step) }
        pending.color = edge.color
      }

      pending.wide |= lanes_between(edge.start - wide - x, edge.end + wide - x)
      if narrow is some(reach) {
        pending.narrow |= lanes_between(edge.start - reach - x, edge.end + reach - x)
      }
    }
  }
}

// Adds all the noted ink to the row, and leaves the spreader ready for the next.
pub simd fn Spreader.apply(edit self, edit row: Row) {
  for index in 0..@blocks.size {
    edit pending = @blocks[index]
    if pending.wide == 0 { continue }

    block = row.block(index * block_size)
    pending.settle(block, @settings.step)
    var trapped = u64(masks.bitmask_x32(lane => pending.trap.color(lane).total() > 0))
    while trapped != 0 {
      lane = masks.first_set_bit(trapped)
      trapped = masks.clear_first_set_bit(trapped)
      (original, trap) = (block.color(lane), pending.trap.color(lane))
      color = add_within_limit(original, trap, @settings.ink_limit)
      row.set_color(index * block_size + lane, color)
      @counts.changed += Int(color != original)
      @counts.limited += Int(color != original.over(trap))
    }

    pending = Pending {}
  }
}

// Moves the pending color into `trap`, at the pixels that it reaches and spreads under.
inline fn Pending.settle(edit self, block: Block, step: Step) {
  hidden = masks.bitmask_x32(lane => block.color(lane).hides_trap())
  darker = masks.bitmask_x32(lane => spreads_under(@color, block.color(lane), step))
  accepted = darker & (@narrow | (@wide & hidden))

  // Working on a copy, with a mask in place of a branch, is what lets this loop be vectorized.
  var trap = @trap
  color = @color
  for lane in 0..block_size {
    mask: u8 = if (accepted >> lane) & 1 == 1 { 255 } else { 0 }
    added = Color {
      cyan: color.cyan & mask,
      magenta: color.magenta & mask,
      yellow: color.yellow & mask,
      black: color.black & mask,
    }

    trap.set_color(lane, trap.color(lane).over(added))
  }

  @trap = trap
  (@wide, @narrow) = (0, 0)
}

// Returns how far a disc reaches sideways in a row at this distance from its center, or none if it
// misses the row.
fn half_chord(radius: Length, distance: Length) -> Int? {
  claim (result is none) == (distance > radius)
  claim if result is some(reach) {
    reach * reach + distance * distance <= radius * radius
      and (reach + 1) * (reach + 1) + distance * distance > radius * radius
  }

  if distance > radius { return none }
  (radius * radius - distance * distance).isqrt()
}

// Returns a bit for each of a block's lanes that's in `start..end`.
inline fn lanes_between(start: Int, end: Int) -> u32 { lanes_before(end) & ~lanes_before(start) }

inline fn lanes_before(end: Int) -> u32 { u32((u64(1) << end.clamp(0, block_size)) - 1) }
