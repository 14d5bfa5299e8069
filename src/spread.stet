// Spreads nearby edges into one row.
//
// Each edge covers a span of the row. Deciding which pixels take a color costs far more than noting
// a span, and the edges near a block nearly always have one color. So each block gathers spans as
// bit masks, and only looks at its pixels when the color changes or the row is finished.
import masks
import ./color { Color, has_more_of_an_ink, paper }
import ./edges { Edge }
import ./limit { add_within_limit }
import ./offers { Offer, lanes_under }
import ./row { Block, Lane, Length, Row, block_size }
import ./rules { goes_under, is_within, reach_of }
import ./runs { are_within }
import ./settings { Settings, Step }
import ./strength { add_at_strength }

part proofs/spread

// How many pixels ended with more of some ink, how many got less than their whole trap because of
// the limit, and how many ended with less of some ink.
pub data Counts { changed: Int = 0, limited: Int = 0, kept_away: Int = 0 }

// The ink on its way into one block. `wide` and `narrow` have a bit for each pixel that `offer`
// reaches at those widths. `trap` has the ink of the offers before it, where they were accepted.
data Pending {
  trap: Block = Block {},
  offer: Offer = Offer { color: paper, ink: paper },
  wide: u32 = 0,
  narrow: u32 = 0,
}

pub type Spreader {
  pub readonly settings: Settings,
  blocks: List<Pending> = [],
  pub readonly counts: Counts,
}
  claim every pending in @blocks { pending.is_valid() }

pub fn Spreader.new(settings: Settings) -> Spreader { Spreader { settings, counts: Counts {} } }

// Notes the edges of a row that's `distance` rows above or below `row`.
pub simd fn Spreader.add_edges(edit self, row: Row, edges: [Edge], distance: Length) {
  proved require are_within(edges, row.width)
  claim @settings == old @settings
  claim every x in 0..row.width {
    @trap_at(row, x)
      == with_edges((old self).trap_at(row, x), edges, distance, x, row.pixel(x), @settings)
  }

  prove every x in 0..row.width {
    if distance > @settings.trap_width {
      with_edges(@trap_at(row, x), edges, distance, x, row.pixel(x), @settings) == @trap_at(row, x)
    }
  } by {
    far_edges_add_nothing(@trap_at(row, x), edges, distance, x, row.pixel(x), @settings)
  }

  wide = half_chord(@settings.trap_width, distance) else return
  narrow = half_chord(@settings.narrow_width(), distance)
  @blocks.grow_to(row.block_count(), Pending {})

  for at, edge in edges {
    invariant every x in 0..row.width {
      @trap_at(row, x)
        == with_edges((old self).trap_at(row, x), edges[..at], distance, x, row.pixel(x), @settings)
    }

    @add_edge(row, edge, wide, narrow, proof_only(distance))
  }
}

// Notes an edge that reaches this far sideways at each width.
inline fn Spreader.add_edge(
  edit self,
  row: Row,
  edge: Edge,
  wide: Int,
  narrow: Int?,
  distance: ProofOnly<Length>,
) {
  proved require 0 <= edge.start < edge.end <= row.width, @blocks.size >= row.block_count()
  proved require is_half_chord(wide, @settings.trap_width, distance)
  proved require is_half_chord(narrow, (@settings.trap_width + 1) / 2, distance)
  claim @settings == old @settings and @blocks.size == old @blocks.size
  claim every x in 0..row.width {
    @trap_at(row, x)
      == with_edge((old self).trap_at(row, x), edge, distance, x, row.pixel(x), @settings)
  }

  first = max(edge.start - wide, 0) / block_size
  last = (min(edge.end + wide, row.width) - 1) / block_size
  prove every x in 0..row.width {
    if x / block_size < first or x / block_size > last {
      with_edge(@trap_at(row, x), edge, distance, x, row.pixel(x), @settings) == @trap_at(row, x)
    }
  }

  for index in first..last + 1 {
    @blocks[index].add_edge(row, index * block_size, edge, wide, narrow, @settings, distance)
  }
}

// The same, for the block that starts at pixel `start`.
inline fn Pending.add_edge(
  edit self,
  row: Row,
  start: Int,
  edge: Edge,
  wide: Int,
  narrow: Int?,
  settings: Settings,
  distance: ProofOnly<Length>,
) {
  proved require @is_valid(), 0 <= start < row.width, 0 <= edge.start < edge.end <= row.width
  proved require edge.start - wide < start + block_size, start < edge.end + wide
  proved require is_half_chord(wide, settings.trap_width, distance)
  proved require is_half_chord(narrow, (settings.trap_width + 1) / 2, distance)
  claim @is_valid()
  claim every x in start..start + block_size {
    before = (old self).trap_at(x - start, row.pixel(x), settings.step)
    @trap_at(x - start, row.pixel(x), settings.step)
      == with_edge(before, edge, distance, x, row.pixel(x), settings)
  }

  if @offer != edge.value {
    if @wide != 0 { @settle(row.block(start), settings.step) }
    @offer = edge.value
  }

  prove every x in start..start + block_size {
    @trap_at(x - start, row.pixel(x), settings.step)
      == (old self).trap_at(x - start, row.pixel(x), settings.step)
  }

  @wide = with_lanes(@wide, edge.start - wide - start, edge.end + wide - start)
  if narrow is some(reach) {
    @narrow = with_lanes(@narrow, edge.start - reach - start, edge.end + reach - start)
  }
}

// Adds all the noted ink to the row, and leaves the spreader ready for the next. If ink has been
// kept away from the row, `artwork` is the row as it came, which decides where a trap goes and
// whether it's hidden.
pub simd fn Spreader.apply(edit self, edit row: Row, artwork: Row?) {
  proved require (artwork else row).width == row.width
  claim @is_empty() and @settings == old @settings and row.width == old row.width
  claim every x in 0..row.width {
    drawn = artwork else old row
    row.pixel(x)
      == with_trap((old row).pixel(x), (old self).trap_at(drawn, x), drawn.pixel(x), @settings)
  }

  for index in 0..@blocks.size {
    invariant every x in 0..row.width {
      (before, drawn) = ((old row).pixel(x), artwork else old row)
      row.pixel(x)
        == if x / block_size < index {
          with_trap(before, (old self).trap_at(drawn, x), drawn.pixel(x), @settings)
        } else {
          before
        }
    }

    @blocks[index].apply(edit row, artwork, index * block_size, @settings, edit @counts)
  }

  if artwork is some(drawn) { @counts.kept_away += count_with_less_ink(row, drawn) }
}

// The same, for the block that starts at pixel `start`.
inline fn Pending.apply(
  edit self,
  edit row: Row,
  artwork: Row?,
  start: Int,
  settings: Settings,
  edit counts: Counts,
) {
  proved require @is_valid(), start >= 0, (artwork else row).width == row.width
  claim @is_valid() and @wide == 0 and row.width == old row.width
  claim every x in 0..row.width {
    (before, drawn) = ((old row).pixel(x), (artwork else old row).pixel(x))
    row.pixel(x)
      == if start <= x < start + block_size {
        with_trap(before, (old self).trap_at(x - start, drawn, settings.step), drawn, settings)
      } else {
        before
      }
  }

  if @wide == 0 { return }

  block = row.block(start)
  original = if artwork is some(drawn) { drawn.block(start) } else { block }
  @settle(original, settings.step)
  var trapped = u64(masks.bitmask_x32(lane => @trap.color(lane).ink_sum() > 0))
  while trapped != 0 {
    invariant every x in 0..row.width {
      before = (old row).pixel(x)
      is_done = start <= x < start + block_size and not has_bit(trapped, x - start)
      row.pixel(x)
        == if is_done {
          with_trap(before, @trap.color(x - start), original.color(x - start), settings)
        } else {
          before
        }
    }

    lane = masks.first_set_bit(trapped)
    trapped = masks.clear_first_set_bit(trapped)
    kept = block.color(lane)
    wanted = add_at_strength(kept, @trap.color(lane), original.color(lane), settings.strength)
    color = add_within_limit(kept, wanted, settings.ink_limit)
    row.set_color(start + lane, color)
    counts.changed += Int(has_more_of_an_ink(color, original.color(lane), 1))
    counts.limited += Int(color != wanted)
  }

  self = Pending {}
}

// Counts the pixels that have less of some ink than they have in the artwork.
inline fn count_with_less_ink(row: Row, artwork: Row) -> Int {
  var count = 0
  for start in 0..row.width by block_size {
    (block, original) = (row.block(start), artwork.block(start))
    lanes =
      masks.bitmask_x32(lane => has_more_of_an_ink(original.color(lane), block.color(lane), 1))
    count += lanes.count_ones()
  }

  count
}

// Moves the pending ink into `trap`, at the pixels that it reaches and spreads under.
inline fn Pending.settle(edit self, block: Block, step: Step) {
  claim @wide == 0 and @narrow == 0
  claim every lane in 0..block_size {
    @trap.color(lane) == (old self).trap_at(lane, block.color(lane), step)
  }

  // The darker of the two colors sets the reach, even if it's the one that spreads.
  hidden = masks.bitmask_x32(lane => block.color(lane).hides_trap())
  reached = @narrow | if @offer.color.hides_trap() { @wide } else { @wide & hidden }
  accepted = reached & lanes_under(@offer, block, step)

  @trap.add_ink(accepted, @offer.ink)
  (@wide, @narrow) = (0, 0)
}

// Returns how far a disc reaches sideways in a row at this distance from its center, or none if it
// misses the row.
pub fn half_chord(radius: Length, distance: Length) -> Int? {
  claim (result is none) == (distance > radius)
  claim if result is some(reach) {
    reach * reach + distance * distance <= radius * radius
      and (reach + 1) * (reach + 1) + distance * distance > radius * radius
  }

  claim is_half_chord(result, radius, distance)

  if distance > radius { return none }
  (radius * radius - distance * distance).isqrt()
}

// Returns the mask with a bit set for each of a block's lanes that's in `start..end`.
pub inline fn with_lanes(mask: u32, start: Int, end: Int) -> u32 {
  claim every lane in 0..block_size {
    has_bit32(result, lane) == (has_bit32(mask, lane) or start <= lane < end)
  }

  claim if max(start, 0) < min(end, block_size) { result != 0 }

  mask | (lanes_before(end) & ~lanes_before(start))
}

inline fn lanes_before(end: Int) -> u32 { u32((u64(1) << end.clamp(0, block_size)) - 1) }
