// What the spreader's masks stand for, a pixel at a time.
part of spread

// All the ink that's on its way into a pixel, whose color is `target`.
spec fn Pending.trap_at(self, lane: Lane, target: Color, step: Int) -> Color {
  opaque

  is_hidden = rules.hides_trap(target) or rules.hides_trap(@offer.color)
  is_reached = has_bit32(@narrow, lane) or (has_bit32(@wide, lane) and is_hidden)
  settled = @trap.color(lane)
  if is_reached and goes_under(@offer, target, step) { settled.over(@offer.ink) } else { settled }
}

// A block is skipped if `wide` is 0, so it can't hold any ink then.
spec fn Pending.is_valid(self) -> Bool {
  opaque

  @wide != 0 or (@narrow == 0 and every lane in 0..block_size { @trap.color(lane) == paper })
}

pub spec fn Spreader.is_empty(self) -> Bool {
  every pending in @blocks { pending.wide == 0 }
}

// All the ink that has been noted for pixel x of the row.
pub spec fn Spreader.trap_at(self, row: Row, x: Int) -> Color {
  claim if @is_empty() { result == paper }

  if x < 0 or x / block_size >= @blocks.size { return paper }
  @blocks[x / block_size].trap_at(x % block_size, row.pixel(x), @settings.step)
}

// What a pixel becomes. Its trap is made fainter first, and then cut to the limit.
pub spec fn with_trap(kept: Color, trap: Color, artwork: Color, settings: Settings) -> Color {
  opaque

  add_within_limit(
    kept,
    add_at_strength(kept, trap, artwork, settings.strength),
    settings.ink_limit,
  )
}

// Returns the trap under pixel x, whose color is `target`, with what an edge adds to it.
pub spec fn with_edge(
  trap: Color,
  edge: Edge,
  distance: Int,
  x: Int,
  target: Color,
  settings: Settings,
) -> Color {
  opaque

  if is_accepted(edge, distance, x, target, settings) { trap.over(edge.value.ink) } else { trap }
}

pub spec fn is_accepted(
  edge: Edge,
  distance: Int,
  x: Int,
  target: Color,
  settings: Settings,
) -> Bool {
  is_within(gap_to(edge, x), distance, reach_of(edge.value, target, settings.trap_width))
    and goes_under(edge.value, target, settings.step)
}

pub spec fn with_edges(
  trap: Color,
  edges: [Edge],
  distance: Int,
  x: Int,
  target: Color,
  settings: Settings,
) -> Color {
  last = edges.last() else return trap
  before = with_edges(trap, edges[..edges.size - 1], distance, x, target, settings)
  with_edge(before, last, distance, x, target, settings)
}

// How far it is sideways from x to the edge's nearest pixel.
pub spec fn gap_to(edge: Edge, x: Int) -> Int { max(max(edge.start - x, x - (edge.end - 1)), 0) }

// Whether a disc reaches exactly this far sideways, in a row at this distance from its center.
pub spec fn is_half_chord(chord: Int?, radius: Int, distance: Int) -> Bool {
  (chord else 0) >= 0 and every across in 0..1 << 32 {
    is_within(across, distance, radius) == (chord is some(reach) and across <= reach)
  }
}

proof fn far_edges_add_nothing(
  trap: Color,
  edges: [Edge],
  distance: Int,
  x: Int,
  target: Color,
  settings: Settings,
) {
  require distance > settings.trap_width
  claim with_edges(trap, edges, distance, x, target, settings) == trap

  if edges.last() is some(last) {
    far_edges_add_nothing(trap, edges[..edges.size - 1], distance, x, target, settings)
  }
}
