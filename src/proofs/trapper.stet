// Why spreading the edges of the nearby rows, one row after another, keeps the rules.
part of trapper

// Whether `trap` has the most of each ink that spreads to (x, y) from the rows above `end`.
spec fn is_trap(trap: Color, page: [Row], end: Int, x: Int, y: Int, settings: Settings) -> Bool {
  opaque

  has_enough = every from: Source {
    if from.y < end and spreads_to(page, from, x, y, settings) {
      has_all_ink_of(trap, from.offer.ink)
    }
  }

  has_enough and every ink: Ink {
    amount(trap, ink) == 0 or any from: Source {
      spreads_to(page, from, x, y, settings) and amount(from.offer.ink, ink) == amount(trap, ink)
    }
  }
}

proof fn far_rows_do_not_spread(page: [Row], x: Int, y: Int, settings: Settings) {
  claim every from: Source {
    if spreads_to(page, from, x, y, settings) {
      max(y - settings.trap_width, 0) <= from.y <= min(y + settings.trap_width, page.size - 1)
    }
  }
}

proof fn edges_add_their_colors(
  trap: Color,
  edges: [Edge],
  distance: Int,
  x: Int,
  target: Color,
  settings: Settings,
) {
  spec sum = with_edges(trap, edges, distance, x, target, settings)
  claim has_all_ink_of(sum, trap)
  claim every edge in edges {
    if is_accepted(edge, distance, x, target, settings) { has_all_ink_of(sum, edge.value.ink) }
  }

  claim every ink: Ink {
    amount(sum, ink) == amount(trap, ink) or any edge in edges {
      is_accepted(edge, distance, x, target, settings)
        and amount(edge.value.ink, ink) == amount(sum, ink)
    }
  }

  if edges.size > 0 {
    edges_add_their_colors(trap, edges[..edges.size - 1], distance, x, target, settings)
  }
}

// An edge reaches a pixel exactly if its nearest pixel does.
proof fn accepted_edge_spreads(
  edge: Edge,
  edges: [Edge],
  page: [Row],
  v: Length,
  x: Length,
  y: Int,
  settings: Settings,
) {
  require are_edges_at(edges, page, v, settings), edges.has(edge)
  require is_accepted(edge, (v - y).abs(), x, pixel(page, x, y), settings)
  claim any from: Source {
    spreads_to(page, from, x, y, settings) and from.offer == edge.value
  }

  spec nearest = min(max(x, edge.start), edge.end - 1)
  prove covers(edges, nearest, edge.value)
  prove spreads_to(page, Source { x: nearest, y: v, offer: edge.value }, x, y, settings)
}

proof fn source_has_an_edge(
  from: Source,
  edges: [Edge],
  page: [Row],
  x: Int,
  y: Int,
  settings: Settings,
) {
  require are_edges_at(edges, page, from.y, settings), spreads_to(page, from, x, y, settings)
  claim any edge in edges {
    edge.value == from.offer
      and is_accepted(edge, (from.y - y).abs(), x, pixel(page, x, y), settings)
  }

  spec reach = reach_of(from.offer, pixel(page, x, y), settings.trap_width)
  prove covers(edges, from.x, from.offer)
  prove every edge in edges {
    if edge.start <= from.x < edge.end { is_within(gap_to(edge, x), (from.y - y).abs(), reach) }
  } by {
    prove is_within(from.x - x, from.y - y, reach)
    prove 0 <= gap_to(edge, x) <= (from.x - x).abs()
  }
}

proof fn one_more_row(
  trap: Color,
  edges: [Edge],
  page: [Row],
  v: Length,
  x: Length,
  y: Length,
  settings: Settings,
) {
  require is_trap(trap, page, v, x, y, settings), are_edges_at(edges, page, v, settings)

  spec distance = (v - y).abs()
  spec target = pixel(page, x, y)
  spec sum = with_edges(trap, edges, distance, x, target, settings)
  claim is_trap(sum, page, v + 1, x, y, settings)

  edges_add_their_colors(trap, edges, distance, x, target, settings)
  prove every from: Source {
    if from.y == v and spreads_to(page, from, x, y, settings) {
      has_all_ink_of(sum, from.offer.ink)
    }
  } by {
    source_has_an_edge(from, edges, page, x, y, settings)
  }

  prove every edge in edges {
    if is_accepted(edge, distance, x, target, settings) {
      any from: Source {
        spreads_to(page, from, x, y, settings) and from.offer == edge.value
      }
    }
  } by {
    accepted_edge_spreads(edge, edges, page, v, x, y, settings)
  }
}

proof fn source_is_a_near_boundary(from: Source, page: [Row], x: Int, y: Int, settings: Settings) {
  require spreads_to(page, from, x, y, settings)
  claim is_at_boundary(page, from.x, from.y, settings.step, drift_of(settings))
  claim is_within(from.x - x, from.y - y, settings.trap_width)
  claim has_all_ink_of(from.offer.color, from.offer.ink)
  claim is_lighter(from.offer.color, pixel(page, x, y))
    or is_shade_for(pixel(page, x, y), from.offer)
  claim pixel(page, x, y) != paper
}

proof fn whole_trap_keeps_the_rules(
  kept: Color,
  trap: Color,
  page: [Row],
  end: Int,
  x: Int,
  y: Int,
  settings: Settings,
) {
  require is_kept(kept, page, x, y, settings)
  require is_trap(trap, page, end, x, y, settings),
    end >= min(y + settings.trap_width + 1, page.size)

  spec after = with_trap(kept, trap, pixel(page, x, y), settings)
  claim keeps_the_rules(after, page, x, y, settings)

  far_rows_do_not_spread(page, x, y, settings)
  prove every from: Source {
    if spreads_to(page, from, x, y, settings) {
      is_at_boundary(page, from.x, from.y, settings.step, drift_of(settings))
        and is_within(from.x - x, from.y - y, settings.trap_width)
        and has_all_ink_of(from.offer.color, from.offer.ink)
        and (is_lighter(from.offer.color, pixel(page, x, y))
          or is_shade_for(pixel(page, x, y), from.offer))
        and pixel(page, x, y) != paper
    }
  } by {
    source_is_a_near_boundary(from, page, x, y, settings)
  }

  prove is_trapped_over(after, kept, page, x, y, settings)
}
