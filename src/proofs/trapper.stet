// Why spreading the edges of the nearby rows, one row after another, keeps the rules.
part of trapper

// Whether `trap` has the most of each ink that spreads to (x, y) from the rows above `end`.
spec fn is_trap(trap: Color, page: [Row], end: Int, x: Int, y: Int, settings: Settings) -> Bool {
  opaque

  has_enough = every from: Source {
    if from.y < end and spreads_to(page, from, x, y, settings) { has_all_ink_of(trap, from.color) }
  }

  has_enough and every ink: Ink {
    amount(trap, ink) == 0 or any from: Source {
      spreads_to(page, from, x, y, settings) and amount(from.color, ink) == amount(trap, ink)
    }
  }
}

proof fn far_rows_do_not_spread(page: [Row], x: Int, y: Int, settings: Settings) {
  claim every from: Source {
    if spreads_to(page, from, x, y, settings) {
      max(y - settings.trap_width, 0) <= from.y <= min(y + settings.trap_width, page.size - 1)
    }
  }
}

proof fn edges_add_their_colors(
  trap: Color,
  edges: [Edge],
  distance: Int,
  x: Int,
  target: Color,
  settings: Settings,
) {
  spec sum = with_edges(trap, edges, distance, x, target, settings)
  claim has_all_ink_of(sum, trap)
  claim every edge in edges {
    if is_accepted(edge, distance, x, target, settings) { has_all_ink_of(sum, edge.color) }
  }

  claim every ink: Ink {
    amount(sum, ink) == amount(trap, ink) or any edge in edges {
      is_accepted(edge, distance, x, target, settings)
        and amount(edge.color, ink) == amount(sum, ink)
    }
  }

  if edges.size > 0 {
    edges_add_their_colors(trap, edges[..edges.size - 1], distance, x, target, settings)
  }
}

// An edge reaches a pixel exactly if its nearest pixel does.
proof fn accepted_edge_spreads(
  edge: Edge,
  edges: [Edge],
  page: [Row],
  v: Length,
  x: Length,
  y: Int,
  settings: Settings,
) {
  require are_edges_at(edges, page, v, settings.step), edges.has(edge)
  require is_accepted(edge, (v - y).abs(), x, pixel(page, x, y), settings)
  claim any from: Source {
    spreads_to(page, from, x, y, settings) and from.color == edge.color
  }

  spec nearest = min(max(x, edge.start), edge.end - 1)
  prove covers(edges, nearest, edge.color)
  prove spreads_to(page, Source { x: nearest, y: v, color: edge.color }, x, y, settings)
}

proof fn source_has_an_edge(
  from: Source,
  edges: [Edge],
  page: [Row],
  x: Int,
  y: Int,
  settings: Settings,
) {
  require are_edges_at(edges, page, from.y, settings.step), spreads_to(page, from, x, y, settings)
  claim any edge in edges {
    edge.color == from.color
      and is_accepted(edge, (from.y - y).abs(), x, pixel(page, x, y), settings)
  }

  prove covers(edges, from.x, from.color)
}

proof fn one_more_row(
  trap: Color,
  edges: [Edge],
  page: [Row],
  v: Length,
  x: Length,
  y: Length,
  settings: Settings,
) {
  require is_trap(trap, page, v, x, y, settings), are_edges_at(edges, page, v, settings.step)

  spec distance = (v - y).abs()
  spec target = pixel(page, x, y)
  spec sum = with_edges(trap, edges, distance, x, target, settings)
  claim is_trap(sum, page, v + 1, x, y, settings)

  edges_add_their_colors(trap, edges, distance, x, target, settings)
  prove every from: Source {
    if from.y == v and spreads_to(page, from, x, y, settings) { has_all_ink_of(sum, from.color) }
  } by {
    source_has_an_edge(from, edges, page, x, y, settings)
  }

  prove every edge in edges {
    if is_accepted(edge, distance, x, target, settings) {
      any from: Source {
        spreads_to(page, from, x, y, settings) and from.color == edge.color
      }
    }
  } by {
    accepted_edge_spreads(edge, edges, page, v, x, y, settings)
  }
}

proof fn source_is_a_near_boundary(from: Source, page: [Row], x: Int, y: Int, settings: Settings) {
  require spreads_to(page, from, x, y, settings)
  claim is_at_boundary(page, from.x, from.y, settings.step)
  claim is_within(from.x - x, from.y - y, settings.trap_width)
  claim is_lighter(from.color, pixel(page, x, y)) and pixel(page, x, y) != paper
}

proof fn whole_trap_keeps_the_rules(
  trap: Color,
  page: [Row],
  end: Int,
  x: Int,
  y: Int,
  settings: Settings,
) {
  require is_trap(trap, page, end, x, y, settings),
    end >= min(y + settings.trap_width + 1, page.size)

  spec after = add_within_limit(pixel(page, x, y), trap, settings.ink_limit)
  claim keeps_the_rules(after, page, x, y, settings)

  far_rows_do_not_spread(page, x, y, settings)
  prove every from: Source {
    if spreads_to(page, from, x, y, settings) {
      is_at_boundary(page, from.x, from.y, settings.step)
        and is_within(from.x - x, from.y - y, settings.trap_width)
        and is_lighter(from.color, pixel(page, x, y))
        and pixel(page, x, y) != paper
    }
  } by {
    source_is_a_near_boundary(from, page, x, y, settings)
  }
}
