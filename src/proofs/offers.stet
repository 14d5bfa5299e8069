// Why the shortcuts in finding a pixel's offers change none of them.
part of offers

proof fn inks_are_offered(
  inks: Inks,
  color: Color,
  rows: [Row],
  x: Int,
  y: Int,
  other: Color,
  step: Int,
) {
  spec end = rules.end_of(rows, x, y, other)
  spec vouched = if rules.may_be_blend(rows, x, y, end, other) { paper } else { end }
  spec ink = ink_toward(color, inks, other, vouched)

  require are_inks_of(inks, color, rows, x, y, step)

  claim ink.in_inks_of(pixel(rows, x, y)) == rules.ink_offered(rows, x, y, color, other, step)
}

spec fn has_no_doubt(rows: [Row], x: Int, y: Int, settings: Settings) -> Bool {
  every other in rules.neighbors_of(rows, x, y) {
    not rules.is_in_doubt(pixel(rows, x, y), other, settings.step, drift_of(settings))
  }
}

spec fn has_edge(rows: [Row], x: Int, y: Int, step: Int) -> Bool {
  any other in rules.neighbors_of(rows, x, y) {
    rules.spreads_itself(pixel(rows, x, y), other, step)
  }
}

proof fn no_offer(rows: [Row], x: Int, y: Int, settings: Settings) {
  require has_no_doubt(rows, x, y, settings), not has_edge(rows, x, y, settings.step)
  claim every offer: Offer { not is_offered(rows, x, y, offer, settings) }
}

proof fn only_plain_offer(rows: [Row], x: Int, y: Int, own: Inks, settings: Settings) {
  spec here = pixel(rows, x, y)

  require has_no_doubt(rows, x, y, settings), has_edge(rows, x, y, settings.step)
  require are_inks_of(own, here, rows, x, y, settings.step), has_all_ink_of(own.whole, own.cut)

  claim every offer: Offer {
    is_offered(rows, x, y, offer, settings) == (offer == Offer { color: here, ink: own.whole })
  }

  side_is_plain(rows, x, y, x - 1, y, own, settings)
  side_is_plain(rows, x, y, x + 1, y, own, settings)
  side_is_plain(rows, x, y, x, y - 1, own, settings)
  side_is_plain(rows, x, y, x, y + 1, own, settings)
}

proof fn side_is_plain(rows: [Row], x: Int, y: Int, u: Int, v: Int, own: Inks, settings: Settings) {
  spec (here, other, step) = (pixel(rows, x, y), pixel(rows, u, v), settings.step)
  spec offer = rules.offer_toward(rows, x, y, u, v, step, drift_of(settings))

  require (u - x).abs() + (v - y).abs() == 1
  require not rules.is_in_doubt(here, other, step, drift_of(settings))
  require are_inks_of(own, here, rows, x, y, step), has_all_ink_of(own.whole, own.cut)

  claim if rules.spreads_itself(here, other, step) {
    offer == Offer { color: here, ink: own.whole }
  } else {
    offer is none
  }

  if rules.spreads_itself(here, other, step) {
    inks_are_offered(own, here, rows, x, y, other, step)
    prove has_all_ink_of(here, own.whole)
  }
}
