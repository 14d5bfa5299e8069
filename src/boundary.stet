// What two colors alone can say about the place where they meet: whether it's sharp, and whether it
// needs a trap. offers.stet has the last word on what spreads, since it also sees what's around.
//
// The functions that vector loops inline use `&` in place of `and`, which would branch.
import ./color {
  Color, are_alike, density_between, has_more_of_an_ink, is_lighter, paper, unit_density,
}
import ./rules
import ./settings { Step }

// Whether the second color is darker than the first, and has at least a step more of some ink.
pub inline fn is_boundary(light: Color, dark: Color, step: Step) -> Bool {
  claim result == rules.is_boundary(light, dark, step)

  has_more_of_an_ink(dark, light, step) and is_lighter(light, dark)
}

// Whether a pixel is on the lighter side of a sharp boundary with its neighbor, and has ink to
// spread. It needn't spread under that neighbor. A green hairline between yellow and cyan needs no
// trap, but it's too thin to be one, so the yellow has to reach past it.
pub inline fn spreads_itself(color: Color, neighbor: Color, step: Step) -> Bool {
  // No boundary that needs a trap is missed.
  claim if needs_trap(color, neighbor, step) { result }
  claim result == rules.spreads_itself(color, neighbor, step)

  is_boundary(color, neighbor, step) and has_more_of_an_ink(color, paper, step)
}

// Whether a gap could open between two colors. That takes one ink that stops and another that
// starts. If inks only start, as from yellow to red, the shared ink already runs under the edge.
pub inline fn can_open_gap(a: Color, b: Color, step: Step) -> Bool {
  claim result == (rules.has_more_of_an_ink(a, b, step) and rules.has_more_of_an_ink(b, a, step))

  has_more_of_an_ink(b, a, step) & has_more_of_an_ink(a, b, step)
}

// Whether a gap could open between two colors, and the first is the lighter.
pub inline fn needs_trap(light: Color, dark: Color, step: Step) -> Bool {
  claim result == rules.needs_trap(light, dark, step)
  claim if result { rules.density(light) <= rules.density(dark) }
  claim if dark == paper { not result }

  can_open_gap(light, dark, step) & is_lighter(light, dark)
}

// `needs_trap` holds in exactly one order where a gap could open, and elsewhere in neither.
pub proof fn trap_is_needed_one_way(a: Color, b: Color, step: Step) {
  claim can_open_gap(a, b, step) == (needs_trap(a, b, step) or needs_trap(b, a, step))
  claim not (needs_trap(a, b, step) and needs_trap(b, a, step))
}

const close_density = unit_density * 4 / 100

// Whether two colors are within 0.04 in density, or either could fade past the other by losing
// `drift` of each ink.
pub inline fn are_close(a: Color, b: Color, drift: u8) -> Bool {
  claim result == rules.are_close(a, b, drift)

  density_between(a, b) <= close_density
    or (a.faded_by(drift).density() <= b.density() and b.faded_by(drift).density() <= a.density())
}

// Whether two touching pixels differ sharply, but are too close in density to say which side of
// their edge is the lighter.
pub inline fn is_close_call(a: Color, b: Color, step: Step, drift: u8) -> Bool {
  claim result == rules.is_close_call(a, b, step, drift)

  not are_alike(a, b, step - 1) and are_close(a, b, drift) and a != paper and b != paper
}
