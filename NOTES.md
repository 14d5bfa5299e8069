# Notes

## Open questions
SPEC.md is a brief. These answers are ours, and the owner may want others.
- **What format do the planes come in?** We read and write one 8-bit binary PGM for each ink, in
  which black is solid ink and white is none. They hold tints, and haven't been screened into dots.
- **How far does a color spread?** The whole trap width under a color that's dark enough to hide
  it, and half of that under any other.
- **What if neither color is lighter?** Leaving them alone would leave a sliver, so one spreads
  anyway: the one with less black, then less magenta, then less cyan.
- **What if a pixel is over the ink limit as it comes in?** It's left as it is. The brief limits
  added ink, and taking ink away would change the artwork.
- **What if a smoothed edge's blend is darker than both of its sides?** Rounding does that between
  colors that are about equally dark, and then the lighter color has no boundary to spread from. So
  the blend spreads it, and the trap width is measured from the blend, which may be its boundary's
  darker pixel.
- **Should a thin dark outline be trapped the other way?** A black outline that's thinner than the
  shift, with paper outside it, shows white against the color inside. That color can't spread onto
  the paper, and the black mustn't spread under it. We keep both rules, and the sliver. The other
  choice is to spread a thin dark line inward, which would thicken it.
- **Should a pale color be trapped?** One with less than a step of every ink isn't, so 8% cyan can
  show white beside magenta. Nor is one that's within a step of having all its ink in its neighbor:
  10% cyan beside magenta with 0.4% cyan can show a sliver of that 0.4%. `--step 1` traps both, but
  makes more of a photograph count as boundaries.
- **Should both colors spread if they're almost equally dark?** Only the lighter does. On a smoothed
  edge between colors within about 0.01 in density, rounding can make a pixel of the darker one the
  lighter, and leave a white dot there. Spreading both would close it, but break rule 1.
- **Is a speck of the darker ink acceptable where three smoothed colors meet?** A pixel that blends
  black with paper or yellow is a color of its own, and spreads its black under a cyan that it
  touches. A smoothed black line of about a pixel or less does that along its length. Holding that
  ink back would leave those pixels untrapped.

## Rules that must always hold
1. My lighter color spreads under my darker one, and never the other way.
2. Bare paper stays bare.
3. Added ink never takes a pixel past the total ink limit, and none of my ink is taken away.
4. A pixel farther than the trap width from a boundary stays exactly as it was.
5. Where two colors meet sharply and the limit leaves room, plates that are out of line by no more
   than the trap's reach show no white between them. That covers any two colors that touch, if each
   has at least a step of some ink. It doesn't cover a paler one: at a step of 10%, 8% cyan beside
   solid magenta is a boundary, but gets no trap, and can show white. Smoothing splits an edge into
   smaller changes, so one that's smoothed over a pixel is covered if each color has three steps,
   and they aren't almost equally dark. Nor does it cover a darker color that's thinner than the
   plates are out of line, since the gap then opens beyond it.
6. However tall the page is, it takes only a few rows of memory.
7. A run never harms my input, and never leaves me half a plate, or plates from two different runs.

## Other rules
- Distances are between pixel centers, in a straight line, from the lighter pixel of a boundary, or
  from a blend that stands in for a lighter one.
- A trap can reach across a line or a gap of paper that's thinner than it is, to a darker color on
  the other side. The paper stays bare.
- A trap comes only from the artwork. Ink that has spread doesn't spread again, but trapping a page
  twice can widen its traps.
- Percentages are rounded down to 255ths, so a step of 10% is 25, and a limit of 300% is 765.
- In the preview, cyan moves left, magenta right, yellow up and black down, each by half the shift.
  Magenta takes the odd pixel. A plate's outermost pixels are repeated, as if the page had bleed.
- The preview's colors are an approximation, with no color profile.
- The four plates have to be the same size, from 1 to 2,147,483,647 pixels each way. A plate with
  anything after its last row, such as a second page, is refused.
- A run replaces the results that are in its output folder, and creates the folder if it's missing.
  So `sample`, which writes no preview, removes one that's there. A run refuses to replace one of
  its own inputs. Two runs into one folder take turns.
- Results are written as NAME.partial, and take their names once all are finished. A bad plate or a
  full disk leaves the old results alone. A crash may leave .partial files, which the next run
  removes, or a set with some files missing.
