# Notes

## Open questions
- **Should "no white" win where it clashes with what a rim allows?** We let it. Run a line of 40%
  cyan, two pixels wide, across paper and into a smoothed rich black. Each rim at its end touches
  paper, and so allows no cyan, and the line gets no trap, since the artwork's black has its cyan.
  By the ticket's formula alone, white would open there, which rule 5 forbids. So those pixels keep
  the line's cyan, as they would at a hard edge, and it can fringe beside the line. That takes a rim
  with black ink that touches two colors with less. "Strands", below, has the exact rule.
- **Should that reach past the pixels that touch the rim?** It doesn't. If two or more pixels of a
  color with black ink lie between such a line and the black, plates that are out of line by their
  whole thickness can show white there, where none showed without `--keep-away`. We take the line
  and the black not to touch. Reaching farther would put support back behind thin white outlines.
- **Is a blend "another color" in rule 8?** We take it to be. So where smoothed white type thins to
  less than a pixel, the blend touches no paper, and lets the blacks near it keep its support. And
  a blend with more of a support ink than of black keeps the difference. Both can fringe.

## Rules that must always hold
1. My lighter color spreads under my darker one, and never the other way.
2. Bare paper stays bare.
3. Added ink never takes a pixel past the total ink limit. Without `--keep-away`, none of my ink is
   taken away. With it, only a black or a rim loses ink, and never its black ink.
4. A pixel farther than the trap width from a boundary stays exactly as it was. With `--keep-away`,
   a sharp rim counts as being at a boundary, even with bare paper.
5. Where two colors meet sharply and the limit leaves room, plates that are out of line by no more
   than the trap's reach show no white between them. That covers any two colors that touch, if each
   has at least a step of some ink. It doesn't cover a paler one: at a step of 10%, 8% cyan beside
   solid magenta is a boundary, but gets no trap, and can show white. Smoothing splits an edge into
   smaller changes, so one that's smoothed over a pixel is covered if each color has three steps,
   and they aren't almost equally dark. Nor does it cover a darker color that's thinner than the
   plates are out of line, since the gap then opens beyond it.
6. However tall the page is, it takes only a few rows of memory.
7. A run never harms my input, and never leaves me half a plate, or plates from two different runs.
8. Where a black meets bare paper at a sharp rim, with no other color near, plates out of line by up
   to the trap width show no support ink outside the black, if I asked for `--keep-away`.

## Other rules
- Distances are between pixel centers, in a straight line, from the lighter pixel of a boundary, or
  from a blend that stands in for a lighter one.
- A trap can reach across a line or a gap of paper that's thinner than it is, to a darker color on
  the other side. The paper stays bare.
- A trap comes only from the artwork. Ink that has spread doesn't spread again, but trapping a page
  twice can widen its traps.
- Percentages are rounded down to 255ths, so a step of 10% is 25, and a limit of 300% is 765.
- In the preview, cyan moves left, magenta right, yellow up and black down, each by half the shift.
  Magenta takes the odd pixel. A plate's outermost pixels are repeated, as if the page had bleed.
- The preview's colors are an approximation, with no color profile.
- The four plates have to be the same size, from 1 to 2,147,483,647 pixels each way. A plate with
  anything after its last row, such as a second page, is refused.
- A run replaces the results that are in its output folder, and creates the folder if it's missing.
  So `sample`, which writes no preview, removes one that's there. A run refuses to replace one of
  its own inputs. Two runs into one folder take turns.
- Results are written as NAME.partial, and take their names once all are finished. A bad plate or a
  full disk leaves the old results alone. A crash may leave .partial files, which the next run
  removes, or a set with some files missing.

### With `--keep-away`
All of this is judged on the artwork as it came. The support inks are cyan, magenta and yellow.
- A **black** is a pixel with at least `--black` of black ink. A **rim** is any other pixel, even
  bare paper, with a black among the eight around it. Nothing off the page counts.
- A rim is **sharp** if its black ink differs by a step from that of a pixel above, below or beside
  it.
- Of each support ink, a rim **allows** the least found in itself and in those of the eight around
  it that have less black ink.
- Each black or rim within the trap width of a sharp rim keeps no more of a support ink than the
  most that any rim within the trap width of it allows. But a rim loses no more of an ink than it
  has black ink. At a width of 0, nothing changes.
- A rim **strands** a pixel above, below or beside it if they share an ink, and it allows none that
  the pixel has. The pixel has to have a step of some ink and no black, and not spread under the
  rim. A black or a rim within the trap width of both, which would be left with no ink in common
  with the stranded pixel, keeps what it shares with it.
- The trap is chosen from the artwork, and added to what the pixel kept, within the limit.
- "Kept ink away" counts the pixels that end with less of some ink than they came with, and "Added
  ink" those that end with more of one. "Held back" counts those whose trap didn't all fit.

### Settled by the owner
- Each ink's plane is one 8-bit binary PGM, in which black is solid ink and white is none. It holds
  tints, and hasn't been screened into dots.
- A color spreads the whole trap width under one that's dark enough to hide it, and half of that
  under any other.
- If neither color is lighter, one spreads anyway: the one with less black, then less magenta, then
  less cyan.
- A pixel that comes in over the ink limit is left as it is, except that `--keep-away` may take ink
  from it. If it's still over the limit, it gets no trap.
- If rounding makes a smoothed edge's blend darker than both of its sides, the blend spreads the
  lighter color. The trap width is measured from the blend, which may be its boundary's darker
  pixel.
- A thin dark outline isn't trapped the other way. So a black one that's thinner than the shift,
  with paper outside it, shows white against the color inside.
- A color with less than a step of every ink isn't trapped, so 8% cyan can show white beside
  magenta. Nor is one that's within a step of having all its ink in its neighbor: 10% cyan beside
  magenta with 0.4% cyan can show a sliver of that 0.4%. `--step 1` traps both.
- Of two colors that are almost equally dark, only the lighter spreads. On a smoothed edge between
  colors within about 0.01 in density, rounding can leave a white dot.
- Where three smoothed colors meet, a speck of the darker ink may remain. A pixel that blends black
  with paper or yellow is a color of its own, and spreads its black under a cyan that it touches. A
  smoothed black line of about a pixel or less does that along its length.
