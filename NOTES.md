# Notes

## Rules that must always hold
1. My lighter color spreads under my darker one, and never the other way. Between two flat colors
   that holds however close they are in density, and on an edge that's smoothed over a pixel, too.
   It has these limits:
   - Where a gradient or grain crosses the other color's density, either may spread.
   - A smoothed line, gap or sharp tip of less than about two pixels can have just the pixels of a
     hard line in its blend's color, and is trapped as one. So there, the darker of two colors that
     are about equally dark can spread, and so can the gray in a gap between two blacks.
   - Where three smoothed colors meet, a speck of the darker ink may remain.
2. Bare paper stays bare.
3. Added ink never takes a pixel past the total ink limit. Without `--keep-away`, none of my ink is
   taken away, even from a pixel that came in over the limit. With it, only a black or a rim loses
   ink, and never its black ink. A pixel that's still over the limit gets no trap.
4. A pixel farther than the trap width from a boundary stays exactly as it was. With `--keep-away`,
   a sharp rim counts as being at a boundary, even with bare paper.
5. Where two colors meet sharply and the limit leaves room, plates that are out of line by no more
   than the trap's reach show no white between them, at any `--strength`. Where that clashes with
   what a rim allows, this rule wins. It has these limits:
   - Each color has to have at least a step of some ink, or three steps if their edge is smoothed
     over a pixel, since smoothing splits it into smaller changes.
   - The darker color can't be thinner than the plates are out of line, since the gap then opens
     beyond it.
   - A gentle gradient, of at most one 255th every 4 pixels, opens no white where each of its shades
     alone would open none, as long as the trap reaches no more than 88 pixels. Past that, its
     shades differ by over 24 255ths, which makes them another color, and rule 1 comes first.
   - With `--keep-away`, it wins only for a color that touches the rim. "Strands", below, says how.
6. However tall the page is, it takes only a few rows of memory.
7. A run never harms my input, and never leaves me half a plate, or plates from two different runs.
   It doesn't replace plates that have no preview beside them, and a refused run changes no file.
8. Where a black meets bare paper at a sharp rim, with no other color near, plates out of line by up
   to the trap width show no support ink outside the black, if I asked for `--keep-away`. A blend
   counts as another color.
9. Where the limit has room for the full trap, a lower `--strength` never gives a pixel more of any
   ink than a higher one does. At 100, which is the default, the pixel gets that full trap.

## Other rules
- If two colors have the same density, the lighter is the one with less black, then less magenta,
  then less cyan.
- Distances are between pixel centers, in a straight line, from the lighter pixel of a boundary, or
  from the one with the lighter end, which may be the darker pixel.
- A trap comes only from the artwork. Ink that has spread doesn't spread again, but trapping a page
  twice can widen its traps.
- In the preview, cyan moves left, magenta right, yellow up and black down, each by half the shift.
  Magenta takes the odd pixel. A plate's outermost pixels are repeated, as if the page had bleed.
- The preview's colors are an approximation, with no color profile.
- The four plates have to be the same size, from 1 to 2,147,483,647 pixels each way. A plate with
  anything after its last row, such as a second page, is refused.
- In a plate's file name, a word is a run of letters in any alphabet, and the extension starts at
  the last dot, unless that's the name's first character. Only an ink's whole English name counts,
  so `k.pgm` can be any plate. The message names the first file that's out of place.
- `sample` writes no preview, so it removes one that's in its output folder.
- Two runs into one folder take turns.
- Results are written as NAME.partial, and take their names once all are finished. A bad plate or a
  full disk leaves the old results alone. A crash may leave .partial files, which the next run
  removes, or a set with some plates missing. The preview is the last to go and the first to take
  its name, so the next run replaces what's left of a `plates` run.
- Earlier versions named the preview last. What one of them left is replaced too, if each plate is
  there or is a .partial file but not both, and the preview and at least one plate are .partial.
  All four plates with only `preview.ppm.partial` may be originals, and are refused.

### On a smoothed edge or a gradient
- A color is a **blend** of two others if each of its inks is between theirs, and they're all the
  same part of the way there, to within two 255ths.
- A color is **flat** near a pixel if it fills a square of 3 by 3 within three pixels each way. On a
  page that's narrower than that, so is the square.
- Where a pixel touches another, its **end** is the farthest color, of the 5 by 5 around it, of
  which it's a blend with that other. It's the pixel's own color if that's flat, or there's none.
- The end **may be a blend** itself if it isn't flat even to within 12 255ths, and those 5 by 5 have
  a third color in line with it: that color or the other pixel's is a blend of the remaining two.
- If an ink rises at one of a pixel's boundaries and falls at none, the pixel spreads no more of it
  than each lighter pixel of the eight around it has, or than its end has. If the end may be a
  blend, as deep in an inside corner, it spreads none.
- The **drift** is a quarter of the trap width, rounded down, plus 2, in 255ths. It's at most 24.
- Two colors are **close** if they're within 0.04 in density, or the darker would be no darker with
  the drift less of each ink. Two touching pixels that are close and differ by a step count as a
  boundary, whichever is the darker. Only the one with the lighter end spreads, and only if the ends
  would make a boundary.
- That pixel spreads its end in place of its own color if the ends are close too, or it's darker
  than the other pixel, or a gap could open between them while its end makes no boundary with it.
  If not, it spreads its own color, as long as the pixels make a boundary. So a blend that rounding
  made darker or lighter than both of its sides spreads the lighter color.
- When it spreads its end, that also goes under the **shades** of the other end, wherever a gap
  could open. Those have each ink within the drift of that color's, or within 24 if that isn't flat,
  but then can't be over 0.08 lighter unless the drift makes them so. If the two pixels share no
  ink, they're the other pixel's own shades. If they do, there are none where the other end may be a
  blend, and has all the inks of the end that spreads.
- A color with a density of 1.2 or more spreads the whole width, even under a lighter shade.
- Rounding also matters between pixels whose densities are within 3.22 divided by the step in
  255ths, which is 0.13 by default. Wherever it matters, a pixel that would spread under its own end
  spreads that end, if it's lighter than the other pixel. And if the end may be a blend, the pixel
  doesn't spread under a color that's within a 255th of every ink (0.013) in density, and whose inks
  it has.
- A pixel never spreads an ink that it has none of.

### With `--keep-away`
All of this is judged on the artwork as it came. The support inks are cyan, magenta and yellow.
- A **black** is a pixel with at least `--black` of black ink. A **rim** is any other pixel, even
  bare paper, with a black among the eight around it. Nothing off the page counts.
- A rim is **sharp** if its black ink differs by a step from that of a pixel above, below or beside
  it.
- Of each support ink, a rim **allows** the least found in itself and in those of the eight around
  it that have less black ink.
- Each black or rim within the trap width of a sharp rim keeps no more of a support ink than the
  most that any rim within the trap width of it allows. But a rim loses no more of an ink than it
  has black ink. At a width of 0, nothing changes.
- A rim **strands** a pixel above, below or beside it if they share an ink, and it allows none that
  the pixel has. The pixel has to have a step of some ink and no black, and either not spread under
  the rim or be close to it. A black or a rim within the trap width of both, which would be left
  with no ink in common with the stranded pixel, keeps what it shares with it.
- The trap is chosen from the artwork, and added to what the pixel kept, within the limit.
- "Kept ink away" counts the pixels that end with less of some ink than they came with, and "Added
  ink" those that end with more of one. "Held back" counts those whose trap didn't all fit.

### With `--strength`
- The **full trap** is what a pixel would gain of each ink if there were no ink limit. With
  `--keep-away`, that's measured from what the pixel kept.
- A pixel's density is judged in the artwork, so one of 1.2 or more gains the full trap even if
  `--keep-away` leaves it lighter than that.
- The limit cuts a trap after it's made fainter, and "Held back" counts a pixel only if the fainter
  trap didn't all fit.
