# trap

Spreads lighter inks slightly beneath darker neighbors, so that a cover shows no white slivers when
its printing plates are a little out of line.

    stet build -o trap
    ./trap sample --out cover
    ./trap plates cover/cyan.pgm cover/magenta.pgm cover/yellow.pgm cover/black.pgm --out trapped

`trapped` now has the four corrected plates, and `preview.ppm`, which shows them printed out of
line. To see the slivers that were prevented, preview the same shift with no traps:

    ./trap plates cover/cyan.pgm cover/magenta.pgm cover/yellow.pgm cover/black.pgm \
      --out untrapped --width 0 --shift 4

A plate is an 8-bit binary PGM file (P5) of tints, in which black is solid ink. It may be a pipe.
The plates go in the order cyan, magenta, yellow, black, so `cover/*.pgm` won't do. A plate is
refused if the last word of its file name, leaving out any extension, names another ink.

| Option | Default | Meaning |
|-|-|-|
| `--width PIXELS` | 8 | The trap width. Half a point is about 8 pixels at 1,200 dpi |
| `--limit PERCENT` | 300 | The total ink limit |
| `--step PERCENT` | 10 | How much an ink has to change to count as a sharp change |
| `--strength PERCENT` | 100 | How much of a trap's ink is added, from 1 to 100 |
| `--shift PIXELS` | half the width, rounded up | How far apart the preview's plates are |
| `--keep-away` | off | Keeps a rich black's support inks away from its edges |
| `--black PERCENT` | 90 | How much black ink makes a black, from 75 to 100. It needs `--keep-away` |

Both commands refuse an output folder that has any of the four plates but no `preview.ppm`, since
those may be your originals. That includes plates that `sample` drew. The results of an earlier
`plates` run are replaced, even if it was cut short. **Originals that are kept beside a preview
aren't protected by this.**

The exit code is 1 if a plate is damaged or a file can't be read or written, and 2 for a wrong
command line.

## How it traps
- **Lighter** means lower in neutral density, with solid cyan at 0.60, magenta at 0.76, yellow at
  0.16 and black at 1.70.
- **A boundary** is where a pixel has a darker one above, below or beside it, with at least a step
  more of some ink. Between pixels that are about equally dark, a step either way will do.
- **The lighter pixel spreads** in a circle, under darker pixels wherever a gap could open between
  the two. That takes an ink that falls by a step and another that rises by one. So yellow spreads
  under magenta, but not under red, which has yellow already, and nothing spreads onto bare paper.
- **A blended pixel doesn't spread the darker side's ink.** If an ink rises at one of a pixel's
  boundaries and falls at none, the pixel spreads no more of it than each lighter pixel of the eight
  around it has, or than its **end** has. That's the color that it's a blend of, up to two pixels
  away. Where that's out of sight, as deep in an inside corner, it spreads none. So the gray edge of
  smoothed black type puts no black in a color nearby.
- **Between colors that are about equally dark, the ends decide.** Rounding can make a blend lighter
  or darker than both its sides. So where two pixels differ by a step and are within 0.04 in
  density, the one with the lighter end spreads, and it spreads that end in place of its own color.
- **That trap doesn't stop where the other color fades past it.** It also goes under the other
  color's shades, even those that are a little lighter. So near such a crossing, either may spread.
- **It spreads the whole width** under a color with a density of 1.2 or more, such as black or deep
  blue, which hides it. Under any other it spreads half as far, rounded up.
- **The darker pixel takes the larger amount of each ink,** or goes part of the way with
  `--strength`. If that would pass the limit, the added inks are cut in proportion. The command
  prints how many pixels that happened to.

## Limits on smoothed edges and gradients
NOTES.md has the exact rules. Amounts here are in 255ths.
- **Gradients.** A gentle gradient, of at most one every 4 pixels, shows no white where it fades
  past another color's density, if the trap reaches no more than 88 pixels.
- **Steeper gradients and grain** are covered while no ink changes by more than a quarter of the
  width plus 2, from the edge to the far side of the trap. That's 4 by default, and never more than
  24. Past that, a crossing can show a sliver or specks.
- **Blurs.** A broad black's edge that's smoothed over one or two pixels puts no black in a color
  that it doesn't touch. A wider blur can: up to 12 from its faint tail, and more where it levels
  off for three pixels, as in a narrow corner.
- **Hairlines.** A smoothed line or gap of less than about two pixels may look just like a hard line
  of its blend's color, and is then trapped as one. So can the tip of a corner that's sharper than
  about 30 degrees. There a little of the darker ink can still spread.

## Fainter traps
Where two pastels meet, a full trap is darker than either, and draws an outline. Between 30% cyan
and 30% magenta it has a density of 0.41, against the magenta's 0.23. `--strength 40` adds only 40%
of the ink, so 0/76/0/0 becomes 30/76/0/0, whose density is 0.30. The same colors spread just as
far, and a color with a density of 1.2 or more still gets the full trap, since it hides it.

**The cost is that where the plates slip, the gap is filled with a paler color:** here 12% cyan, in
place of 30%. The preview shows that. The amount is rounded down, but never to none of an ink, so
the gap isn't left bare. At a very low strength, though, it can be too pale to tell from paper.

## Keeping support inks away
A rich black has cyan, magenta and yellow under it, which fringe its edges when the plates slip.
`trapped/preview.ppm` shows that around the letters in the sample's bottom panel. In
`kept/preview.ppm` they're clean:

    ./trap plates cover/cyan.pgm cover/magenta.pgm cover/yellow.pgm cover/black.pgm \
      --out kept --keep-away
    Added ink to 180,092 of 8,415,000 pixels. The ink limit held back 79.
    Kept ink away from 123,823 of 8,415,000 pixels.

Within the trap width of a sharp edge, a black keeps only the support that the colors along that
edge have. So 153/102/102/255 becomes 0/0/0/255 beside paper, and 0/51/0/255 beside 0/51/0/0. Traps
are chosen from the artwork as before, and the removed ink makes room for them under the limit.
NOTES.md has the exact rules.

It has limits:
- An edge that's blurred over several pixels can still fringe.
- So can a thin black between two different colors, since it keeps the inks of both.
- So can smoothed type where it thins to less than a pixel, and the smoothed edge of a black that
  has more of a support ink than of black.
- Where a thin tint runs into a black, the black keeps the tint's ink so that no white opens, and
  that ink can show beside the tint. If two or more pixels of another color with black ink lie
  between them, the black may lose that ink, and white can show.

## Speed
The sample at 2,400 dpi is 539 million pixels, or 2.2 GB. At a width of 16 it took about a second of
computing and 4 MB of memory, and about 15 seconds with the disk's work. Memory grows with the
page's width, the trap width and the shift, but not with the page's height. Time grows with the
number of boundaries and the trap width: pure noise ran at 0.6 million pixels a second.
`--keep-away` takes about a third more computing, and nearly twice as much at a width of 1,000.

## What's proved, and what's tested
The rules are numbered as in NOTES.md. src/rules.stet, src/edge_rules.stet and src/rim_rules.stet
have the terms that the claims use. Two things apply throughout:
- **The proofs take a smoothed edge's pixels as they come.** They show that ends and shades are
  found as NOTES.md says, but not that those are the colors that you drew. So it's only tested that
  such an edge keeps its darker side's ink to itself, within the limits above.
- **White means no ink at all.** One 255th of an ink counts as covering a gap, though it looks
  white.

**Proved of every row that `plates` writes,** for any page and options:
- A pixel gains an ink only from a color that spreads to it, and never ends up with more than that
  color has. The color is lighter, unless the pixel is one of the shades that it goes under at an
  edge between colors that are about equally dark (rule 1).
- On a page of just two colors, the lighter gains no ink at all.
- Bare paper stays bare (rule 2).
- A pixel that gains ink is within the limit. Without `--keep-away`, no ink is taken away. With it,
  only a black or a pixel around one loses ink, and never its black ink (rule 3).
- A pixel changes only within the trap width of a boundary between two colors, or with
  `--keep-away`, of a black's sharp edge (rule 4).
- Where the full trap fits under the limit, a pixel gets `--strength` percent of it, rounded as
  above, or all of it if it's dark enough to hide it.
- Where it doesn't fit, the pixel never gets more than that share. If it gets less, it ends up
  within three 255ths of the limit, or was over it already. That the limit cuts each ink in
  proportion is only tested.
- Where the full trap fits, a lower strength gives a pixel no more of any ink than a higher one
  (rule 9), and opens no new white. The strength doesn't change which colors spread to a pixel, or
  what `--keep-away` takes from it.
- `--keep-away` takes from each pixel just the ink that NOTES.md says.
- With `--keep-away`, a black within the trap width of bare paper has no support ink (rule 8). The
  black has to have at least a step of black ink, and only that same color and paper around it, for
  the trap width plus one pixel each way. So smoothed edges are only tested.
- The rows are written in the order they were read, and a run that succeeds writes them all. Each
  ink is read from its own plate, if nothing changes that meanwhile, and written to its own file.
- The width and the strength are those that you gave. So are the limit, the step and the level of a
  black, rounded down to 255ths.

That proof starts after the plates' headers, and stops at the call that adds bytes to a file.
Reading and writing headers, the options' defaults, which file is taken for which ink, and that
nothing else is written to a plate are only tested.

**No white (rule 5) is proved in part.** Take two colors that touch, and each have at least a step
of some ink. As far as the limit allows, and at any strength:
- Either they already share an ink, or the lighter spreads under the darker for the trap's whole
  reach. If they're about equally dark, it may be the other way around.
- With `--keep-away`, two touching pixels that shared an ink still share one. Where a color touches
  a black, it also still shares an ink with each black within the trap width that it shared one
  with.

That the page then shows no white when its plates shift is only tested, on pages of two colors:
solid inks, tints, rich black, smoothed edges, gentle gradients and fine grain. With `--keep-away`,
it's also tested on a thin line that runs into a smoothed black.

**Also proved in part:**

| Rule | Proved | Only tested |
|-|-|-|
| The preview | No two plates' offsets are more than the shift apart, and only bare paper is shown as pure white | Moving the plates by those offsets, and drawing them |
| 6. A few rows | Trapping holds at most the trap width plus 9 rows of pixels, and the edges found in twice the width plus 10. The preview holds at most the shift plus 1 | The whole command's memory, by test/memory.py. test/large.py also tries 2,400 dpi, if there's 6.5 GB of free disk, and slow/large_keep_away.sh does that with `--keep-away` |
| 7. Safe saving | Nothing is saved until each input has been checked not to be a file that the run would replace. Nothing is removed from a folder that was found to have plates but no preview, unless it was judged to be an earlier version's unfinished run. The old results stay until the new ones are finished, and are all gone before a new one takes its name | Those checks themselves, and saving through a power cut, a failing disk or a second run, after which the next run can still replace what's left |

The check of inputs can't tell which file a pipe comes from. So if you pipe in a plate from an
output folder that has a preview, the run replaces it.

Generated pages are also compared with a slow, plain version, both in the trapper and through the
whole command. The counts that it prints, refusing damaged plates, a plate that's named for another
ink or a wrong command line, and `sample` are only tested.
Nothing proves that a run finishes: indexes and arithmetic are checked at run time where the
compiler can't show that they're safe.
