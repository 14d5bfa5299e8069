# trap

A press prints a cover from four plates, one each for cyan, magenta, yellow and black. They never
line up perfectly, so a sliver of white paper can show where two colors meet. This command prevents
that by spreading each lighter color slightly beneath its darker neighbors. The overlap is called a
**trap**.

It reads the four plates, and writes four corrected ones. It also draws a preview of the page with
its plates out of line.

## Trying it
Run these commands in the project's top folder. They build the program, draw the plates of a sample
cover, and trap them.

    stet build -o trap
    ./trap sample --out cover
    ./trap plates cover/cyan.pgm cover/magenta.pgm cover/yellow.pgm cover/black.pgm --out trapped

The last one prints `Added ink to 180,092 of 8,415,000 pixels. The ink limit held back 79.` The
folder `trapped` now has the four corrected plates and `preview.ppm`. To see the slivers that were
prevented, preview the same shift with no traps:

    ./trap plates cover/cyan.pgm cover/magenta.pgm cover/yellow.pgm cover/black.pgm \
      --out untrapped --width 0 --shift 4

**Running `sample` into the same folder a second time is refused,** because the plates there could
be your originals. To repeat the example, skip that line, or remove `cover` first.

## Trapping your own plates
A plate is an 8-bit binary PGM file (P5), in which black is solid ink and white is none. It holds
tints, and hasn't been screened into dots. It may be a pipe.

Give the plates in the order cyan, magenta, yellow, black. That isn't the order of `cover/*.pgm`. To
catch such a slip, a plate is refused if the last word of its file name, leaving out any extension,
names another ink.

| Option | Default | Meaning |
|-|-|-|
| `--width PIXELS` | 8 | The trap width. Half a point is about 8 pixels at 1,200 dpi |
| `--limit PERCENT` | 300 | The total ink limit |
| `--step PERCENT` | 10 | How much an ink has to change to count as a sharp change |
| `--strength PERCENT` | 100 | How much of a trap's ink is added, from 1 to 100 |
| `--shift PIXELS` | half the width, rounded up | How far apart the preview's plates are |
| `--keep-away` | off | Keeps a rich black's support inks away from its edges |
| `--black PERCENT` | 90 | How much black ink makes a black, from 75 to 100. It needs `--keep-away` |

Ink is measured in 255ths, and percentages are rounded down to those. So a step of 10% is 25, and a
limit of 300% is 765. This page writes a color as cyan/magenta/yellow/black, so 0/255/255/0 is red.

The output folder is created if it's missing. The results of an earlier `plates` run there are
replaced, even if it was cut short, but a run refuses to replace one of its own inputs. Both
commands also refuse a folder that has any of the four plates but no `preview.ppm`, since those may
be your originals.

The exit code is 1 if a plate is damaged or a file can't be read or written. It's 2 for a wrong
command line or a refused output folder.

## How it traps
- **Lighter** means lower in neutral density, which measures how dark a color prints. Solid cyan has
  a density of 0.60, magenta 0.76, yellow 0.16 and black 1.70.
- **A boundary** is where a pixel has a darker one above, below or beside it, with at least a step
  more of some ink. Between pixels that are about equally dark, a step either way will do.
- **The lighter pixel spreads** in a circle, under darker pixels wherever a gap could open between
  the two. That takes an ink that falls by a step and another that rises by one. So yellow spreads
  under magenta, but not under red, which has yellow already, and nothing spreads onto bare paper.
- **It reaches the whole width** under a color with a density of 1.2 or more, such as black or deep
  blue, which hides it. Under any other it reaches half as far, rounded up.
- **The darker pixel takes the larger amount of each ink,** or goes part of the way with
  `--strength`. If that would pass the limit, the added inks are cut in proportion. The command
  prints how many pixels that happened to.
- **A smoothed edge** has pixels that blend its two colors. The command looks past those for the
  colors that you drew, so the gray edge of black type puts no black in a color nearby.
- **A gradient** may fade from darker than its neighbor to lighter. The trap doesn't stop there, so
  near such a crossing, either color may spread.

NOTES.md has the exact rules.

## Fainter traps
Where two pastels meet, a full trap is darker than either, and draws an outline. Between 30% cyan
and 30% magenta it has a density of 0.41, against the magenta's 0.23. `--strength 40` adds only 40%
of the ink, so 0/76/0/0 becomes 30/76/0/0, whose density is 0.30. The same colors spread just as
far, and a color with a density of 1.2 or more still gets the full trap, since it hides it.

The cost is that where the plates slip, the gap is filled with a paler color: here 12% cyan, in
place of 30%. The preview shows that. The amount is rounded down, but a pixel that would have none
of an ink in its trap gets one 255th, so the gap isn't left bare.

## Keeping support inks away
A rich black has cyan, magenta and yellow under it. These **support inks** fringe its edges when the
plates slip. `trapped/preview.ppm` shows that around the letters in the sample's bottom panel. After
this command, they're clean in `kept/preview.ppm`:

    ./trap plates cover/cyan.pgm cover/magenta.pgm cover/yellow.pgm cover/black.pgm \
      --out kept --keep-away

It prints a second line, `Kept ink away from 123,823 of 8,415,000 pixels.`

Within the trap width of a sharp edge, a black keeps only the support that the colors along that
edge have. So 153/102/102/255 becomes 0/0/0/255 beside paper, and 0/51/0/255 beside 0/51/0/0. Traps
are chosen from the artwork as before, and the removed ink makes room for them under the limit.

## Limits
### The preview
- The preview moves each plate only one way, so a clean one doesn't show that a page is trapped.
  Magenta to the left of cyan shows no white there, even with no trap at all.

### Where white can still show
- A color that's at the ink limit gets no trap. The count says how many pixels were held back, but
  not where they are.
- At a very low `--strength`, a trap can be too pale to tell from paper, or for a press to print.
  The limit can also take a faint trap's last 255th.
- A color with less than a step of every ink isn't trapped, so 8% cyan can show white beside
  magenta. Nor is one that's within a step of having all its ink in its neighbor: 10% cyan beside
  magenta with 0.4% cyan can show a sliver of that 0.4%. `--step 1` traps both.
- On a smoothed edge, each color needs three steps of some ink. With less, the edge may be missed,
  and between colors within about 0.01 in density, rounding can leave a white dot.
- A thin dark outline isn't trapped the other way. So a black one that's thinner than the shift,
  with paper outside it, shows white against the color inside.
- A gentle gradient, of at most one 255th every 4 pixels, can show white where it fades past another
  color's density, but only if the trap reaches more than 88 pixels.
- Steeper gradients and grain are covered while no ink changes by more than a quarter of the width
  plus 2, in 255ths, from the edge to the far side of the trap. That's 4 by default, and never more
  than 24. Past that, a crossing can show a sliver or specks.

### Where ink can go astray
- A trap can cross a line or a gap of paper that's thinner than it is, and stain a darker color
  beyond. With yellow, 2 pixels of black and then cyan, 2 pixels of the cyan turn green.
- A trap can reach the far side of a thin black outline, and fringe outside it when the plates slip.
- Two smoothed shapes that abut can leave a seam that's paler than both, and it spreads both ways.
- A smoothed line or gap of less than about two pixels may look just like a hard line of its blend's
  color, and is then trapped as one. So can the tip of a corner that's sharper than about 30
  degrees. There a little of the darker ink can still spread.
- Where three smoothed colors meet, a pixel that blends black with paper or yellow is a color of its
  own, and spreads its black under a cyan that it touches. A smoothed black line of about a pixel or
  less does that along its length.
- A broad black's edge that's blurred over more than two pixels can put black in a color that it
  doesn't touch. That's up to 12 255ths from its faint tail, and more where it levels off for three
  pixels, as in a narrow corner.

### With `--keep-away`
- A blurred edge can still fringe, even if it has just two blended pixels.
- A thin black between two different colors can fringe, since it keeps the inks of both.
- Where two rich blacks meet, one is trapped under the other, and that ink can fringe at the paper.
- A black can fringe where its grain dips under `--black`. A lower `--black` cures that.
- Smoothed type can fringe where it thins to less than a pixel. So can the smoothed edge of a black
  that has more of a support ink than of black.
- Where a thin tint runs across paper into a black, the black keeps the tint's ink so that no white
  opens, and that ink can show beside the tint.
- That care for a thin tint can fail. If two or more pixels of another color with black ink lie
  between them, the black may lose the tint's ink, and white can show. A background of one 255th can
  undo it too, since the black may then keep only that 255th.

### Files and output
- **Originals that are kept beside a preview aren't protected,** unless they're the run's inputs.
- The check of inputs can't tell which file a pipe comes from. So if you pipe in a plate from an
  output folder that has a preview, the run replaces it.
- If standard output can't be written, the exit code is 101, though the plates are saved. If it's a
  pipe whose reader has gone, the code is 141.

### Time and memory
- The sample at 2,400 dpi is 539 million pixels, or 2.2 GB. At a width of 16 it took about a second
  of computing and 4 MB of memory, and about 15 seconds with the disk's work.
- Time grows with the number of boundaries and the trap width. A cover with a photograph takes
  several times the sample's computing, and pure noise ran at 0.6 million pixels a second.
- `--keep-away` takes about a third more computing, and nearly twice as much at a width of 1,000.
- Memory grows with the page's width, the trap width and the shift, but not with the page's height.

## What's proved, and what's only tested
The code makes claims about itself, which `stet prove` proves for every input. `stet test --scripts`
runs the tests, which try only some inputs. The rules below are numbered as in NOTES.md. Two things
apply throughout:
- **The proofs take a smoothed edge's pixels as they come.** They show that the command looks past
  blends and along gradients as NOTES.md says, but not that it finds the colors that you drew. So
  it's only tested that such an edge keeps its darker side's ink to itself, within the limits above.
- **White means no ink at all.** One 255th of an ink counts as covering a gap, though it looks
  white.

**These are proved of every row that `plates` writes,** for any page and options:
- A pixel gains an ink only from a color that spreads to it, and never ends up with more than that
  color has. The color is lighter, except near an edge between pixels that are about equally dark.
  There it may also go under a color that's much like the one across the edge (rule 1).
- On a page of just two colors, the lighter gains no ink at all.
- Bare paper stays bare (rule 2).
- A pixel that gains ink is within the limit. Without `--keep-away`, no ink is taken away. With it,
  only a black or a pixel around one loses ink, and never its black ink (rule 3).
- A pixel changes only within the trap width of a boundary between two colors, or with
  `--keep-away`, of a black's sharp edge (rule 4).
- Where the full trap fits under the limit, a pixel gets `--strength` percent of it, rounded as
  above, or all of it if it's dark enough to hide it.
- Where it doesn't fit, the pixel never gets more than that share. If it gets less, it ends up
  within three 255ths of the limit, or was over it already. That the limit cuts each ink in
  proportion is only tested.
- Where the full trap fits, a lower strength gives a pixel no more of any ink than a higher one
  (rule 9), and opens no new white. The strength doesn't change which colors spread to a pixel, or
  what `--keep-away` takes from it.
- `--keep-away` takes from each pixel just the ink that NOTES.md says.
- With `--keep-away`, a black within the trap width of bare paper has no support ink (rule 8). The
  black has to have at least a step of black ink, and only that same color and paper around it, for
  the trap width plus one pixel each way. So smoothed edges are only tested.
- The rows are written in the order they were read, and a run that succeeds writes them all. Each
  ink is read from its own plate, if nothing changes that meanwhile, and written to its own file.
- The width and the strength are those that you gave. So are the limit, the step and the level of a
  black, rounded down to 255ths.

That proof starts after the plates' headers, and stops at the call that adds bytes to a file.
Reading and writing headers, the options' defaults, which file is taken for which ink, and that
nothing else is written to a plate are only tested.

**No white (rule 5) is proved in part.** Take two colors that touch, and each have at least a step
of some ink. As far as the limit allows, and at any strength:
- Either they already share an ink, or the lighter spreads under the darker for the trap's whole
  reach. If they're about equally dark, it may be the other way around.
- With `--keep-away`, two touching pixels that shared an ink still share one. Where a color touches
  a black, it also still shares an ink with each black within the trap width that it shared one
  with.

That the page then shows no white when its plates shift is only tested, on pages of two colors:
solid inks, tints, rich black, smoothed edges, gentle gradients and fine grain. With `--keep-away`,
it's also tested on a thin line that runs into a smoothed black.

**Three more promises are proved in part.**

| Rule | Proved | Only tested |
|-|-|-|
| The preview | No two plates' offsets are more than the shift apart, and only bare paper is shown as pure white | Moving the plates by those offsets, and drawing them |
| 6. A few rows | Trapping holds at most the trap width plus 9 rows of pixels, and the edges found in twice the width plus 10. The preview holds at most the shift plus 1 | The whole command's memory, by test/memory.py. test/large.py also tries 2,400 dpi, if there's 6.5 GB of free disk, and slow/large_keep_away.sh does that with `--keep-away` |
| 7. Safe saving | Nothing is saved until each input has been checked not to be a file that the run would replace. Nothing is removed from a folder that was found to have plates but no preview, unless it was judged to be an earlier version's unfinished run. The old results stay until the new ones are finished, and are all gone before a new one takes its name. The preview is the last of them to go, and the first to come | Those checks themselves, and saving through a power cut, a failing disk or a second run, after which the next run can still replace what's left |

Generated pages are also compared with a slow, plain version, both in the trapper and through the
whole command. The counts that it prints, refusing damaged plates, a plate that's named for another
ink or a wrong command line, and `sample` are only tested.
Nothing proves that a run finishes: indexes and arithmetic are checked at run time where the
compiler can't show that they're safe.

## Finding your way in the code
A page passes through these files of src/ in order, a row at a time.

| Files | What they do |
|-|-|
| main, settings, plates | They read the command line and the plates |
| trapper | It holds the few rows that are needed, and calls the next four steps |
| edges, offers | They find sharp changes, and decide what spreads from each. They rely on boundary, ends, blends and shades |
| rims, keep_away, give_back | They find a black's edges, and take its support inks away there |
| spread | It carries each offer to the pixels in its reach |
| strength, limit | They make a trap fainter, and hold it to the ink limit |
| preview, output | They draw the preview, and save the results together |

The basic types are in color, row, runs and neighbors. The terms that the claims use are in
src/rules.stet and its parts, and the longer proofs are in src/proofs/. The tests share the pages in
src/pictures.tests, the settings in src/jobs.tests and the slow version in src/model.tests.
