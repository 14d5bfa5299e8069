# Reviews

## 2027-01-08, of 887d66b
Two bugs. Colors are cyan/magenta/yellow/black, in 255ths, and options are the defaults unless given.

### Bugs
**1. On a smoothed edge between colors that are about equally dark, the darker spreads under the
lighter.**
- Input: one row with 20 pixels of 217/0/0/0 (85% cyan, density 0.511), one of 27/0/0/67, and 20 of
  0/0/0/77 (30% gray, 0.513). The middle pixel is an eighth of the cyan and seven eighths of the
  gray, rounded to the nearest.
- Right answer: the cyan spreads under the gray, and no pure cyan changes, as happens with no blend
  or with 28/0/0/67. SPEC.md has the lighter spread under the darker, rule 1 adds "never the other
  way", and the owner settled that of two almost equally dark colors "only the lighter spreads".
- What it did: the nearest 4 cyans became 217/0/0/67, and no gray changed. It exits 0.
- On a curve it does that in patches. A smoothed disc of that gray, 56 pixels across, on that cyan
  got dark bumps around its outside, on 342 pure cyans, and so lost its shape. The same disc
  unsmoothed gets a clean ring. Of the pairs of one-ink tints in steps of 5%, 8 did it, all within
  0.008 in density. Among them are solid magenta with 45% gray, and 75% magenta with 95% cyan.

**2. A black edge that's smoothed over two pixels puts black in a color that it doesn't touch.**
- Input: one row with 20 pixels of 0/0/0/255, one of 0/0/0/191, one of 0/0/0/64, 4 of bare paper,
  and 20 of 255/255/0/0 (blue). Doubling a hard edge's resolution bilinearly gives that ramp.
- Right answer: nothing changes, as with a hard edge or a single blend. The black and the blue never
  meet, and black is the darker (rule 1). README.md says "the gray edge of smoothed black type puts
  no black in a color nearby". The settled exception is for three colors that meet, or a line of
  about a pixel, and this is neither.
- What it did: the nearest 3 blues became 255/255/0/64. A resampled black disc left a visible dark
  smudge in a blue panel 2 pixels of paper away. It also happens with yellow in place of the paper.
  One blend is enough at an inside corner: a smoothed V with 2-pixel strokes put up to 32 of black
  in 19 pixels of a panel 2 pixels below it.

### Gaps, for the owner to decide
- **Original plates can be replaced with no warning.** `plates <(cat cover/cyan.pgm) … --out cover`
  replaces them, since the check can't see through a pipe. So does `sample --out cover`. Both exit
  0. Should a run refuse a folder whose plates it didn't write?
- **A pale seam spreads both ways.** Two smoothed shapes that abut on paper leave a pixel that's
  lighter than both. With 64/128/0/0 between solid cyan and solid magenta, 4 cyans become
  255/128/0/0, and the magentas get only 64 of cyan. Should a seam count as a color of its own?
- **`--keep-away` fringes on an edge of just two blends,** where README.md says "several". With
  153/102/102/255, 115/76/76/191, 38/25/25/64 and then paper, all within 8 pixels keep 38/25/25.
- **A very faint trap is as good as none.** At `--strength 1`, the gap between 30% cyan and 30%
  magenta previews as 254/254/254, and "Held back" is 0. The limit can take that last 255th too:
  150/0/10/10 beside 0/253/0/0 at `--limit 100` shows white at strength 1, and not at 100.
- **A color that's at the limit gets no trap.** Cyan beside 0/255/255/255 shows white. The count
  says how many pixels were held back, but not where.
- These are settled already, and do what NOTES.md says. White shows between 8% cyan and magenta,
  inside a thin black outline, and with `--keep-away`, where two gray pixels part a thin tint from a
  black. A blend with more support than black keeps some of it.

### What else was tried, and found right
- About 25,000 random pages, with every option varied, against a separate model of README.md's and
  NOTES.md's steps. The plates, the counts and the preview's white pixels all matched. So the two
  bugs follow those steps, but break what the steps are meant to achieve.
- About 28,000 pages of two colors, hard and smoothed, with room under the limit, at strengths of
  1, 40 and 100, some with `--keep-away`. No shift within the trap's reach showed white.
- The ticket's four worded rows, and odd values of `--strength`.
- Plates through pipes, one that stalled for two minutes, one cut short or replaced during a run,
  and an output folder that's the input's, by links and by `..`.
- Six runs into one folder at once, a run that was killed, and a write that failed part way.
- The sample at 2,400 dpi (under 3 s of computing at a width of 16), noise, a page one pixel wide,
  one a pixel tall, and the largest width and shift.
