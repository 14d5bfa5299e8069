# Reviews

## 2027-01-08, of 887d66b
Two bugs. Colors are cyan/magenta/yellow/black, in 255ths, and options are the defaults unless given.

### Bugs
**1. On a smoothed edge between colors that are about equally dark, the darker spreads under the
lighter.**
- Input: one row with 20 pixels of 217/0/0/0 (85% cyan, density 0.511), one of 27/0/0/67, and 20 of
  0/0/0/77 (30% gray, 0.513). The middle pixel is an eighth of the cyan and seven eighths of the
  gray, rounded to the nearest.
- Right answer: the cyan spreads under the gray, and no pure cyan changes, as happens with no blend
  or with 28/0/0/67. SPEC.md has the lighter spread under the darker, rule 1 adds "never the other
  way", and the owner settled that of two almost equally dark colors "only the lighter spreads".
- What it did: the nearest 4 cyans became 217/0/0/67, and no gray changed. It exits 0.
- On a curve it does that in patches. A smoothed disc of that gray, 56 pixels across, on that cyan
  got dark bumps around its outside, on 342 pure cyans, and so lost its shape. The same disc
  unsmoothed gets a clean ring. Of the pairs of one-ink tints in steps of 5%, 8 did it, all within
  0.008 in density. Among them are solid magenta with 45% gray, and 75% magenta with 95% cyan.

**2. A black edge that's smoothed over two pixels puts black in a color that it doesn't touch.**
- Input: one row with 20 pixels of 0/0/0/255, one of 0/0/0/191, one of 0/0/0/64, 4 of bare paper,
  and 20 of 255/255/0/0 (blue). Doubling a hard edge's resolution bilinearly gives that ramp.
- Right answer: nothing changes, as with a hard edge or a single blend. The black and the blue never
  meet, and black is the darker (rule 1). README.md says "the gray edge of smoothed black type puts
  no black in a color nearby". The settled exception is for three colors that meet, or a line of
  about a pixel, and this is neither.
- What it did: the nearest 3 blues became 255/255/0/64. A resampled black disc left a visible dark
  smudge in a blue panel 2 pixels of paper away. It also happens with yellow in place of the paper.
  One blend is enough at an inside corner: a smoothed V with 2-pixel strokes put up to 32 of black
  in 19 pixels of a panel 2 pixels below it.

### Gaps, for the owner to decide
- **Original plates can be replaced with no warning.** `plates <(cat cover/cyan.pgm) … --out cover`
  replaces them, since the check can't see through a pipe. So does `sample --out cover`. Both exit
  0. Should a run refuse a folder whose plates it didn't write?
- **A pale seam spreads both ways.** Two smoothed shapes that abut on paper leave a pixel that's
  lighter than both. With 64/128/0/0 between solid cyan and solid magenta, 4 cyans become
  255/128/0/0, and the magentas get only 64 of cyan. Should a seam count as a color of its own?
- **`--keep-away` fringes on an edge of just two blends,** where README.md says "several". With
  153/102/102/255, 115/76/76/191, 38/25/25/64 and then paper, all within 8 pixels keep 38/25/25.
- **A very faint trap is as good as none.** At `--strength 1`, the gap between 30% cyan and 30%
  magenta previews as 254/254/254, and "Held back" is 0. The limit can take that last 255th too:
  150/0/10/10 beside 0/253/0/0 at `--limit 100` shows white at strength 1, and not at 100.
- **A color that's at the limit gets no trap.** Cyan beside 0/255/255/255 shows white. The count
  says how many pixels were held back, but not where.
- These are settled already, and do what NOTES.md says. White shows between 8% cyan and magenta,
  inside a thin black outline, and with `--keep-away`, where two gray pixels part a thin tint from a
  black. A blend with more support than black keeps some of it.

### What else was tried, and found right
- About 25,000 random pages, with every option varied, against a separate model of README.md's and
  NOTES.md's steps. The plates, the counts and the preview's white pixels all matched. So the two
  bugs follow those steps, but break what the steps are meant to achieve.
- About 28,000 pages of two colors, hard and smoothed, with room under the limit, at strengths of
  1, 40 and 100, some with `--keep-away`. No shift within the trap's reach showed white.
- The ticket's four worded rows, and odd values of `--strength`.
- Plates through pipes, one that stalled for two minutes, one cut short or replaced during a run,
  and an output folder that's the input's, by links and by `..`.
- Six runs into one folder at once, a run that was killed, and a write that failed part way.
- The sample at 2,400 dpi (under 3 s of computing at a width of 16), noise, a page one pixel wide,
  one a pixel tall, and the largest width and shift.

## 2027-01-08, of a51ee09
A second review of the same code, which looked where the first didn't. One more bug.

### Bug
**A color on a gradient shows a white sliver, where the gradient fades past that color's density.**
- Input: one row with 20 pixels of 255/0/0/0, and then a magenta that fades by one 255th every 20
  pixels: 2 of 0/202/0/0, 20 of 0/201/0/0 and 20 of 0/200/0/0. The edge is hard.
- Right answer: no white at the default shift, as with a flat 0/202/0/0 or a flat 0/201/0/0. That's
  SPEC.md's first sentence, and rule 5. That rule excuses a thin darker color, but this is one broad
  magenta with no boundary in it. The settled "white dot" is for rounding on a smoothed edge.
- What it did: only 2 magentas got cyan, and no cyan changed. The preview has 2 pixels of pure
  white, or 6 at `--width 16`. It exits 0, and holds back 0. Nor does a wider trap help:
  `--width 100 --shift 4 --step 1 --limit 400` shows the same 2.
- The edge needn't be placed just so, since a slanted one crosses that place somewhere. Take a page
  of 120 by 300, with solid cyan where x < 55 + y / 50, and elsewhere a magenta of 204 - x / 20,
  both divisions rounded down. Its preview has a sliver 98 pixels long, and at `--width 16`, one
  that's 197 long and up to 6 wide. The sliver is longest where the edge runs along the gradient's
  bands. At that width, an edge 1, 5 and 12 degrees off them had white in 283, 65 and 25 rows, or
  smoothed, in 204, 11 and none. Discs, a drop shadow and a grainy magenta showed specks.

### Gaps, for the owner to decide
- **`plates cover/*.pgm` swaps all four plates, with no warning.** The shell puts black.pgm first,
  so it's written as cyan.pgm, and so on. It exits 0. Should a file named for another ink be refused?
- **A trap gives a black outline a fringe that it didn't have.** With paper, 6 or 8 pixels of
  0/0/0/255, then cyan, the cyan spreads right up to the paper. The preview shows 2 pixels of it
  outside the outline, with `--keep-away` too. Should a trap stop short of a black's far side?
- **So does the seam between two rich blacks, with `--keep-away`.** Where 153/0/0/255 and
  0/153/102/255 meet at the paper, 8 pixels of the edge get 153 of cyan, which then shows. They
  share solid black, so no white could have opened.
- **A trap that crosses a line stains a color that it doesn't touch,** as NOTES.md allows. With
  yellow, 2 pixels of black, then cyan, 2 cyans turn solid green, even with the plates in line. With
  0/0/0/153, 1 of black, 4 of paper, then 255/255/0/0, 3 blues gain 60% black.
- **A clean preview doesn't mean that a page is trapped.** With no traps, it shows no white for cyan
  above or below magenta, or yellow beside black, since those plates move along such an edge. Nor
  does it for magenta left of cyan. At a shift of 1, only magenta moves.
- **Grain in a 90% black turns `--keep-away` off.** In 191/173/171/230 beside paper, one pixel with
  228 of black, 4 in from the edge, is a rim, so all the support stays and fringes. A disc with a
  grain of 3 fringed as if the option weren't given. `--black 85` cures the row.
- **One 255th in the background undoes "no white wins".** A thin line of 102/0/30/0 that runs across
  paper into a smoothed rich black keeps its ink there with `--keep-away`. Across 0/0/1/0, the black
  keeps just that one 255th of yellow, and the gap previews as 255/254/254.

### What else was tried, and found right
- 2,000 pages on which three or four broad colors meet at right angles, hard and smoothed, half with
  `--keep-away`, at `--limit 400`. No white showed with any one plate moved up to 4 pixels any way.
- Names that aren't UTF-8, each spelling of `--out`, a missing folder followed by `..`, and inputs
  from the output folder by /dev/stdin and /dev/fd. No input was harmed.
- Old results of `plates` that are links, hard links or folders, and one writer feeding four pipes.
- Headers with CRLF, comments in odd places, a sign, or 16 bits.
- A closed or full standard output: the plates are saved, though the exit code is 101.
- Pages 20,400 pixels wide, with `--keep-away` at a width of 16. Page-wide hairlines beside a black
  took 0.2 s for 2,000 rows, and random 8-pixel squares 11 s for 2,640, each in about 14 MB or less.
