# trap

Spreads lighter inks slightly beneath darker neighbors, so that a cover shows no white slivers when
its printing plates are a little out of line.

    stet build -o trap
    ./trap sample --out cover
    ./trap plates cover/cyan.pgm cover/magenta.pgm cover/yellow.pgm cover/black.pgm --out trapped

`trapped` now has the four corrected plates, and `preview.ppm`, which shows them printed out of
line. To see the slivers that were prevented, preview the same shift with no traps:

    ./trap plates cover/cyan.pgm cover/magenta.pgm cover/yellow.pgm cover/black.pgm \
      --out untrapped --width 0 --shift 4

A plate is an 8-bit binary PGM file (P5) of tints, in which black is solid ink. It may be a pipe.

| Option | Default | Meaning |
|-|-|-|
| `--width PIXELS` | 8 | The trap width. Half a point is about 8 pixels at 1,200 dpi |
| `--limit PERCENT` | 300 | The total ink limit |
| `--step PERCENT` | 10 | How much an ink has to change to count as a sharp change |
| `--shift PIXELS` | half the width, rounded up | How far apart the preview's plates are |

The exit code is 1 if a plate is damaged or a file can't be read or written, and 2 for a wrong
command line.

## How it traps
- **Lighter** means lower in neutral density, with solid cyan at 0.60, magenta at 0.76, yellow at
  0.16 and black at 1.70.
- **A boundary** is where a pixel has a darker one above, below or beside it, with at least a step
  more of some ink.
- **The lighter pixel spreads** in a circle, under darker pixels wherever a gap could open between
  the two. That takes an ink that falls by a step and another that rises by one. So yellow spreads
  under magenta, but not under red, which has yellow already, and nothing spreads onto bare paper.
- **A blended pixel can stand in for its neighbor.** On a smoothed edge between colors that are
  about equally dark, rounding can make the blend darker than both. So where a gap could open
  between two pixels that are within 0.04 in density, each also spreads any neighbor of its own
  that's lighter than both, unless it makes a boundary with that neighbor.
- **It spreads the whole width** under a color with a density of 1.2 or more, such as black or deep
  blue, which hides it. Under any other it spreads half as far, rounded up.
- **The darker pixel takes the larger amount of each ink.** If that would pass the limit, the added
  inks are cut in proportion. The command prints how many pixels that happened to.

## Speed
The sample at 2,400 dpi is 539 million pixels, or 2.2 GB. At a width of 16 it took about a second of
computing and 4 MB of memory, and about 15 seconds with the disk's work. Memory grows with the
page's width, the trap width and the shift, but not with the page's height. Time grows with the
number of boundaries and the trap width: pure noise ran at 1.6 million pixels a second.

## What's proved, and what's tested
Proved, for every color and setting:
- In choosing between two colors, a darker one is never spread into a lighter one, and none is
  spread onto bare paper. Where a gap could open, exactly one of the two spreads.
- In adding a trap to a pixel, no ink is taken away, and added ink never passes the limit. A trap
  that fits is added whole. The limit's percentage is rounded down.
- No two of the preview's plates are moved more than the shift apart, and only a pixel with no ink
  is drawn white.

Applying those rules across a page is only tested. Generated pages are compared with a slow, plain
version, and checked for slivers and for any change beyond the trap width. Also only tested are
reading plates, drawing the preview, the memory used at 2,400 dpi, and saving through a power cut,
a failing disk or a second run. Indexes and arithmetic are checked at run time where the compiler
can't show that they're safe.
