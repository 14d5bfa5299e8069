# Notes

## Open questions
SPEC.md is a brief. These answers are ours, and the owner may want others.
- **What format do the planes come in?** We read and write one 8-bit binary PGM for each ink, in
  which black is solid ink and white is none. They hold tints, and haven't been screened into dots.
- **How far does a color spread?** The whole trap width under a color that's dark enough to hide
  it, and half of that under any other.
- **What if neither color is lighter?** Leaving them alone would leave a sliver, so one spreads
  anyway: the one with less black, then less magenta, then less cyan.
- **What if a pixel is over the ink limit as it comes in?** It's left as it is. The brief limits
  added ink, and taking ink away would change the artwork.

## Rules that must always hold
1. My lighter color spreads under my darker one, and never the other way.
2. Bare paper stays bare.
3. Added ink never takes a pixel past the total ink limit, and none of my ink is taken away.
4. A pixel farther than the trap width from a boundary stays exactly as it was.
5. Where two colors meet sharply and the limit leaves room, plates that are out of line by no more
   than the trap's reach show no white between them.
6. However tall the page is, it takes only a few rows of memory.
7. A run never harms my input, and never leaves me half a plate, or plates from two different runs.
