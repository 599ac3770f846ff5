# Notes

## Rules that must always hold
1. Every sample lies within the tolerance of the curve that replaces it.
2. The sample ranges cover my stroke in order, and share only their endpoints.
3. A clearly sharp turn gets its corner. A corner that was detected is never smoothed over: one curve ends exactly on it, and the next begins there.
4. A settled piece never changes, in shape or in width, whether I add samples or take them back.
5. The line has no gaps, and no kinks except at corners. A piece that isn't a spot has a direction at each smooth join.
6. A curve doesn't swing out to where my pen never went, and has no spike, hook or loop where my pen turned gently or only paused. A stroke that I drew straight stays straight, and doesn't run on past where my pen turned back. README.md gives the limits.
7. A sample that's refused leaves my stroke as it was.
8. The line starts and ends exactly where my stroke does, and meets my samples in the order that I drew them.
9. A piece is marked as ending at a corner only where one was detected, and never if I turn corners off.
10. Fitting my whole stroke at once gives the same pieces as adding its points one by one.
11. Wherever the line passes one of my samples, it's as wide as I drew it, within the width tolerance. One `t` serves for both the point and the width, and these come in the order drawn.
12. From one sample to the next, the width stays between their two widths, give or take the width tolerance.
13. The width is never negative, is always finite, and has no step at a join. At the stroke's two ends and at each corner, it's exactly that sample's.
14. Widths never make, move or hide a corner.
15. A sample that I took back leaves no trace in the line.
16. The number that I'm told is exactly how many samples went.

The last rule on this page says where these give way at the limits of F64. Curves may change from one version to the next wherever they break one of these.

## Other rules

### Pieces
- An empty stroke has no pieces. A single sample is one piece, a dot whose range is 0 to 0. Every other piece spans at least two samples.
- A fitter keeps any number of samples. Repeated points each have their own index, but they don't get a curve of their own unless they're the whole stroke or their widths need one.
- Where the pen went back along its own line, the curve goes back too (rule 8). A step back is only smoothed away as jitter if one point of the curve is within the tolerance of both its ends. Going back takes more curves, and where the pen keeps slipping back by two or three tolerances, avoiding hooks can double them.
- A stroke that returns to its start isn't treated as closed, so its ends are neither a corner nor a smooth join.

### Corners
- A round bend whose radius is less than about the corner reach counts as a corner. In whole pixels, so do some that are much wider. At a tolerance of 1, where the reach is 4, 86% of whole-pixel circles with a radius of 5 get a corner, 18% at 6, 1% at 7, and none at 8.
- A turn that's within the reach of the previous corner doesn't count. Nor does a sample on the way into a turn that's within the reach of either end of the stroke, though its own arms may turn.

### Settling
- A corner is detected (rule 3), and everything up to it settles, once the pen has gone three to six reaches past it, or three samples if those are further. On a shaky stroke, it may take a third as long again. Until then it only shows in the tail, and on a shaky stroke, later points can now and then move it to a nearby sample.
- A smooth run settles as it goes, but keeps provisional at least its last two pieces, and all that's within about four reaches of the pen, even with corners off. So a scribble in a spot smaller than the reach settles nothing. After a long unsettled run, settling can lag by a quarter of that run's samples.
- Pieces that only the width needs settle like any others. So a straight line settles if its width keeps changing, but a blot waits until the pen has moved on.

### Widths
- A stroke has a width on every sample or on none.
- The width at a join keeps the noise of the shared sample, and its slope may change there.
- A piece's four width values are never negative, so a width that dips close to 0 may take an extra piece.

### Taking back
- Repeated points count one each, and a refused sample doesn't count. The next sample gets the first index that was freed.
- Samples can go in one call or in several. Asking for 0 changes nothing. A negative count is the caller's bug, and panics.

### Bad input
- The two tolerances and the corner reach are finite and above 0, and the corner angle is above 0 and at most 180. Where several are bad, the first of these is reported: the tolerance, the corner angle, the corner reach, the width tolerance.
- A bad point or width is refused with its sample's index. If both are bad, the point is reported.

### The limits of F64
- Any finite numbers are accepted, and every rule holds for them, except as this table says.

| Where | What gives way |
|-|-|
| A step is over 1e8 tolerances long. | A straight run may stray by more than two tolerances (rule 6), since keeping it closer would leave a kink. |
| The tolerance is under about 1e-12 of the coordinates. | A join may kink (rule 5), by half a degree at 1e-13, and some ten degrees at 4e-15. |
| The tolerance is lost in the coordinates' rounding, at under about 4e-15 of them. | Each step from one point to another gets its own curve, and a straight run may stray as above. |
| Either tolerance is lost in the rounding of its numbers. | A width that changes may take a piece for each sample. |
| Distances are above about 1e150 or below about 1e-150, and can't be squared. | Corners may be missed (rule 3), rules 5 and 6 may not hold, and there may be a curve for each sample. |
