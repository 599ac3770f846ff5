# Notes

## Open questions
- Is it still a hook (rule 6) if the pen makes pauses only a tolerance or two apart, and flickers by a whole tolerance each way in them? The samples can't tell that from a small, sharp turn, so the line follows them. About 1 in 5,000 gentle whole-pixel strokes with such a flicker then turn by 90 to 104 degrees. At a tolerance of 1, one is (-1, 1), (0, 1), (0, 2), (0, 2), (1, 0), (2, 1), (1, 0), (1, 1), (1, 1), (1, 2), (1, 3). Letting a join move more than 0.8 tolerances off its sample might smooth some of them.

## Rules that must always hold
1. Every sample lies within the tolerance of the curve that replaces it.
2. The sample ranges cover my stroke in order, and share only their endpoints.
3. A clearly sharp turn gets its corner. A corner that was detected is never smoothed over: one curve ends exactly on it, and the next begins there.
4. A settled piece never changes, in shape or in width, whether I add samples or take them back.
5. The line has no gaps, and no kinks except at corners. A piece that isn't a spot has a direction at each smooth join. At the limits of F64 a join may kink too: where the tolerance is under about 1e-12 of the coordinates, or distances are above about 1e150 or below about 1e-150.
6. A curve doesn't swing out to where my pen never went, and has no spike, hook or loop where my pen turned gently or only paused. A stroke that I drew straight stays straight, and doesn't run on past where my pen turned back. README.md gives the limits.
7. A sample that's refused leaves my stroke as it was.
8. The line starts and ends exactly where my stroke does, and meets my samples in the order that I drew them.
9. A piece is marked as ending at a corner only where one was detected, and never if I turn corners off.
10. Fitting my whole stroke at once gives the same pieces as adding its points one by one.
11. Wherever the line passes one of my samples, it's as wide as I drew it, within the width tolerance. One `t` serves for both the point and the width, and these come in the order drawn.
12. From one sample to the next, the width stays between their two widths, give or take the width tolerance.
13. The width is never negative, is always finite, and has no step at a join. At the stroke's two ends and at each corner, it's exactly that sample's.
14. Widths never make, move or hide a corner.
15. A sample that I took back leaves no trace in the line.
16. The number that I'm told is exactly how many samples went.

Curves may change from one version to the next wherever they break one of these.

## Other rules
- A corner is a turn of 60 degrees or more, measured four tolerances to each side. The caller can change both numbers. A turn that only just qualifies may be missed, by the margin in README.md.
- Everything up to a corner settles once the corner is found, and a piece of a smooth run settles once later pieces follow it.
- Where the pen retraced its own line, the curve goes back too (rule 8), though that takes more curves than drawing the line once.
- An empty stroke has no pieces. A single sample is one piece, a dot whose range is 0 to 0. Every other piece spans at least two samples.
- Repeated points are kept, and each has its own index, but they don't get a curve of their own unless they're the whole stroke or their widths need one.
- A step back along the line may be smoothed away as jitter, but only if one point of the curve is within the tolerance of both its ends.
- Where the pen keeps slipping back by two or three tolerances, avoiding hooks can take twice as many curves as following it loosely would.
- At a smooth join, the curves may meet up to 0.8 tolerances off their shared sample, to shed its noise.
- A stroke that returns to its start isn't treated as closed, so its ends are neither a corner nor a smooth join.
- A round bend whose radius is less than about the corner reach counts as a corner. A turn that's within the reach of either end of the stroke, or of the previous corner, doesn't. Nor does a sample on the way into such a turn at an end, though its own arms may turn.
- A corner that has only shown in the tail isn't yet detected (rule 3), so on a shaky stroke, later points can now and then move it to a nearby sample. It settles once the pen has gone three to six reaches past it, or three samples if those are further. On a shaky stroke, it may take a third as long again.
- A smooth run keeps at least its last two pieces provisional, so a straight line or a resting pen settles nothing until it's followed by more, and each `tail()` takes longer as it grows. After a long unsettled run, settling can lag by a quarter of that run's samples.
- A smooth run stays provisional within about four reaches of the pen, even with corners off. So a scribble that stays in a spot smaller than the reach settles nothing.
- Where the pen dithers on a corner by more than the tolerance, the corner may be missed.
- A Fitter keeps all of its samples, and there's no limit on their number.
- Any finite numbers are accepted, even at the limits of F64.
- If the tolerance is under about 1e-12 of the coordinates, rounding a control point can leave a kink at a join: half a degree at 1e-13, and some ten degrees at 4e-15.
- If the tolerance is lost in the coordinates' rounding (under about 4e-15 of them), each step from one point to another gets its own curve.
- A straight run may stray by more than two tolerances there too, or along a step of over 1e8 tolerances. Keeping it closer would leave a kink (rule 5).
- Distances above about 1e150 or below about 1e-150 can't be squared. Rules 1 to 4 and 7 to 16 still hold there, except that corners may be missed, joins may kink, and there may be a curve for each sample.

### Widths
- A stroke has a width on every sample or on none.
- A width is finite and at least 0. A bad one is refused with its sample's index, unless the point is bad too, and then the point is reported.
- The width tolerance is finite and above 0, and defaults to the tolerance.
- At every join, the width is exactly the shared sample's, so a join keeps that sample's noise.
- A piece's four width values are never negative, so a width that dips close to 0 may take an extra piece.
- A join that only the width needs is smooth, though the width's slope may change at any join.
- A pen that presses without moving leaves a blot, which is kept. Unless it's at a corner, the line leaves the spot in the direction that it arrived.
- Noise of up to half the width tolerance is smoothed away. A stroke whose width never changes gets exactly the curves and ranges that it would without widths.
- Pieces that only the width needs settle like any others. So a straight line settles if its width keeps changing, but a blot waits until the pen has moved on.
- If either tolerance is lost in the rounding of its numbers, a width that changes may take a piece for each sample.
- The time taken grows in proportion to the samples, with widths or without.

### Taking back
- The latest samples go first, each with its width. Repeated points count one each, and a refused sample doesn't count.
- Taking back never withdraws a settled piece. So a sample whose `add` settled one stays, and so do all before it (rules 4 and 15). Every later one can go, in one call or in several.
- Asking for 0 changes nothing, and asking for more than can go isn't an error. A negative count is the caller's bug, and panics.
- The next sample gets the first index that was freed.
- It takes about as long on a page of handwriting as on one word.
