# Notes

## Open questions
- SPEC.md doesn't say what makes a corner "sharp". We take a turn of 60 degrees or more, measured four tolerances to each side, and let the caller change both numbers.
- SPEC.md doesn't say how soon a piece is "finished". We settle everything up to a corner once the corner is found, and a piece of a smooth run once later pieces follow it.
- SPEC.md doesn't say whether a curve has to go back where the pen retraced its own line. We say that it does (rule 8), though that takes more curves than drawing the line once.
- Is a corner that has only shown in the tail "detected" (rule 3)? We say not yet, so on a shaky stroke, later points can now and then move it to a nearby sample. The alternative is to show no corner until it settles.
- Should a straight line or a resting pen settle after some number of samples? We let it stay one provisional curve, so each `tail()` takes longer as it grows (about 0.6 ms at 8,000 samples). The alternative is to cut it into more curves than it needs.
- Should numbers at the limits of F64 be refused? We accept any finite ones, and rule 5 and the finding of corners give way, as the last three lines below say.

## Rules that must always hold
1. Every sample lies within the tolerance of the curve that replaces it.
2. The sample ranges cover my stroke in order, and share only their endpoints.
3. A corner that was detected is never smoothed over: one curve ends exactly on it, and the next begins there.
4. A settled curve never changes when I add more points.
5. The line has no gaps, and no kinks except at corners.
6. A curve doesn't swing out to where my pen never went, and has no spike or loop where my pen turned gently.
7. A point that's refused leaves my stroke as it was.
8. The line starts and ends exactly where my stroke does, and meets my samples in the order that I drew them.
9. A piece is marked as ending at a corner only where one was detected, and never if I turn corners off.
10. Fitting my whole stroke at once gives the same pieces as adding its points one by one.

## Other rules
- An empty stroke has no pieces. A single sample is one piece, a dot whose range is 0 to 0. Every other piece spans at least two samples.
- Repeated points are kept, and each has its own index, but they don't get a curve of their own unless they're the whole stroke.
- A step back along the line may be smoothed away as jitter, but only if one point of the curve is within the tolerance of both its ends.
- At a smooth join, the curves may meet up to 0.8 tolerances off their shared sample, to shed its noise.
- A stroke that returns to its start isn't treated as closed, so its ends are neither a corner nor a smooth join.
- A round bend whose radius is less than about the corner reach counts as a corner. A turn that's within the reach of either end of the stroke, or of the previous corner, doesn't.
- A corner in the tail is provisional, like the rest of the tail. It settles once the pen has gone about three reaches past it, or three samples if those are further.
- A smooth run keeps at least its last two pieces provisional, so a straight line or a resting pen settles nothing until it's followed by more. After a long unsettled run, settling can lag by a quarter of that run's samples.
- A smooth run stays provisional within about four reaches of the pen, even with corners off. So a scribble that stays in a spot smaller than the reach settles nothing.
- Where the pen dithers on a corner by more than the tolerance, the corner may be missed.
- A Fitter keeps all of its samples, and there's no limit on their number.
- If the tolerance is under about 1e-12 of the coordinates, rounding a control point can leave a kink at a join: half a degree at 1e-13, and some ten degrees at 4e-15.
- If the tolerance is lost in the coordinates' rounding (under about 4e-15 of them), each step from one point to another gets its own curve.
- Distances above about 1e150 or below about 1e-150 can't be squared. Rules 1 to 4 and 7 to 10 still hold there, but corners may be missed, joins may kink, and there may be a curve for each sample.
