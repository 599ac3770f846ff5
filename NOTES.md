# Notes

## Open questions
- SPEC.md doesn't say what makes a corner "sharp". We take a turn of 60 degrees or more, measured four tolerances to each side, and let the caller change both numbers.
- SPEC.md doesn't say how soon a piece is "finished". We settle everything up to a corner once the corner is found, and a piece of a smooth run once later pieces follow it.

## Rules that must always hold
1. Every sample lies within the tolerance of the curve that replaces it.
2. The sample ranges cover my stroke in order, and share only their endpoints.
3. A corner that was detected is never smoothed over: one curve ends exactly on it, and the next begins there.
4. A settled curve never changes when I add more points.
5. The line has no gaps, and no kinks except at corners.
6. A curve doesn't swing out to where my pen never went.
7. A point that's refused leaves my stroke as it was.
