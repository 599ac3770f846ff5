# Reviews

## 2027-01-07, at d59138d
I drove the package from a throwaway caller, and checked its answers with geometry of my own.
- Polygons with known vertices, handwriting, scribbles, and quick straight or gently curved strokes. Each came clean, jittered or in whole pixels, and I varied the widths and the corner options. No join kinked, no curve left README.md's bound, and widths changed no corner.
- 6,000 random mixes of `add` and `take_back`. Each gave the pieces of a fresh fit of the samples that it said were left, settled at the same moments.
- 20 awkward shapes with 10 patterns of width, at 10,000 and 80,000 samples, and a crawl of a million. None took quadratic time, and nothing panicked.
- Turns of exactly 45, 90, 135 and 180 degrees at that `corner_angle`, scales from 1e-100 to 1e100, and README.md's three examples. All were right.

### Bugs
Both are at a tolerance of 1, which README.md advises for whole pixels, with the default options.

**1. A quick, straight stroke is drawn as an S, if the pen wobbles as it lands or lifts.**
- Input: (0, 0), (1, 1), (60, 0), (120, 0).
- Right answer: a line that stays about a pixel from y = 0, as the pen did. Rule 6 in NOTES.md says that a curve doesn't swing out to where the pen never went. Without (1, 1), the line is dead straight.
- What it did: one piece, with control points near (29.6, 25.0) and (90.4, -25.0). It passes through (21.0, 7.2) and (99.0, -7.2), seven tolerances to each side. A steady width gives the same swing.
- (0, 1), (49, 23), (122, 55), (122, 56) swings out by 9.9.
- I tried 20,000 straight flicks in whole pixels, each with one to four steps of 30 to 80, and up to four slow samples at each end. 16% strayed over 2 from the true line, 3.6% over 5, and the worst by 11.5. Strokes whose speed was even, or changed smoothly, stayed within 1.3.
- These swings are inside the bound that README.md gives and the tests check, a quarter of the distance between two samples. So that bound is too loose to keep rule 6.

**2. A corner that's well over 60 degrees is sometimes missed, and rounded off.**
- Input, a plain V in whole pixels: (7, -7), (8, -8), (8, -9), (9, -9), (10, -10), (10, -11), (11, -11), (12, -12), (13, -13), (13, -14), (14, -14), (15, -14), (16, -13), (17, -13), (17, -12), (18, -12), (19, -11), (20, -11), (21, -10), (22, -10), (23, -9).
- Right answer: a corner at sample 10 or 11. README.md and NOTES.md define one as a turn of at least 60 degrees, measured 4 tolerances to each side, and those samples turn by 72 and 74. NOTES.md's exceptions don't apply: the pen doesn't dither, and the turn is over two reaches from each end.
- What it did: one smooth piece, 0 to 20, and no corner.
- Another, where samples 6, 7 and 8 each turn by 82 degrees: (7, 6), (9, 8), (12, 9), (14, 11), (16, 13), (19, 15), (19, 16), (19, 17), (19, 18), (19, 19), (16, 20), (14, 22), (11, 24), (9, 25). It gives 0 to 10 and 10 to 13, with no corner. Without (19, 19), a corner is found.
- It's rare. Of 20,000 whole-pixel Vs with true turns from 60 to 180 degrees, 48 measured 60 or more and got no corner. I saw no vertex missed on a clean polygon whose legs were at least three reaches long.

### Known gaps that could hurt a user, for the owner to decide
- **A flick that's only a little longer than the ticket's can't be taken back at all.** At a tolerance of 0.5, add (i, 0) for i from 0 to 100, and then (101, 3), (101, 7) and (101, 12). `take_back(3)` says 0, and the line keeps the whole flick. That's the open question in NOTES.md, and the count is honest, but it's the ticket's main use. A sharp flick makes a corner, which settles a piece after three samples and three reaches.
- **A tablet's guesses can stay too.** With widths of 5 + 3 sin(i / 16) on the ticket's case 6, `take_back(2)` said less than 2 on 8 of the 201 frames.
- **`tail()` slows down while the pen rests or goes straight.** A call took 5 ms after 100,000 samples of a line. With a call for every 4 samples, a pen resting with a width took 0.4 s in all for 5,000 samples, and 6.5 s for 20,000.
- **The hook that NOTES.md lists is still there,** at 95 degrees. A smaller input is (1, 0), (1, 0), (1, 3), (2, 3), (2, 3), (3, 6), (3, 6), at a tolerance of 1, whose one curve turns by 96 degrees, measured 2 to each side.
