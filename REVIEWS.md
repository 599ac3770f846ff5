# Reviews
Each describes the package as it was at its commit. The bugs and hooks below have since been fixed.

## 2027-01-07, at d59138d
I drove the package from a throwaway caller, and checked its answers with geometry of my own.
- Polygons with known vertices, handwriting, scribbles, and quick straight or gently curved strokes. Each came clean, jittered or in whole pixels, and I varied the widths and the corner options. No join kinked, no curve left README.md's bound, and widths changed no corner.
- 6,000 random mixes of `add` and `take_back`. Each gave the pieces of a fresh fit of the samples that it said were left, settled at the same moments.
- 20 awkward shapes with 10 patterns of width, at 10,000 and 80,000 samples, and a crawl of a million. None took quadratic time, and nothing panicked.
- Turns of exactly 45, 90, 135 and 180 degrees at that `corner_angle`, scales from 1e-100 to 1e100, and README.md's three examples. All were right.

### Bugs
Both are at a tolerance of 1, which README.md advises for whole pixels, with the default options.

**1. A quick, straight stroke is drawn as an S, if the pen wobbles as it lands or lifts.**
- Input: (0, 0), (1, 1), (60, 0), (120, 0).
- Right answer: a line that stays about a pixel from y = 0, as the pen did. Rule 6 in NOTES.md says that a curve doesn't swing out to where the pen never went. Without (1, 1), the line is dead straight.
- What it did: one piece, with control points near (29.6, 25.0) and (90.4, -25.0). It passes through (21.0, 7.2) and (99.0, -7.2), seven tolerances to each side. A steady width gives the same swing.
- (0, 1), (49, 23), (122, 55), (122, 56) swings out by 9.9.
- I tried 20,000 straight flicks in whole pixels, each with one to four steps of 30 to 80, and up to four slow samples at each end. 16% strayed over 2 from the true line, 3.6% over 5, and the worst by 11.5. Strokes whose speed was even, or changed smoothly, stayed within 1.3.
- These swings are inside the bound that README.md gives and the tests check, a quarter of the distance between two samples. So that bound is too loose to keep rule 6.

**2. A corner that's well over 60 degrees is sometimes missed, and rounded off.**
- Input, a plain V in whole pixels: (7, -7), (8, -8), (8, -9), (9, -9), (10, -10), (10, -11), (11, -11), (12, -12), (13, -13), (13, -14), (14, -14), (15, -14), (16, -13), (17, -13), (17, -12), (18, -12), (19, -11), (20, -11), (21, -10), (22, -10), (23, -9).
- Right answer: a corner at sample 10 or 11. README.md and NOTES.md define one as a turn of at least 60 degrees, measured 4 tolerances to each side, and those samples turn by 72 and 74. NOTES.md's exceptions don't apply: the pen doesn't dither, and the turn is over two reaches from each end.
- What it did: one smooth piece, 0 to 20, and no corner.
- Another, where samples 6, 7 and 8 each turn by 82 degrees: (7, 6), (9, 8), (12, 9), (14, 11), (16, 13), (19, 15), (19, 16), (19, 17), (19, 18), (19, 19), (16, 20), (14, 22), (11, 24), (9, 25). It gives 0 to 10 and 10 to 13, with no corner. Without (19, 19), a corner is found.
- It's rare. Of 20,000 whole-pixel Vs with true turns from 60 to 180 degrees, 48 measured 60 or more and got no corner. I saw no vertex missed on a clean polygon whose legs were at least three reaches long.

### Known gaps that could hurt a user, for the owner to decide
- **A flick that's only a little longer than the ticket's can't be taken back at all.** At a tolerance of 0.5, add (i, 0) for i from 0 to 100, and then (101, 3), (101, 7) and (101, 12). `take_back(3)` says 0, and the line keeps the whole flick. That's the open question in NOTES.md, and the count is honest, but it's the ticket's main use. A sharp flick makes a corner, which settles a piece after three samples and three reaches.
- **A tablet's guesses can stay too.** With widths of 5 + 3 sin(i / 16) on the ticket's case 6, `take_back(2)` said less than 2 on 8 of the 201 frames.
- **`tail()` slows down while the pen rests or goes straight.** A call took 5 ms after 100,000 samples of a line. With a call for every 4 samples, a pen resting with a width took 0.4 s in all for 5,000 samples, and 6.5 s for 20,000.
- **The hook that NOTES.md lists is still there,** at 95 degrees. A smaller input is (1, 0), (1, 0), (1, 3), (2, 3), (2, 3), (3, 6), (3, 6), at a tolerance of 1, whose one curve turns by 96 degrees, measured 2 to each side.

## 2027-01-07, a second look, at 729d6c3
I went where the review above didn't, again with a throwaway caller and my own geometry.
- Corners: 96,000 clean polygons, at corner angles from 10 to 120, with legs down to 1.05 reaches, and with the pen easing or resting at the vertices. Also 120,000 shaky or whole-pixel ones, with turns of 90 degrees or more. None lost a vertex. No shaky straight line got a corner, and no corner that had shown in the tail vanished or moved as far as a reach.
- 330,000 random walks that rest, crawl, leap and turn back. I checked 230,000 for kinks, most with widths and many with other options, and the rest for missed corners. They gave bug 2.
- Time: 17 shapes, with 5 sets of options and 6 patterns of width, including reaches of 0.01 and a million. I ran the two that grew fastest to 640,000 samples, and they stayed about linear. Guesses that are taken back on every frame don't slow down on a long line.
- Known answers: samples of a cubic or a circle at tolerances down to 1e-5, and noisy ramps of width. Also the demo, and guesses on a `copy`. Nothing was wrong, and nothing panicked.

### Bugs
Both are with the default options.

**1. If the pen recoils a little as it lands or lifts, a quick stroke grows a spike past its end.**
- Input: (0, 0), (100, 0), (97, 0), at a tolerance of 1.
- Right answer: a line that goes no further than about x = 101, since the pen never passed 100. Rule 6 says that a curve doesn't swing out to where the pen never went. With a last sample of (98, 0) or (96, 0), the line does stop by 100.
- What it did: the first piece has its control points at (25, 0) and (125, 0). It runs on to x = 103.98, and comes back to (100, 0).
- The spike grows with the step before it: (0, 0), (300, 0), (297, 0) reaches 311.9. A steady width gives the same spike.
- It happens at the start too. In (3, 0), (0, 0), (100, 0), the second curve sets off the wrong way, as far as x = -3.98.
- With `corner_angle: none`, a long way back does it as well: (0, 0), (100, 0), (20, 0) reaches 103.98.
- I tried 20,000 flicks along the x axis, with one to four steps of 30 to 100, and up to three steps of -3 to 3 at each end. 11% ran more than 2 past their furthest sample.
- Like the S above, it's inside the tests' bound of a quarter of the step. But this one never leaves y = 0, so a check on sideways swings wouldn't see it.

**2. With widths, a pen that presses on a corner can leave a kink at a join that isn't the corner.**
- Input, as (x, y, width), at a tolerance of 2 and a width tolerance of 0.25: (-25, 0, 2), (-20, 0, 2), (-10, -1, 2), (0, 0, 6), (0, 1, 7), (0, -1, 6), (0, 24, 2).
- Right answer: the only change of direction is at the corner, sample 5, as it is without widths. Rule 5 allows no kink elsewhere, and NOTES.md says that a join that only the width needs is smooth.
- What it did: the piece from 0 to 3 isn't marked as ending at a corner, and arrives at (0, -1) heading right. The piece from 3 to 4 leaves 117 degrees from that. Its `control1` equals its `start`, so its derivative there is zero, though `is_spot()` is false. The project's own `width_rules.expect_all` fails on this input, in `expect_smooth`.
- The kinked pieces are smaller than the tolerance, so round caps would hide them. They'd hurt an app that builds an outline from each piece's direction.
- Of 30,000 whole-pixel Ls with a jitter of 1 and a press on the corner, 208 kinked at a tolerance of 2. At a tolerance of 1, with a jitter of 0.5 and coordinates in tenths, 1 in 30,000 did.

### Smaller things, for the owner to decide
- **A small, round letter in whole pixels often gets corners.** At a tolerance of 1, 62% of circles with a radius of 6 got one or more, and 19% with a radius of 7. NOTES.md expects that below a radius of about 4. Clean circles of radius 6 got none.
- **A corner can take twice as long to settle as NOTES.md says.** With steps of 3.9 at a tolerance of 1, a right angle settles after six samples, which is nearly six reaches. With steps of 1 or 4, it takes three reaches.
- **The known hook can be sharper than 100 degrees,** where the pen ends by flickering between pixels. At a tolerance of 1, (0, 0), (17, -7), (17, -7), (16, -7), (16, -7), (17, -8), (16, -7), (17, -7), (16, -7) turns by 172 degrees, measured 2 to each side. It's only about 2 long.
