# strokefit
A pen or a tracing tool gives you hundreds of jittery points where a few curves would do. This Stet package replaces those points, which it calls samples, with cubic Bézier curves. You choose a tolerance, and every sample is within that distance of its curve. The package keeps sharp corners, hands you finished curves while the stroke is still being drawn, and can fit the pen's width too.

## Fitting a stroke
Create a program, and add this package to it. Replace `../strokefit` with the path to this folder.

```sh
stet new sketch tool empty
cd sketch
stet add ../strokefit ink/strokefit
```

Put this in src/main.stet, and run it with `stet run`. It prints each curve as an SVG path.

```stet
import ink/strokefit { Point }

fn main() {
  // The pen goes right for 50 samples, and then down for 50.
  points = List.filled_by(101, i => Point { x: F64(min(i, 50)), y: F64(max(i - 50, 0)) })

  // Every sample will be within 0.5 of its curve.
  for piece in strokefit.fit(points, 0.5) {
    curve = piece.curve
    path = "M {pair(curve.start)} C {pair(curve.control1)} {pair(curve.control2)} {pair(curve.end)}"
    Console.print("samples {piece.first} to {piece.last}: {path}")
  }
}

fn pair(point: Point) -> Text { "{point.x.to_fixed(1)},{point.y.to_fixed(1)}" }
```
```text
samples 0 to 50: M 0.0,0.0 C 16.7,0.0 33.3,0.0 50.0,0.0
samples 50 to 100: M 50.0,0.0 C 50.0,16.7 50.0,33.3 50.0,50.0
```

A `Piece` has a `curve`, the indexes of its `first` and `last` samples (inclusive), and `ends_at_corner`. The curve has the points `start`, `control1`, `control2` and `end`, and `at(t)` gives its point for a `t` from 0 to 1. A `Point` is std's `Vec2<F64>`. A call fails with a `Problem` if a coordinate isn't finite, or if the tolerance or an option is out of range.

To see some shaky strokes and their curves, run `stet run demo/main.stet > strokes.svg` in this package's folder, and open the picture. It has five strokes, and the last is tapered.

## Fitting while the pen moves
A `Fitter` takes one sample at a time. A piece *settles* when it's finished, and never changes after that. The pieces for the rest of the stroke are its *tail*, which later samples may reshape.

```stet
import ink/strokefit { Fitter, Point }

fn main() {
  // Every sample will be within 0.5 of its curve.
  var fitter = Fitter.new(0.5)

  // The pen goes right, and then turns down.
  for i in 0..=100 {
    for piece in fitter.add(Point { x: F64(min(i, 50)), y: F64(max(i - 50, 0)) }) {
      Console.print("settled: samples {piece.first} to {piece.last}")
    }
  }

  for piece in fitter.tail() { Console.print("tail: samples {piece.first} to {piece.last}") }
}
```
```text
settled: samples 0 to 50
tail: samples 50 to 100
```

- `fitter.add(point)` returns the pieces that the sample settles. You can paint those once and for all.
- `fitter.tail()` returns the tail. Repaint that on each frame.
- `fitter.pieces()` returns the settled pieces and then the tail. When the pen lifts, this is the finished stroke, and is just what `fit` would give.
- `fitter.settled` holds all the settled pieces, and `fitter.samples` holds all the samples.

**Fitting is quick.** A typical stroke takes about 3 µs a sample, so a million samples take about 3 seconds. `tail()` refits all the unsettled samples, which took 0.3 ms for 200 or so. A straight line or a resting pen doesn't settle, so there each call takes longer than the last.

## How the line follows the pen
**Make the tolerance about twice the jitter.** The curves have to follow any noise that's larger than the tolerance, and that takes many of them. For whole-pixel coordinates, use 1 or more.

**Between samples,** the line has to guess where the pen went. If the samples from one end or corner to the next all lie within the tolerance of some straight line, it stays within two tolerances of the straight steps that join them. Elsewhere it may leave a step by the tolerance plus a quarter of the step's length, so that quick round strokes stay round.

**A pause** leaves no hook in the line, if the pen only jitters within a tolerance. That has one limit. Where pauses are only a tolerance or two apart, and the pen flickers by a whole tolerance in them, the samples can't tell that from a small, sharp turn. The line may follow them.

**A corner** is a turn of at least 60 degrees, measured 4 tolerances to each side, which is its reach. Wherever the stroke turns by 8 degrees more than that angle, there's a corner within a reach. A turn that's inside this margin may be missed, and so may one that the pen dithers on by more than the tolerance. One that's within a reach of either end of the stroke doesn't count. To change the angle or the reach, pass `Fitter.new` or `fit` a last argument such as `strokefit.Options { corner_angle: 40.0, corner_reach: 6.0 }`. With `corner_angle: none`, the whole stroke is smooth.

## Taking samples back
If the latest samples turn out to be junk, `fitter.take_back(count)` removes up to `count` of them, and returns how many went. The stroke is then as if they had never been added, and drawing can go on.

```stet
import ink/strokefit { Fitter, Point }

fn main() {
  var fitter = Fitter.new(0.5)
  for i in 0..=100 { _ = fitter.add(Point { x: F64(i), y: 0.0 }) }

  // The pen flicks as it lifts.
  for y in [3.0, 7.0] { _ = fitter.add(Point { x: 101.0, y }) }
  Console.print("took back {fitter.take_back(2)}")

  for piece in fitter.pieces() { Console.print("samples {piece.first} to {piece.last}") }
}
```
```text
took back 2
samples 0 to 100
```

**Fewer may go than you asked for, so look at the number.** A settled piece never changes, and you may have painted it. So a sample whose `add` returned a piece stays, along with all before it. In our test's handwriting, that's about 1 sample in 30, but a sharp flick makes the very corner that pins it. So a flick of three or more samples often stays. To be rid of it, erase the stroke, and `fit` the samples that you want afresh.

**Some tablets guess where the pen will be next,** and you can add those guesses on one frame and take them back on the next. If a guess stays, skip the real sample that it stood for. Otherwise the stroke steps back on itself, which makes false corners. To be sure that no guess stays, add the guesses to a `copy` of the fitter instead, though copying takes longer as the stroke grows.

**Taking back is quick.** Two samples take under 0.1 µs, after one word or after 200,000 samples of handwriting.

## Widths
If each sample has a width, as from a stylus's pressure, use a `WidthFitter`.

```stet
import ink/strokefit { Point, WidthFitter }

fn main() {
  // The line will pass within 0.5 of every sample, and be within 0.25 of its width there.
  var fitter = WidthFitter.new(0.5, width_tolerance: 0.25)

  // The pen goes right, tapering in and then out.
  for i in 0..=200 {
    _ = fitter.add(Point { x: F64(i), y: 0.0 }, F64(min(min(i, 200 - i), 20)) / 2.0)
  }

  for piece in fitter.pieces() {
    widths = [0.0, 0.5, 1.0].map(t => piece.width.at(t).to_fixed(1))
    Console.print("samples {piece.first} to {piece.last}: widths {widths.join(", ")}")
  }
}
```
```text
samples 0 to 20: widths 0.0, 5.0, 10.0
samples 20 to 180: widths 10.0, 10.0, 10.0
samples 180 to 200: widths 10.0, 5.0, 0.0
```

- `WidthFitter.new(tolerance, width_tolerance)` starts a stroke. The width tolerance defaults to the tolerance, and you can pass `options:` for the corners.
- `fitter.add(point, width)` adds a sample, whose width is in the same units as its point.
- `tail()`, `pieces()`, `settled` and `take_back(count)` work as they do for a `Fitter`. A sample that's taken back goes with its width.
- `fitter.points()` and `fitter.widths` give all the samples.
- `strokefit.fit_with_widths(samples, tolerance, width_tolerance)` fits a whole stroke of `WidthSample { point, width }` at once, with the same result.

A `WidthPiece` has the fields of a `Piece`, which `plain()` returns, and a `width`. That's a cubic Bézier with the values `start`, `control1`, `control2` and `end`, and `piece.width.at(t)` is the line's width at `piece.curve.at(t)`. A call fails with a `WidthProblem` if a width is negative or isn't finite, or if the width tolerance is out of range. Other mistakes are still a `Problem`.

**Make the width tolerance at least twice the noise** in the widths.

**A blot** is left where the pen presses without moving. Its pieces may have all four points in one place, and then `is_spot()` is true. They have no direction, so draw them as discs, as round caps do.

**Widths take longer.** With them, a typical stroke takes about 7 µs a sample.

## What's proved
Stet's prover has shown that these rules hold for every input, and `stet prove --thorough` checks that again. They hold after every point that's added or taken back, for the settled pieces and the tail together.
- Every sample lies within the tolerance of the curve that replaces it, and the curve meets its samples in the order that they were drawn. Where the curve goes between two samples is only tested.
- The sample ranges cover the stroke in order and share only their endpoints, and each curve begins exactly where the one before it ends.
- The first curve starts exactly on the first sample, and the last one ends exactly on the last. A single sample's dot has all four points on it.
- At each detected corner, one curve ends exactly on that sample and the next begins there. Finding the corners is only tested. Until a corner has settled, more points may move it.
- A piece is marked `ends_at_corner` exactly when it ends at a detected corner. The last piece is never marked, and with `corner_angle: none` no piece is.
- A settled piece never changes.
- `fit` gives exactly the pieces that a `Fitter` hands out, from each `add` and then from `tail()`.
- `take_back` removes the latest samples, and returns exactly how many went. It removes as many as you ask for, unless it runs out, or comes to a sample whose `add` settled a piece. That sample stays.
- The samples that went leave no trace: the fitter is exactly as it was before they were added.
- Curves have finite coordinates, however large or small the numbers are.
- Only bad input is refused, and a refused point changes nothing.
- Fitting always ends, and no index goes out of range.

They all hold for a `WidthFitter` and `fit_with_widths` too, and so do these.
- Each sample has a single `t` at which the curve is within the tolerance of its point, and the width is within the width tolerance of its width. These come in the order drawn.
- Each piece is exactly as wide as its first sample at its start, and as its last at its end. So the width has no step at a join, and is exact at corners and at the stroke's ends.
- The width is never negative or infinite, at any `t` from 0 to 1.
- A settled piece's width never changes.

**The proofs rely on Stet's standard library.** `stet prove` says that it assumes some unproved library code, and that is std's sort, `sorted_by`, which src/turns.stet calls to look for corners. The sort's claim that it only calls its key function on the items of the list is assumed, and not proved. Nearly all the rules above depend on that. The rest of what they use from std is proved separately.

**The proofs allow for rounding.** They measure distances and widths in F64, by the formulas in src/promises.stet, which call none of the fitting code. The fitter leaves a little room for rounding, so that the exact curve and width keep to their tolerances too. That this room is enough is only tested. The formulas are proved to agree with the textbook ones, to 1e-13 of the curve's largest coordinate or of the tolerance, where those two are each between 1e-12 and 1e12. Outside that range, their accuracy is only tested.

## What's only tested
These rules have held for every stroke in the tests, but aren't proved. `stet test --thorough --scripts` runs the tests.
- Sharp turns are found, even on a shaky stroke or just over a reach apart, and jitter and wide bends aren't mistaken for them. The stroke turns by at least the corner angle at each marked corner.
- A few curves are enough, and they settle while the stroke goes on. The time taken grows in proportion to the samples, with widths or without.
- Curves meet without a kink, except at corners, and within 0.8 tolerances of their shared sample.
- Between two samples, a curve strays from the straight line that joins them by no more than the tolerance plus a quarter of their distance. A straight run stays within two tolerances of its steps, so it neither swings out nor runs on past where the pen turned back.
- Where the pen turns gently, and only jitters within a tolerance of where it pauses, the line has no spike, hook or loop. Away from corners, it turns by under 90 degrees, measured two tolerances to each side, however far apart the samples are. The exception is close pauses, as described above.
- Those hold with widths too. A piece that isn't a spot has a direction at each smooth join, and across a blot that isn't at a corner, the line leaves in the direction that it arrived.
- From one sample to the next, the width stays between their two widths, give or take the width tolerance.
- A stroke has the same corners with widths as without. If its width never changes, it has the same curves and ranges too.
- Noise of up to half the width tolerance is smoothed away, and pieces that only the width needs are few, and settle while the stroke goes on.

NOTES.md says which of these give way at the limits of F64. tests/rules.tests and tests/width_rules.tests check generated strokes against the rules, using geometry of their own. test/large.stet runs strokes of 200,000 samples, and test/take_back.stet times taking back.
