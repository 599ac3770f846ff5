# strokefit
A Stet package that replaces a dense run of noisy points, from a pen or a tracing tool, with a few cubic Bézier curves. It keeps sharp corners, and settles finished pieces while the stroke is still being drawn.

Add it to your project with `stet add PATH/TO/strokefit ink/strokefit`.

```stet
import ink/strokefit { Fitter, Point }

fn main() {
  // Every sample will be within 0.5 of its curve.
  var fitter = Fitter.new(0.5)

  // The pen goes right, and then turns down.
  for i in 0..=100 {
    for piece in fitter.add(Point { x: F64(min(i, 50)), y: F64(max(i - 50, 0)) }) {
      Console.print("settled: samples {piece.first} to {piece.last}")
    }
  }

  for piece in fitter.tail() { Console.print("tail: samples {piece.first} to {piece.last}") }
}
```
```text
settled: samples 0 to 50
tail: samples 50 to 100
```

| Call | What it does |
|-|-|
| `Fitter.new(tolerance)` | Starts a stroke. |
| `fitter.add(point)` | Adds a sample, and returns the pieces that it settles. You can paint those once and for all. |
| `fitter.tail()` | Returns provisional pieces for the rest of the stroke. Repaint those on each frame. |
| `fitter.pieces()` | Returns the settled pieces and then the tail. When the pen lifts, this is the finished stroke. |
| `fitter.settled`, `fitter.samples` | Hold all the settled pieces, and all the samples. |
| `strokefit.fit(points, tolerance)` | Fits a whole stroke at once, with the same result. |

A `Piece` has a `curve`, the indexes of its `first` and `last` samples (inclusive), and `ends_at_corner`. The curve has the points `start`, `control1`, `control2` and `end`, and `at(t)` gives its point for a `t` from 0 to 1. A `Point` is std's `Vec2<F64>`. A call fails with a `Problem` if a coordinate isn't finite, or if the tolerance or an option is out of range.

**Make the tolerance about twice the jitter.** The curves have to follow any noise that's larger than the tolerance, and that takes many of them. For whole-pixel coordinates, use 1 or more.

**A corner** is a turn of at least 60 degrees, measured 4 tolerances to each side. To change that, pass `Fitter.new` or `fit` a last argument such as `strokefit.Options { corner_angle: 40.0, corner_reach: 6.0 }`. With `corner_angle: none`, the whole stroke is smooth.

**Speed.** A typical stroke takes about 3 µs a sample, so a million samples take about 3 seconds. `tail()` refits all the unsettled samples, which took 0.3 ms for 200 or so. A straight line or a resting pen doesn't settle, so there each call takes longer than the last.

demo/main.stet fits four shaky strokes and draws them: `stet run demo/main.stet > strokes.svg`.

## What's proved
These hold after every point, for the settled pieces and the tail together.
- Every sample lies within the tolerance of the curve that replaces it, and the curve meets its samples in the order that they were drawn. So it can't skip a stretch where the pen went back over its own line.
- The sample ranges cover the stroke in order and share only their endpoints, and each curve begins exactly where the one before it ends.
- The first curve starts exactly on the first sample, and the last one ends exactly on the last. A single sample's dot has all four points on it.
- At each detected corner, one curve ends exactly on that sample and the next begins there. Those pieces are marked `ends_at_corner`, and no others are. The last piece is never marked, and with `corner_angle: none` no piece is. Finding the corners is only tested, and so is that one in the tail is still there after more points.
- A settled piece never changes.
- `fit` gives exactly the pieces that a `Fitter` hands out, from each `add` and then from `tail()`.
- Curves have finite coordinates, however large or small the numbers are.
- Only bad input is refused, and a refused point changes nothing.
- Fitting always ends, and no index goes out of range.

**Where the proof of the tolerance stops.** Distances are measured in F64, by formulas in src/promises.stet that call none of the fitting code. proved.stet shows that those agree with de Casteljau's construction, to 1e-13 of the curve's largest coordinate, and with Pythagoras, to 1e-13 of the tolerance. That's proved where the largest coordinate and the tolerance are each between 1e-12 and 1e12. Beyond those, the samples are still near by the formulas, but the formulas' accuracy is only tested. A sample has to be near by the tolerance less an allowance for rounding, which is 2e-15 of the curve's largest coordinate. That this allowance is enough is only tested.

## What's only tested
- Sharp turns are found, even just over a reach apart, and jitter and wide bends aren't mistaken for them. The stroke turns by the corner angle at each marked corner.
- A few curves are enough, and they settle while the stroke goes on.
- Curves meet without a kink, except at corners, and within 0.8 tolerances of their shared sample.
- On its way from one sample to the next, a curve stays within the tolerance, plus a quarter of their distance, of the segment that joins those two.
- The line has no spike or loop where the pen turned gently, however far apart the samples are, and whether or not it paused.

NOTES.md says which of these give way at the limits of F64. tests/rules.tests checks generated strokes against the rules, using geometry of its own. test/large.stet runs strokes of 200,000 samples.
