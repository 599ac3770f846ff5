// The pen's trail: where it went between two knots, with its jitter taken out.
//
// Where the pen pauses, the samples say nothing of which way it's heading, and a curve that chases
// them grows a hook. So joins are read from the trail, and curves are checked against it.

import ./geometry { Point, distance, is_within, toward }
import ./knots { Knot, max_shift }

// A move of up to this many tolerances may be nothing but jitter.
pub const max_jitter = 2.0

// How far to each side the trail's turns are measured, in tolerances.
pub const span = 2.0

// We look no further than this many samples for that, or a long pause would take quadratic time.
const max_look = 64

// `points` has one for each sample from `first` on. `lead_in` is where the pen was before them.
pub type Trail { first: Size, points: List<Point>, lead_in: Point, pub readonly tolerance: F64 }

pub fn Trail.covers(self, first: Size, last: Size) -> Bool {
  @first <= first <= last < @first + @points.size
}

// The pen drags a weight on a slack string, which stays still while the pen only jitters. The
// weight lags, so the trail is halfway between it and one that's dragged back from the end.
pub fn Trail.new(samples: [Point], start: Knot, end: Knot, tolerance: F64) -> Trail {
  require start.sample < end.sample < samples.size

  claim result.covers(start.sample, end.sample) and identical(result.tolerance, tolerance)

  run = samples[start.sample..=end.sample]
  (string, jitter) = (max_shift * tolerance, max_jitter * tolerance)
  var points = List.filled(run.size, start.point)
  for i in 1..run.size - 1 { points[i] = toward(run[i], points[i - 1], string) }

  var weight = end.point
  points[run.size - 1] = weight
  for i in reverse 1..run.size - 1 {
    weight = toward(run[i], weight, string)

    // A sample with no close neighbor shows no jitter, and the weights would only cut its corner.
    is_paused = is_within(run[i - 1], run[i], jitter) or is_within(run[i + 1], run[i], jitter)
    points[i] = if is_paused { points[i].mix(weight, 0.5) } else { run[i] }
  }

  // A join that settled in a pause may point any way, so we look at where the pen came from.
  earlier = samples[..if start.direction is none { 0 } else { start.sample }]
  lead_in = look_back(earlier, start.point, earlier.first() else start.point, tolerance)
  Trail { first: start.sample, points, lead_in, tolerance }
}

// Returns the points for the samples from `first` to `last`, inclusive.
pub fn Trail.part(self, first: Size, last: Size) -> [Point] {
  require @covers(first, last)

  claim result.size == last - first + 1

  @points[first - @first..=last - @first]
}

// Returns where the trail was, a span before the sample, or as near to that as we can see.
pub fn Trail.behind(self, sample: Size) -> Point {
  require @covers(sample, sample)

  at = sample - @first
  look_back(@points[..at], @points[at], @lead_in, @tolerance)
}

// Returns the latest of the earlier points that's a span from `here`, or else the furthest back
// that we can see. That's `lead_in`, if we get to the start of them.
fn look_back(earlier: [Point], here: Point, lead_in: Point, tolerance: F64) -> Point {
  seen = earlier.last_items(max_look)
  furthest = if earlier.size > max_look { seen[0] } else { lead_in }
  seen.last_where(point => not is_within(point, here, span * tolerance)) else furthest
}

// Returns where the trail will be, a span after the sample, or as near to that as we can see.
pub fn Trail.ahead(self, sample: Size) -> Point {
  require @covers(sample, sample)

  (at, reach) = (sample - @first, span * @tolerance)
  seen = @points[at..min(at + max_look + 1, @points.size)]
  seen.first_where(point => not is_within(point, seen[0], reach)) else seen[seen.size - 1]
}

// Returns which way the pen was heading, unless it stayed still or turned straight back.
pub fn Trail.heading(self, sample: Size) -> Point? {
  require @covers(sample, sample)

  (here, reach) = (@points[sample - @first], span * @tolerance)
  (toward(here, @ahead(sample), reach) - toward(here, @behind(sample), reach)).normalize()
}

// Returns how far the pen had traveled at each sample. It's measured in strides that are longer
// than any jitter, since adding up every little step would count a resting pen as moving.
pub fn travel(run: [Point], tolerance: F64) -> List<F64> {
  claim result.size == run.size

  var foothold = run.first() else return []
  var traveled = 0.0, distances = List<F64>()
  for sample in run {
    stride = distance(foothold, sample)
    distances.push(traveled + stride)
    if stride > max_jitter * tolerance { (foothold, traveled) = (sample, traveled + stride) }
  }

  distances
}
