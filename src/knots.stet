// The places where curves begin and end.

import ./geometry { Point, distance }

// `point` is where the curves meet, and stands for the sample whose index is `sample`. At a smooth
// join, both curves follow `direction`, which is a unit vector. Elsewhere they're free to turn.
pub data Knot { sample: Size, point: Point, direction: Point? }

// Returns a knot that's exactly on a sample, and leaves the direction free.
pub fn pinned(samples: [Point], sample: Size) -> Knot {
  Knot { sample, point: samples[sample], direction: none }
}

// Returns how far the pen had traveled at each sample. It's measured in strides that are longer
// than any jitter, since adding up every little step would count a resting pen as moving.
pub fn travel(run: [Point], tolerance: F64) -> List<F64> {
  var foothold = run.first() else return []
  var traveled = 0.0, distances = List<F64>()
  for sample in run {
    stride = distance(foothold, sample)
    distances.push(traveled + stride)
    if stride > 2.0 * tolerance { (foothold, traveled) = (sample, traveled + stride) }
  }

  distances
}
