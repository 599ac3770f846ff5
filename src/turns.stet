// Measures the turn at every sample of a stretch, in about linear time however dense the stroke is.

import ./geometry { Bounds, Point, distance, turn }

// A sample, the ends of its arms, and how far they turn.
pub data Bend { back: Size, sample: Size, ahead: Size, turn: F64 }

// Returns the bends of the samples in `from..to`, in no special order. Those have to be within
// `reach` of each other. A sample has no bend unless both of its arms end within `first..=last`.
pub fn between(
  samples: [Point],
  from: Size,
  to: Size,
  first: Size,
  last: Size,
  reach: F64,
) -> List<Bend> {
  require first < from < to <= last < samples.size

  claim every bend in result { bend.back < from <= bend.sample < to <= bend.ahead <= last }

  (centers, ahead) = (
    List.filled_by(to - from, i => Size(from + i)),
    List.filled_by(last + 1 - to, i => Size(to + i)),
  )

  // An arm seldom goes far back, so we start with a short look, and double it while it's too short.
  var start = from
  loop {
    decreases start

    start = max(2 * start - last, first)
    behind = List.filled_by(from - start, i => Size(from - 1 - i))
    arms = arms_of(samples, centers, behind, ahead, reach)
    if start == first or arms.all(pair => pair.back is not none) {
      return arms.filter_map(pair => {
        (back, sample, end) = (try pair.back, pair.center, pair.ahead)
        Bend { back, sample, ahead: end, turn: turn(samples[back], samples[sample], samples[end]) }
      })
    }
  }
}

data Arms { back: Size?, center: Size, ahead: Size }

spec fn are_in(indexes: [Size], samples: [Point]) -> Bool {
  every index in indexes { index < samples.size }
}

// With no more centers than this, or no more places for their arms to end, we just try them all.
const few = 16

// Returns the arms of each center that has one ahead. `behind` and `ahead` both lead away from
// them.
//
// Where the pen rests or crawls, trying every center with every end would take quadratic time. But
// the closer together some centers are, the fewer ends they have between them.
fn arms_of(
  samples: [Point],
  centers: [Size],
  behind: [Size],
  ahead: [Size],
  reach: F64,
) -> List<Arms> {
  proved require are_in(centers, samples) and are_in(behind, samples) and are_in(ahead, samples)

  claim every pair in result {
    centers.has(pair.center)
      and ahead.has(pair.ahead)
      and if pair.back is some(back) { behind.has(back) }
  }

  claim terminates

  decreases centers.size

  if centers.size <= few or behind.size + ahead.size <= few or ahead.is_empty() {
    return centers.filter_map(center => {
      end = try arm_end(samples, center, ahead, reach)
      Arms { back: arm_end(samples, center, behind, reach), center, ahead: end }
    })
  }

  var bounds = Bounds.around(samples[centers[0]])
  for center in centers { bounds = bounds.including(samples[center]) }
  before = possible_ends(samples, bounds, behind, reach)
  after = possible_ends(samples, bounds, ahead, reach)

  (extent, half) = (bounds.high - bounds.low, centers.size / 2)
  sorted = centers.sorted_by(i => if extent.x > extent.y { samples[i].x } else { samples[i].y })

  // allow(deep-input): Each level halves the centers.
  arms_of(samples, sorted[..half], before, after, reach)
    + arms_of(samples, sorted[half..], before, after, reach)
}

fn arm_end(samples: [Point], center: Size, path: [Size], reach: F64) -> Size? {
  proved require center < samples.size and are_in(path, samples)

  claim if result is some(end) { path.has(end) }

  try path.first_where(i => distance(samples[i], samples[center]) >= reach)
}

// Returns the samples of `path` at which an arm from somewhere in `bounds` could end.
fn possible_ends(samples: [Point], bounds: Bounds, path: [Size], reach: F64) -> List<Size> {
  proved require are_in(path, samples)

  claim every end in result { path.has(end) }

  var ends = List<Size>()
  for i in path {
    point = samples[i]
    furthest = (point - bounds.low).abs().max((point - bounds.high).abs())
    if furthest.length() >= reach { ends.push(i) }

    nearest = point.max(bounds.low).min(bounds.high)
    if distance(point, nearest) >= reach { break }
  }

  ends
}
