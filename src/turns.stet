// Measures how far a stroke turns, at one sample or at every sample of a stretch.
//
// A sample's arms run to the nearest samples before and after it that are `reach` away, and its
// turn is the change of heading from one arm to the other.

import ./geometry { Bounds, Point, distance, turn }

// A sample, and the ends of its arms. It has no arm on a side that runs out of samples too soon.
pub data Arms { back: Size?, center: Size, ahead: Size? }

// A sample that has both arms, and how far they turn.
pub data Bend { back: Size, sample: Size, ahead: Size, turn: F64 }

pub spec fn Arms.are_in(self, samples: [Point]) -> Bool {
  @center < samples.size
    and (if @back is some(back) { back < samples.size })
    and if @ahead is some(ahead) { ahead < samples.size }
}

pub inline fn Arms.bend(self, samples: [Point]) -> Bend? {
  proved require @are_in(samples)

  (back, ahead) = (try @back, try @ahead)
  Bend { back, sample: @center, ahead, turn: turn(samples[back], samples[@center], samples[ahead]) }
}

// Returns the arms of one sample, which have to end within `first..=last`.
pub fn arms_at(samples: [Point], center: Size, first: Size, last: Size, reach: F64) -> Arms {
  require center < samples.size, last < samples.size

  claim result.center == center
  claim if result.back is some(back) { first <= back < center }
  claim if result.ahead is some(ahead) { center < ahead <= last }

  Arms {
    back: arm_end(samples, center, reach, center - first, step => center - 1 - step),
    center,
    ahead: arm_end(samples, center, reach, last - center, step => center + 1 + step),
  }
}

// Follows a path away from `center`, and returns the first sample on it that's `reach` away. The
// path has `steps` samples, and is a function so that a plain range of them needs no list.
inline fn arm_end(
  samples: [Point],
  center: Size,
  reach: F64,
  steps: Int,
  path: fn(Size) -> Size,
) -> Size? {
  from = samples[center]
  for step in 0..steps {
    end = path(step)
    if distance(samples[end], from) >= reach { return end }
  }

  none
}

// Returns the bends of the samples in `from..to`, in no special order. Those have to be within
// `reach` of each other. A sample has no bend unless both of its arms end within `first..=last`.
// It takes about linear time, however dense the stroke is.
pub fn between(
  samples: [Point],
  from: Size,
  to: Size,
  first: Size,
  last: Size,
  reach: F64,
) -> List<Bend> {
  require first < from < to <= last < samples.size

  claim every bend in result { bend.back < from <= bend.sample < to <= bend.ahead <= last }

  (centers, ahead) = (
    List.filled_by(to - from, i => Size(from + i)),
    List.filled_by(last + 1 - to, i => Size(to + i)),
  )

  // An arm seldom goes far back, so we start with a short look, and double it while it's too short.
  var start = from
  loop {
    decreases start

    start = max(2 * start - last, first)
    behind = List.filled_by(from - start, i => Size(from - 1 - i))
    arms = arms_of(samples, centers, behind, ahead, reach)
    if start == first or arms.all(pair => pair.back is not none) {
      return arms.filter_map(pair => pair.bend(samples))
    }
  }
}

spec fn are_in(indexes: [Size], samples: [Point]) -> Bool {
  every index in indexes { index < samples.size }
}

// With no more centers than this, or no more places for their arms to end, we just try them all.
const few = 16

// Returns the arms of each center that has one ahead. `behind` and `ahead` both lead away from
// them.
//
// Where the pen rests or crawls, trying every center with every end would take quadratic time. But
// the closer together some centers are, the fewer ends they have between them.
fn arms_of(
  samples: [Point],
  centers: [Size],
  behind: [Size],
  ahead: [Size],
  reach: F64,
) -> List<Arms> {
  proved require are_in(centers, samples) and are_in(behind, samples) and are_in(ahead, samples)

  claim every pair in result {
    centers.has(pair.center)
      and (if pair.ahead is some(end) { ahead.has(end) })
      and if pair.back is some(back) { behind.has(back) }
  }

  claim every pair in result { pair.are_in(samples) }
  claim terminates

  decreases centers.size

  if centers.size <= few or behind.size + ahead.size <= few or ahead.is_empty() {
    return centers.filter_map(center => {
      end = try arm_end(samples, center, reach, ahead.size, step => ahead[step])
      back = arm_end(samples, center, reach, behind.size, step => behind[step])
      Arms { back, center, ahead: end }
    })
  }

  var bounds = Bounds.around(samples[centers[0]])
  for center in centers { bounds = bounds.including(samples[center]) }
  before = possible_ends(samples, bounds, behind, reach)
  after = possible_ends(samples, bounds, ahead, reach)

  (extent, half) = (bounds.high - bounds.low, centers.size / 2)
  sorted = centers.sorted_by(i => if extent.x > extent.y { samples[i].x } else { samples[i].y })

  // allow(deep-input): Each level halves the centers.
  arms_of(samples, sorted[..half], before, after, reach)
    + arms_of(samples, sorted[half..], before, after, reach)
}

// Returns the samples of `path` at which an arm from somewhere in `bounds` could end.
fn possible_ends(samples: [Point], bounds: Bounds, path: [Size], reach: F64) -> List<Size> {
  proved require are_in(path, samples)

  claim every end in result { path.has(end) }

  var ends = List<Size>()
  for i in path {
    point = samples[i]
    furthest = (point - bounds.low).abs().max((point - bounds.high).abs())
    if furthest.length() >= reach { ends.push(i) }

    nearest = point.max(bounds.low).min(bounds.high)
    if distance(point, nearest) >= reach { break }
  }

  ends
}
