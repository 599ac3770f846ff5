// Measures the turn at every sample of a stretch, in about linear time however dense the stroke is.

import ./geometry { Bounds, Point, distance, turn }

// A sample's point, and how far its arms turn.
pub data Turn { point: Point, angle: F64 }

// Returns the turns of the samples in `from..to`, in no special order. Those have to be within
// `reach` of each other. A sample has no turn unless both of its arms end within `first..=last`.
pub fn between(
  samples: [Point],
  from: Size,
  to: Size,
  first: Size,
  last: Size,
  reach: F64,
) -> List<Turn> {
  require first < from < to <= last < samples.size

  // An arm seldom goes far back, so we start with a short look, and double it while it's too short.
  var start = from
  loop {
    invariant first < start <= from
    decreases start

    start = max(2 * start - last, first)
    arms = arms_of(samples[from..to], samples[start..from].reversed(), samples[to..=last], reach)
    if start == first or arms.all(pair => pair.back is not none) {
      return arms.filter_map(pair => Turn {
        point: pair.center,
        angle: turn(try pair.back, pair.center, pair.ahead),
      })
    }
  }
}

data Arms { back: Point?, center: Point, ahead: Point }

// With no more centers than this, or no more places for their arms to end, we just try them all.
const few = 16

// Returns the arms of each center that has one ahead. `behind` and `ahead` both lead away from
// them.
//
// Where the pen rests or crawls, trying every center with every end would take quadratic time. But
// the closer together some centers are, the fewer ends they have between them.
fn arms_of(centers: [Point], behind: [Point], ahead: [Point], reach: F64) -> List<Arms> {
  claim terminates

  decreases centers.size

  if centers.size <= few or behind.size + ahead.size <= few or ahead.is_empty() {
    return centers.filter_map(center => {
      end = try arm_end(center, ahead, reach)
      Arms { back: arm_end(center, behind, reach), center, ahead: end }
    })
  }

  var bounds = Bounds.around(centers[0])
  for center in centers { bounds = bounds.including(center) }
  (before, after) = (possible_ends(bounds, behind, reach), possible_ends(bounds, ahead, reach))

  (extent, half) = (bounds.high - bounds.low, centers.size / 2)
  sorted = centers.sorted_by(center => if extent.x > extent.y { center.x } else { center.y })

  // allow(deep-input): Each level halves the centers.
  arms_of(sorted[..half], before, after, reach) + arms_of(sorted[half..], before, after, reach)
}

fn arm_end(center: Point, path: [Point], reach: F64) -> Point? {
  try path.first_where(point => distance(point, center) >= reach)
}

// Returns the points of `path` at which an arm from somewhere in `bounds` could end.
fn possible_ends(bounds: Bounds, path: [Point], reach: F64) -> List<Point> {
  var ends = List<Point>()
  for point in path {
    furthest = (point - bounds.low).abs().max((point - bounds.high).abs())
    if furthest.length() >= reach { ends.push(point) }

    nearest = point.max(bounds.low).min(bounds.high)
    if distance(point, nearest) >= reach { break }
  }

  ends
}
