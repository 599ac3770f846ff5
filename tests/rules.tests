// The rules in NOTES.md, checked the slow and plain way. This shares no geometry with the package.

import strokefit { Cubic, Piece, Point }

pub fn gap(a: Point, b: Point) -> F64 { (a.x - b.x).hypot(a.y - b.y) }

// This is de Casteljau's construction.
fn point_on(curve: Cubic, t: F64) -> Point {
  middle = blend(curve.control1, curve.control2, t)
  early = blend(blend(curve.start, curve.control1, t), middle, t)
  late = blend(middle, blend(curve.control2, curve.end, t), t)
  blend(early, late, t)
}

fn blend(a: Point, b: Point, t: F64) -> Point { a * (1.0 - t) + b * t }

// Searches the whole curve by halving, and skips each stretch that's too far away to come close.
pub fn comes_within(curve: Cubic, point: Point, radius: F64) -> Bool {
  legs = [
    gap(curve.start, curve.control1),
    gap(curve.control1, curve.control2),
    gap(curve.control2, curve.end),
  ]
  top_speed = 3.0 * (legs.max() else 0.0)
  if gap(curve.start, point) <= radius or gap(curve.end, point) <= radius { return true }

  var stretches: List<(F64, F64)> = [(0.5, 0.5)]
  while stretches.pop() is some((middle, half)) {
    away = gap(point_on(curve, middle), point)
    if away <= radius * (1.0 + 1e-9) { return true }  // Our rounding differs from the package's.
    if away - top_speed * half <= radius and half > 1e-15 {
      stretches.push((middle - half / 2.0, half / 2.0))
      stretches.push((middle + half / 2.0, half / 2.0))
    }
  }

  false
}

fn gap_to_segment(point: Point, a: Point, b: Point) -> F64 {
  if a == b { return gap(point, a) }
  gap(point, blend(a, b, ((point - a).dot(b - a) / (b - a).dot(b - a)).clamp(0.0, 1.0)))
}

pub fn expect_covered(samples: [Point], pieces: [Piece]) {
  expect pieces.is_empty() == samples.is_empty()
  if samples.is_empty() { return }

  expect pieces[0].first == 0 and pieces[0].curve.start == samples[0]
  last = pieces[pieces.size - 1]
  expect last.last == samples.size - 1 and last.curve.end == samples[samples.size - 1]
  expect pieces.all(piece => piece.first < piece.last) or (samples.size == 1 and pieces.size == 1)
  for i in 1..pieces.size {
    expect pieces[i].first == pieces[i - 1].last
      and pieces[i].curve.start == pieces[i - 1].curve.end
  }
}

pub fn expect_close(samples: [Point], pieces: [Piece], tolerance: F64) {
  for piece in pieces {
    for sample in samples[piece.first..=piece.last] {
      expect comes_within(piece.curve, sample, tolerance)
    }
  }
}

// A range of a curve's `t`.
pub data Stretch { from: F64, to: F64 }

// Our rounding differs from the package's, so a radius grows by this factor, up to four times.
const leeway = 1.0 + 2e-10

fn halves(curve: Cubic) -> (Cubic, Cubic) {
  early = blend(curve.start, curve.control1, 0.5)
  middle = blend(curve.control1, curve.control2, 0.5)
  late = blend(curve.control2, curve.end, 0.5)
  (before, after) = (blend(early, middle, 0.5), blend(middle, late, 0.5))
  cut = blend(before, after, 0.5)
  (
    Cubic { start: curve.start, control1: early, control2: before, end: cut },
    Cubic { start: cut, control1: after, control2: late, end: curve.end },
  )
}

// Returns the stretches of the curve that are within `radius` of the segment from `a` to `b`, in
// order. It halves the curve until the hull of each part is plainly inside or plainly outside.
pub fn stretches_near(curve: Cubic, a: Point, b: Point, radius: F64) -> List<Stretch> {
  // Between these two, either answer will do, so the halving comes to an end.
  (inner, outer) = (radius * leeway, radius * leeway * leeway)
  var found = List<Stretch>()
  var parts: List<(Cubic, F64, F64)> = [(curve, 0.0, 1.0)]
  while parts.pop() is some((part, from, to)) {
    others = [part.control1, part.control2, part.end]
    away = gap_to_segment(part.start, a, b)
    if away > inner and others.all(point => gap(point, part.start) < away - inner) { continue }

    if away <= outer and others.all(point => gap_to_segment(point, a, b) <= outer) {
      if found.last()?.to == from {
        found[found.size - 1].to = to
      } else {
        found.push(Stretch { from, to })
      }
    } else if away.is_finite() and to - from > 1e-15 {
      (early, late) = halves(part)
      parts.push((late, (from + to) / 2.0, to))
      parts.push((early, from, (from + to) / 2.0))
    }
  }

  found
}

// Says whether one trip along the whole curve, never backward, can meet each sample in turn, and
// stay near the segment from each sample to the next on the way between them.
pub fn follows(curve: Cubic, run: [Point], tolerance: F64) -> Bool {
  if gap(curve.start, run[0]) > tolerance * leeway { return false }

  can_travel(
    run.size,
    i => passes_by(curve, run[i], tolerance),
    i => { lanes_between(curve, run[i - 1], run[i], tolerance) },
  )
}

pub fn passes_by(curve: Cubic, sample: Point, tolerance: F64) -> List<Stretch> {
  stretches_near(curve, sample, sample, tolerance)
}

pub fn lanes_between(curve: Cubic, a: Point, b: Point, tolerance: F64) -> List<Stretch> {
  stretches_near(curve, a, b, (tolerance + gap(a, b) / 4.0) * leeway * leeway)
}

// Says whether `t` can go from 0 to 1, never backward, and be in a pass of each sample in turn. On
// its way to a sample, it has to keep to one of that sample's lanes.
pub fn can_travel(
  count: Size,
  passes_of: fn(Size) -> List<Stretch>,
  lanes_to: fn(Size) -> List<Stretch>,
) -> Bool {
  // The earliest `t` of each pass by the latest sample that such a trip could have come to.
  var reached: List<F64> = [0.0]
  for i in 1..count {
    var passes = passes_of(i)
    if i == count - 1 {
      passes = passes.filter(pass => pass.to == 1.0).map(_ => Stretch { from: 1.0, to: 1.0 })
    }

    var next = List<F64>()
    for lane in lanes_to(i) {
      departure = reached.first_where(t => lane.from <= t <= lane.to) else continue
      for pass in passes {
        if departure <= pass.to and pass.from <= lane.to { next.push(max(departure, pass.from)) }
      }
    }

    reached = next
  }

  not reached.is_empty()
}

pub fn expect_followed(samples: [Point], pieces: [Piece], tolerance: F64) {
  for piece in pieces {
    expect follows(piece.curve, samples[piece.first..=piece.last], tolerance)
  }
}

pub fn expect_clean_joins(samples: [Point], pieces: [Piece], tolerance: F64) {
  for i in 1..pieces.size {
    (before, after) = (pieces[i - 1].curve, pieces[i].curve)
    if pieces[i - 1].ends_at_corner {
      expect before.end == samples[pieces[i].first]
      continue
    }

    expect gap(before.end, samples[pieces[i].first]) <= 0.8 * tolerance * (1.0 + 1e-6)
    expect_smooth(before, after)
  }
}

pub fn expect_smooth(before: Cubic, after: Cubic) {
  // A handle with no length would pass for one in any direction.
  (arriving, leaving) = (before.end - before.control2, after.control1 - after.start)
  expect arriving.dot(leaving) > 0.0
  expect arriving.cross(leaving).atan2(arriving.dot(leaving)).abs() < 1e-6
}

// Returns the change of heading at `b`, in degrees.
fn turn(a: Point, b: Point, c: Point) -> F64 {
  (b - a).cross(c - b).atan2((b - a).dot(c - b)).abs().to_degrees()
}

// Returns the first point of `path` that's `reach` from `center`, along with any before it that
// only miss by rounding.
fn arm_ends(center: Point, path: [Point], reach: F64) -> List<Point> {
  count = path.find_where(point => gap(center, point) >= reach * leeway) else path.size
  path.first_items(count + 1).filter(point => gap(center, point) * leeway >= reach)
}

// At each corner the stroke turns by 60 degrees, measured 4 tolerances to each side, and that
// doesn't reach back past the corner before it.
pub fn expect_sharp_corners(samples: [Point], pieces: [Piece], tolerance: F64) {
  var previous = 0
  for piece in pieces.filter(piece => piece.ends_at_corner) {
    corner = samples[piece.last]
    behind = arm_ends(corner, samples[previous..piece.last].reversed(), 4.0 * tolerance)
    ahead = arm_ends(corner, samples[piece.last + 1..], 4.0 * tolerance)
    expect behind.any(from => ahead.any(to => turn(from, corner, to) * leeway >= 60.0))
    previous = piece.last
  }
}

// Returns each sample that turns by `angle` or more, measured `reach` to each side, and yet has no
// corner within reach of it.
pub fn missed_corners(samples: [Point], pieces: [Piece], angle: F64, reach: F64) -> List<Size> {
  corners = corners_of(pieces)
  var missed = List<Size>()
  for i, sample in samples {
    back = samples[..i].find_last_where(point => gap(point, sample) >= reach) else continue
    ahead = i + (samples[i..].find_where(point => gap(point, sample) >= reach) else continue)
    if turn(samples[back], sample, samples[ahead]) >= angle
        and not corners.any(at => gap(samples[at], sample) <= reach) {
      missed.push(i)
    }
  }

  missed
}

pub fn corners_of(pieces: [Piece]) -> List<Size> {
  pieces.filter(piece => piece.ends_at_corner).map(piece => piece.last)
}

// Returns each piece's range, and whether it ends at a corner.
pub fn outline(pieces: [Piece]) -> List<(Size, Size, Bool)> {
  pieces.map(piece => (piece.first, piece.last, piece.ends_at_corner))
}

// Returns the pieces from each end or corner to the next.
pub fn runs(pieces: [Piece]) -> List<List<Piece>> {
  var found = List<List<Piece>>(), from = 0
  for i, piece in pieces {
    if piece.ends_at_corner or i == pieces.size - 1 {
      found.push(copy pieces[from..=i])
      from = i + 1
    }
  }

  found
}

// Returns points all along the pieces.
pub fn drawn_line(pieces: [Piece]) -> List<Point> {
  pieces.flat_map(piece => List.filled_by(65, i => point_on(piece.curve, F64(i) / 64.0)))
}

// Returns the furthest that the drawn line gets from the straight steps that join the samples.
pub fn strays(samples: [Point], pieces: [Piece]) -> F64 {
  var furthest = 0.0
  for point in drawn_line(pieces) {
    var nearest = F64.infinity()
    for i in 1..samples.size {
      nearest = min(nearest, gap_to_segment(point, samples[i - 1], samples[i]))
    }

    furthest = max(furthest, nearest)
  }

  furthest
}

// Says whether some straight line is within the tolerance of all the samples. If so, they fit in a
// strip that has two of them on one edge.
pub fn is_straight(samples: [Point], tolerance: F64) -> Bool {
  samples.any(a => samples.any(b => {
    along = (b - a).normalize() else return false
    samples.all(sample => -1e-9 <= along.cross(sample - a) / tolerance <= 2.0 + 1e-9)
  }))
}

// Where the samples from one end or corner to the next are straight, the line stays within two
// tolerances of their steps.
pub fn expect_straight_runs_kept(samples: [Point], pieces: [Piece], tolerance: F64) {
  for run in runs(pieces) {
    own = samples[run[0].first..=run[run.size - 1].last]
    if is_straight(own, tolerance) { expect strays(own, run) <= 2.0 * tolerance }
  }
}

// Returns the most that the drawn line turns anywhere, measured `reach` to each side. Unlike
// expect_clean_joins, this sees a kink inside a curve.
pub fn sharpest_turn(pieces: [Piece], reach: F64) -> F64 {
  line = drawn_line(pieces)
  var sharpest = 0.0
  for i, middle in line {
    from = line[..i].last_where(point => gap(point, middle) >= reach) else continue
    to = line[i..].first_where(point => gap(point, middle) >= reach) else continue
    sharpest = max(sharpest, turn(from, middle, to))
  }

  sharpest
}

pub fn expect_all(samples: [Point], pieces: [Piece], tolerance: F64) {
  expect_covered(samples, pieces)
  expect_close(samples, pieces, tolerance)
  expect_followed(samples, pieces, tolerance)
  expect_clean_joins(samples, pieces, tolerance)
  expect_sharp_corners(samples, pieces, tolerance)
}
