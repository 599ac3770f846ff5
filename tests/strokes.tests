// Strokes for the tests to fit, and curves for them to check.

import math { tau }
import random
import strokefit { Cubic, Point }

pub fn point(x: F64, y: F64) -> Point { Point { x, y } }

pub fn at_cells(cells: [(Int, Int)]) -> List<Point> { cells.map(((x, y)) => point(F64(x), F64(y))) }

pub fn on_axis(xs: [F64]) -> List<Point> { xs.map(x => point(x, 0.0)) }

pub fn cubic(points: [Point]) -> Cubic {
  require points.size == 4

  Cubic { start: points[0], control1: points[1], control2: points[2], end: points[3] }
}

pub const s_curve = cubic(at_cells([(0, 0), (20, 90), (150, -60), (200, 40)]))

// Sample i is at (i, 0).
pub fn line_to(last: Size) -> List<Point> { List.filled_by(last + 1, i => point(F64(i), 0.0)) }

// Goes from the origin to (50, 0), which is sample 50, and then to (50, 50).
pub fn elbow() -> List<Point> { polyline(at_cells([(0, 0), (50, 0), (50, 50)]), 50) }

// Samples a shape as its parameter goes from 0 to 1.
pub fn traced(count: Size, shape: fn(F64) -> Point) -> List<Point> {
  List.filled_by(count, i => shape(F64(i) / F64(count - 1)))
}

pub fn circle(count: Size, radius: F64) -> List<Point> {
  traced(count, t => point((t * tau).cos(), (t * tau).sin()) * radius)
}

// Each wave is 200 long and 80 from crest to trough.
pub fn waves(count: Size, wave_count: F64) -> List<Point> {
  traced(count, t => point(200.0 * wave_count * t, 40.0 * (t * wave_count * tau).sin()))
}

// Joins the vertices with straight legs, so that vertex i is sample i * steps.
pub fn polyline(vertices: [Point], steps: Size) -> List<Point> {
  var samples: List<Point> = [vertices[0]]
  for i in 1..vertices.size {
    for step in 1..steps {
      samples.push(vertices[i - 1].mix(vertices[i], F64(step) / F64(steps)))
    }

    samples.push(vertices[i])
  }

  samples
}

// Moves each sample by up to `radius`, in any direction.
pub fn jittered(samples: [Point], radius: F64, seed: Int) -> List<Point> {
  var rng = random.new(seed), moved = List<Point>()
  for sample in samples {
    angle = rng.float() * tau
    moved.push(sample + point(angle.cos(), angle.sin()) * (radius * rng.float().sqrt()))
  }

  moved
}

pub fn in_whole_pixels(samples: [Point]) -> List<Point> {
  samples.map(sample => point(sample.x.round(), sample.y.round()))
}

// Two legs that are 12 long or so, and turn by 60 to 180 degrees. The pen may rest on the vertex.
pub fn vee(seed: Int) -> List<Point> {
  var rng = random.new(seed)
  (first, turn) = (rng.float() * tau, (60.0 + 120.0 * rng.float().powi(3)).to_radians())
  (vertex, steps) = (point(rng.float(), rng.float()), 4 + rng.below(16))
  start = vertex - point(first.cos(), first.sin()) * (10.0 + 4.0 * rng.float())
  end = vertex + point((first + turn).cos(), (first + turn).sin()) * (10.0 + 4.0 * rng.float())
  rest = List.filled([0, 0, 3, 40][rng.below(4)], vertex)
  polyline([start, vertex], steps) + rest + polyline([vertex, end], steps)[1..]
}

// A quick stroke, whose samples are up to 60 apart, and turn by up to 35 degrees either way.
pub fn flourish(seed: Int) -> List<Point> {
  var rng = random.new(seed), at = point(0.0, 0.0), heading = 0.0, samples: List<Point> = [at]
  for _ in 0..12 {
    heading += (70.0 * rng.float() - 35.0).to_radians()
    at += point(heading.cos(), heading.sin()) * (3.0 + 57.0 * rng.float())
    samples.push(at)
  }

  samples
}

// A stroke from the origin that stays within 1 of a straight line. It rests, creeps and leaps along
// that line, and sometimes slips back.
pub fn dash(seed: Int) -> List<Point> {
  var rng = random.new(seed), along = 0.0, samples = List<Point>()
  angle = rng.float() * tau
  heading = point(angle.cos(), angle.sin())
  for _ in 0..3 + rng.below(7) {
    aside = [-1.0, 0.0, 1.0, 2.0 * rng.float() - 1.0][rng.below(4)]
    samples.push(heading * along + heading.perpendicular() * aside)
    along += [0.0, 1.0, 4.0, 10.0, 200.0][rng.below(5)] * (1.4 * rng.float() - 0.4)
  }

  samples.map(sample => sample - samples[0])
}

// Repeats each sample, up to twice.
pub fn with_pauses(samples: [Point], seed: Int) -> List<Point> {
  var rng = random.new(seed), paused = List<Point>()
  for sample in samples { paused.grow_by(1 + rng.below(3), sample) }
  paused
}

// A stroke that's slow or quick, and turns by up to 4 degrees for each unit that it goes, but no
// more than 30 at a time. It often pauses, for a moment or for long, and then shakes by up to
// `radius`.
pub fn stroll(seed: Int, radius: F64) -> List<Point> {
  var rng = random.new(seed), at = point(rng.float(), rng.float()), samples = List<Point>()
  var heading = rng.float() * tau
  (longest_step, longest_pause) = ([4.0, 8.0, 25.0, 60.0][rng.below(4)], [3, 8, 30][rng.below(3)])
  for _ in 0..2 + rng.below(7) {
    samples.push(at)
    for _ in 0..rng.below(2) * (1 + rng.below(longest_pause)) {
      // The widest shakes are the hardest, so most are near the limit.
      angle = rng.float() * tau
      samples.push(at + point(angle.cos(), angle.sin()) * (radius * (1.0 - rng.float().powi(3))))
    }

    step = longest_step * (0.1 + 0.9 * rng.float())
    heading += (min(4.0 * step, 30.0) * (2.0 * rng.float() - 1.0)).to_radians()
    at += point(heading.cos(), heading.sin()) * step
  }

  samples
}

// A generated stroke is a list of these. Between them they rest, crawl, leap, curl and turn back.
pub data Gesture { turn: i8, curl: i8, pace: Pace, steps: Steps }
pub type Steps = Int where 1 <= it <= 24
pub type Gestures = List<Gesture> where it.size <= 8

pub table Pace | step: F64 {
  resting      | 0.0
  crawling     | 0.3
  writing      | 2.0
  leaping      | 25.0
}

pub table Jitter | radius: F64 {
  clean          | 0.0
  slight         | 0.4
  wild           | 3.0
}

pub fn scribble(gestures: [Gesture], jitter: Jitter, seed: Int) -> List<Point> {
  var at = point(0.0, 0.0), heading = 0.0, samples: List<Point> = [at]
  for gesture in gestures {
    heading += F64(gesture.turn) / 256.0 * tau
    for _ in 0..gesture.steps {
      heading += F64(gesture.curl) / 256.0
      at += point(heading.cos(), heading.sin()) * gesture.pace.step
      samples.push(at)
    }
  }

  jittered(samples, jitter.radius, seed)
}

// How the width changes along a generated stroke.
pub type Pressure = swelling | stepped | wandering | erratic

pub fn pressed(count: Size, pressure: Pressure, seed: Int) -> List<F64> {
  var rng = random.new(seed), width = 3.0, widths = List<F64>()
  for i in 0..count {
    width = match pressure {
      :swelling => max(3.0 + 4.0 * (F64(i + seed) / 8.0).sin(), 0.0)
      :stepped => if rng.below(8) == 0 { F64(rng.below(10)) } else { width }
      :wandering => (width + rng.float() - 0.5).abs()
      :erratic => 10.0 * rng.float()
    }

    widths.push(width)
  }

  widths
}
