import vectors { vec2 }
import ../tests/strokes { circle, jittered, polyline, traced, waves }

fn found_in(samples: [Point]) -> List<Size> {
  var finder = Finder.new(Rule { reach: 4.0, angle: 60.0.to_radians() })
  for count in 1..=samples.size { _ = finder.advance(samples[..count]) }
  finder.found + finder.at_end(samples)
}

// Two legs of `steps` samples each, with the vertex at the origin.
fn bend(degrees: F64, leg: F64, steps: Size) -> List<Point> {
  away = vec2(degrees.to_radians().cos(), degrees.to_radians().sin())
  polyline([vec2(-leg, 0.0), vec2(0.0, 0.0), away * leg], steps)
}

test "a sharp turn is found at its vertex, however it's sampled" {
  steps = each(1, 2, 3, 7, 20, 150)
  samples = bend(each(61.0, 90.0, -90.0, 135.0, 179.0, 180.0), each(9.0, 10.3, 11.9, 50.0), steps)
  expect found_in(samples) == [steps]
}

test "a turn of under 60 degrees isn't a corner" {
  expect found_in(bend(each(0.0, 30.0, 59.0, -59.0), each(10.3, 50.0), each(1, 7, 150))).is_empty()
}

test "each vertex of a zigzag is found once" {
  steps = each(1, 2, 5, 33)
  vertices = List.filled_by(6, i => vec2(F64(i) * 3.0, F64(i % 2) * 12.0))
  expect found_in(polyline(vertices, steps)) == [steps, 2 * steps, 3 * steps, 4 * steps]
}

test "a shaky corner is found once, close to its vertex" (seed: u16) {
  samples = jittered(bend(each(90.0, 150.0, 180.0), 40.0, 80), 0.5, seed)
  [corner] = found_in(samples) else panic("expected one corner")
  expect samples[corner].length() < 2.0
}

test "a corner is found though the pen rests on it" (seed: u16) {
  legs = bend(90.0, 40.0, 40)
  samples = jittered(legs[..40] + List.filled(300, legs[40]) + legs[41..], 0.5, seed)
  [corner] = found_in(samples) else panic("expected one corner")
  expect samples[corner].length() < 2.0
}

test "jitter and round bends aren't corners" (seed: u16) {
  expect found_in(jittered(traced(300, t => vec2(150.0 * t, 0.0)), 0.99, seed)).is_empty()
  expect found_in(jittered(circle(200, 12.0), 0.5, seed)).is_empty()
  expect found_in(jittered(waves(300, 1.0), 0.5, seed)).is_empty()
}

test "a hook that's shorter than the reach isn't a corner" {
  hooked = polyline([vec2(0.0, 3.0), vec2(0.0, 0.0), vec2(50.0, 0.0), vec2(50.0, 3.0)], 20)
  expect found_in(hooked).is_empty()
}

test "a sample beside a short, sharp hook isn't a corner, though its own arms turn" {
  hooked = polyline([vec2(2.0, 3.3), vec2(0.0, 0.0), vec2(50.0, 0.0), vec2(48.0, 3.3)], 200)
  expect found_in(hooked).is_empty()
}

type SharpTurn = Int where 61 <= it <= 180
type LegLength = Int where 9 <= it <= 60
type LegSteps = Int where 1 <= it <= 40
data Leg { turn: SharpTurn, is_left: Bool, length: LegLength, steps: LegSteps }

// Returns the samples and the indexes of the vertices. Each leg's length goes through `resize`.
fn zigzag(legs: [Leg], resize: fn(F64) -> F64) -> (List<Point>, List<Size>) {
  var samples: List<Point> = [vec2(-20.0, 0.0), vec2(0.0, 0.0)]
  var heading = 0.0
  var vertices = List<Size>()
  for leg in legs {
    heading += F64(if leg.is_left { leg.turn } else { -leg.turn }).to_radians()
    vertex = samples[samples.size - 1]
    vertices.push(samples.size - 1)
    end = vertex + vec2(heading.cos(), heading.sin()) * resize(F64(leg.length))
    samples.extend(polyline([vertex, end], leg.steps)[1..])
  }

  (samples, vertices)
}

test "every vertex is found, though the pen changes speed at each" (legs: List<Leg>) {
  (samples, vertices) = zigzag(legs, length => length)
  expect found_in(samples) == vertices
}

test "every vertex shows once the pen is a reach past it, and stays, however short the legs" (
  legs: List<Leg>,
) {
  // The legs are from just over one reach to just over two.
  (samples, vertices) = zigzag(legs, length => 3.3 + length / 12.0)
  var finder = Finder.new(Rule { reach: 4.0, angle: 60.0.to_radians() }), due = 0
  for newest, sample in samples {
    _ = finder.advance(samples[..=newest])
    if vertices.get(due) is some(vertex)
        and vertex < newest
        and distance(samples[vertex], sample) >= 4.0 {
      due += 1
    }

    expect finder.found + finder.at_end(samples[..=newest]) == vertices[..due]
  }
}

test "a corner doesn't hide one that's a single leap after it" {
  approach = polyline([vec2(0.0, 0.0), vec2(11.0, 0.0)], 8)
  samples = approach + polyline([vec2(13.3, 8.7), vec2(6.8, 15.0)], 2)
  expect found_in(samples) == [8, 9]
}

test "a corner is found though the pen lifts just over one reach after it" {
  (length, turned) = (each(20..24), each(90.0, 150.0, 180.0).to_radians())
  approach = polyline([vec2(-F64(length), 0.0), vec2(0.0, 0.0)], length)
  expect found_in(approach + [vec2(turned.cos(), turned.sin()) * 4.1]) == [length]
}
