import vectors { vec2 }
import ../tests/strokes { in_whole_pixels, jittered, polyline }

// Measures one sample the slow and plain way.
fn plain_bend(samples: [Point], sample: Size) -> Bend? {
  point = samples[sample]
  back = try samples[..sample].find_last_where(other => distance(other, point) >= 4.0)
  ahead = sample + try samples[sample..].find_where(other => distance(other, point) >= 4.0)
  Bend { back, sample, ahead, turn: turn(samples[back], point, samples[ahead]) }
}

// The pen crawls to a place that's this many halves from the origin.
type Half = Int where -9 <= it <= 9
type Places = List<(Half, Half)> where it.size <= 3

test "each sample gets the turn that it would alone, however the pen rests and crawls" (
  before: Places,
  after: Places,
  seed: u8,
) {
  // The stretch is the leg that ends at the origin.
  halves = before + [(-3, 0), (0, 0)] + after
  vertices = halves.map(((x, y)) => vec2(F64(x), F64(y)) / 2.0)
  steps = each(1, 70)
  shaky = jittered(polyline(vertices + [vertices[vertices.size - 1]], steps), 0.5, seed)
  samples = if seed % 2 == 0 { in_whole_pixels(shaky) } else { shaky }
  (from, to) = (before.size * steps + 1, (before.size + 1) * steps + 1)

  expected = List.filled_by(to - from, i => from + i).filter_map(i => plain_bend(samples, i))
  found = between(samples, from, to, 0, samples.size - 1, 4.0)
  expect found.sorted_by(bend => bend.sample) == expected

  alone = List.filled_by(to - from, i => arms_at(samples, from + i, 0, samples.size - 1, 4.0))
  expect alone.filter_map(arms => arms.bend(samples)) == expected
}

test "an arm reaches back across a long rest, but not past the first sample that it may use" {
  rest = List.filled(500, vec2(-1.0, 0.0))
  samples = [vec2(-9.0, 0.0)] + rest + [vec2(0.0, 0.0), vec2(0.0, 9.0)]
  expect between(samples, 501, 502, 0, 502, 4.0).map(bend => bend.turn.to_degrees()) == [90.0]
  expect between(samples, 501, 502, 1, 502, 4.0).is_empty()
}
