// Finds a stroke's sharp corners as its samples arrive.
//
// A sample's arms run to the nearest samples before and after it that are `reach` away. Where the
// arms turn by enough there's a corner, and it's put at the tip of the bend between their ends.
//
// Trying every sample's arms would take quadratic time where the pen rests. So we set a mark each
// time that the pen has moved by `reach`, and only try the tip of the bend around each mark.

import ./geometry { Point, distance }

// `angle` is in radians. With none, nothing is a corner.
pub data Rule { reach: F64, angle: F64? }

// The indexes of the last four marks, oldest first.
type Marks = [Size; 4]

pub type Finder { pub readonly rule: Rule, marks: Marks, pub readonly found: List<Size> }
  claim @marks[0] <= @marks[1] <= @marks[2] <= @marks[3]
  claim every corner in @found { corner < @marks[3] }
  claim if @rule.angle is none { @found.is_empty() }

// The finder has looked at no more than `count` samples.
pub spec fn Finder.is_within_first(self, count: Int) -> Bool { @marks[3] == 0 or @marks[3] < count }

pub fn Finder.new(rule: Rule) -> Finder { Finder { rule, marks: [0; 4], found: [] } }

// Takes note of the last of `samples`, and returns a corner if that reveals one. The corner is a
// little way back, since it takes some of the stroke on each side to tell it from jitter.
pub fn Finder.advance(edit self, samples: [Point]) -> Size? {
  proved require samples.size > 0 and @is_within_first(samples.size - 1)

  claim @is_within_first(samples.size)
  claim @decided() >= (old self).decided() and (@decided() == 0 or @decided() < samples.size - 1)
  claim if result is some(corner) {
    @found == old @found + [corner] and (old self).decided() < corner <= @decided()
  } else {
    @found == old @found
  }

  newest = samples.size - 1
  if distance(samples[@marks[3]], samples[newest]) < @rule.reach { return none }

  corner = corner_near(samples, @marks, newest, @found.last() else 0, @rule)
  @marks = pushed(@marks, newest)
  if corner is some(sample) { @found.push(sample) }
  corner
}

// No corner will ever be found at or before this sample, apart from those that already have been.
pub fn Finder.decided(self) -> Size { max(@marks[0], @found.last() else 0) }

// Returns the further corners that there would be if the stroke ended here.
pub fn Finder.at_end(self, samples: [Point]) -> List<Size> {
  proved require samples.size > 0 and @is_within_first(samples.size)

  claim every corner in result { @decided() < corner < samples.size - 1 }
  claim every i in 1..result.size { result[i - 1] < result[i] }
  claim if @rule.angle is none { result.is_empty() }

  newest = samples.size - 1
  var marks = @marks, previous = @decided(), corners = List<Size>()

  // The last two marks haven't been looked around yet. The end stands in for the marks after them.
  for _ in 0..2 {
    invariant previous >= @decided() and marks[3] < samples.size
    invariant every corner in corners { @decided() < corner <= previous and corner < newest }

    if corner_near(samples, marks, newest, previous, @rule) is some(corner) {
      corners.push(corner)
      previous = corner
    }

    marks = pushed(marks, newest)
  }

  corners
}

fn pushed(marks: Marks, mark: Size) -> Marks { [marks[1], marks[2], marks[3], mark] }

// Looks for a corner around marks[2]. Nothing before the previous corner is looked at, so that
// it isn't found twice, and doesn't hide a gentler corner just after it.
fn corner_near(samples: [Point], marks: Marks, newest: Size, previous: Size, rule: Rule) -> Size? {
  require marks[3] < samples.size, newest < samples.size

  claim if result is some(corner) { max(marks[0], previous) < corner < newest }
  claim if rule.angle is none { result is none }

  angle = try rule.angle
  middle = try tip(samples, max(marks[1], previous), marks[3])
  back = try arm_before(samples, middle, max(marks[0], previous), rule.reach)
  ahead = try arm_after(samples, middle, newest, rule.reach)
  if turn(samples[back], samples[middle], samples[ahead]) >= angle {
    tip(samples, back, ahead)
  } else {
    none
  }
}

fn arm_before(samples: [Point], from: Size, limit: Size, reach: F64) -> Size? {
  require from < samples.size

  claim if result is some(end) { limit <= end < from }

  for i in reverse limit..from {
    if distance(samples[i], samples[from]) >= reach { return i }
  }

  none
}

fn arm_after(samples: [Point], from: Size, limit: Size, reach: F64) -> Size? {
  require limit < samples.size

  claim if result is some(end) { from < end <= limit }

  for i in from + 1..=limit {
    if distance(samples[i], samples[from]) >= reach { return i }
  }

  none
}

// Returns the sample between two others that's the longest detour. Unlike the distance from their
// chord, that also finds the tip of a stroke that doubles back on itself.
fn tip(samples: [Point], from: Size, to: Size) -> Size? {
  require to < samples.size

  claim if result is some(sample) { from < sample < to }

  if to - from < 2 { return none }
  detour_at = samples[from + 1..to].find_max_by(
    sample => distance(samples[from], sample) + distance(sample, samples[to])
  )
  from + 1 + try detour_at
}

// Returns the change of heading at `b`, from 0 for straight on to pi for straight back.
fn turn(a: Point, b: Point, c: Point) -> F64 {
  (before, after) = (b - a, c - b)
  before.cross(after).abs().atan2(before.dot(after))
}
