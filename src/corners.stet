// Finds a stroke's sharp corners as its samples arrive.
//
// A sample's arms run to the nearest samples before and after it that are `reach` away. The tip of
// a bend is a corner if its arms turn by enough.
//
// Trying every sample's arms would take quadratic time where the pen rests. So we set a mark each
// time that the samples since the last one have spread over `reach`, and look for one corner from
// each mark up to the next. That stretch is too small to hold two, which have to be `reach` apart.

import ./geometry { Bounds, Point, distance, turn }

// `angle` is in radians. With none, nothing is a corner.
pub data Rule { reach: F64, angle: F64? }

// The indexes of the last five marks, oldest first.
type Marks = [Size; 5]

pub type Finder {
  pub readonly rule: Rule,
  marks: Marks,

  // Encloses the samples from the last mark on, if there have been any.
  spread: Bounds?,

  pub readonly found: List<Size>,
}
  claim @marks[0] <= @marks[1] <= @marks[2] <= @marks[3] <= @marks[4]
  claim every corner in @found { corner < @marks[4] }
  claim if @rule.angle is none { @found.is_empty() }

// The finder has looked at no more than `count` samples.
pub spec fn Finder.is_within_first(self, count: Int) -> Bool { @marks[4] == 0 or @marks[4] < count }

pub fn Finder.new(rule: Rule) -> Finder { Finder { rule, marks: [0; 5], spread: none, found: [] } }

// Takes note of the last of `samples`, and returns a corner if that reveals one. The corner is a
// little way back, since it takes some of the stroke on each side to tell it from jitter.
pub fn Finder.advance(edit self, samples: [Point]) -> Size? {
  proved require samples.size > 0 and @is_within_first(samples.size - 1)

  claim @is_within_first(samples.size)
  claim @decided() >= (old self).decided() and (@decided() == 0 or @decided() < samples.size - 1)
  claim if result is some(corner) {
    @found == old @found + [corner] and (old self).decided() < corner <= @decided()
  } else {
    @found == old @found
  }

  newest = samples.size - 1
  point = samples[newest]
  spread = @spread?.including(point) else Bounds.around(point)
  @spread = spread
  if distance(spread.low, spread.high) < @rule.reach { return none }

  corner = corner_near(samples, @marks, newest, @found.last() else 0, @rule)
  @marks = pushed(@marks, newest)
  @spread = Bounds.around(point)
  if corner is some(sample) { @found.push(sample) }
  corner
}

// All that changes in a finder from one corner to the next.
pub type Progress { marks: Marks, spread: Bounds? }
  claim @marks[0] <= @marks[1] <= @marks[2] <= @marks[3] <= @marks[4]

// A finder could have got this far in `count` samples, and found these corners.
pub spec fn Progress.suits(self, found: [Size], count: Int) -> Bool {
  (@marks[4] == 0 or @marks[4] < count)
    and (@decided(found) == 0 or @decided(found) < count - 1)
    and every corner in found { corner < @marks[4] }
}

pub spec fn Progress.decided(self, found: [Size]) -> Size { max(@marks[0], found.last() else 0) }

pub fn Finder.progress(self) -> Progress { Progress { marks: @marks, spread: @spread } }

// Unlike `==`, this tells 0 from -0, so that going back restores every bit.
pub fn Progress.is_same_as(self, other: Progress) -> Bool {
  claim result == identical(self, other)

  for i, mark in @marks {
    if mark != other.marks[i] { return false }
  }

  @spread?.bits() == other.spread?.bits()
}

// Forgets the samples since `progress` was taken. None of them may have revealed a corner.
pub fn Finder.go_back(edit self, progress: Progress) {
  proved require every corner in @found { corner < progress.marks[4] }

  (@marks, @spread) = (progress.marks, progress.spread)
}

// No corner will ever be found at or before this sample, apart from those that already have been.
pub fn Finder.decided(self) -> Size { max(@marks[0], @found.last() else 0) }

// Returns the further corners that there would be if the stroke ended here.
pub fn Finder.at_end(self, samples: [Point]) -> List<Size> {
  proved require samples.size > 0 and @is_within_first(samples.size)

  claim every corner in result { @decided() < corner < samples.size - 1 }
  claim every i in 1..result.size { result[i - 1] < result[i] }
  claim if @rule.angle is none { result.is_empty() }

  newest = samples.size - 1
  var marks = @marks, previous = @decided(), corners = List<Size>()

  // The last two stretches haven't been searched yet. The end stands in for the marks after them.
  for _ in 0..2 {
    invariant previous >= @decided() and marks[3] <= marks[4] < samples.size
    invariant every corner in corners { @decided() < corner <= previous and corner < newest }

    if corner_near(samples, marks, newest, previous, @rule) is some(corner) {
      corners.push(corner)
      previous = corner
    }

    marks = pushed(marks, newest)
  }

  corners
}

fn pushed(marks: Marks, mark: Size) -> Marks { [marks[1], marks[2], marks[3], marks[4], mark] }

// Looks for a corner from marks[2] up to marks[3]. Nothing before the previous corner is looked at,
// so that it isn't found twice, and doesn't hide a gentler corner just after it.
fn corner_near(samples: [Point], marks: Marks, newest: Size, previous: Size, rule: Rule) -> Size? {
  require marks[3] < samples.size, newest < samples.size

  claim if result is some(corner) { max(marks[0], previous) < corner < newest }
  claim if rule.angle is none { result is none }

  angle = try rule.angle
  earliest = max(marks[0], previous)

  // Starting a mark early lets a bend stand out from jitter. Starting just before the stretch keeps
  // a nearby bend from hiding it.
  for from in [marks[1], marks[2] - 1] {
    guess = tip(samples, max(from, earliest), marks[3]) else continue
    bend = climb(samples, guess, marks[3], earliest, newest, rule.reach) else continue
    if bend.turn >= angle { return bend.sample }
  }

  none
}

// A clean tip is reached in a move or two. This keeps jitter from leading us on for longer.
const max_moves = 4

// A guess may only be on the side of a bend, so this moves to the tip between its arms until that
// gets no sharper. A tip from `stop` on has to wait for its own stretch, or we could skip a corner
// on the way to it.
fn climb(samples: [Point], guess: Size, stop: Size, first: Size, last: Size, reach: F64) -> Bend? {
  require guess < samples.size, last < samples.size

  claim if result is some(bend) { first < bend.sample < last }

  var bend = try bend_at(samples, guess, first, last, reach)
  for _ in 0..max_moves {
    sample = try tip(samples, bend.back, bend.ahead)
    if sample >= stop { return none }

    moved = try bend_at(samples, sample, first, last, reach)
    if moved.turn <= bend.turn { return moved }
    bend = moved
  }

  none
}

// A sample, the ends of its arms, and how far they turn.
data Bend { back: Size, sample: Size, ahead: Size, turn: F64 }

// Returns none unless both arms end within `first..=last`.
fn bend_at(samples: [Point], sample: Size, first: Size, last: Size, reach: F64) -> Bend? {
  require sample < samples.size, last < samples.size

  back = try arm_before(samples, sample, first, reach)
  ahead = try arm_after(samples, sample, last, reach)
  Bend { back, sample, ahead, turn: turn(samples[back], samples[sample], samples[ahead]) }
}

fn arm_before(samples: [Point], from: Size, limit: Size, reach: F64) -> Size? {
  require from < samples.size

  claim if result is some(end) { limit <= end < from }

  for i in reverse limit..from {
    if distance(samples[i], samples[from]) >= reach { return i }
  }

  none
}

fn arm_after(samples: [Point], from: Size, limit: Size, reach: F64) -> Size? {
  require limit < samples.size

  claim if result is some(end) { from < end <= limit }

  for i in from + 1..=limit {
    if distance(samples[i], samples[from]) >= reach { return i }
  }

  none
}

// Returns the sample between two others that's the longest detour. Unlike the distance from their
// chord, that also finds the tip of a stroke that doubles back on itself.
fn tip(samples: [Point], from: Size, to: Size) -> Size? {
  require to < samples.size

  claim if result is some(sample) { from < sample < to }

  if to - from < 2 { return none }
  detour_at = samples[from + 1..to].find_max_by(
    sample => distance(samples[from], sample) + distance(sample, samples[to])
  )
  from + 1 + try detour_at
}
