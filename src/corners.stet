// Finds a stroke's sharp corners as its samples arrive.
//
// The tip of a bend is a corner if its arms turn by enough, as turns.stet measures them.
//
// We set a mark each time that the samples since the last one have spread over `reach`, and look
// for one corner from each mark up to the next. That stretch is too small to hold two, which have
// to be `reach` apart. On a shaky stroke, the tip that we try may turn less than its neighbors do.
// So a mark later we measure every sample of the stretch, and give any sharp turn that's left a
// corner.

import ./geometry { Bounds, Point, distance, turn }
import ./turns { Bend, arms_at }

// `angle` is in radians. With none, nothing is a corner.
pub data Rule { reach: F64, angle: F64? }

// The indexes of the last five marks, oldest first.
type Marks = [Size; 5]

pub type Finder {
  pub readonly rule: Rule,
  marks: Marks,

  // Encloses the samples from the last mark on, if there have been any.
  spread: Bounds?,

  pub readonly found: List<Size>,
}
  claim @marks[0] <= @marks[1] <= @marks[2] <= @marks[3] <= @marks[4]
  claim every corner in @found { corner < @marks[4] }
  claim if @rule.angle is none { @found.is_empty() }

// The finder has looked at no more than `count` samples.
pub spec fn Finder.is_within_first(self, count: Int) -> Bool { @marks[4] == 0 or @marks[4] < count }

pub fn Finder.new(rule: Rule) -> Finder { Finder { rule, marks: [0; 5], spread: none, found: [] } }

// Takes note of the last of `samples`, and returns a corner if that reveals one. The corner is a
// little way back, since it takes some of the stroke on each side to tell it from jitter.
pub fn Finder.advance(edit self, samples: [Point]) -> Size? {
  proved require samples.size > 0 and @is_within_first(samples.size - 1)

  claim @is_within_first(samples.size)
  claim @decided() >= (old self).decided() and (@decided() == 0 or @decided() < samples.size - 1)
  claim if result is some(corner) {
    @found == old @found + [corner] and (old self).decided() < corner <= @decided()
  } else {
    @found == old @found
  }

  newest = samples.size - 1
  point = samples[newest]
  spread = @spread?.including(point) else Bounds.around(point)
  @spread = spread
  if distance(spread.low, spread.high) < @rule.reach { return none }

  corner = next_corner(samples, @marks, @found.last() else 0, @rule, has_ended: false)
  @marks = pushed(@marks, newest)
  @spread = Bounds.around(point)
  if corner is some(sample) { @found.push(sample) }
  corner
}

// All that changes in a finder from one corner to the next.
pub type Progress { marks: Marks, spread: Bounds? }
  claim @marks[0] <= @marks[1] <= @marks[2] <= @marks[3] <= @marks[4]

// A finder could have got this far in `count` samples, and found these corners.
pub spec fn Progress.suits(self, found: [Size], count: Int) -> Bool {
  (@marks[4] == 0 or @marks[4] < count)
    and (@decided(found) == 0 or @decided(found) < count - 1)
    and every corner in found { corner < @marks[4] }
}

pub spec fn Progress.decided(self, found: [Size]) -> Size { max(@marks[0], found.last() else 0) }

pub fn Finder.progress(self) -> Progress { Progress { marks: @marks, spread: @spread } }

// Unlike `==`, this tells 0 from -0, so that going back restores every bit.
pub fn Progress.is_same_as(self, other: Progress) -> Bool {
  claim result == identical(self, other)

  for i, mark in @marks {
    if mark != other.marks[i] { return false }
  }

  @spread?.bits() == other.spread?.bits()
}

// Forgets the samples since `progress` was taken. None of them may have revealed a corner.
pub fn Finder.go_back(edit self, progress: Progress) {
  proved require every corner in @found { corner < progress.marks[4] }

  (@marks, @spread) = (progress.marks, progress.spread)
}

// No corner will ever be found at or before this sample, apart from those that already have been.
pub fn Finder.decided(self) -> Size { max(@marks[0], @found.last() else 0) }

// Returns the further corners that there would be if the stroke ended here.
pub fn Finder.at_end(self, samples: [Point]) -> List<Size> {
  proved require samples.size > 0 and @is_within_first(samples.size)

  claim every corner in result { @decided() < corner < samples.size - 1 }
  claim every i in 1..result.size { result[i - 1] < result[i] }
  claim if @rule.angle is none { result.is_empty() }

  newest = samples.size - 1
  var marks = @marks, previous = @found.last() else 0, corners = List<Size>()

  // The last three stretches aren't finished with. The end stands in for the marks after them.
  for _ in 0..3 {
    invariant max(marks[0], previous) >= @decided()
      and marks.is_sorted()
      and marks[4] < samples.size
    invariant every corner in corners { @decided() < corner <= previous and corner < newest }

    if next_corner(samples, marks, previous, @rule, has_ended: true) is some(corner) {
      corners.push(corner)
      previous = corner
    }

    marks = pushed(marks, newest)
  }

  corners
}

fn pushed(marks: Marks, mark: Size) -> Marks { [marks[1], marks[2], marks[3], marks[4], mark] }

// A turn that's this much sharper than the rule's angle always gets a corner. With no margin, one
// stray sample would often make a corner of a small round letter.
const margin = 8.0.to_radians()

// Returns the corner at the tip of a bend from marks[2] up to marks[3], unless that would leave a
// sharp turn in the stretch before with no corner in reach. That turn's corner then comes first.
fn next_corner(
  samples: [Point],
  marks: Marks,
  previous: Size,
  rule: Rule,
  has_ended: Bool,
) -> Size? {
  require marks[2] <= marks[3] < samples.size

  claim if result is some(corner) { max(marks[0], previous) < corner < samples.size - 1 }
  claim if rule.angle is none { result is none }

  (angle, reach) = (try rule.angle, rule.reach)
  (earliest, newest) = (max(marks[0], previous), samples.size - 1)
  found = corner_near(samples, marks, newest, previous, rule)
  (from, to) = (max(marks[1], earliest + 1), marks[2])
  if from >= to { return found }

  var sharp = turns.between(samples, from, to, previous, newest, reach)
  sharp.retain(bend => bend.turn >= angle + margin)
  while sharp.find_max_by(bend => bend.turn) is some(sharpest) {
    invariant every bend in sharp { bend.back < from <= bend.sample < to <= bend.ahead <= newest }
    decreases sharp.size

    if found is some(corner) and serves(samples, corner, sharp, to, reach) { break }

    side = sharp[sharpest]
    top = tip(samples, side.back, side.ahead) else side.sample
    arms = arms_at(samples, top, previous, newest, reach)

    // A turn doesn't count if it's within reach of either end of the stroke, and nor do its sides.
    is_by_an_end = (previous == 0 and arms.back is none) or (has_ended and arms.ahead is none)
    if is_by_an_end and turn_short_of(samples, side, top) < angle / 2.0 {
      _ = sharp.swap_remove(sharpest)
      sharp.retain(bend => distance(samples[bend.sample], samples[top]) >= reach)
      continue
    }

    // The tip makes a better corner than the side, if it will do.
    is_sharp = arms.bend(samples) is some(bend) and bend.turn >= angle
    is_better = is_sharp and top > earliest and serves(samples, top, sharp, to, reach)
    return if is_better { top } else { side.sample }
  }

  found
}

// Returns how far a bend turns if one arm stops at `top`. That's little, if it's only on top's
// side.
fn turn_short_of(samples: [Point], bend: Bend, top: Size) -> F64 {
  require bend.back < top < bend.ahead < samples.size, bend.sample < samples.size

  (back, ahead) = if top < bend.sample { (top, bend.ahead) } else { (bend.back, top) }
  turn(samples[back], samples[bend.sample], samples[ahead])
}

// Says whether a corner is within reach of these bends. Nothing before a corner is looked at again,
// so it has to be within reach of the samples from `unmeasured` up to it too.
fn serves(samples: [Point], corner: Size, sharp: [Bend], unmeasured: Size, reach: F64) -> Bool {
  require corner < samples.size
  proved require every bend in sharp { bend.sample < samples.size }

  points = sharp.map(bend => samples[bend.sample]) + samples[min(unmeasured, corner)..corner]
  points.all(point => distance(point, samples[corner]) < reach)
}

// Looks for a corner from marks[2] up to marks[3]. Nothing before the previous corner is looked at,
// so that it isn't found twice, and doesn't hide a gentler corner just after it.
fn corner_near(samples: [Point], marks: Marks, newest: Size, previous: Size, rule: Rule) -> Size? {
  require marks[3] < samples.size, newest < samples.size

  claim if result is some(corner) { max(marks[0], previous) < corner < newest }
  claim if rule.angle is none { result is none }

  angle = try rule.angle
  earliest = max(marks[0], previous)

  // Starting a mark early lets a bend stand out from jitter. Starting just before the stretch keeps
  // a nearby bend from hiding it.
  for from in [marks[1], marks[2] - 1] {
    guess = tip(samples, max(from, earliest), marks[3]) else continue
    bend = climb(samples, guess, marks[3], earliest, newest, rule.reach) else continue
    if bend.turn >= angle { return bend.sample }
  }

  none
}

// A clean tip is reached in a move or two. This keeps jitter from leading us on for longer.
const max_moves = 4

// A guess may only be on the side of a bend, so this moves to the tip between its arms until that
// gets no sharper. A tip from `stop` on has to wait for its own stretch, or we could skip a corner
// on the way to it.
fn climb(samples: [Point], guess: Size, stop: Size, first: Size, last: Size, reach: F64) -> Bend? {
  require guess < samples.size, last < samples.size

  claim if result is some(bend) { first < bend.sample < last }

  var bend = try arms_at(samples, guess, first, last, reach).bend(samples)
  for _ in 0..max_moves {
    sample = try tip(samples, bend.back, bend.ahead)
    if sample >= stop { return none }

    moved = try arms_at(samples, sample, first, last, reach).bend(samples)
    if moved.turn <= bend.turn { return moved }
    bend = moved
  }

  none
}

// Returns the sample between two others that's the longest detour. Unlike the distance from their
// chord, that also finds the tip of a stroke that doubles back on itself.
fn tip(samples: [Point], from: Size, to: Size) -> Size? {
  require to < samples.size

  claim if result is some(sample) { from < sample < to }

  if to - from < 2 { return none }
  detour_at = samples[from + 1..to].find_max_by(
    sample => distance(samples[from], sample) + distance(sample, samples[to])
  )
  from + 1 + try detour_at
}
