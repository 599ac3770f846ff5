// Finds a stroke's sharp corners as its samples arrive.
//
// We set a mark each time that the samples since the last one have spread over `reach`, and then
// ask corner_search.stet for one corner. The stretch from one mark to the next is too small to hold
// two, which have to be `reach` apart.

import ./corner_search { Marks, Rule, next_corner }
import ./geometry { Bounds, Point, distance }

pub type Finder {
  pub readonly rule: Rule,
  marks: Marks,

  // Encloses the samples from the last mark on, if there have been any.
  spread: Bounds?,

  pub readonly found: List<Size>,
}
  claim @marks.are_in_order()
  claim every corner in @found { corner < @marks.latest }
  claim if @rule.angle is none { @found.is_empty() }

// The finder has looked at no more than `count` samples.
pub spec fn Finder.is_within_first(self, count: Int) -> Bool {
  @marks.latest == 0 or @marks.latest < count
}

pub fn Finder.new(rule: Rule) -> Finder {
  Finder { rule, marks: Marks {}, spread: none, found: [] }
}

// Takes note of the last of `samples`, and returns a corner if that reveals one. The corner is a
// little way back, since it takes some of the stroke on each side to tell it from jitter.
pub fn Finder.advance(edit self, samples: [Point]) -> Size? {
  proved require samples.size > 0 and @is_within_first(samples.size - 1)

  claim @is_within_first(samples.size)
  claim @decided() >= (old self).decided() and (@decided() == 0 or @decided() < samples.size - 1)
  claim if result is some(corner) {
    @found == old @found + [corner] and (old self).decided() < corner <= @decided()
  } else {
    @found == old @found
  }

  newest = samples.size - 1
  point = samples[newest]
  spread = @spread?.including(point) else Bounds.around(point)
  @spread = spread
  if distance(spread.low, spread.high) < @rule.reach { return none }

  corner = next_corner(samples, @marks, @found.last() else 0, @rule, has_ended: false)
  @marks = @marks.pushed(newest)
  @spread = Bounds.around(point)
  if corner is some(sample) { @found.push(sample) }
  corner
}

// All that changes in a finder from one corner to the next.
pub type Progress { marks: Marks, spread: Bounds? }
  claim @marks.are_in_order()

// A finder could have got this far in `count` samples, and found these corners.
pub spec fn Progress.suits(self, found: [Size], count: Int) -> Bool {
  (@marks.latest == 0 or @marks.latest < count)
    and (@decided(found) == 0 or @decided(found) < count - 1)
    and every corner in found { corner < @marks.latest }
}

pub spec fn Progress.decided(self, found: [Size]) -> Size {
  max(@marks.decided, found.last() else 0)
}

pub fn Finder.progress(self) -> Progress { Progress { marks: @marks, spread: @spread } }

// Unlike `==`, this tells 0 from -0, so that going back restores every bit.
pub fn Progress.is_same_as(self, other: Progress) -> Bool {
  claim result == identical(self, other)

  @marks == other.marks and @spread?.bits() == other.spread?.bits()
}

// Forgets the samples since `progress` was taken. None of them may have revealed a corner.
pub fn Finder.go_back(edit self, progress: Progress) {
  proved require every corner in @found { corner < progress.marks.latest }

  (@marks, @spread) = (progress.marks, progress.spread)
}

// No corner will ever be found at or before this sample, apart from those that already have been.
pub fn Finder.decided(self) -> Size { max(@marks.decided, @found.last() else 0) }

// Returns the further corners that there would be if the stroke ended here.
pub fn Finder.at_end(self, samples: [Point]) -> List<Size> {
  proved require samples.size > 0 and @is_within_first(samples.size)

  claim every corner in result { @decided() < corner < samples.size - 1 }
  claim every i in 1..result.size { result[i - 1] < result[i] }
  claim if @rule.angle is none { result.is_empty() }

  newest = samples.size - 1
  var marks = @marks, previous = @found.last() else 0, corners = List<Size>()

  // The last three stretches aren't finished with. The end stands in for the marks after them.
  for _ in 0..3 {
    invariant max(marks.decided, previous) >= @decided()
      and marks.are_in_order()
      and marks.latest < samples.size
    invariant every corner in corners { @decided() < corner <= previous and corner < newest }

    if next_corner(samples, marks, previous, @rule, has_ended: true) is some(corner) {
      corners.push(corner)
      previous = corner
    }

    marks = marks.pushed(newest)
  }

  corners
}
