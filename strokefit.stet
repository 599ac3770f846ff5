// Replaces a dense run of noisy points with a few cubic Bézier curves.

pub module

must only panic explicitly

import ./src/corner_search { Rule }
import ./src/corners { Finder, Progress }
import ./src/cuts { Stroke }
import ./src/geometry
import ./src/joins
import ./src/knots { Knot }
import ./src/pieces
import ./src/promises {
  all_keep_widths, are_finite, are_widths, begins_stroke, begins_with, extent, is_faithful,
  is_unbroken, is_width, refinements_join, refining_keeps_corners, widths_are_still_kept,
  keeps_corners, marks_only, none_ends_after_the_last, refines, replaces, resumes, shapes,
  stands_for,
}
import ./src/widths

pub type Point = geometry.Point
pub type Cubic = geometry.Cubic
pub type Piece = pieces.Piece
pub type WidthCurve = widths.WidthCurve
pub type WidthPiece = cuts.WidthPiece

// The last pieces of a smooth run stay provisional, since more samples may well reshape them.
const held_back = 2

// `not_finite` has the index that the point would have had in the stroke.
pub type Problem = bad_tolerance | bad_corner_angle | bad_corner_reach | not_finite(Size)

Problem is Shown {
  fn text(self) -> Text {
    match self {
      :bad_tolerance => "the tolerance has to be a finite number above 0"
      :bad_corner_angle => "corner_angle has to be above 0 degrees and at most 180"
      :bad_corner_reach => "corner_reach has to be a finite number above 0"
      :not_finite(index) => "point {index} has a coordinate that isn't finite"
    }
  }
}

// Says what counts as a corner. With the defaults, jitter that's smaller than the tolerance can't
// make one out of a straight line.
pub data Options {
  // The least change of heading, in degrees. With none, the whole stroke is smooth.
  corner_angle: F64? = 60.0,

  // How far to each side the headings are measured, in tolerances.
  corner_reach: F64 = 4.0,
}

pub spec fn are_valid(tolerance: F64, options: Options) -> Bool {
  0.0 < tolerance < F64.infinity()
    and 0.0 < options.corner_reach < F64.infinity()
    and if options.corner_angle is some(angle) { 0.0 < angle <= 180.0 }
}

// How things stood when the stroke had `size` samples. That's all that it takes to go back there,
// as long as no piece has settled since.
data Bookmark { size: Size, progress: Progress, next_review: Size }

fn Bookmark.new(size: Size, finder: Finder, next_review: Size) -> Bookmark {
  Bookmark { size, progress: finder.progress(), next_review }
}

fn Bookmark.differs_from(self, other: Bookmark) -> Bool {
  @next_review != other.next_review or not @progress.is_same_as(other.progress)
}

spec fn Bookmark.shows(self, finder: Finder, next_review: Size) -> Bool {
  identical(@progress, finder.progress()) and @next_review == next_review
}

// Fits one stroke while it's being drawn.
pub type Fitter {
  pub readonly tolerance: F64,

  // Every point in the stroke. A piece's `first` and `last` are indexes in this list.
  pub readonly samples: List<Point>,

  // The finished pieces, from the start of the stroke. This list is only ever added to.
  pub readonly settled: List<Piece>,

  finder: Finder,

  // We next look for finished pieces when the corners have been decided up to this sample.
  next_review: Size = 0,

  // The first is from when a piece last settled, or else from the start. Each later sample has one
  // if it changed anything, so a resting pen needs few.
  bookmarks: List<Bookmark>,
}
  claim are_finite(@samples) and begins_stroke(@settled, @samples, @tolerance)
  claim keeps_corners(@settled, @finder.found) and marks_only(@settled, @finder.found)

  // Nothing is settled where a corner could still turn up.
  claim extent(@settled) <= @finder.decided() and @finder.is_within_first(@samples.size)
  claim @finder.decided() == 0 or @finder.decided() < @samples.size - 1

  // The last bookmark is how things stand now, and going back to any of them keeps the rules above.
  claim @bookmarks.size > 0 and @bookmarks[@bookmarks.size - 1].shows(@finder, @next_review)
  claim @bookmarks.map(bookmark => bookmark.size).is_sorted()
  claim every bookmark in @bookmarks {
    bookmark.size <= @samples.size
      and bookmark.progress.suits(@finder.found, bookmark.size)
      and every piece in @settled { piece.last <= bookmark.progress.decided(@finder.found) }
  }

  // A settled piece never changes, whichever method is called.
  claim every pub method {
    @settled.size >= old @settled.size and identical(@settled[..old @settled.size], old @settled)
  }

  // Nor do the tolerance and the options.
  claim every pub method {
    identical(@tolerance, old @tolerance) and identical(@finder.rule, old @finder.rule)
  }

// Returns the samples at which corners are detected, if the stroke ends here.
pub spec fn Fitter.detected(self) -> [Size] {
  if @samples.size > 1 { @finder.found + @finder.at_end(@samples) } else { [] }
}

// Returns how many of the latest samples can be taken back.
pub spec fn Fitter.undoable(self) -> Int { @samples.size - @bookmarks[0].size }

// The fitter is `earlier` with more samples, none of which settled a piece.
pub spec fn Fitter.grew_from(self, earlier: Fitter) -> Bool {
  identical(@tolerance, earlier.tolerance)
    and identical(@finder.rule, earlier.finder.rule)
    and identical(@finder.found, earlier.finder.found)
    and identical(@settled, earlier.settled)
    and begins_with(@samples, earlier.samples)
    and begins_with(@bookmarks, earlier.bookmarks)
    and every i in earlier.bookmarks.size..@bookmarks.size {
      @bookmarks[i].size > earlier.samples.size
    }
}

pub spec fn Fitter.has_corners_off(self) -> Bool { @finder.rule.angle is none }

// `tolerance` is how far a sample may be from its curve, in the same units as the points.
pub fn Fitter.new(tolerance: F64, options: Options = Options {}) -> Fitter fails Problem {
  claim succeeds == are_valid(tolerance, options)
  claim if succeeds {
    identical(result.tolerance, tolerance) and result.samples.is_empty() and result.undoable() == 0
  }

  claim if succeeds { result.has_corners_off() == (options.corner_angle is none) }

  if not (tolerance.is_finite() and tolerance > 0.0) { fail :bad_tolerance }
  if options.corner_angle is some(angle) and not (0.0 < angle <= 180.0) { fail :bad_corner_angle }
  if not (options.corner_reach.is_finite() and options.corner_reach > 0.0) {
    fail :bad_corner_reach
  }

  rule = Rule { reach: options.corner_reach * tolerance, angle: options.corner_angle?.to_radians() }

  finder = Finder.new(rule)
  Fitter { tolerance, samples: [], settled: [], finder, bookmarks: [Bookmark.new(0, finder, 0)] }
}

// Adds the stroke's next point, and returns the pieces that it settles. Usually there are none.
pub fn Fitter.add(edit self, point: Point) -> List<Piece> fails Problem {
  claim fails == not point.is_finite()
  claim if succeeds {
    identical(@samples, old @samples + [point]) and identical(@settled, old @settled + result)
  } else {
    identical(self, old self)
  }

  claim if succeeds {
    @undoable() == if result.is_empty() { (old self).undoable() + 1 } else { 0 }
  }

  claim if succeeds and result.is_empty() { @grew_from(old self) }

  if not point.is_finite() { fail :not_finite(@samples.size) }

  @samples.push(point)
  start = anchor(@samples, @settled)
  var finished = List<Piece>()
  if @finder.advance(@samples) is some(corner) {
    finished = pieces.between(@samples, start, knots.corner(@samples, corner), @tolerance, corner)
    @next_review = corner
  } else if @finder.decided() > max(@next_review, start.sample) {
    // Settling any further than this could smooth over a corner that we haven't seen yet.
    end = joins.loose(@samples, start.sample, @finder.decided(), @tolerance)
    finished = pieces.between(@samples, start, end, @tolerance, end.sample)
    finished.truncate(max(finished.size - held_back, 0))

    // A review refits all that's unsettled, so waiting for that to grow by a quarter keeps the
    // total work in proportion to the stroke.
    @next_review = end.sample + (end.sample - (finished.last()?.last else start.sample)) / 4
  }

  @settled.extend(finished)
  if not finished.is_empty() { @bookmarks.clear() }

  bookmark = Bookmark.new(@samples.size, @finder, @next_review)
  if @bookmarks.last()?.differs_from(bookmark) else true { @bookmarks.push(bookmark) }

  finished
}

// Takes back up to `count` of the latest samples, as if they had never been added, and returns how
// many went. A sample whose `add` settled a piece stays, along with all before it, since that piece
// may never change.
pub fn Fitter.take_back(edit self, count: Int) -> Size {
  require count >= 0

  claim result == min(count, (old self).undoable())
    and @undoable() == (old self).undoable() - result
  claim identical(@samples, (old @samples)[..old @samples.size - result])
  claim identical(@settled, old @settled) and @finder.found == old @finder.found
  claim (old self).grew_from(self)

  taken = min(count, @samples.size - @bookmarks[0].size)
  @samples.truncate(@samples.size - taken)
  @bookmarks.truncate(@bookmarks.partition_point(bookmark => bookmark.size <= @samples.size))

  latest = @bookmarks[@bookmarks.size - 1]
  @finder.go_back(latest.progress)
  @next_review = latest.next_review
  taken
}

// Returns provisional pieces for the samples after the settled ones, as if the stroke ended here.
// They're fitted afresh on each call, so call this once for each frame that you draw.
pub fn Fitter.tail(self) -> List<Piece> {
  claim replaces(@settled + result, @samples, @tolerance)
  claim if @samples.size > 1 { keeps_corners(result, @finder.at_end(@samples)) }
  claim marks_only(result, @detected())

  @tail_judged_to(@samples.size)
}

// Returns the tail, with only the samples up to `horizon` deciding whether its course is straight.
fn Fitter.tail_judged_to(self, horizon: Size) -> List<Piece> {
  claim replaces(@settled + result, @samples, @tolerance)
  claim if @samples.size > 1 { keeps_corners(result, @finder.at_end(@samples)) }
  claim marks_only(result, @detected())

  if @samples.size <= 1 { return @samples.map(pieces.dot) }

  var tail = List<Piece>(), start = anchor(@samples, @settled)
  last_corners = @finder.at_end(@samples)
  for at, corner in last_corners {
    invariant begins_stroke(@settled + tail, @samples, @tolerance)
    invariant resumes(@settled + tail, start) and stands_for(start, @samples, @tolerance)
    invariant keeps_corners(tail, last_corners[..at]) and marks_only(tail, last_corners)

    end = knots.corner(@samples, corner)
    tail.append(pieces.between(@samples, start, end, @tolerance, horizon))
    start = end
  }

  last = knots.pinned(@samples, @samples.size - 1)
  tail + pieces.between(@samples, start, last, @tolerance, horizon)
}

// Returns the settled pieces and then the tail. Once the pen lifts, this is the finished stroke.
pub fn Fitter.pieces(self) -> List<Piece> {
  claim replaces(result, @samples, @tolerance)
  claim identical(result[..@settled.size], @settled)
  claim keeps_corners(result, @detected()) and marks_only(result, @detected())
  claim if @has_corners_off() {
    every piece in result { not piece.ends_at_corner }
  }

  // The end of the stroke isn't a corner.
  claim if result.last() is some(piece) { not piece.ends_at_corner }

  @settled + @tail()
}

// Settles pieces that were cut from the start of the tail. The next curve carries on from them.
fn Fitter.settle(edit self, finished: [Piece]) {
  proved require begins_stroke(@settled + finished, @samples, @tolerance)
  proved require marks_only(finished, @finder.found) and extent(finished) <= @finder.decided()

  claim identical(self, Fitter {
    ..old self,
    settled: old @settled + finished,
    bookmarks: @bookmarks,
  })

  claim if finished.is_empty() { identical(self, old self) } else { @undoable() == 0 }

  @settled.extend(finished)
  if not finished.is_empty() {
    @bookmarks = [Bookmark.new(@samples.size, @finder, @next_review)]
  }
}

// Returns the knot where the settled pieces end.
fn anchor(samples: [Point], settled: [Piece]) -> Knot {
  require samples.size > 0

  if settled.last() is some(piece) { pieces.knot_after(piece) } else { knots.pinned(samples, 0) }
}

// Fits a whole stroke, and gives the same pieces as adding its points to a Fitter.
pub fn fit(points: [Point], tolerance: F64, options: Options = Options {}) -> List<Piece>
    fails Problem {
  claim succeeds == (are_valid(tolerance, options) and points.all(point => point.is_finite()))
  claim if succeeds { replaces(result, points, tolerance) }
  claim if succeeds and options.corner_angle is none {
    every piece in result { not piece.ends_at_corner }
  }

  claim terminates

  var fitter = Fitter.new(tolerance, options)
  for at, point in points {
    invariant identical(fitter.samples, points[..at]) and identical(fitter.tolerance, tolerance)

    _ = fitter.add(point)
  }

  fitter.pieces()
}

// These aren't cases of Problem, so that a program with no widths needn't handle them.
// `bad_width` has the index that the sample would have had in the stroke.
pub type WidthProblem = bad_width_tolerance | bad_width(Size)

WidthProblem is Shown {
  fn text(self) -> Text {
    match self {
      :bad_width_tolerance => "the width tolerance has to be a finite number above 0"
      :bad_width(index) => "the width of sample {index} has to be a finite number, at least 0"
    }
  }
}

// We looked for finished cuts when the stroke had `size` samples, and will look again when the
// corners have been decided past sample `next`.
data Review { size: Size, next: Size }

// Fits one stroke, and the pen's width along it, while it's being drawn.
pub type WidthFitter {
  pub readonly width_tolerance: F64,

  // The width of every sample in the stroke.
  pub readonly widths: List<F64>,

  // The finished pieces, from the start of the stroke. This list is only ever added to.
  pub readonly settled: List<WidthPiece>,

  // Fits the curves and finds the corners, from the points alone.
  line: Fitter,

  // Those since `line` last settled a curve. Taking samples back can make an earlier one the
  // latest.
  reviews: List<Review> = [],
}
  claim @reviews.map(review => review.size).is_sorted()
  claim every review in @reviews { review.size <= @widths.size }
  claim @widths.size == @line.samples.size and are_widths(@widths)
  claim refines(shapes(@settled), @line.settled, @line.samples, @line.tolerance)
  claim all_keep_widths(@settled, stroke(@line, @widths, @width_tolerance))

  // A settled piece never changes, in shape or in width, whichever method is called.
  claim every pub method {
    @settled.size >= old @settled.size and identical(@settled[..old @settled.size], old @settled)
  }

  // Nor do the tolerances and the options.
  claim every pub method {
    identical(@width_tolerance, old @width_tolerance)
      and identical(@line.tolerance, old @line.tolerance)
      and identical(@line.finder.rule, old @line.finder.rule)
  }

fn stroke(line: Fitter, drawn: [F64], width_tolerance: F64) -> Stroke {
  require drawn.size == line.samples.size

  Stroke { points: line.samples, widths: drawn, tolerance: line.tolerance, width_tolerance }
}

pub spec fn WidthFitter.undoable(self) -> Int { @line.undoable() }

pub spec fn WidthFitter.grew_from(self, earlier: WidthFitter) -> Bool {
  @line.grew_from(earlier.line)
    and identical(@width_tolerance, earlier.width_tolerance)
    and identical(@settled, earlier.settled)
    and begins_with(@widths, earlier.widths)
    and begins_with(@reviews, earlier.reviews)
    and every i in earlier.reviews.size..@reviews.size { @reviews[i].size > earlier.widths.size }
}

pub spec fn are_valid_for_widths(tolerance: F64, width_tolerance: F64?, options: Options) -> Bool {
  are_valid(tolerance, options) and 0.0 < (width_tolerance else tolerance) < F64.infinity()
}

// `width_tolerance` is how far the line's width may be from a sample's. It defaults to `tolerance`.
pub fn WidthFitter.new(
  tolerance: F64,
  width_tolerance: F64? = none,
  options: Options = Options {},
) -> WidthFitter fails Problem | WidthProblem {
  claim succeeds == are_valid_for_widths(tolerance, width_tolerance, options)
  claim if succeeds {
    identical(result.tolerance(), tolerance)
      and identical(result.width_tolerance, width_tolerance else tolerance)
      and result.widths.is_empty()
      and result.line.has_corners_off() == (options.corner_angle is none)
  }

  line = Fitter.new(tolerance, options)
  chosen = width_tolerance else tolerance
  if not (chosen.is_finite() and chosen > 0.0) { fail WidthProblem.bad_width_tolerance }

  WidthFitter { width_tolerance: chosen, widths: [], settled: [], line }
}

pub fn WidthFitter.tolerance(self) -> F64 { @line.tolerance }

// Returns the point of every sample in the stroke.
pub fn WidthFitter.points(self) -> [Point] { @line.samples }

// Adds the stroke's next sample, and returns the pieces that it settles. Usually there are none.
pub fn WidthFitter.add(edit self, point: Point, width: F64) -> List<WidthPiece>
    fails Problem | WidthProblem {
  claim succeeds == (point.is_finite() and is_width(width))
  claim if succeeds {
    identical(@line.samples, old @line.samples + [point])
      and identical(@widths, old @widths + [width])
      and identical(@settled, old @settled + result)
  } else {
    identical(self, old self)
  }

  claim if succeeds {
    @undoable() == if result.is_empty() { (old self).undoable() + 1 } else { 0 }
  }

  claim if succeeds and result.is_empty() { @grew_from(old self) }

  if not point.is_finite() { fail Problem.not_finite(@widths.size) }
  if not (width.is_finite() and width >= 0.0) { fail WidthProblem.bad_width(@widths.size) }

  spec before = @line.settled
  spec earlier = stroke(@line, @widths, @width_tolerance)
  guides = @line.add(point)
  @widths.push(width)
  proof widths_are_still_kept(@settled, earlier, stroke(@line, @widths, @width_tolerance))
  prove refines(shapes(@settled), before, @line.samples, @line.tolerance)
  finished = cuts.cut_all(stroke(@line, @widths, @width_tolerance), guides, is_free_after(@settled))
  proof refinements_join(@settled, before, finished, guides, @line.samples, @line.tolerance)
  @settled.extend(finished)
  if not finished.is_empty() { @reviews.clear() }

  next_review = @reviews.last()?.next else 0
  if @line.finder.decided() > next_review { finished + @review() } else { finished }
}

// Takes back up to `count` of the latest samples, each with its width, as Fitter.take_back does.
pub fn WidthFitter.take_back(edit self, count: Int) -> Size {
  require count >= 0

  claim result == min(count, (old self).undoable())
    and @undoable() == (old self).undoable() - result
  claim identical(@line.samples, (old @line.samples)[..old @widths.size - result])
  claim identical(@widths, (old @widths)[..old @widths.size - result])
  claim identical(@settled, old @settled) and @line.finder.found == old @line.finder.found
  claim (old self).grew_from(self)

  spec earlier = stroke(@line, @widths, @width_tolerance)
  proof none_ends_after_the_last(shapes(@settled))
  taken = @line.take_back(count)
  @widths.truncate(@widths.size - taken)
  proof widths_are_still_kept(@settled, earlier, stroke(@line, @widths, @width_tolerance))
  @reviews.truncate(@reviews.partition_point(review => review.size <= @widths.size))
  taken
}

// Settles the tail up to its last finished cut, and returns those pieces. A straight line is one
// curve for as long as it lasts, so they can't wait for the curve to settle.
fn WidthFitter.review(edit self) -> List<WidthPiece> {
  require @widths.size > 1

  claim identical(@settled, old @settled + result)
  claim identical(@line, Fitter { ..old @line, settled: @line.settled, bookmarks: @line.bookmarks })
  claim if result.is_empty() { identical(@line, old @line) } else { @undoable() == 0 }

  // A corner could still turn up just after `decided`, and leave a straight run before it.
  decided = @line.finder.decided()
  guides = @line.tail_judged_to(decided + 1)
  tail = cuts.cut_all(stroke(@line, @widths, @width_tolerance), guides, is_free_after(@settled))
  finished = copy tail[..finished_count(tail, guides, decided)]
  curves = finished.map(piece => piece.plain())
  prove identical(curves, shapes(finished))
  prove refines(shapes(finished), curves, @line.samples, @line.tolerance)
  prove is_unbroken(@line.settled + curves)
  proof refinements_join(@settled, @line.settled, finished, curves, @line.samples, @line.tolerance)
  prove marks_only(shapes(tail), @line.detected())
  prove every piece in curves {
    if piece.ends_at_corner { @line.finder.found.has(piece.last) }
  } by {
    prove piece.last <= decided
    prove if piece.ends_at_corner { @line.detected().has(piece.last) }
    prove not @line.finder.at_end(@line.samples).has(piece.last)
  }

  @line.settle(curves)
  @settled.extend(finished)

  // As in Fitter.add, waiting keeps the total work in proportion to the stroke.
  next = decided + (decided - (@settled.last()?.last else 0)) / 4
  @reviews.push(Review { size: @widths.size, next })
  finished
}

// Returns how many of the tail's pieces may settle. They end at a join that only the width needs,
// so that a steady width changes no curve. A spot won't do, since it has no direction to pass on.
fn finished_count(tail: [WidthPiece], guides: [Piece], decided: Size) -> Size {
  claim result <= tail.size and every piece in tail[..result] { piece.last <= decided }

  followed = tail[..max(tail.size - held_back, 0)]
  safe = followed[..followed.find_where(piece => piece.last > decided) else followed.size]
  curve_ends = Set.of(guides.map(guide => guide.last))
  1 + (safe.find_last_where(piece => not (curve_ends.has(piece.last) or piece.is_spot())) else -1)
}

// Says whether the next curve may set off in any direction.
fn is_free_after(settled: [WidthPiece]) -> Bool { settled.last()?.ends_at_corner else true }

// Returns provisional pieces for the samples after the settled ones, as if the stroke ended here.
// They're fitted afresh on each call, so call this once for each frame that you draw.
pub fn WidthFitter.tail(self) -> List<WidthPiece> {
  spec all = shapes(@settled + result)

  claim replaces(all, @line.samples, @line.tolerance)
  claim all_keep_widths(@settled + result, stroke(@line, @widths, @width_tolerance))
  claim keeps_corners(all, @line.detected()) and marks_only(all, @line.detected())

  if @widths.size == 1 { return [cuts.dot(@line.samples[0], @widths[0])] }

  guides = @line.tail()
  tail = cuts.cut_all(stroke(@line, @widths, @width_tolerance), guides, is_free_after(@settled))
  proof refinements_join(@settled, @line.settled, tail, guides, @line.samples, @line.tolerance)
  proof refining_keeps_corners(shapes(@settled + tail), @line.settled + guides, @line.detected())
  tail
}

// Returns the settled pieces and then the tail. Once the pen lifts, this is the finished stroke.
pub fn WidthFitter.pieces(self) -> List<WidthPiece> {
  claim replaces(shapes(result), @line.samples, @line.tolerance)
  claim all_keep_widths(result, stroke(@line, @widths, @width_tolerance))
  claim identical(result[..@settled.size], @settled)
  claim keeps_corners(shapes(result), @line.detected())
  claim marks_only(shapes(result), @line.detected())
  claim if @line.has_corners_off() {
    every piece in result { not piece.ends_at_corner }
  }

  claim if result.last() is some(piece) { not piece.ends_at_corner }

  // The width has no step at a join.
  claim every i in 1..result.size { identical(result[i].width.start, result[i - 1].width.end) }

  @settled + @tail()
}

// A point of a stroke, and the pen's width there, in the same units.
pub data WidthSample { point: Point, width: F64 }

// Fits a whole stroke, and gives the same pieces as adding its samples to a WidthFitter.
pub fn fit_with_widths(
  samples: [WidthSample],
  tolerance: F64,
  width_tolerance: F64? = none,
  options: Options = Options {},
) -> List<WidthPiece> fails Problem | WidthProblem {
  spec points = samples.map(sample => sample.point)
  spec drawn = samples.map(sample => sample.width)
  spec chosen = width_tolerance else tolerance

  claim succeeds
    == (are_valid_for_widths(tolerance, width_tolerance, options)
      and are_finite(points)
      and are_widths(drawn))
  claim if succeeds {
    replaces(shapes(result), points, tolerance) and all_keep_widths(result, Stroke {
      points,
      widths: drawn,
      tolerance,
      width_tolerance: chosen,
    })
  }

  claim if succeeds and options.corner_angle is none {
    every piece in result { not piece.ends_at_corner }
  }

  claim terminates

  var fitter = WidthFitter.new(tolerance, width_tolerance, options)
  for at, sample in samples {
    invariant identical(fitter.line.samples, points[..at]) and identical(fitter.widths, drawn[..at])

    _ = fitter.add(sample.point, sample.width)
  }

  fitter.pieces()
}
