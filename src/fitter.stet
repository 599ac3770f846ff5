// Fits a stroke's points, live or all at once.

part of strokefit

// How far the finder had got when the stroke had `size` samples. That's all that it takes to go
// back there, as long as no piece has settled since.
data Bookmark { size: Size, progress: Progress }

fn Bookmark.new(size: Size, finder: Finder) -> Bookmark {
  Bookmark { size, progress: finder.progress() }
}

// Fits one stroke while it's being drawn.
pub type Fitter {
  pub readonly tolerance: F64,

  // Every point in the stroke. A piece's `first` and `last` are indexes in this list.
  pub readonly samples: List<Point>,

  // The finished pieces, from the start of the stroke. This list is only ever added to.
  pub readonly settled: List<Piece>,

  finder: Finder,
  schedule: Schedule,

  // The first is from when a piece last settled, or else from the start. Each later sample has one
  // if it changed anything, so a resting pen needs few.
  bookmarks: List<Bookmark>,
}
  claim are_finite(@samples) and begins_stroke(@settled, @samples, @tolerance)
  claim keeps_corners(@settled, @finder.found) and marks_only(@settled, @finder.found)

  // Nothing is settled where a corner could still turn up.
  claim extent(@settled) <= @finder.decided() and @finder.is_within_first(@samples.size)
  claim @finder.decided() == 0 or @finder.decided() < @samples.size - 1
  claim @schedule.is_within_first(@samples.size)

  // The last bookmark is how things stand now, and going back to any of them keeps the rules above.
  claim @bookmarks.size > 0
    and identical(@bookmarks[@bookmarks.size - 1].progress, @finder.progress())
  claim @bookmarks.map(bookmark => bookmark.size).is_sorted()
  claim every bookmark in @bookmarks {
    bookmark.size <= @samples.size
      and bookmark.progress.suits(@finder.found, bookmark.size)
      and every piece in @settled { piece.last <= bookmark.progress.decided(@finder.found) }
  }

  // A settled piece never changes, whichever method is called.
  claim every pub method {
    @settled.size >= old @settled.size and identical(@settled[..old @settled.size], old @settled)
  }

  // Nor do the tolerance and the options.
  claim every pub method {
    identical(@tolerance, old @tolerance) and identical(@finder.rule, old @finder.rule)
  }

// Returns the samples at which corners are detected, if the stroke ends here.
pub spec fn Fitter.detected(self) -> [Size] {
  if @samples.size > 1 { @finder.found + @finder.at_end(@samples) } else { [] }
}

// Returns how many of the latest samples can be taken back.
pub spec fn Fitter.undoable(self) -> Int { @samples.size - @bookmarks[0].size }

// The fitter is `earlier` with more samples, none of which settled a piece.
pub spec fn Fitter.grew_from(self, earlier: Fitter) -> Bool {
  identical(@tolerance, earlier.tolerance)
    and identical(@finder.rule, earlier.finder.rule)
    and identical(@finder.found, earlier.finder.found)
    and identical(@settled, earlier.settled)
    and begins_with(@samples, earlier.samples)
    and @schedule.grew_from(earlier.schedule, earlier.samples.size)
    and begins_with(@bookmarks, earlier.bookmarks)
    and every i in earlier.bookmarks.size..@bookmarks.size {
      @bookmarks[i].size > earlier.samples.size
    }
}

pub spec fn Fitter.has_corners_off(self) -> Bool { @finder.rule.angle is none }

// `tolerance` is how far a sample may be from its curve, in the same units as the points.
pub fn Fitter.new(tolerance: F64, options: Options = Options {}) -> Fitter fails Problem {
  claim succeeds == are_valid(tolerance, options)
  claim if succeeds {
    identical(result.tolerance, tolerance) and result.samples.is_empty() and result.undoable() == 0
  }

  claim if succeeds { result.has_corners_off() == (options.corner_angle is none) }

  if not (tolerance.is_finite() and tolerance > 0.0) { fail :bad_tolerance }
  if options.corner_angle is some(angle) and not (0.0 < angle <= 180.0) { fail :bad_corner_angle }
  if not (options.corner_reach.is_finite() and options.corner_reach > 0.0) {
    fail :bad_corner_reach
  }

  rule = Rule { reach: options.corner_reach * tolerance, angle: options.corner_angle?.to_radians() }

  finder = Finder.new(rule)
  Fitter {
    tolerance,
    samples: [],
    settled: [],
    finder,
    schedule: Schedule.new(),
    bookmarks: [Bookmark.new(0, finder)],
  }
}

// Adds the stroke's next point, and returns the pieces that it settles. Usually there are none.
pub fn Fitter.add(edit self, point: Point) -> List<Piece> fails Problem {
  claim fails == not point.is_finite()
  claim if succeeds {
    identical(@samples, old @samples + [point]) and identical(@settled, old @settled + result)
  } else {
    identical(self, old self)
  }

  claim if succeeds {
    @undoable() == if result.is_empty() { (old self).undoable() + 1 } else { 0 }
  }

  claim if succeeds and result.is_empty() { @grew_from(old self) }

  if not point.is_finite() { fail :not_finite(@samples.size) }

  @samples.push(point)
  start = anchor(@samples, @settled)
  found = @finder.advance(@samples)
  decided = @finder.decided()

  var finished = List<Piece>()
  if found is some(corner) {
    finished = pieces.between(@samples, start, knots.corner(@samples, corner), @tolerance, corner)
    @schedule.restart()
  } else if decided > start.sample and @schedule.is_due(decided) {
    // Settling any further than this could smooth over a corner that we haven't seen yet.
    end = joins.loose(@samples, start.sample, decided, @tolerance)
    finished = pieces.between(@samples, start, end, @tolerance, decided)
    finished.truncate(max(finished.size - held_back, 0))
    if not finished.is_empty() { @schedule.restart() }
    @schedule.put_off(@samples.size, finished.last()?.last else start.sample, decided)
  }

  record(edit @settled, edit @bookmarks, finished, Bookmark.new(@samples.size, @finder))
  finished
}

// Settles the finished pieces, if there are any, and bookmarks how things stand `now`. A settled
// piece never changes, so there's no going back to before one.
inline fn record(
  edit settled: List<Piece>,
  edit bookmarks: List<Bookmark>,
  finished: [Piece],
  now: Bookmark,
) {
  if not finished.is_empty() {
    settled.extend(finished)
    bookmarks.clear()
  }

  is_marked = bookmarks.last() is some(latest) and latest.progress.is_same_as(now.progress)
  if not is_marked { bookmarks.push(now) }
}

// Takes back up to `count` of the latest samples, as if they had never been added, and returns how
// many went. A sample whose `add` settled a piece stays, along with all before it, since that piece
// may never change.
pub fn Fitter.take_back(edit self, count: Int) -> Size {
  require count >= 0

  claim result == min(count, (old self).undoable())
    and @undoable() == (old self).undoable() - result
  claim identical(@samples, (old @samples)[..old @samples.size - result])
  claim identical(@settled, old @settled) and @finder.found == old @finder.found
  claim (old self).grew_from(self)

  taken = min(count, @samples.size - @bookmarks[0].size)
  @samples.truncate(@samples.size - taken)
  @bookmarks.truncate(@bookmarks.partition_point(bookmark => bookmark.size <= @samples.size))
  @finder.go_back(@bookmarks[@bookmarks.size - 1].progress)
  @schedule.go_back(@samples.size)
  taken
}

// Returns provisional pieces for the samples after the settled ones, as if the stroke ended here.
// They're fitted afresh on each call, so call this once for each frame that you draw.
pub fn Fitter.tail(self) -> List<Piece> {
  claim replaces(@settled + result, @samples, @tolerance)
  claim if @samples.size > 1 { keeps_corners(result, @finder.at_end(@samples)) }
  claim marks_only(result, @detected())

  @tail_judged_to(@samples.size)
}

// Returns the tail, with only the samples up to `horizon` deciding whether its course is straight.
fn Fitter.tail_judged_to(self, horizon: Size) -> List<Piece> {
  claim replaces(@settled + result, @samples, @tolerance)
  claim if @samples.size > 1 { keeps_corners(result, @finder.at_end(@samples)) }
  claim marks_only(result, @detected())

  if @samples.size <= 1 { return @samples.map(pieces.dot) }

  var tail = List<Piece>(), start = anchor(@samples, @settled)
  last_corners = @finder.at_end(@samples)
  for at, corner in last_corners {
    invariant begins_stroke(@settled + tail, @samples, @tolerance)
    invariant resumes(@settled + tail, start) and stands_for(start, @samples, @tolerance)
    invariant keeps_corners(tail, last_corners[..at]) and marks_only(tail, last_corners)

    end = knots.corner(@samples, corner)
    tail.append(pieces.between(@samples, start, end, @tolerance, horizon))
    start = end
  }

  last = knots.pinned(@samples, @samples.size - 1)
  tail + pieces.between(@samples, start, last, @tolerance, horizon)
}

// Returns the settled pieces and then the tail. Once the pen lifts, this is the finished stroke.
pub fn Fitter.pieces(self) -> List<Piece> {
  claim replaces(result, @samples, @tolerance)
  claim identical(result[..@settled.size], @settled)
  claim keeps_corners(result, @detected()) and marks_only(result, @detected())
  claim if @has_corners_off() {
    every piece in result { not piece.ends_at_corner }
  }

  // The end of the stroke isn't a corner.
  claim if result.last() is some(piece) { not piece.ends_at_corner }

  @settled + @tail()
}

// Settles pieces that were cut from the start of the tail. The next curve carries on from them.
fn Fitter.settle(edit self, finished: [Piece]) {
  proved require begins_stroke(@settled + finished, @samples, @tolerance)
  proved require marks_only(finished, @finder.found) and extent(finished) <= @finder.decided()

  claim identical(self, Fitter {
    ..old self,
    settled: old @settled + finished,
    bookmarks: @bookmarks,
  })

  claim if finished.is_empty() { identical(self, old self) } else { @undoable() == 0 }

  record(edit @settled, edit @bookmarks, finished, Bookmark.new(@samples.size, @finder))
}

// Returns the knot where the settled pieces end.
fn anchor(samples: [Point], settled: [Piece]) -> Knot {
  require samples.size > 0

  if settled.last() is some(piece) { pieces.knot_after(piece) } else { knots.pinned(samples, 0) }
}

// Fits a whole stroke, and gives the same pieces as adding its points to a Fitter.
pub fn fit(points: [Point], tolerance: F64, options: Options = Options {}) -> List<Piece>
    fails Problem {
  claim succeeds == (are_valid(tolerance, options) and points.all(point => point.is_finite()))
  claim if succeeds { replaces(result, points, tolerance) }
  claim if succeeds and options.corner_angle is none {
    every piece in result { not piece.ends_at_corner }
  }

  claim terminates

  var fitter = Fitter.new(tolerance, options)
  for at, point in points {
    invariant identical(fitter.samples, points[..at]) and identical(fitter.tolerance, tolerance)

    _ = fitter.add(point)
  }

  fitter.pieces()
}
