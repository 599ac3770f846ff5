// Fits a stroke's points and widths, live or all at once, by cutting the curves of a Fitter.

part of strokefit

// Fits one stroke, and the pen's width along it, while it's being drawn.
pub type WidthFitter {
  pub readonly width_tolerance: F64,

  // The width of every sample in the stroke.
  pub readonly widths: List<F64>,

  // The finished pieces, from the start of the stroke. This list is only ever added to.
  pub readonly settled: List<WidthPiece>,

  // Fits the curves and finds the corners, from the points alone.
  line: Fitter,

  // When to look for finished cuts. `line` has its own, for its curves.
  schedule: Schedule,
}
  claim @schedule.is_within_first(@widths.size)
  claim @widths.size == @line.samples.size and are_widths(@widths)
  claim refines(shapes(@settled), @line.settled, @line.samples, @line.tolerance)
  claim all_keep_widths(@settled, stroke(@line, @widths, @width_tolerance))

  // A settled piece never changes, in shape or in width, whichever method is called.
  claim every pub method {
    @settled.size >= old @settled.size and identical(@settled[..old @settled.size], old @settled)
  }

  // Nor do the tolerances and the options.
  claim every pub method {
    identical(@width_tolerance, old @width_tolerance)
      and identical(@line.tolerance, old @line.tolerance)
      and identical(@line.finder.rule, old @line.finder.rule)
  }

fn stroke(line: Fitter, drawn: [F64], width_tolerance: F64) -> Stroke {
  require drawn.size == line.samples.size

  Stroke { points: line.samples, widths: drawn, tolerance: line.tolerance, width_tolerance }
}

pub spec fn WidthFitter.undoable(self) -> Int { @line.undoable() }

pub spec fn WidthFitter.grew_from(self, earlier: WidthFitter) -> Bool {
  @line.grew_from(earlier.line)
    and identical(@width_tolerance, earlier.width_tolerance)
    and identical(@settled, earlier.settled)
    and begins_with(@widths, earlier.widths)
    and @schedule.grew_from(earlier.schedule, earlier.widths.size)
}

// `width_tolerance` is how far the line's width may be from a sample's. It defaults to `tolerance`.
pub fn WidthFitter.new(
  tolerance: F64,
  width_tolerance: F64? = none,
  options: Options = Options {},
) -> WidthFitter fails Problem | WidthProblem {
  claim succeeds == are_valid_for_widths(tolerance, width_tolerance, options)
  claim if succeeds {
    identical(result.tolerance(), tolerance)
      and identical(result.width_tolerance, width_tolerance else tolerance)
      and result.widths.is_empty()
      and result.line.has_corners_off() == (options.corner_angle is none)
  }

  line = Fitter.new(tolerance, options)
  chosen = width_tolerance else tolerance
  if not (chosen.is_finite() and chosen > 0.0) { fail WidthProblem.bad_width_tolerance }

  WidthFitter { width_tolerance: chosen, widths: [], settled: [], line, schedule: Schedule.new() }
}

pub fn WidthFitter.tolerance(self) -> F64 { @line.tolerance }

// Returns the point of every sample in the stroke.
pub fn WidthFitter.points(self) -> [Point] { @line.samples }

// Adds the stroke's next sample, and returns the pieces that it settles. Usually there are none.
pub fn WidthFitter.add(edit self, point: Point, width: F64) -> List<WidthPiece>
    fails Problem | WidthProblem {
  claim succeeds == (point.is_finite() and is_width(width))
  claim if succeeds {
    identical(@line.samples, old @line.samples + [point])
      and identical(@widths, old @widths + [width])
      and identical(@settled, old @settled + result)
  } else {
    identical(self, old self)
  }

  claim if succeeds {
    @undoable() == if result.is_empty() { (old self).undoable() + 1 } else { 0 }
  }

  claim if succeeds and result.is_empty() { @grew_from(old self) }

  if not point.is_finite() { fail Problem.not_finite(@widths.size) }
  if not (width.is_finite() and width >= 0.0) { fail WidthProblem.bad_width(@widths.size) }

  spec before = @line.settled
  spec earlier = stroke(@line, @widths, @width_tolerance)
  guides = @line.add(point)
  @widths.push(width)
  proof widths_are_still_kept(@settled, earlier, stroke(@line, @widths, @width_tolerance))
  finished = cuts.cut_all(stroke(@line, @widths, @width_tolerance), guides, is_free_after(@settled))
  proof refinements_join(@settled, before, finished, guides, @line.samples, @line.tolerance)
  @settled.extend(finished)
  if not finished.is_empty() { @schedule.restart() }

  if @schedule.is_due(@line.finder.decided()) { finished + @review() } else { finished }
}

// Takes back up to `count` of the latest samples, each with its width, as Fitter.take_back does.
pub fn WidthFitter.take_back(edit self, count: Int) -> Size {
  require count >= 0

  claim result == min(count, (old self).undoable())
    and @undoable() == (old self).undoable() - result
  claim identical(@line.samples, (old @line.samples)[..old @widths.size - result])
  claim identical(@widths, (old @widths)[..old @widths.size - result])
  claim identical(@settled, old @settled) and @line.finder.found == old @line.finder.found
  claim (old self).grew_from(self)

  spec earlier = stroke(@line, @widths, @width_tolerance)

  // The last settled piece keeps its samples, and so all the earlier ones do.
  proof none_ends_after_the_last(shapes(@settled))
  taken = @line.take_back(count)
  @widths.truncate(@widths.size - taken)
  proof widths_are_still_kept(@settled, earlier, stroke(@line, @widths, @width_tolerance))
  @schedule.go_back(@widths.size)
  taken
}

// Settles the tail up to its last finished cut, and returns those pieces. A straight line is one
// curve for as long as it lasts, so they can't wait for the curve to settle.
fn WidthFitter.review(edit self) -> List<WidthPiece> {
  require @widths.size > 1

  claim identical(@settled, old @settled + result)
  claim identical(@line, Fitter { ..old @line, settled: @line.settled, bookmarks: @line.bookmarks })
  claim if result.is_empty() { identical(@line, old @line) } else { @undoable() == 0 }

  // A corner could still turn up just after `decided`, and leave a straight run before it.
  decided = @line.finder.decided()
  guides = @line.tail_judged_to(decided + 1)
  tail = cuts.cut_all(stroke(@line, @widths, @width_tolerance), guides, is_free_after(@settled))
  finished = copy tail[..finished_count(tail, guides, decided)]
  curves = finished.map(piece => piece.plain())
  prove identical(curves, shapes(finished))
  prove refines(shapes(finished), curves, @line.samples, @line.tolerance)
  prove is_unbroken(@line.settled + curves)
  proof refinements_join(@settled, @line.settled, finished, curves, @line.samples, @line.tolerance)
  prove marks_only(shapes(tail), @line.detected())
  prove every piece in curves {
    if piece.ends_at_corner { @line.finder.found.has(piece.last) }
  } by {
    prove piece.last <= decided
    prove if piece.ends_at_corner { @line.detected().has(piece.last) }
    prove not @line.finder.at_end(@line.samples).has(piece.last)
  }

  @line.settle(curves)
  @settled.extend(finished)
  @schedule.put_off(@widths.size, @settled.last()?.last else 0, decided)
  finished
}

// Returns how many of the tail's pieces may settle. They end at a join that only the width needs,
// so that a steady width changes no curve. A spot won't do, since it has no direction to pass on.
fn finished_count(tail: [WidthPiece], guides: [Piece], decided: Size) -> Size {
  claim result <= tail.size and every piece in tail[..result] { piece.last <= decided }

  followed = tail[..max(tail.size - held_back, 0)]
  safe = followed[..followed.find_where(piece => piece.last > decided) else followed.size]
  curve_ends = Set.of(guides.map(guide => guide.last))
  1 + (safe.find_last_where(piece => not (curve_ends.has(piece.last) or piece.is_spot())) else -1)
}

// Says whether the next curve may set off in any direction.
fn is_free_after(settled: [WidthPiece]) -> Bool { settled.last()?.ends_at_corner else true }

// Returns provisional pieces for the samples after the settled ones, as if the stroke ended here.
// They're fitted afresh on each call, so call this once for each frame that you draw.
pub fn WidthFitter.tail(self) -> List<WidthPiece> {
  spec all = shapes(@settled + result)

  claim replaces(all, @line.samples, @line.tolerance)
  claim all_keep_widths(@settled + result, stroke(@line, @widths, @width_tolerance))
  claim keeps_corners(all, @line.detected()) and marks_only(all, @line.detected())

  if @widths.size == 1 { return [cuts.dot(@line.samples[0], @widths[0])] }

  guides = @line.tail()
  tail = cuts.cut_all(stroke(@line, @widths, @width_tolerance), guides, is_free_after(@settled))
  proof refinements_join(@settled, @line.settled, tail, guides, @line.samples, @line.tolerance)
  proof refining_keeps_corners(shapes(@settled + tail), @line.settled + guides, @line.detected())
  tail
}

// Returns the settled pieces and then the tail. Once the pen lifts, this is the finished stroke.
pub fn WidthFitter.pieces(self) -> List<WidthPiece> {
  claim replaces(shapes(result), @line.samples, @line.tolerance)
  claim all_keep_widths(result, stroke(@line, @widths, @width_tolerance))
  claim identical(result[..@settled.size], @settled)
  claim keeps_corners(shapes(result), @line.detected())
  claim marks_only(shapes(result), @line.detected())
  claim if @line.has_corners_off() {
    every piece in result { not piece.ends_at_corner }
  }

  claim if result.last() is some(piece) { not piece.ends_at_corner }

  // The width has no step at a join.
  claim every i in 1..result.size { identical(result[i].width.start, result[i - 1].width.end) }

  @settled + @tail()
}

// A point of a stroke, and the pen's width there, in the same units.
pub data WidthSample { point: Point, width: F64 }

// Fits a whole stroke, and gives the same pieces as adding its samples to a WidthFitter.
pub fn fit_with_widths(
  samples: [WidthSample],
  tolerance: F64,
  width_tolerance: F64? = none,
  options: Options = Options {},
) -> List<WidthPiece> fails Problem | WidthProblem {
  spec points = samples.map(sample => sample.point)
  spec drawn = samples.map(sample => sample.width)
  spec chosen = width_tolerance else tolerance

  claim succeeds
    == (are_valid_for_widths(tolerance, width_tolerance, options)
      and are_finite(points)
      and are_widths(drawn))
  claim if succeeds {
    replaces(shapes(result), points, tolerance) and all_keep_widths(result, Stroke {
      points,
      widths: drawn,
      tolerance,
      width_tolerance: chosen,
    })
  }

  claim if succeeds and options.corner_angle is none {
    every piece in result { not piece.ends_at_corner }
  }

  claim terminates

  var fitter = WidthFitter.new(tolerance, width_tolerance, options)
  for at, sample in samples {
    invariant identical(fitter.line.samples, points[..at]) and identical(fitter.widths, drawn[..at])

    _ = fitter.add(sample.point, sample.width)
  }

  fitter.pieces()
}
