// Chooses a stroke's next corner, each time that corners.stet sets a mark.
//
// Each stretch between two marks is looked at in two ways. First it's searched for the tip of a
// bend, which is a corner if its arms turn by enough. On a shaky stroke, that tip may turn less
// than its neighbors do. So a mark later every sample of the stretch is measured, and any clearly
// sharp turn that's left gets a corner too.

import ./geometry { Point, distance, turn }
import ./turns { Arms, Bend, arms_at }

// `angle` is in radians. With none, nothing is a corner.
pub data Rule { reach: F64, angle: F64? }

// The samples at the last five marks, oldest first. Each begins a stretch that runs to the next.
pub data Marks {
  // No further corner can be at or before this sample.
  decided: Size = 0,

  // This stretch has been searched, and now each of its samples is measured.
  measured: Size = 0,

  // This one is searched for a tip.
  searched: Size = 0,

  // These two wait for their turn. They give the arms of the earlier samples room to end.
  waiting: Size = 0,
  latest: Size = 0,
}

pub spec fn Marks.are_in_order(self) -> Bool {
  @decided <= @measured <= @searched <= @waiting <= @latest
}

// Returns the marks once another has been set at `sample`.
pub fn Marks.pushed(self, sample: Size) -> Marks {
  Marks {
    decided: @measured,
    measured: @searched,
    searched: @waiting,
    waiting: @latest,
    latest: sample,
  }
}

// A turn that's this much sharper than the rule's angle always gets a corner. With no margin, one
// stray sample would often make a corner of a small round letter.
const margin = 8.0.to_radians()

// A sample beside a hook seems to turn just because one of its arms goes round the hook. If it
// still turns by this share of the rule's angle with that arm stopped short, the turn is its own.
const min_own_turn = 0.5

// A clean tip is reached in a move or two. This keeps jitter from leading us on for longer.
const max_moves = 4

// `previous` is the latest corner, or 0 if there's none. Nothing before it is looked at, so that it
// isn't found twice, and doesn't hide a gentler corner just after it.
type Search {
  samples: [Point],
  marks: Marks,
  previous: Size,
  angle: F64,
  reach: F64,
  has_ended: Bool,
} where marks.searched <= marks.waiting < samples.size

// The next corner has to come after this sample, and before the newest.
fn Search.earliest(self) -> Size { max(@marks.decided, @previous) }

fn Search.newest(self) -> Size { @samples.size - 1 }

spec fn Search.allows(self, corner: Size) -> Bool { @earliest() < corner < @newest() }

spec fn Search.holds(self, bend: Bend) -> Bool {
  @allows(bend.sample) and bend.back < bend.sample < bend.ahead <= @newest()
}

// Returns the corner at the tip of a bend in the searched stretch, unless that would leave a sharp
// turn in the measured one with no corner in reach. That turn's corner then comes first.
pub fn next_corner(
  samples: [Point],
  marks: Marks,
  previous: Size,
  rule: Rule,
  has_ended: Bool,
) -> Size? {
  require marks.searched <= marks.waiting < samples.size

  claim if result is some(corner) { max(marks.decided, previous) < corner < samples.size - 1 }
  claim if rule.angle is none { result is none }

  search = Search { samples, marks, previous, angle: try rule.angle, reach: rule.reach, has_ended }
  (at_tip, sharp) = (search.corner_at_tip(), search.sharp_turns())
  if sharp.is_empty() or (at_tip is some(corner) and search.serves(corner, sharp)) { return at_tip }
  search.corner_for(sharp)
}

// Looks for a corner at the tip of a bend in the searched stretch.
fn Search.corner_at_tip(self) -> Size? {
  claim if result is some(corner) { @allows(corner) }

  // Starting a mark early lets a bend stand out from jitter. Starting just before the stretch keeps
  // a nearby bend from hiding it.
  for from in [@marks.measured, @marks.searched - 1] {
    guess = tip(@samples, max(from, @earliest()), @marks.waiting) else continue
    bend = @climb(guess) else continue
    if bend.turn >= @angle { return bend.sample }
  }

  none
}

// A guess may only be on the side of a bend, so this moves to the tip between its arms until that
// gets no sharper. A tip in a later stretch has to wait for its turn, or we could skip a corner on
// the way to it.
fn Search.climb(self, guess: Size) -> Bend? {
  require guess < @samples.size

  claim if result is some(bend) { @allows(bend.sample) }

  var bend = try arms_at(@samples, guess, @earliest(), @newest(), @reach).bend(@samples)
  for _ in 0..max_moves {
    sample = try tip(@samples, bend.back, bend.ahead)
    if sample >= @marks.waiting { return none }
    if sample == bend.sample { return bend }

    moved = try arms_at(@samples, sample, @earliest(), @newest(), @reach).bend(@samples)
    if moved.turn <= bend.turn { return moved }
    bend = moved
  }

  none
}

// Returns the turns of the measured stretch that are owed a corner. The sharpest of them isn't just
// the side of a hook at an end of the stroke.
fn Search.sharp_turns(self) -> List<Bend> {
  claim every bend in result { @holds(bend) }

  (from, to) = (max(@marks.measured, @earliest() + 1), @marks.searched)
  if from >= to { return [] }

  var sharp = turns.between(@samples, from, to, @previous, @newest(), @reach)
  sharp.retain(bend => bend.turn >= @angle + margin)
  while sharp.find_max_by(bend => bend.turn) is some(sharpest) {
    invariant every bend in sharp { @holds(bend) }
    decreases sharp.size

    hook = @end_hook_beside(sharp[sharpest]) else break
    _ = sharp.swap_remove(sharpest)
    sharp.retain(bend => distance(@samples[bend.sample], hook) >= @reach)
  }

  sharp
}

// A hook doesn't count if its tip is within reach of either end of the stroke, and nor do its
// sides. This returns that tip, if the bend is only a side of one.
fn Search.end_hook_beside(self, bend: Bend) -> Point? {
  proved require @holds(bend)

  sees_start = @previous == 0
  if not (sees_start or @has_ended) { return none }

  top = @tip_of(bend)
  is_by_an_end = (sees_start and top.back is none) or (@has_ended and top.ahead is none)
  is_only_a_side = turn_short_of(@samples, bend, top.center) < min_own_turn * @angle
  if is_by_an_end and is_only_a_side { @samples[top.center] } else { none }
}

// Returns a corner for the sharpest of these turns, if there are any. That may be on the side of a
// bend, whose tip makes a better corner if it will do.
fn Search.corner_for(self, sharp: [Bend]) -> Size? {
  proved require every bend in sharp { @holds(bend) }

  claim if result is some(corner) { @allows(corner) }

  side = try sharp.max_by(bend => bend.turn)
  top = @tip_of(side).bend(@samples) else return side.sample
  will_do = top.turn >= @angle and top.sample > @earliest() and @serves(top.sample, sharp)
  if will_do { top.sample } else { side.sample }
}

// Says whether a corner is within reach of these turns. Nothing before a corner is looked at again,
// so it has to be within reach of the samples before it that aren't yet measured too.
fn Search.serves(self, corner: Size, sharp: [Bend]) -> Bool {
  require corner < @samples.size
  proved require every bend in sharp { @holds(bend) }

  unmeasured = @samples[min(@marks.searched, corner)..corner]
  sharp.all(bend => distance(@samples[bend.sample], @samples[corner]) < @reach)
    and unmeasured.all(point => distance(point, @samples[corner]) < @reach)
}

// Returns the tip between a bend's arms, with arms of its own.
fn Search.tip_of(self, bend: Bend) -> Arms {
  proved require @holds(bend)

  claim bend.back < result.center < bend.ahead
  claim if result.back is some(back) { back < result.center }
  claim if result.ahead is some(ahead) { result.center < ahead <= @newest() }

  top = tip(@samples, bend.back, bend.ahead) else bend.sample
  arms_at(@samples, top, @previous, @newest(), @reach)
}

// Returns how far a bend turns if the arm that passes `top` stops there.
fn turn_short_of(samples: [Point], bend: Bend, top: Size) -> F64 {
  require bend.back < top < bend.ahead < samples.size, bend.sample < samples.size

  (back, ahead) = if top < bend.sample { (top, bend.ahead) } else { (bend.back, top) }
  turn(samples[back], samples[bend.sample], samples[ahead])
}

// Returns the sample between two others that's the longest detour. Unlike the distance from their
// chord, that also finds the tip of a stroke that doubles back on itself.
fn tip(samples: [Point], from: Size, to: Size) -> Size? {
  require to < samples.size

  claim if result is some(sample) { from < sample < to }

  if to - from < 2 { return none }
  detour_at = samples[from + 1..to].find_max_by(
    sample => distance(samples[from], sample) + distance(sample, samples[to])
  )
  from + 1 + try detour_at
}
