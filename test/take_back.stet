// Takes back two guesses on every frame, which has to be about as quick at the end of a long page
// of handwriting as in its first word.

import strokefit { Fitter, Point, WidthFitter }

const word = 200
const page = 200_000
const frames = 1_000_000

fn writing(i: F64) -> Point {
  Point { x: i / 2.0 + 8.0 * (i / 7.0).cos(), y: 12.0 * (i / 7.0).sin() * (i / 53.0).cos() }
}

// Returns the best of a few tries, since the machine may be busy.
fn time_frames<E>(frame: fn() -> Size fails E) -> Duration {
  var best = 1h
  for _ in 0..5 {
    start = Clock.monotonic()
    for _ in 0..frames {
      if frame() != 2 { panic("a guess stayed") }
    }

    best = min(best, Clock.monotonic() - start)
  }

  best
}

// The guesses are that the pen rests. Those are the quickest to add, so they hide nothing.
fn time_plain(size: Size) -> Duration {
  var fitter = Fitter.new(0.5)
  for i in 0..size { _ = fitter.add(writing(F64(i))) }
  guess = fitter.samples[size - 1]
  time_frames(() => {
    for _ in 0..2 { _ = fitter.add(guess) }
    fitter.take_back(2)
  })
}

fn time_with_widths(size: Size) -> Duration {
  var fitter = WidthFitter.new(0.5, 0.25)
  for i in 0..size {
    _ = fitter.add(writing(F64(i)), 5.0 + 3.0 * (F64(i) / 16.0).sin())
  }

  guess = fitter.points()[size - 1]
  time_frames(() => {
    for _ in 0..2 { _ = fitter.add(guess, 5.0) }
    fitter.take_back(2)
  })
}

fn compare(name: Str, short: Duration, long: Duration) {
  Console.print("{name}: {frames} frames take {short} after a word, and {long} after a page")
  if long > short * 5 { panic("taking back slows down as the stroke grows") }
}

fn main() {
  compare("without widths", time_plain(word), time_plain(page))
  compare("with widths", time_with_widths(word), time_with_widths(page))
}
