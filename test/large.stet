// Runs long strokes of the shapes that could take quadratic time, which at this size would be
// hours.

import math { tau }
import strokefit { Piece, Point, WidthSample }

const count = 200_000

fn check<E>(name: Str, most_pieces: Size, fit: fn() -> List<Piece> fails E) {
  start = Clock.monotonic()
  pieces = fit()
  Console.print("{name}: {pieces.size} pieces in {Clock.monotonic() - start}")
  if pieces.size > most_pieces { panic("too many pieces") }
  if pieces[pieces.size - 1].last != count - 1 { panic("the stroke isn't covered") }
}

fn plain(shape: fn(F64) -> Point) -> List<Piece> {
  strokefit.fit(List.filled_by(count, i => shape(F64(i))), 1.0)
}

fn pressed(shape: fn(F64) -> Point, width: fn(F64) -> F64) -> List<Piece> {
  samples = List.filled_by(count, i => WidthSample { point: shape(F64(i)), width: width(F64(i)) })
  strokefit.fit_with_widths(samples, 1.0, 0.25).map(piece => piece.plain())
}

fn line(x: F64) -> Point { Point { x, y: 0.0 } }

fn rest(i: F64) -> Point { Point { x: 0.3 * i.sin(), y: 0.3 * (i * 1.7).cos() } }

fn swell(i: F64) -> F64 { 5.0 + 3.0 * (i / 16.0).sin() }

fn flicker(i: F64) -> F64 { 5.0 + 3.0 * (i * i).sin_full_range() }

fn wave(x: F64) -> Point { Point { x, y: 40.0 * (x / 200.0 * tau).sin() } }

fn zigzag(i: F64) -> Point { Point { x: i, y: 20.0 * i.floor_mod(2.0) } }

fn line_then_waves(i: F64) -> Point {
  if i < 150_000.0 { line(i) } else { wave(i) }
}

fn orbit(i: F64) -> Point { Point { x: (i / 10.0).cos(), y: (i / 10.0).sin() } * 1.9 }

fn stutter(i: F64) -> Point { line(i / 10.0 + 2.0 * (i / 4.0).sin()) }

fn crawl(i: F64) -> Point {
  rest(i) + Point { x: min(i / 5000.0, 20.0), y: max(i / 5000.0 - 20.0, 0.0) }
}

fn close_rests(i: F64) -> Point { rest(i) + line(3.3 * (i / 40_000.0).floor()) }

fn blot_then_line(i: F64) -> Point { line(max(i - 150_000.0, 0.0)) }

fn step(i: F64) -> F64 {
  if i < 150_000.0 { 1.0 } else { 9.0 }
}

fn slow_flicker(i: F64) -> F64 { flicker((i / 1000.0).floor()) }

fn main() {
  check("waves", 2500, () => plain(wave))
  check("a straight line", 1, () => plain(line))
  check("a resting pen", 1, () => plain(rest))
  check("a zigzag", count, () => plain(zigzag))
  check("a long line and then waves", 700, () => plain(line_then_waves))
  check("a tight orbit", count / 10, () => plain(orbit))
  check("a line with a stutter", count / 5, () => plain(stutter))
  check("a shaky crawl round a corner", 2, () => plain(crawl))
  check("rests that are nearly a reach apart", 1, () => plain(close_rests))

  check("waves that swell", count / 30, () => pressed(wave, swell))
  check("a steady line", 1, () => pressed(line, _ => 5.0))
  check("a line that swells", count / 40, () => pressed(line, swell))
  check("a line that swells slowly", 20, () => pressed(line, i => swell(i / 400.0)))
  check("a line that flickers", count, () => pressed(line, flicker))
  check("a steady line and then a step", 3, () => pressed(line, step))
  check("a resting pen that swells", count / 40, () => pressed(rest, swell))
  check("a blot that flickers", count, () => pressed(blot_then_line, flicker))
  check("a blot that holds each width", count / 900, () => pressed(_ => line(0.0), slow_flicker))
}
