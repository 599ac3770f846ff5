// Runs long strokes of the shapes that could take quadratic time, which at this size would be
// hours.

import math { tau }
import strokefit { Point, WidthSample }

const count = 200_000

fn check(name: Str, most_pieces: Size, shape: fn(F64) -> Point) {
  start = Clock.monotonic()
  pieces = strokefit.fit(List.filled_by(count, i => shape(F64(i))), 1.0)
  Console.print("{name}: {pieces.size} pieces in {Clock.monotonic() - start}")
  if pieces.size > most_pieces { panic("too many pieces") }
  if pieces[pieces.size - 1].last != count - 1 { panic("the stroke isn't covered") }
}

fn check_widths(name: Str, most_pieces: Size, shape: fn(F64) -> Point, width: fn(F64) -> F64) {
  start = Clock.monotonic()
  samples = List.filled_by(count, i => WidthSample { point: shape(F64(i)), width: width(F64(i)) })
  pieces = strokefit.fit_with_widths(samples, 1.0, 0.25)
  Console.print("{name}: {pieces.size} pieces in {Clock.monotonic() - start}")
  if pieces.size > most_pieces { panic("too many pieces") }
  if pieces[pieces.size - 1].last != count - 1 { panic("the stroke isn't covered") }
}

fn line(x: F64) -> Point { Point { x, y: 0.0 } }

fn rest(i: F64) -> Point { Point { x: 0.3 * i.sin(), y: 0.3 * (i * 1.7).cos() } }

fn swell(i: F64) -> F64 { 5.0 + 3.0 * (i / 16.0).sin() }

fn flicker(i: F64) -> F64 { 5.0 + 3.0 * (i * i).sin_full_range() }

fn wave(x: F64) -> Point { Point { x, y: 40.0 * (x / 200.0 * tau).sin() } }

fn main() {
  check("waves", 2500, wave)
  check("a straight line", 1, line)
  check("a resting pen", 1, rest)
  check("a zigzag", count, i => Point { x: i, y: 20.0 * i.floor_mod(2.0) })
  check("a long line and then waves", 700, i => if i < 150_000.0 {
    Point { x: i, y: 0.0 }
  } else {
    wave(i)
  })

  check("a tight orbit", count / 10, i => Point { x: (i / 10.0).cos(), y: (i / 10.0).sin() } * 1.9)
  check("a line with a stutter", count / 5, i => Point {
    x: i / 10.0 + 2.0 * (i / 4.0).sin(),
    y: 0.0,
  })

  check(
    "a shaky crawl round a corner",
    2,
    i => rest(i) + Point { x: min(i / 5000.0, 20.0), y: max(i / 5000.0 - 20.0, 0.0) },
  )

  check("rests that are nearly a reach apart", 1, i => rest(i) + line(3.3 * (i / 40_000.0).floor()))

  check_widths("waves that swell", count / 30, wave, swell)
  check_widths("a steady line", 1, line, _ => 5.0)
  check_widths("a line that swells", count / 40, line, swell)
  check_widths("a line that swells slowly", 20, line, i => swell(i / 400.0))
  check_widths("a line that flickers", count, line, flicker)
  check_widths("a steady line and then a step", 3, line, i => if i < 150_000.0 { 1.0 } else { 9.0 })
  check_widths("a resting pen that swells", count / 40, rest, swell)
  check_widths("a blot that flickers", count, i => line(max(i - 150_000.0, 0.0)), flicker)
  check_widths(
    "a blot that holds each width",
    count / 900,
    _ => line(0.0),
    i => flicker((i / 1000.0).floor()),
  )
}
