// Runs long strokes of the shapes that could take quadratic time, which at this size would be
// hours.

import math { tau }
import strokefit { Point }

const count = 200_000

fn check(name: Str, most_pieces: Size, shape: fn(F64) -> Point) {
  start = Clock.monotonic()
  pieces = strokefit.fit(List.filled_by(count, i => shape(F64(i))), 1.0)
  Console.print("{name}: {pieces.size} pieces in {Clock.monotonic() - start}")
  if pieces.size > most_pieces { panic("too many pieces") }
  if pieces[pieces.size - 1].last != count - 1 { panic("the stroke isn't covered") }
}

fn wave(x: F64) -> Point { Point { x, y: 40.0 * (x / 200.0 * tau).sin() } }

fn main() {
  check("waves", 2500, wave)
  check("a straight line", 1, i => Point { x: i, y: 0.0 })
  check("a resting pen", 1, i => Point { x: 0.3 * i.sin(), y: 0.3 * (i * 1.7).cos() })
  check("a zigzag", count, i => Point { x: i, y: 20.0 * i.floor_mod(2.0) })
  check("a long line and then waves", 700, i => if i < 150_000.0 {
    Point { x: i, y: 0.0 }
  } else {
    wave(i)
  })

  check("a tight orbit", count / 10, i => Point { x: (i / 10.0).cos(), y: (i / 10.0).sin() } * 1.9)
  check("a line with a stutter", count / 5, i => Point {
    x: i / 10.0 + 2.0 * (i / 4.0).sin(),
    y: 0.0,
  })
}
