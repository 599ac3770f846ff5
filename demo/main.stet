// Feeds some shaky pen strokes to a Fitter, and prints an SVG picture of the result. Each stroke is
// stopped where the pen would lift, so that its settled pieces (blue) and tail (orange) both show.
// The last stroke has widths, and goes to a WidthFitter.

import markup
import math { tau }
import random
import strokefit { Fitter, Piece, Point, WidthFitter, WidthPiece }

const tolerance = 2.0
const jitter = 1.1
const width_tolerance = 0.6

fn on_circle(turns: F64) -> Point { Point { x: (turns * tau).cos(), y: (turns * tau).sin() } }

// Each shape gives the pen's position as t goes from 0 to 1.
fn loops(t: F64) -> Point {
  Point { x: 30.0 + 690.0 * t, y: 100.0 } + on_circle(5.0 * t + 0.25) * (40.0 + 30.0 * t)
}

fn heart(t: F64) -> Point {
  angle = (1.0 - t) * tau + 0.9
  height = 13.0 * angle.cos() - 5.0 * (2.0 * angle).cos() - 2.0 * (3.0 * angle).cos()
  Point { x: 140.0 + 110.0 * angle.sin() * angle.sin().abs(), y: 320.0 - 7.0 * height }
}

fn star(t: F64) -> Point {
  side = (5.0 * t).floor()
  (from, to) = (on_circle(0.4 * side - 0.25), on_circle(0.4 * side + 0.15))
  Point { x: 400.0, y: 335.0 } + from.mix(to, 5.0 * t - side) * 115.0
}

fn spiral(t: F64) -> Point {
  Point { x: 655.0, y: 330.0 } + on_circle(3.0 * t) * (10.0 + 105.0 * t)
}

fn draw(shape: fn(F64) -> Point, sample_count: Size) -> Html {
  var fitter = Fitter.new(tolerance), rng = random.new(sample_count), marks = List<Html>()
  for i in 0..sample_count {
    point = shape(F64(i) / F64(sample_count - 1)) + on_circle(rng.float()) * (jitter * rng.float())
    marks.push(dot(point, 1.0, "#bbb"))

    // A drawing app would paint these once, and only repaint the tail.
    for piece in fitter.add(point) { marks.push(stroke(piece, "#1565c0")) }
  }

  tail = fitter.tail()
  for piece in tail { marks.push(stroke(piece, "#ef6c00")) }

  pieces = fitter.settled + tail
  for piece in pieces {
    marks.push(dot(piece.curve.end, 3.0, if piece.ends_at_corner { "#d50000" } else { "#222" }))
  }

  corner_count = pieces.count(piece => piece.ends_at_corner)
  Log.line("{sample_count} samples became {pieces.size} curves, with {corner_count} corners")
  "<g>{marks}</g>"
}

// Draws a wave that tapers in, swells and tapers out.
fn draw_tapered(sample_count: Size) -> Html {
  var fitter = WidthFitter.new(tolerance, width_tolerance), rng = random.new(sample_count)
  var marks = List<Html>()
  for i in 0..sample_count {
    t = F64(i) / F64(sample_count - 1)
    wave = Point { x: 40.0 + 720.0 * t, y: 530.0 + 35.0 * (2.0 * t * tau).sin() }
    point = wave + on_circle(rng.float()) * (jitter * rng.float())
    width = 4.0 * t * (1.0 - t) * (17.0 + 8.0 * (3.0 * t * tau).cos() + 0.5 * rng.float())
    for piece in fitter.add(point, width) { marks.push(wide_stroke(piece, "#1565c0")) }
  }

  tail = fitter.tail()
  for piece in tail { marks.push(wide_stroke(piece, "#ef6c00")) }

  pieces = fitter.settled + tail
  for piece in pieces { marks.push(dot(piece.curve.end, 3.0, "#222")) }

  Log.line("{sample_count} samples with widths became {pieces.size} curves")
  "<g>{marks}</g>"
}

// An SVG path has only one width, so this draws many short lines. Their round caps also draw a
// blot.
fn wide_stroke(piece: WidthPiece, color: Str) -> Html {
  steps = 60
  lines: List<Html> = List.filled_by(steps, i => {
    (from, to) = (F64(i) / F64(steps), F64(i + 1) / F64(steps))
    path = "M {pair(piece.curve.at(from))} L {pair(piece.curve.at(to))}"
    "<path d='{path}' stroke-width='{piece.width.at((from + to) / 2.0).to_fixed(2)}'/>"
  })

  "<g stroke='{color}' stroke-linecap='round'>{lines}</g>"
}

fn stroke(piece: Piece, color: Str) -> Html {
  curve = piece.curve
  path = "M {pair(curve.start)} C {pair(curve.control1)} {pair(curve.control2)} {pair(curve.end)}"
  "<path d='{path}' fill='none' stroke='{color}' stroke-width='1.5'/>"
}

fn dot(center: Point, radius: F64, color: Str) -> Html {
  "<circle cx='{center.x.to_fixed(2)}' cy='{center.y.to_fixed(2)}' r='{radius}' fill='{color}'/>"
}

fn pair(point: Point) -> Text { "{point.x.to_fixed(2)},{point.y.to_fixed(2)}" }

fn main() {
  strokes = [
    draw(loops, 700),
    draw(heart, 300),
    draw(star, 400),
    draw(spiral, 500),
    draw_tapered(500),
  ]
  picture: Html = "<svg xmlns='http://www.w3.org/2000/svg' viewBox='0 0 800 590'>{strokes}</svg>"
  Console.print(picture.text())
}
