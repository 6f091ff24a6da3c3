// Makes SVG outlines. Each runs clockwise, so outlines that overlap merge, and only `hole` cuts.
import math

// How many straight edges stand in for the curve between two points of a stroke.
const smoothness = 7

// A place that the pen passes through, and how wide its line is there.
data Nib { x: F64, y: F64, width: F64 }

pub fn box(left: Int, top: Int, width: Int, height: Int) -> Text {
  "M{left} {top}h{width}v{height}h{-width}z"
}

// A bar with upright ends, whose top edge drops by `drop` from left to right.
pub fn slanted(left: Int, top: Int, width: Int, height: Int, drop: Int) -> Text {
  "M{left} {top}l{width} {drop}v{height}l{-width} {-drop}z"
}

pub fn dot(x: Int, y: Int, radius: Int) -> Text {
  arc = "a{radius} {radius} 0 1 1"
  "M{x - radius} {y}{arc} {2 * radius} 0{arc} {-2 * radius} 0z"
}

// An ellipse round the origin, turned clockwise by `degrees`.
pub fn oval(long: Int, short: Int, degrees: Int) -> Text { ellipse(long, short, degrees, 1) }

pub fn hole(long: Int, short: Int, degrees: Int) -> Text { ellipse(long, short, degrees, 0) }

fn ellipse(long: Int, short: Int, degrees: Int, sweep: Int) -> Text {
  angle = F64(degrees) * math.tau / 360.0
  (x, y) = (F64(long) * angle.cos(), F64(long) * angle.sin())
  (start, end) = ("{x.to_fixed(3)} {y.to_fixed(3)}", "{(-x).to_fixed(3)} {(-y).to_fixed(3)}")
  arc = "A{long} {short} {degrees} 0 {sweep}"
  "M{start}{arc} {end}{arc} {start}z"
}

// A smooth line that swells and thins, like a quill's. Each of its points is written "x,y,width".
pub fn stroke(points: Str) -> Text {
  nibs = smoothed(points.words().list().map(read_nib))
  var left = List<Text>(), right = List<Text>()
  for i, nib in nibs {
    (before, after) = (nearest(nibs, i - 1), nearest(nibs, i + 1))
    (run, drop) = (after.x - before.x, after.y - before.y)
    scale = nib.width / 2.0 / (run * run + drop * drop).sqrt()
    left.push(point(nib.x + drop * scale, nib.y - run * scale))
    right.push(point(nib.x - drop * scale, nib.y + run * scale))
  }

  "M{(left + right.reversed()).join(" ")}z"
}

fn read_nib(text: Str) -> Nib {
  [x, y, width] = text.split(',').list().filter_map(number => number.to_float())
    else panic("a stroke's point has three numbers")
  Nib { x, y, width }
}

fn point(x: F64, y: F64) -> Text { "{x.to_fixed(1)},{y.to_fixed(1)}" }

fn nearest(nibs: [Nib], index: Int) -> Nib { nibs[index.clamp(0, nibs.size - 1)] }

fn smoothed(nibs: [Nib]) -> List<Nib> {
  List.filled_by((nibs.size - 1) * smoothness + 1, step => {
    (i, t) = (step / smoothness, F64(step % smoothness) / F64(smoothness))
    (a, b, c, d) = (nearest(nibs, i - 1), nibs[i], nearest(nibs, i + 1), nearest(nibs, i + 2))
    Nib {
      x: spline(a.x, b.x, c.x, d.x, t),
      y: spline(a.y, b.y, c.y, d.y, t),
      width: spline(a.width, b.width, c.width, d.width, t),
    }
  })
}

// A Catmull-Rom spline, which runs from `b` to `c` as `t` goes from 0 to 1.
fn spline(a: F64, b: F64, c: F64, d: F64, t: F64) -> F64 {
  b + 0.5 * t * (c - a + t * (2.0 * a - 5.0 * b + 4.0 * c - d + t * (3.0 * (b - c) + d - a)))
}

test "a stroke goes out along one side of its points, and back along the other" {
  outline = stroke("0,0,10 70,0,30")
  expect outline.starts_with("M0.0,-5.0 ") and outline.ends_with(" 0.0,5.0z")
  expect outline.contains(" 70.0,-15.0 70.0,15.0 ")
}
