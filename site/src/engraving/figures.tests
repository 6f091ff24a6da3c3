// Turns an SVG outline into the ink that a browser would fill, so that tests can look at shapes.
import math

// How many straight edges stand in for a curve.
const curve_steps = 16

pub data Point { x: F64, y: F64 }
pub data Bounds { left: F64, top: F64, right: F64, bottom: F64 }

pub fn Bounds.width(self) -> F64 { @right - @left }

pub fn Bounds.height(self) -> F64 { @bottom - @top }

pub fn Bounds.center(self) -> Point {
  Point { x: (@left + @right) / 2.0, y: (@top + @bottom) / 2.0 }
}

pub fn Bounds.moved(self, x: F64, y: F64) -> Bounds {
  Bounds { left: @left + x, top: @top + y, right: @right + x, bottom: @bottom + y }
}

pub fn Bounds.touches(self, other: Bounds) -> Bool {
  @left <= other.right and other.left <= @right and @top <= other.bottom and other.top <= @bottom
}

pub data Figure { polygons: List<List<Point>> }

pub fn Figure.new(outline: Str) -> Figure {
  Figure { polygons: outline.split('z').list().filter(part => part != "").map(polygon_of) }
}

pub fn Figure.bounds(self) -> Bounds {
  xs = @polygons.flat_map(polygon => polygon.map(point => point.x))
  ys = @polygons.flat_map(polygon => polygon.map(point => point.y))
  (some(left), some(top), some(right), some(bottom)) =
    (xs.min(), ys.min(), xs.max(), ys.max()) else panic("an outline isn't empty")
  Bounds { left, top, right, bottom }
}

// By SVG's rule, a point is inked unless the edges that go round it cancel out.
pub fn Figure.covers(self, x: F64, y: F64) -> Bool {
  var turns = 0
  for polygon in @polygons {
    for i, from in polygon {
      to = polygon[(i + 1) % polygon.size]
      if (from.y <= y) == (to.y <= y) { continue }
      crossing = from.x + (to.x - from.x) * (y - from.y) / (to.y - from.y)
      if crossing > x {
        turns += if to.y > from.y { 1 } else { -1 }
      }
    }
  }

  turns != 0
}

const commands = ascii_set("MhvlLcCaA")

fn polygon_of(path: Str) -> List<Point> {
  var points = List<Point>(), rest = path
  while rest != "" {
    end = 1 + (rest.bytes[1..].find_in(commands) else (rest.size - 1))
    numbers = rest[1..end].replace(",", " ")
      .words()
      .list()
      .map(word => word.to_float() else panic("an outline has only the known commands"))
    points.append(follow(rest[..1], numbers, points.last() else Point { x: 0.0, y: 0.0 }))
    rest = rest[end..]
  }

  points
}

// The points that a command takes the pen through.
fn follow(command: Str, numbers: [F64], start: Point) -> List<Point> {
  var points = List<Point>()
  for n in numbers.chunks(count_of_numbers(command)) {
    pen = points.last() else start
    origin = if command is "M" | "L" | "C" | "A" { Point { x: 0.0, y: 0.0 } } else { pen }
    points.append(match command {
      "h" => [pen.plus(n[0], 0.0)]
      "v" => [pen.plus(0.0, n[0])]
      "c" | "C" =>
        bezier(pen, origin.plus(n[0], n[1]), origin.plus(n[2], n[3]), origin.plus(n[4], n[5]))
      "a" | "A" => half_ellipse(pen, origin.plus(n[5], n[6]), n[1], n[4] == 1.0)
      else => [origin.plus(n[0], n[1])]
    })
  }

  points
}

table count_of_numbers(command: Str) -> Int {
  "h" or "v" => 1
  "c" or "C" => 6
  "a" or "A" => 7
  else       => 2
}

fn Point.plus(self, x: F64, y: F64) -> Point { Point { x: @x + x, y: @y + y } }

fn bezier(a: Point, b: Point, c: Point, d: Point) -> List<Point> {
  List.filled_by(curve_steps, step => {
    t = F64(step + 1) / F64(curve_steps)
    Point { x: blend(a.x, b.x, c.x, d.x, t), y: blend(a.y, b.y, c.y, d.y, t) }
  })
}

fn blend(a: F64, b: F64, c: F64, d: F64, t: F64) -> F64 {
  s = 1.0 - t
  s * s * s * a + 3.0 * s * s * t * b + 3.0 * s * t * t * c + t * t * t * d
}

// Every arc that the page draws runs from one end of an ellipse's long axis to the other.
fn half_ellipse(from: Point, to: Point, short_radius: F64, is_clockwise: Bool) -> List<Point> {
  (x, y) = ((from.x - to.x) / 2.0, (from.y - to.y) / 2.0)
  bulge = (if is_clockwise { short_radius } else { -short_radius }) / (x * x + y * y).sqrt()
  List.filled_by(curve_steps, step => {
    angle = math.tau / 2.0 * F64(step + 1) / F64(curve_steps)
    (along, across) = (1.0 + angle.cos(), bulge * angle.sin())
    to.plus(along * x - across * y, along * y + across * x)
  })
}

test "a box has its own bounds, and only a polygon that runs backward cuts a hole" {
  square = "M-10 -10h20v20h-20z"
  expect Figure(square).bounds() == Bounds { left: -10.0, top: -10.0, right: 10.0, bottom: 10.0 }
  ring = Figure("{square}M5 0A5 3 0 0 0 -5 0A5 3 0 0 0 5 0z")
  expect [0.5, 2.5, 3.5, 10.5].map(y => ring.covers(0.0, y)) == [false, false, true, false]
  expect Figure("{square}M5 0a5 3 0 0 1 -10 0a5 3 0 0 1 10 0z").covers(0.0, 0.5)
}
