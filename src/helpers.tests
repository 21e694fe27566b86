// Short ways to write shapes in tests.
import ./bounds { Bounds }
import ./geometry { Coordinate, Point, Segment }
import ./keep { Keep }
import ./keep_file { whole_map }
import ./outline { Corner, Outline }

pub const square = "0 0, 100 0, 100 100, 0 100"

pub fn point(x: Coordinate, y: Coordinate) -> Point { Point { x, y } }

pub fn segment(x1: Coordinate, y1: Coordinate, x2: Coordinate, y2: Coordinate) -> Segment {
  Segment { from: point(x1, y1), to: point(x2, y2) }
}

// Reads points that are written as "0 0, 10 0, 10 10".
pub fn ring(text: Str) -> List<Point> {
  text.split(',').map(pair => {
    numbers = pair.words().filter_map(word => word.to_int())
    point(numbers[0], numbers[1])
  })
}

// Writes points as `ring` reads them.
pub fn ring_text(points: [Point]) -> Text { points.map(at => "{at.x} {at.y}").join(", ") }

// An outline with no verified corner.
pub fn plain_outline(trust: Int, points: [Point]) -> Outline {
  Outline { trust, corners: points.map(at => Corner { at, is_verified: false }) }
}

// Reads corners as `ring` does. Those that are followed by " !" are verified.
pub fn drawn(trust: Int, text: Str) -> Outline {
  corners = text.split(',').map(pair => Corner { at: ring(pair)[0], is_verified: pair.has('!') })
  Outline { trust, corners }
}

// Each shape is trusted less than the one before it.
pub fn ranked(shapes: [Str]) -> List<Outline> {
  List.filled_by(shapes.size, index => drawn(-index, shapes[index]))
}

pub fn equally_trusted(shapes: [Str]) -> List<Outline> { shapes.map(shape => drawn(1, shape)) }

pub fn locked(trust: Int, text: Str) -> Outline {
  Outline { ..drawn(trust, text), is_locked: true }
}

// A line that keeps a gap, in a box that's written as "0 0, 10 10", or else in the whole map.
pub fn gap_line(borders: [Size], box: Str = "") -> Keep {
  corners = if box == "" { [] } else { ring(box) }
  bounds = if corners[..] is [from, to] {
    Bounds.of_segment(Segment { from, to })
  } else {
    whole_map
  }

  Keep { line_number: 1, kind: :gap, borders: Set.of(borders), box: bounds }
}

pub fn inside_line(inner: Size, outer: Size) -> Keep {
  Keep { ..gap_line([inner, outer]), kind: :inside }
}

pub fn edges_of(points: [Point]) -> List<(Point, Point)> {
  List.filled_by(points.size, index => (points[index], points[(index + 1) % points.size]))
}

// Twice the area, which is negative if the ring runs clockwise.
pub fn signed_area(points: [Point]) -> Int {
  edges_of(points).sum(((a, b)) => (a.x - b.x) * (a.y + b.y))
}

// A slow test that a ring doesn't touch itself: its points differ, none of them is on an edge that
// it doesn't end, and no two edges cross. It calls nothing of the program's.
pub fn is_plainly_simple(points: [Point]) -> Bool {
  count = points.size
  if count < 3 or Set.of(points).size < count { return false }

  for i, a in points {
    b = points[(i + 1) % count]
    for j, c in points {
      d = points[(j + 1) % count]
      if is_between(a, c, b) { return false }
      if plainly_cross(a, b, c, d) { return false }
    }
  }

  true
}

fn turn(a: Point, b: Point, c: Point) -> Int {
  ((b.x - a.x) * (c.y - a.y) - (b.y - a.y) * (c.x - a.x)).sign()
}

// Whether the lines from a to b and from c to d each pass from one side of the other to its other.
pub fn plainly_cross(a: Point, b: Point, c: Point, d: Point) -> Bool {
  turn(a, b, c) * turn(a, b, d) < 0 and turn(c, d, a) * turn(c, d, b) < 0
}

// Whether `middle` is on the line from a to b, and isn't one of its ends.
pub fn is_between(a: Point, middle: Point, b: Point) -> Bool {
  turn(a, b, middle) == 0 and (a < middle < b or b < middle < a)
}
