// Short ways to write shapes in tests.
import ./bounds { Bounds }
import ./geometry { Coordinate, Point, Segment }
import ./keep { Keep }
import ./keep_file { whole_map }
import ./outline { Corner, Outline }

pub const square = "0 0, 100 0, 100 100, 0 100"

pub fn point(x: Coordinate, y: Coordinate) -> Point { Point { x, y } }

pub fn segment(x1: Coordinate, y1: Coordinate, x2: Coordinate, y2: Coordinate) -> Segment {
  Segment { from: point(x1, y1), to: point(x2, y2) }
}

// Reads points that are written as "0 0, 10 0, 10 10".
pub fn ring(text: Str) -> List<Point> {
  text.split(',').map(pair => {
    numbers = pair.words().filter_map(word => word.to_int())
    point(numbers[0], numbers[1])
  })
}

// Writes points as `ring` reads them.
pub fn ring_text(points: [Point]) -> Text { points.map(at => "{at.x} {at.y}").join(", ") }

// An outline with no verified corner.
pub fn plain_outline(trust: Int, points: [Point]) -> Outline {
  Outline { trust, corners: points.map(at => Corner { at, is_verified: false }) }
}

// Reads corners as `ring` does. Those that are followed by " !" are verified.
pub fn drawn(trust: Int, text: Str) -> Outline {
  corners = text.split(',').map(pair => Corner { at: ring(pair)[0], is_verified: pair.has('!') })
  Outline { trust, corners }
}

// Each shape is trusted less than the one before it.
pub fn ranked(shapes: [Str]) -> List<Outline> {
  List.filled_by(shapes.size, index => drawn(-index, shapes[index]))
}

pub fn equally_trusted(shapes: [Str]) -> List<Outline> { shapes.map(shape => drawn(1, shape)) }

pub fn locked(trust: Int, text: Str) -> Outline {
  Outline { ..drawn(trust, text), is_locked: true }
}

// A line that keeps a gap, in a box that's written as "0 0, 10 10", or else in the whole map.
pub fn gap_line(borders: [Size], box: Str = "") -> Keep {
  corners = if box == "" { [] } else { ring(box) }
  bounds = if corners[..] is [from, to] {
    Bounds.of_segment(Segment { from, to })
  } else {
    whole_map
  }

  Keep { line_number: 1, kind: :gap, borders: Set.of(borders), box: bounds }
}

pub fn inside_line(inner: Size, outer: Size) -> Keep {
  Keep { ..gap_line([inner, outer]), kind: :inside }
}
