// Short ways to write shapes in tests.
import ./geometry { Coordinate, Point, Segment }

pub fn point(x: Coordinate, y: Coordinate) -> Point { Point { x, y } }

pub fn segment(x1: Coordinate, y1: Coordinate, x2: Coordinate, y2: Coordinate) -> Segment {
  Segment { from: point(x1, y1), to: point(x2, y2) }
}

// Reads points that are written as "0 0, 10 0, 10 10".
pub fn ring(text: Str) -> List<Point> {
  text.split(',').map(pair => {
    numbers = pair.words().filter_map(word => word.to_int())
    point(numbers[0], numbers[1])
  })
}
