import ./geometry { max_coordinate }
import ./helpers { point, segment }

fn best(edge: Segment, corner: Point) -> Point? { landing_points(edge, edge, corner).first() }

expect best(segment(0, 0, 0, 100), point(3, 40)) == point(0, 40)
expect best(segment(100, 100, 0, 0), point(42, 38)) == point(40, 40)
expect best(segment(0, 0, 100, 10), point(33, 7)) == point(33, 3)
expect best(segment(0, 0, 100, 0), point(102, 1)) == point(99, 0)
expect best(segment(0, 0, 1, 1), point(2, 0)) is none

test "a landing point is next to the edge, and isn't one of its ends" (
  from: Point,
  to: Point,
  corner: Point,
) {
  edge = Segment { from, to }
  for landing in landing_points(edge, edge, corner) {
    expect edge.is_within(1, landing) and landing != from and landing != to
  }
}

test "the longest edge has landing points" {
  far = max_coordinate
  expect best(segment(-far, -far, far, far), point(far, -far)) == point(0, 0)
}
