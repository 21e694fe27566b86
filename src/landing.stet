// Chooses where a corner may land on an edge, which seldom passes exactly through a grid point.
import ./geometry { Point, Segment }

fn flipped(point: Point) -> Point { Point { x: point.y, y: point.x } }

fn flipped_segment(segment: Segment) -> Segment {
  Segment { from: flipped(segment.from), to: flipped(segment.to) }
}

// Returns the grid points nearest to `corner` that are between the edge's ends and less than one
// unit from `course`, best first. `course` is the straight line that the edge is a piece of.
// Rounding to that, and not to the piece, keeps many small bends from adding up.
pub fn landing_points(course: Segment, edge: Segment, corner: Point) -> List<Point> {
  direction = course.direction()
  if direction.x.abs() >= direction.y.abs() { return points_by_column(course, edge, corner) }

  points_by_column(flipped_segment(course), flipped_segment(edge), flipped(corner)).map(flipped)
}

// The course has to be at least as wide as it's high.
fn points_by_column(course: Segment, edge: Segment, corner: Point) -> List<Point> {
  (first, last) = (min(edge.from.x, edge.to.x) + 1, max(edge.from.x, edge.to.x) - 1)
  if first > last { return [] }

  direction = course.direction()
  progress = direction.dot(course.from.toward(corner))
  across = direction.x.mul_div(progress, direction.dot(direction), :half_even)
  nearest = (course.from.x + (across else panic("it's on the grid's scale"))).clamp(first, last)

  var points = List<Point>()
  for x in max(nearest - 1, first)..=min(nearest + 1, last) {
    rise = (x - course.from.x) * direction.y * direction.x.sign()
    points.push(Point { x, y: course.from.y + rise.floor_div(direction.x.abs()) })
    points.push_unique(Point { x, y: course.from.y + rise.ceil_div(direction.x.abs()) })
  }

  points.sorted_by(point => {
    is_over_half_off = direction.cross(course.from.toward(point)).abs() * 2 > direction.x.abs()
    (is_over_half_off, point.squared_distance(corner))
  })
}
