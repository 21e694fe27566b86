// Tells whether the line that measures a gap runs over a district. The answer is exact, though the
// line seldom ends on a grid point.
import ./border { Border }
import ./bounds { Bounds }
import ./geometry { Point, Segment, Vector }

// It ends where `progress` reaches `length`.
pub type Sightline { start: Point, direction: Vector, length: Int, bounds: Bounds }

// The shortest line from a corner to an edge, which mustn't pass through the corner.
pub fn Sightline.new(start: Point, edge: Segment) -> Sightline {
  if edge.end_facing(start) is some(end) {
    bounds = Bounds.of_segment(Segment { from: start, to: end })
    return Sightline {
      start,
      direction: start.toward(end),
      length: start.squared_distance(end),
      bounds,
    }
  }

  along = edge.direction()
  side = along.cross(start.toward(edge.from))
  direction = Vector { x: -along.y * side.sign(), y: along.x * side.sign() }

  // The end is rounded away from the start, so that the box holds all of the line.
  x = direction.x.mul_div(side.abs(), along.dot(along), :up) else panic("it's on the grid's scale")
  y = direction.y.mul_div(side.abs(), along.dot(along), :up) else panic("it's on the grid's scale")
  bounds = Bounds.of_segment(Segment { from: start, to: Point { x: start.x + x, y: start.y + y } })
  Sightline { start, direction, length: side.abs(), bounds }
}

// How far along the line a point is, multiplied by the size of its direction.
fn Sightline.progress(self, point: Point) -> Int { @direction.dot(@start.toward(point)) }

// This is positive to the left of the line, and negative to its right.
fn Sightline.offset(self, point: Point) -> Int { @direction.cross(@start.toward(point)) }

fn Sightline.runs_along(self, edge: Segment) -> Bool {
  (from, to) = (@progress(edge.from), @progress(edge.to))
  @offset(edge.from) == 0
    and @offset(edge.to) == 0
    and max(min(from, to), 0) < min(max(from, to), @length)
}

// Whether it crosses to the edge's left, between the edge's ends and before its own.
fn Sightline.enters_through(self, edge: Segment) -> Bool {
  if @offset(edge.from) <= 0 or @offset(edge.to) >= 0 { return false }

  // The crossing is `part / whole` of the direction from the start.
  part = edge.direction().cross(@start.toward(edge.from))
  whole = edge.direction().cross(@direction)
  part >= 0 and i128(part) * @direction.dot(@direction) < i128(whole) * @length
}

fn Sightline.enters_at(self, border: Border, point: Point) -> Bool {
  @offset(point) == 0 and 0 <= @progress(point) < @length and border.leads_into(point, @direction)
}

// Whether some length of the line lies inside the district or along its border.
pub fn Sightline.runs_over(self, border: Border) -> Bool {
  if not border.bounds().overlaps(@bounds) { return false }

  // A line from a district's far side needs no search.
  if border.has(@start) and @enters_at(border, @start) { return true }

  border.edges_near(@bounds).any(edge => {
    @runs_along(edge) or @enters_through(edge) or @enters_at(border, edge.from)
  }) or border.surrounds(@start)
}
