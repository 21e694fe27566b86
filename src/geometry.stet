// Points and segments on the integer grid. Every yes-or-no answer here is exact. Floats are only
// used to rank distances and to print them.
part proofs/geometry

// With this limit, a cross product fits in an Int, and its square in an i128.
pub const max_coordinate = 1_000_000_000

// No two points of the grid are this far apart.
pub const max_distance = 3_000_000_000

pub type Coordinate = Int where -max_coordinate <= it <= max_coordinate
pub type Distance = Int where 0 <= it <= max_distance
type Offset = Int where -2 * max_coordinate <= it <= 2 * max_coordinate

pub data Point { x: Coordinate, y: Coordinate }
pub data Vector { x: Offset, y: Offset }
pub data Segment { from: Point, to: Point }

pub Point is Ordered

pub Point is Shown {
  fn text(self) -> Text { "({@x}, {@y})" }
}

pub fn Point.toward(self, other: Point) -> Vector { Vector { x: other.x - @x, y: other.y - @y } }

pub fn Vector.dot(self, other: Vector) -> Int { @x * other.x + @y * other.y }

// This is positive if `other` points to the left of this vector.
pub fn Vector.cross(self, other: Vector) -> Int { @x * other.y - @y * other.x }

// Whether the two vectors are less than 45 degrees apart.
pub fn Vector.runs_with(self, other: Vector) -> Bool { @dot(other) > @cross(other).abs() }

// Whether turning counterclockwise from this direction reaches `first` before `second`.
pub fn Vector.turns_sooner_to(self, first: Vector, second: Vector) -> Bool {
  if @needs_half_turn_to(first) != @needs_half_turn_to(second) {
    return @needs_half_turn_to(second)
  }

  first.cross(second) > 0
}

// Whether it takes half a turn or more, counterclockwise, to face as `other` does.
fn Vector.needs_half_turn_to(self, other: Vector) -> Bool {
  @cross(other) < 0 or (@cross(other) == 0 and @dot(other) < 0)
}

pub fn Point.squared_distance(self, other: Point) -> Int { @toward(other).dot(@toward(other)) }

pub fn Point.is_within(self, limit: Distance, other: Point) -> Bool {
  claim result
    == ((@x - other.x) * (@x - other.x) + (@y - other.y) * (@y - other.y) <= limit * limit)

  @squared_distance(other) <= limit * limit
}

pub fn Segment.direction(self) -> Vector { @from.toward(@to) }
pub fn Segment.reversed(self) -> Segment { Segment { from: @to, to: @from } }

pub fn Segment.other_end(self, end: Point) -> Point {
  if end == @from { @to } else { @from }
}

pub fn Segment.nearer_end(self, point: Point) -> Point {
  if point.squared_distance(@from) <= point.squared_distance(@to) { @from } else { @to }
}

// Returns 1 if the point is to the left of the segment's line, -1 to the right, and 0 on it.
fn Segment.side_of(self, point: Point) -> Int { @direction().cross(@from.toward(point)).sign() }

// Returns the end that's the segment's nearest point to `point`, or none if that's between them.
pub fn Segment.end_facing(self, point: Point) -> Point? {
  if @direction().dot(@from.toward(point)) <= 0 { return @from }
  if @direction().dot(@to.toward(point)) >= 0 { return @to }
  none
}

pub fn Segment.is_within(self, limit: Distance, point: Point) -> Bool {
  claim result == comes_within(self, limit, point) by { nearest_point_decides(self, limit, point) }

  if @end_facing(point) is some(end) { return end.is_within(limit, point) }

  cross = i128(@direction().cross(@from.toward(point)))
  cross * cross <= i128(limit * limit) * @from.squared_distance(@to)
}

pub fn Segment.distance(self, point: Point) -> F64 {
  if @end_facing(point) is some(end) { return F64(end.squared_distance(point)).sqrt() }

  F64(@direction().cross(@from.toward(point)).abs()) / F64(@from.squared_distance(@to)).sqrt()
}

// Whether the point is on the segment, and isn't one of its ends.
pub fn Segment.passes_through(self, point: Point) -> Bool {
  @has(point) and point != @from and point != @to
}

fn Segment.has(self, point: Point) -> Bool {
  @side_of(point) == 0 and point.toward(@from).dot(point.toward(@to)) <= 0
}

// Whether each segment passes from one side of the other to its other side.
pub fn Segment.crosses(self, other: Segment) -> Bool {
  @side_of(other.from) * @side_of(other.to) < 0 and other.side_of(@from) * other.side_of(@to) < 0
}

// Whether the segments have any point in common.
pub fn Segment.meets(self, other: Segment) -> Bool {
  claim result == have_common_point(self, other) by { meeting_is_found(self, other) }

  @crosses(other) or @has(other.from) or @has(other.to) or other.has(@from) or other.has(@to)
}

// Whether the next edge, which starts at this one's end, goes straight back over it.
pub fn Segment.doubles_back(self, next: Segment) -> Bool {
  claim if @to == next.from { result == meet_again(self, next) } by {
    doubling_back_is_found(self, next)
  }

  @direction().cross(next.direction()) == 0 and @direction().dot(next.direction()) < 0
}

// Summed over a ring's edges, this gives twice its area, which is negative if it runs clockwise.
pub fn Segment.swept_area(self) -> i128 { @from.x * @to.y - @from.y * @to.x }

// A ring's edges, each of which leaves the point at its own position. The last leads to the first.
pub spec fn edges_of(ring: [Point]) -> [Segment] {
  opaque

  claim result.size == ring.size
  claim every index in 0..ring.size {
    result[index].from == ring[index] and result[index].to == ring[next_index(index, ring.size)]
  }

  range_list(0, ring.size)
    .map(index => Segment { from: ring[index], to: ring[next_index(index, ring.size)] })
}

pub spec fn next_index(index: Int, size: Int) -> Int {
  if index + 1 == size { 0 } else { index + 1 }
}

pub spec fn previous_index(index: Int, size: Int) -> Int {
  if index == 0 { size - 1 } else { index - 1 }
}

pub spec fn swept_by(edge: Segment) -> Int { edge.from.x * edge.to.y - edge.from.y * edge.to.x }

// The shoelace formula. It's positive if the ring runs counterclockwise, and negative if clockwise.
pub spec fn twice_area_of(ring: [Point]) -> Int { edges_of(ring).sum(edge => swept_by(edge)) }

// Returns the edge that leaves a ring's point. The last one leads back to the first point.
pub fn edge_of(ring: [Point], index: Int) -> Segment {
  claim result == edges_of(ring)[index]

  Segment { from: ring[index], to: ring[if index + 1 == ring.size { 0 } else { index + 1 }] }
}

pub fn twice_area(ring: [Point]) -> i128 {
  claim result == twice_area_of(ring)

  var total: i128 = 0
  for index in 0..ring.size { total += edge_of(ring, index).swept_area() }

  total
}

// The definitions below say what the tests on segments mean, without their cross products. They
// cover the points between those of the grid too.

// A place along a segment: 0 is its start, and `part == whole` is its end.
pub spec data Fraction { part: Int, whole: Int }

spec fn Fraction.is_proper(self) -> Bool { 0 <= @part <= @whole and @whole > 0 }

// A coordinate of that place, multiplied by `along.whole`.
spec fn scaled(from: Int, to: Int, along: Fraction) -> Int {
  from * along.whole + (to - from) * along.part
}

spec fn is_near_at(segment: Segment, along: Fraction, limit: Int, point: Point) -> Bool {
  dx = scaled(segment.from.x, segment.to.x, along) - point.x * along.whole
  dy = scaled(segment.from.y, segment.to.y, along) - point.y * along.whole
  along.is_proper() and dx * dx + dy * dy <= limit * limit * along.whole * along.whole
}

// Some place on the segment is no farther than the limit from the point.
pub spec fn comes_within(segment: Segment, limit: Int, point: Point) -> Bool {
  opaque
  any along: Fraction { is_near_at(segment, along, limit, point) }
}

// A place on each of two segments, as fractions of the same whole.
pub spec data FractionPair { first: Fraction, second: Fraction }

spec fn meet_at(a: Segment, b: Segment, pair: FractionPair) -> Bool {
  FractionPair { first, second } = pair
  first.is_proper()
    and second.is_proper()
    and first.whole == second.whole
    and scaled(a.from.x, a.to.x, first) == scaled(b.from.x, b.to.x, second)
    and scaled(a.from.y, a.to.y, first) == scaled(b.from.y, b.to.y, second)
}

pub spec fn have_common_point(a: Segment, b: Segment) -> Bool {
  opaque
  any pair: FractionPair { meet_at(a, b, pair) }
}

// An edge and the one that follows it have a common point besides the corner between them.
pub spec fn meet_again(edge: Segment, next: Segment) -> Bool {
  opaque
  next.from != next.to
    and any pair: FractionPair { meet_at(edge, next, pair) and pair.second.part > 0 }
}

// The range from a to b has a number in common with the range from c to d.
pub spec fn spans_overlap(a: Int, b: Int, c: Int, d: Int) -> Bool {
  min(a, b) <= max(c, d) and min(c, d) <= max(a, b)
}
