// Slow, plain geometry for the checks. It calls none of the program's, so they can't share a slip.
import ../bounds { Bounds }
import ../geometry { Point }
import ../helpers { point }

fn turn(a: Point, b: Point, c: Point) -> Int {
  ((b.x - a.x) * (c.y - a.y) - (b.y - a.y) * (c.x - a.x)).sign()
}

// Whether the lines from a to b and from c to d each pass from one side of the other to its other.
fn plainly_cross(a: Point, b: Point, c: Point, d: Point) -> Bool {
  turn(a, b, c) * turn(a, b, d) < 0 and turn(c, d, a) * turn(c, d, b) < 0
}

// Whether `middle` is on the line from a to b, and isn't one of its ends.
pub fn is_between(a: Point, middle: Point, b: Point) -> Bool {
  turn(a, b, middle) == 0 and (a < middle < b or b < middle < a)
}

pub fn is_level_with(at: Point, a: Point, b: Point) -> Bool {
  along = (at.x - a.x) * (b.x - a.x) + (at.y - a.y) * (b.y - a.y)
  0 < along < (b.x - a.x).pow(2) + (b.y - a.y).pow(2)
}

// A slow test that a ring doesn't touch itself: its points differ, none of them is on an edge that
// it doesn't end, and no two edges cross.
pub fn is_plainly_simple(points: [Point]) -> Bool {
  count = points.size
  if count < 3 or Set.of(points).size < count { return false }

  for i, a in points {
    b = points[(i + 1) % count]
    for j, c in points {
      d = points[(j + 1) % count]
      if is_between(a, c, b) { return false }
      if plainly_cross(a, b, c, d) { return false }
    }
  }

  true
}

pub fn edges_of(points: [Point]) -> List<(Point, Point)> {
  List.filled_by(points.size, index => (points[index], points[(index + 1) % points.size]))
}

// Twice the area, which is negative if the ring runs clockwise.
pub fn signed_area(points: [Point]) -> Int {
  edges_of(points).sum(((a, b)) => (a.x - b.x) * (a.y + b.y))
}

pub fn counterclockwise_edges(points: [Point]) -> List<(Point, Point)> {
  if signed_area(points) > 0 { edges_of(points) } else { edges_of(points.reversed()) }
}

// The ranges of y that a ring covers on an upright line, which passes through none of its points.
fn covered_at(points: [Point], x: F64) -> List<(F64, F64)> {
  heights = edges_of(points)
    .filter(((a, b)) => (F64(a.x) < x) != (F64(b.x) < x))
    .map(((a, b)) => F64(a.y) + (x - F64(a.x)) * F64(b.y - a.y) / F64(b.x - a.x))
    .sorted_by(y => y)
  List.filled_by(heights.size / 2, index => (heights[2 * index], heights[2 * index + 1]))
}

// If no edges cross, common ground has to reach from one corner's x to the next.
pub fn share_ground(first: [Point], second: [Point]) -> Bool {
  others = edges_of(second)
  if edges_of(first).any(((a, b)) => others.any(((c, d)) => plainly_cross(a, b, c, d))) {
    return true
  }

  (first + second).any(at => {
    x = F64(at.x) + 0.5
    covered_at(first, x).any(((low, high)) => {
      covered_at(second, x).any(((from, to)) => low + 1e-9 < to and from + 1e-9 < high)
    })
  })
}

// If no edges cross, ground that isn't covered has to reach from one corner's x to the next too.
pub fn covers(outer: [Point], inner: [Point]) -> Bool {
  others = edges_of(outer)
  not edges_of(inner).any(((a, b)) => others.any(((c, d)) => plainly_cross(a, b, c, d)))
    and (inner + outer).all(at => {
      x = F64(at.x) + 0.5
      covered_at(inner, x).all(((low, high)) => {
        covered_at(outer, x).any(((from, to)) => from - 1e-9 <= low and high <= to + 1e-9)
      })
    })
}

// Anywhere on the ground, and not just on the grid.
pub type Place { x: F64, y: F64 }

pub fn place_of(at: Point) -> Place { Place { x: F64(at.x), y: F64(at.y) } }

fn Place.part_way_to(self, end: Place, along: F64) -> Place {
  Place { x: @x + along * (end.x - @x), y: @y + along * (end.y - @y) }
}

fn Place.nearest_on(self, a: Point, b: Point) -> Place {
  (dx, dy, x, y) = (F64(b.x - a.x), F64(b.y - a.y), @x - F64(a.x), @y - F64(a.y))
  place_of(a).part_way_to(place_of(b), ((x * dx + y * dy) / (dx * dx + dy * dy)).clamp(0.0, 1.0))
}

pub fn Place.distance_to_edge(self, a: Point, b: Point) -> F64 {
  nearest = @nearest_on(a, b)
  ((@x - nearest.x).powi(2) + (@y - nearest.y).powi(2)).sqrt()
}

pub fn Place.is_in(self, box: Bounds) -> Bool {
  F64(box.left) - 1e-9 <= @x <= F64(box.right) + 1e-9
    and F64(box.bottom) - 1e-9 <= @y <= F64(box.top) + 1e-9
}

pub fn Place.is_on(self, ring: [Point]) -> Bool {
  edges_of(ring).any(((a, b)) => @distance_to_edge(a, b) < 1e-9)
}

pub fn Place.is_inside(self, ring: [Point]) -> Bool {
  covered_at(ring, @x).any(((low, high)) => low < @y < high) and not @is_on(ring)
}

// Whether a place is on an edge of each ring, and those two edges cross.
pub fn Place.is_crossing(self, ring: [Point], other: [Point]) -> Bool {
  edges_of(ring).any(
    ((a, b)) => @distance_to_edge(a, b) < 1e-9 and edges_of(other)
      .any(((c, d)) => { @distance_to_edge(c, d) < 1e-9 and plainly_cross(a, b, c, d) })
  )
}

pub fn distance_to_edge(at: Point, a: Point, b: Point) -> F64 {
  place_of(at).distance_to_edge(a, b)
}

pub fn nearest_edges(at: Point, edges: [(Point, Point)]) -> List<(Point, Point)> {
  least = edges.map(((a, b)) => distance_to_edge(at, a, b)).min_by(width => width) else return []
  edges.filter(((a, b)) => distance_to_edge(at, a, b) <= least + 1e-9)
}

// Cuts a line at its ends, and wherever an edge, drawn on for ever, would cross it.
fn cuts_along(start: Place, end: Place, edges: [(Point, Point)]) -> List<F64> {
  var cuts: List<F64> = [0.0, 1.0]
  for (a, b) in edges {
    (dx, dy) = (F64(b.x - a.x), F64(b.y - a.y))
    along = ((F64(a.x) - start.x) * dy - (F64(a.y) - start.y) * dx)
      / ((end.x - start.x) * dy - (end.y - start.y) * dx)
    if 0.0 < along < 1.0 { cuts.push(along) }
  }

  cuts.sorted_by(along => along)
}

// Each piece of the line from a point to an edge is open or covered throughout, so its middle tells
// which.
pub fn is_open_ground(rings: [List<Point>], at: Point, edge: (Point, Point)) -> Bool {
  (start, end) = (place_of(at), place_of(at).nearest_on(edge.0, edge.1))
  cuts = cuts_along(start, end, rings.flat_map(ring => edges_of(ring)))
  for piece in 1..cuts.size {
    if cuts[piece] - cuts[piece - 1] < 1e-9 { continue }

    middle = start.part_way_to(end, (cuts[piece - 1] + cuts[piece]) / 2.0)
    if rings.any(ring => middle.is_on(ring) or middle.is_inside(ring)) { return false }
  }

  true
}

// Steps along one ring, through every place where it meets the other or enters the box, and the
// middles between those. Returns the places that are on both rings and in the box.
pub fn common_places(ring: [Point], other: [Point], box: Bounds) -> List<Place> {
  frame = [(box.left, box.bottom), (box.right, box.top)].flat_map(((x, y)) => {
    [(point(x, 0), point(x, 1)), (point(0, y), point(1, y))]
  })

  edges_of(ring).flat_map(((from, to)) => {
    (start, end) = (place_of(from), place_of(to))
    cuts = cuts_along(start, end, edges_of(other) + frame)
    middles = List.filled_by(cuts.size - 1, index => (cuts[index] + cuts[index + 1]) / 2.0)
    (cuts + middles)
      .map(along => start.part_way_to(end, along))
      .filter(place => place.is_in(box) and place.is_on(other))
  })
}

// Whether one of the `own` edges leads to this point from an end of `edge`, which is no shorter,
// and the two are less than 45 degrees apart.
pub fn is_fork(own: [(Point, Point)], at: Point, edge: (Point, Point)) -> Bool {
  [edge, (edge.1, edge.0)].any(((from, to)) => {
    (x, y, dx, dy) = (at.x - from.x, at.y - from.y, to.x - from.x, to.y - from.y)
    (own.has((from, at)) or own.has((at, from)))
      and x * x + y * y <= dx * dx + dy * dy
      and x * dx + y * dy > (x * dy - y * dx).abs()
  })
}
