// One outline while it's being stitched. Every change goes through `Border.apply`, which refuses
// any edit that would break the outline's own rules.
import ./bounds { Bounds, EdgeTree }
import ./geometry { Distance, Point, Segment, twice_area }
import ./outline { Outline, Side, follows_edges, keeps_corners, points_of }

// The edges that a Border takes and gives run counterclockwise, whichever way it was drawn. So the
// district is always on an edge's left.
pub type Edit = move(from: Point, to: Point) | insert(edge: Segment, point: Point)

pub table Refusal | reason: Str {
  verified        | "the corner is verified"
  too_far         | "a point would end up farther than the tolerance from where it was drawn"
  collapses       | "the outline would collapse"
  crosses_itself  | "the outline would cross or touch itself"
  drawn_apart     | "the gap was drawn wider than the tolerance"
}

// Step 0 of a side is its corner, and its added points follow.
type Spot { side: Size, step: Size }

// `tree` holds the edges as they were drawn. It never needs updating, since each side stays within
// the tolerance of its drawn edge.
pub type Border {
  pub readonly outline: Outline,
  pub readonly tolerance: Distance,
  pub readonly sides: List<Side>,
  tree: EdgeTree,
  side_by_point: Map<Point, Size>,
  twice_area: i128,
}
  claim keeps_corners(@outline, @sides, @tolerance)
  claim follows_edges(@outline, @sides, @tolerance)

// The outline mustn't have a fault, as `rings.find_fault` judges it.
pub fn Border.new(outline: Outline, tolerance: Distance) -> Border {
  claim result.outline == outline and result.tolerance == tolerance

  points = outline.points()
  var side_by_point = Map<Point, Size>()
  for side, point in points { side_by_point[point] = side }

  Border {
    outline,
    tolerance,
    sides: outline.corners.map(corner => Side { start: corner.at, added: [] }),
    tree: EdgeTree(points),
    side_by_point,
    twice_area: twice_area(points),
  }
}

pub fn Border.points(self) -> List<Point> { points_of(@sides) }
pub fn Border.has(self, point: Point) -> Bool { @side_by_point.has(point) }

// A box that holds the border, however it's edited.
pub fn Border.bounds(self) -> Bounds { @tree.bounds().padded(@tolerance) }

fn Border.spot_of(self, point: Point) -> Spot {
  side = @side_by_point.get(point) else panic("the border has this point")
  if @sides[side].start == point { return Spot { side, step: 0 } }

  index = @sides[side].added.find(point) else panic("a point is on the side that it's filed under")
  Spot { side, step: index + 1 }
}

fn Border.point_after(self, spot: Spot) -> Point {
  @sides[spot.side].added.get(spot.step) else @sides[(spot.side + 1) % @sides.size].start
}

fn Border.point_before(self, spot: Spot) -> Point {
  if spot.step > 0 {
    return @sides[spot.side].added.get(spot.step - 2) else @sides[spot.side].start
  }

  previous = @sides[(spot.side - 1).floor_mod(@sides.size)]
  previous.added.last() else previous.start
}

// Turns an edge from the order of the file to counterclockwise, or back.
fn Border.oriented(self, edge: Segment) -> Segment {
  if @twice_area < 0 { edge.reversed() } else { edge }
}

// Returns the edge that arrives at one of the border's points, and the one that leaves it.
pub fn Border.edges_at(self, point: Point) -> [Segment; 2] {
  spot = @spot_of(point)
  before = @oriented(Segment { from: @point_before(spot), to: point })
  after = @oriented(Segment { from: point, to: @point_after(spot) })
  if before.to == point { [before, after] } else { [after, before] }
}

pub fn Border.has_edge(self, edge: Segment) -> Bool {
  @has(edge.from) and @edges_at(edge.from)[1] == edge
}

// Returns the edges whose boxes overlap the area.
pub fn Border.edges_near(self, area: Bounds) -> List<Segment> {
  var edges = List<Segment>()
  for side in @tree.search(area.padded(@tolerance)) {
    var from = @sides[side].start
    for step in 0..=@sides[side].added.size {
      edge = Segment { from, to: @point_after(Spot { side, step }) }
      if Bounds.of_segment(edge).overlaps(area) { edges.push(@oriented(edge)) }
      from = edge.to
    }
  }

  edges
}

// Returns where the volunteer drew this point, or none if it was added.
pub fn Border.drawn_at(self, point: Point) -> Point? {
  spot = @spot_of(point)
  if spot.step == 0 { @outline.corners[spot.side].at } else { none }
}

// Whether the outline, as it was drawn, comes within the tolerance of this point.
pub fn Border.was_near(self, point: Point) -> Bool {
  nearby = @tree.search(Bounds.of_point(point).padded(@tolerance))
  nearby.any(side => @outline.edge(side).is_within(@tolerance, point))
}

pub fn Border.is_verified(self, point: Point) -> Bool {
  spot = @spot_of(point)
  spot.step == 0 and @outline.corners[spot.side].is_verified
}

// Distances are measured from the drawn outline, so that small edits can't add up to a large one.
fn Border.placing_refusal(self, spot: Spot, point: Point) -> Refusal? {
  if spot.step > 0 {
    return if @outline.edge(spot.side).is_within(@tolerance, point) { none } else { :too_far }
  }

  corner = @outline.corners[spot.side]
  if corner.is_verified { return :verified }
  if corner.at.is_within(@tolerance, point) { none } else { :too_far }
}

// An edit takes out one or two edges, and joins the loose ends through a new point.
type Detour { removed: List<Segment>, first: Segment, second: Segment }

fn Detour.new(removed: [Segment], through: Point) -> Detour {
  Detour {
    removed,
    first: Segment { from: removed[0].from, to: through },
    second: Segment { from: through, to: removed[removed.size - 1].to },
  }
}

// Returns the spot that an edit fills, and the way that the border then runs.
fn Border.plan(self, change: Edit) -> (Spot, Detour) {
  match change {
    :move(from, to) => (@spot_of(from), Detour(@edges_at(from), to))
    :insert(edge, point) => {
      if not @has_edge(edge) {
        panic("a point is only inserted in one of the border's edges")
      }

      before = @spot_of(@oriented(edge).from)
      (Spot { side: before.side, step: before.step + 1 }, Detour([edge], point))
    }
  }
}

// This is zero or less if the detour flattens the outline, or turns it inside out.
fn Border.twice_area_with(self, detour: Detour) -> i128 {
  added = detour.first.swept_area() + detour.second.swept_area()
  @twice_area.abs() + added - detour.removed.sum(edge => edge.swept_area())
}

fn Border.is_obstructed(self, edge: Segment, removed: [Segment]) -> Bool {
  @edges_near(Bounds.of_segment(edge)).any(other => {
    if removed.has(other) { return false }
    if other.to == edge.from { return other.doubles_back(edge) }
    if edge.to == other.from { return edge.doubles_back(other) }
    edge.meets(other)
  })
}

fn Border.shape_refusal(self, detour: Detour) -> Refusal? {
  Detour { removed, first, second } = detour
  if first.from == first.to or second.from == second.to { return :collapses }
  if @twice_area_with(detour) <= 0 { return :collapses }
  if @has(first.to) or first.doubles_back(second) { return :crosses_itself }
  if @is_obstructed(first, removed) or @is_obstructed(second, removed) { return :crosses_itself }
  none
}

pub fn Border.refusal(self, change: Edit) -> Refusal? {
  (spot, detour) = @plan(change)
  @placing_refusal(spot, detour.first.to) else @shape_refusal(detour)
}

pub fn Border.apply(edit self, change: Edit) {
  claim @outline == old @outline and @tolerance == old @tolerance

  // An edit that's refused changes nothing.
  claim if fails { identical(self, old self) }

  (spot, detour) = @plan(change)
  point = detour.first.to
  if (@placing_refusal(spot, point) else @shape_refusal(detour)) is some(refusal) { fail refusal }

  @twice_area = @twice_area.sign() * @twice_area_with(detour)
  @side_by_point[point] = spot.side
  edit side = @sides[spot.side]
  match change {
    :move(from, _) => {
      _ = @side_by_point.swap_remove(from)
      if spot.step == 0 { side.start = point } else { side.added[spot.step - 1] = point }
    }
    :insert(_, _) => side.added.insert(spot.step - 1, point)
  }
}
