// One outline while it's being stitched. Every change goes through `Border.apply`, which refuses
// any edit that would break the outline's own rules.
part proofs/border

import ./bounds { Bounds, EdgeTree }
import ./geometry {
  Distance, Point, Segment, Vector, comes_within, edges_of, next_index, previous_index, swept_by,
  twice_area, twice_area_of,
}
import ./outline {
  Outline, Side, follows_edges, keeps_corners, keeps_lock, keeps_shape, points_of, ring_of,
}
import ./rings { are_apart, is_clear_way, is_simple, with_point_after }

// The edges that a Border takes and gives run counterclockwise, whichever way it was drawn. So the
// district is always on an edge's left.
pub type Edit = move(from: Point, to: Point) | insert(edge: Segment, point: Point)

pub spec fn Edit.point(self) -> Point {
  match self {
    :move(_, point) | :insert(_, point) => point
  }
}

pub spec fn Edit.moved(self) -> Point? {
  if self is :move(from, _) { from } else { none }
}

pub table Refusal | reason: Str {
  verified        | "the corner is verified"
  too_far         | "a point would end up farther than the tolerance from where it was drawn"
  collapses       | "the outline would collapse"
  crosses_itself  | "the outline would cross or touch itself"
  drawn_apart     | "the gap was drawn wider than the tolerance"
  kept_gap        | "a kept gap would close"
  locked          | "the outline is locked"
}

// Step 0 of a side is its corner, and its added points follow.
type Spot { side: Size, step: Size }

// `tree` holds the edges as they were drawn. It never needs updating, since each side stays within
// the tolerance of its drawn edge.
pub type Border {
  pub readonly outline: Outline,
  pub readonly tolerance: Distance,
  pub readonly sides: List<Side>,
  tree: EdgeTree,
  side_by_point: Map<Point, Size>,
  twice_area: i128,
}
  claim keeps_corners(@outline, @sides, @tolerance)
  claim follows_edges(@outline, @sides, @tolerance)
  claim keeps_shape(@outline, @sides)
  claim keeps_lock(@outline, @sides)
  claim @twice_area == twice_area_of(@ring())
  claim every point: Point { @side_by_point.has(point) == @ring().has(point) }
  claim @tree.is_of(@outline.ring())

pub spec fn Border.ring(self) -> [Point] { ring_of(@sides) }

// The edge that leaves a position of the ring, turned to run counterclockwise.
pub spec fn Border.edge_at(self, index: Int) -> Segment {
  edge = edges_of(@ring())[index]
  if twice_area_of(@outline.ring()) < 0 { edge.reversed() } else { edge }
}

// It's one of the border's edges, with the district on its left.
pub spec fn Border.runs_along(self, edge: Segment) -> Bool {
  any index in 0..@ring().size { @edge_at(index) == edge }
}

// The point is somewhere on the border, whether or not it's one of its points.
pub spec fn Border.passes(self, point: Point) -> Bool {
  any index in 0..@ring().size { comes_within(@edge_at(index), 0, point) }
}

pub fn Border.new(outline: Outline, tolerance: Distance) -> Border {
  proved require is_simple(outline.ring())
  claim result.outline == outline and result.tolerance == tolerance
  claim result.sides == outline.corners.map(corner => Side { start: corner.at, added: [] })
  claim result.ring() == outline.ring()

  points = outline.points()
  area = twice_area(points)
  if area == 0 { panic("a simple outline has an area") }

  var side_by_point = Map<Point, Size>()
  for side, point in points {
    invariant every other: Point { side_by_point.has(other) == points[..side].has(other) }

    side_by_point[point] = side
  }

  sides = outline.corners.map(corner => Side { start: corner.at, added: [] })
  Border { outline, tolerance, sides, tree: EdgeTree(points), side_by_point, twice_area: area }
}

pub fn Border.points(self) -> List<Point> { points_of(@sides) }

pub fn Border.has(self, point: Point) -> Bool {
  claim result == @ring().has(point)

  @side_by_point.has(point)
}

// A box that holds the border, however it's edited.
pub fn Border.bounds(self) -> Bounds { @tree.bounds().padded(@tolerance) }

fn Border.spot_of(self, point: Point) -> Spot {
  claim is_spot(@sides, result.side, result.step)
  claim point_at(@sides, result.side, result.step) == point

  side = @side_by_point.get(point) else panic("the border has this point")
  if @sides[side].start == point { return Spot { side, step: 0 } }

  index = @sides[side].added.find(point) else panic("a point is on the side that it's filed under")
  Spot { side, step: index + 1 }
}

fn Border.point_after(self, spot: Spot) -> Point {
  proved require is_spot(@sides, spot.side, spot.step)
  claim result == edges_of(@ring())[index_of(@sides, spot.side, spot.step)].to

  proof spot_in_ring(@sides, spot.side, spot.step)
  @sides[spot.side].added.get(spot.step) else @sides[(spot.side + 1) % @sides.size].start
}

fn Border.point_before(self, spot: Spot) -> Point {
  proved require is_spot(@sides, spot.side, spot.step)
  claim result == @ring()[previous_index(index_of(@sides, spot.side, spot.step), @ring().size)]

  proof spot_in_ring(@sides, spot.side, spot.step)
  if spot.step > 0 {
    return @sides[spot.side].added.get(spot.step - 2) else @sides[spot.side].start
  }

  previous = @sides[(spot.side - 1).floor_mod(@sides.size)]
  previous.added.last() else previous.start
}

// Turns an edge from the order of the file to counterclockwise, or back.
fn Border.oriented(self, edge: Segment) -> Segment {
  if @twice_area < 0 { edge.reversed() } else { edge }
}

// Returns the edge that arrives at one of the border's points, and the one that leaves it.
pub fn Border.edges_at(self, point: Point) -> [Segment; 2] {
  claim result[0].to == point and result[1].from == point
  claim every index in 0..@ring().size {
    edge = @edge_at(index)
    (edge.to == point) == (edge == result[0]) and (edge.from == point) == (edge == result[1])
  }

  claim @runs_along(result[0]) and @runs_along(result[1])

  spot = @spot_of(point)
  spec index = index_of(@sides, spot.side, spot.step)
  proof spot_in_ring(@sides, spot.side, spot.step)
  proof edges_at_index(self, index)
  before = @oriented(Segment { from: @point_before(spot), to: point })
  after = @oriented(Segment { from: point, to: @point_after(spot) })
  if before.to == point { [before, after] } else { [after, before] }
}

pub fn Border.has_edge(self, edge: Segment) -> Bool {
  claim result == @runs_along(edge)

  @has(edge.from) and @edges_at(edge.from)[1] == edge
}

// Returns the edges whose boxes overlap the area.
pub fn Border.edges_near(self, area: Bounds) -> List<Segment> {
  claim every index in 0..@ring().size {
    if Bounds.of_segment(@edge_at(index)).overlaps(area) { result.has(@edge_at(index)) }
  }

  var edges = List<Segment>()
  nearby = @tree.search(area.padded(@tolerance))
  for done, side in nearby {
    invariant every earlier in nearby[..done] {
      @has_listed(earlier, @sides[earlier].added.size + 1, area, edges)
    }

    @add_edges_near(side, area, edit edges)
  }

  prove every index in 0..@ring().size {
    if Bounds.of_segment(@edge_at(index)).overlaps(area) { edges.has(@edge_at(index)) }
  } by {
    side = side_at(@sides, index)
    step = index - index_of(@sides, side, 0)
    edge_stays_in_box(self, side, step)
    prove nearby.has(side)
  }

  edges
}

fn Border.add_edges_near(self, side: Size, area: Bounds, edit edges: List<Segment>) {
  claim side < @sides.size and @has_listed(side, @sides[side].added.size + 1, area, edges)
  claim every edge in old edges { edges.has(edge) }

  var from = @sides[side].start
  for step in 0..@sides[side].added.size + 1 {
    invariant @has_listed(side, step, area, edges), every edge in old edges { edges.has(edge) }
    invariant step > @sides[side].added.size or from == point_at(@sides, side, step)

    proof spot_in_ring(@sides, side, step)
    edge = Segment { from, to: @point_after(Spot { side, step }) }
    if Bounds.of_segment(edge).overlaps(area) { edges.push(@oriented(edge)) }
    from = edge.to
  }
}

// Returns an edge that the point lies on, if there is one.
pub fn Border.edge_through(self, point: Point) -> Segment? {
  claim if result is some(edge) { comes_within(edge, 0, point) } else { not @passes(point) }

  prove every index in 0..@ring().size {
    if comes_within(@edge_at(index), 0, point) {
      Bounds.of_segment(@edge_at(index)).overlaps(Bounds.of_point(point))
    }
  } by {
    geometry.near_spans_overlap(@edge_at(index), 0, point)
  }

  @edges_near(Bounds.of_point(point)).first_where(edge => edge.is_within(0, point))
}

// Whether the point is inside the district, and not on its border.
pub fn Border.surrounds(self, point: Point) -> Bool {
  (box, here) = (@bounds(), Bounds.of_point(point))
  if not box.overlaps(here) or @edge_through(point) is not none { return false }

  // Any ray would do, but a long one may run down a whole seam, and meet each of its edges.
  rays = [
    (Vector { x: 1, y: 0 }, Bounds { ..here, right: box.right }),
    (Vector { x: -1, y: 0 }, Bounds { ..here, left: box.left }),
    (Vector { x: 0, y: 1 }, Bounds { ..here, top: box.top }),
    (Vector { x: 0, y: -1 }, Bounds { ..here, bottom: box.bottom }),
  ]

  (direction, ray) = rays.min_by(((_, each)) => each.right - each.left + each.top - each.bottom)
    else panic("there are four")
  crossings = @edges_near(ray).count(edge => {
    starts_left = direction.cross(point.toward(edge.from)) > 0
    ends_left = direction.cross(point.toward(edge.to)) > 0
    leftward = if ends_left { edge } else { edge.reversed() }
    starts_left != ends_left and leftward.direction().cross(leftward.from.toward(point)) > 0
  })

  crossings % 2 == 1
}

// Whether a direction, taken from one of the border's points, heads into its district or along the
// same side of its edge.
pub fn Border.leads_into(self, point: Point, direction: Vector) -> Bool {
  [arriving, leaving] = @edges_at(point)
  leaving.direction().turns_sooner_to(direction, arriving.reversed().direction())
}

// Returns where the volunteer drew this point, or none if it was added.
pub fn Border.drawn_at(self, point: Point) -> Point? {
  spot = @spot_of(point)
  if spot.step == 0 { @outline.corners[spot.side].at } else { none }
}

// Returns the edge that the volunteer drew, of which this one is now a piece.
pub fn Border.drawn_edge(self, edge: Segment) -> Segment {
  @oriented(@outline.edge(@spot_of(@oriented(edge).from).side))
}

// Whether the outline, as it was drawn, comes within the limit of this point. Nearly every corner
// asks this, so unlike `drawn_edges_within` it stops at the first such edge, and collects none.
pub fn Border.was_within(self, limit: Distance, point: Point) -> Bool {
  nearby = @tree.search(Bounds.of_point(point).padded(limit))
  nearby.any(side => @outline.edge(side).is_within(limit, point))
}

// Returns the edges that the volunteer drew within the limit of this point.
pub fn Border.drawn_edges_within(self, limit: Distance, point: Point) -> List<Segment> {
  nearby = @tree.search(Bounds.of_point(point).padded(limit))
  nearby.map(side => @oriented(@outline.edge(side))).filter(edge => edge.is_within(limit, point))
}

pub fn Border.is_verified(self, point: Point) -> Bool {
  spot = @spot_of(point)
  spot.step == 0 and @outline.corners[spot.side].is_verified
}

// Distances are measured from the drawn outline, so that small edits can't add up to a large one.
fn Border.placing_refusal(self, spot: Spot, point: Point) -> Refusal? {
  if spot.step > 0 {
    return if @outline.edge(spot.side).is_within(@tolerance, point) { none } else { :too_far }
  }

  corner = @outline.corners[spot.side]
  if corner.is_verified { return :verified }
  if corner.at.is_within(@tolerance, point) { none } else { :too_far }
}

// An edit takes out one or two edges, and joins the loose ends through a new point.
pub data Detour { removed: List<Segment>, first: Segment, second: Segment }

fn Detour.new(removed: [Segment], through: Point) -> Detour {
  Detour {
    removed,
    first: Segment { from: removed[0].from, to: through },
    second: Segment { from: through, to: removed[removed.size - 1].to },
  }
}

// A box that holds both the old way and the new.
pub fn Detour.bounds(self) -> Bounds {
  Bounds.of_segment(@first)
    .joined(Bounds.of_segment(@second))
    .joined(Bounds.of_segment(@removed[0]))
}

// Returns the spot that an edit fills, and the way that the border then runs.
fn Border.plan(self, change: Edit) -> (Spot, Detour) {
  claim @is_plan(change, result.0, result.1)

  match change {
    :move(from, to) => {
      spot = @spot_of(from)
      proof spot_in_ring(@sides, spot.side, spot.step)
      (spot, Detour(@edges_at(from), to))
    }
    :insert(edge, point) => {
      if not @has_edge(edge) {
        panic("a point is only inserted in one of the border's edges")
      }

      before = @spot_of(@oriented(edge).from)
      (Spot { side: before.side, step: before.step + 1 }, Detour([edge], point))
    }
  }
}

pub fn Border.detour(self, change: Edit) -> Detour { @plan(change).1 }

// This is zero or less if the detour flattens the outline, or turns it inside out.
fn Border.twice_area_with(self, detour: Detour) -> i128 {
  claim result == @area_with(detour)

  added = detour.first.swept_area() + detour.second.swept_area()
  @twice_area.abs() + added - detour.removed.sum(edge => edge.swept_area())
}

// Whether a new edge has more in common with another than the corner that joins them, if one does.
fn clashes(edge: Segment, other: Segment) -> Bool {
  claim if other != edge.reversed() { result == not are_apart(edge, other) }

  if other.to == edge.from { return other.doubles_back(edge) }
  if edge.to == other.from { return edge.doubles_back(other) }
  edge.meets(other)
}

fn Border.is_obstructed(self, edge: Segment, removed: [Segment]) -> Bool {
  proved require not @ring().has(edge.from) or not @ring().has(edge.to)
  claim if not result { @is_clear(edge, removed) }

  prove every index in 0..@ring().size {
    other = @edge_at(index)
    other != edge.reversed()
      and (are_apart(edge, other) or Bounds.of_segment(other).overlaps(Bounds.of_segment(edge)))
  } by {
    rings.distant_edges_are_apart(edge, @edge_at(index))
  }

  @edges_near(Bounds.of_segment(edge)).any(other => not removed.has(other) and clashes(edge, other))
}

fn Border.shape_refusal(self, detour: Detour) -> Refusal? {
  proved require detour.first.to == detour.second.from
  claim if result is none { @is_safe(detour) }

  Detour { removed, first, second } = detour
  if first.from == first.to or second.from == second.to { return :collapses }
  if @twice_area_with(detour) <= 0 { return :collapses }
  if @has(first.to) or first.doubles_back(second) { return :crosses_itself }
  if @is_obstructed(first, removed) or @is_obstructed(second, removed) { return :crosses_itself }
  none
}

// This judges the edit itself. A locked border also refuses those that pass.
pub fn Border.refusal(self, change: Edit) -> Refusal? {
  (spot, detour) = @plan(change)
  @placing_refusal(spot, detour.first.to) else @shape_refusal(detour)
}

// The border has gained the edit's point, and has lost none but the one that was moved.
pub spec fn is_applied(before: Border, after: Border, change: Edit) -> Bool {
  moves_only(before, after, change.moved(), change.point())
    and not before.ring().has(change.point())
    and every point: Point {
      after.ring().has(point)
        == (point == change.point() or (before.ring().has(point) and change.moved() != point))
    }
}

// No corner has moved, except one that was at `from`, which is now at `to`.
pub spec fn moves_only(before: Border, after: Border, from: Point?, to: Point) -> Bool {
  after.sides.size == before.sides.size and every index, side in before.sides {
    now = after.sides[index].start
    now == side.start or (from == side.start and now == to)
  }
}

pub fn Border.apply(edit self, change: Edit) {
  claim @outline == old @outline and @tolerance == old @tolerance

  // An edit that's refused changes nothing.
  claim if fails { identical(self, old self) }
  claim if succeeds { is_applied(old self, self, change) }

  if @outline.is_locked { fail Refusal.locked }

  (spot, detour) = @plan(change)
  point = detour.first.to
  if (@placing_refusal(spot, point) else @shape_refusal(detour)) is some(refusal) { fail refusal }

  proof if change is :move(_, _) { point_in_ring(@sides, spot.side, spot.step) }
  proof edit_keeps_shape(self, change, spot, detour)
  @twice_area = @twice_area.sign() * @twice_area_with(detour)
  @side_by_point[point] = spot.side
  edit side = @sides[spot.side]
  match change {
    :move(from, _) => {
      _ = @side_by_point.swap_remove(from)
      if spot.step == 0 { side.start = point } else { side.added[spot.step - 1] = point }
    }
    :insert(_, _) => side.added.insert(spot.step - 1, point)
  }

  prove is_edited(old @sides, @sides, change, spot)
  proof edited_ring(old @sides, @sides, change, spot)
}
