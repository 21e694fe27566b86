// Shows that an edit which a border doesn't refuse keeps its shape sound. Most of this relates a
// side and a step to a position in the whole ring.
part of border

spec fn is_spot(sides: [Side], side: Int, step: Int) -> Bool {
  0 <= side < sides.size and 0 <= step <= sides[side].added.size
}

spec fn point_at(sides: [Side], side: Int, step: Int) -> Point {
  if step == 0 { sides[side].start } else { sides[side].added[step - 1] }
}

// The position in the whole ring of a side's point.
spec fn index_of(sides: [Side], side: Int, step: Int) -> Int { ring_of(sides[..side]).size + step }

proof fn ring_around(sides: [Side], side: Int) {
  require 0 <= side < sides.size
  claim ring_of(sides[..side + 1])
    == ring_of(sides[..side]) + [sides[side].start] + sides[side].added
  claim ring_of(sides) == ring_of(sides[..side + 1]) + ring_of(sides[side + 1..])

  prove sides == sides[..side + 1] + sides[side + 1..]
}

proof fn point_in_ring(sides: [Side], side: Int, step: Int) {
  require is_spot(sides, side, step)

  index = index_of(sides, side, step)
  claim 0 <= index < ring_of(sides).size and ring_of(sides)[index] == point_at(sides, side, step)
}

pub proof fn corner_is_in_ring(border: Border, side: Int) {
  require 0 <= side < border.sides.size
  claim border.ring().has(border.sides[side].start)
}

proof fn sides_connect(sides: [Side], side: Int) {
  require 0 <= side < sides.size
  claim next_index(index_of(sides, side, sides[side].added.size), ring_of(sides).size)
    == index_of(sides, next_index(side, sides.size), 0)
}

proof fn spot_in_ring(sides: [Side], side: Int, step: Int) {
  require is_spot(sides, side, step)

  (ring, index) = (ring_of(sides), index_of(sides, side, step))
  (previous, next) = (previous_index(side, sides.size), next_index(side, sides.size))
  claim 0 <= index < ring.size and ring[index] == point_at(sides, side, step)
  claim ring[next_index(index, ring.size)]
    == if step < sides[side].added.size {
      point_at(sides, side, step + 1)
    } else {
      sides[next].start
    }

  claim ring[previous_index(index, ring.size)]
    == if step > 0 {
      point_at(sides, side, step - 1)
    } else {
      point_at(sides, previous, sides[previous].added.size)
    }

  point_in_ring(sides, side, step)
  if step == sides[side].added.size { point_in_ring(sides, next, 0) }
  if step == 0 { sides_connect(sides, previous) }
}

// The side that holds a position of the ring.
spec fn side_at(sides: [Side], index: Int) -> Int {
  opaque

  require 0 <= index < ring_of(sides).size
  claim 0 <= result < sides.size and is_spot(sides, result, index - index_of(sides, result, 0))

  last = sides.size - 1
  proof ring_around(sides, last)
  if index >= index_of(sides, last, 0) { return last }

  side = side_at(sides[..last], index)
  prove sides[..last][..side] == sides[..side]
  side
}

// `edges` has those of a side's first edges whose boxes overlap the area.
spec fn Border.has_listed(self, side: Int, count: Int, area: Bounds, edges: [Segment]) -> Bool {
  0 <= side < @sides.size
    and every index in index_of(@sides, side, 0)..index_of(@sides, side, count) {
      if index < @ring().size and Bounds.of_segment(@edge_at(index)).overlaps(area) {
        edges.has(@edge_at(index))
      }
    }
}

proof fn corner_stays_in_box(outline: Outline, sides: [Side], tolerance: Distance, side: Int) {
  require keeps_corners(outline, sides, tolerance), 0 <= side < sides.size
  claim Bounds.of_point(outline.corners[side].at)
    .padded(tolerance)
    .overlaps(Bounds.of_point(sides[side].start))
}

// This is why the tree of drawn edges serves for the edited ones.
proof fn edge_stays_in_box(border: Border, side: Int, step: Int) {
  require is_spot(border.sides, side, step)

  index = index_of(border.sides, side, step)
  claim index < border.ring().size
  claim border.tree.box_of(side)
    .padded(border.tolerance)
    .covers(Bounds.of_segment(border.edge_at(index)))

  (sides, drawn) = (border.sides, edges_of(border.outline.ring())[side])
  spot_in_ring(sides, side, step)
  corner_stays_in_box(border.outline, sides, border.tolerance, side)

  // The side's last edge ends at the next side's corner.
  corner_stays_in_box(border.outline, sides, border.tolerance, next_index(side, sides.size))
  if step > 0 {
    geometry.near_spans_overlap(drawn, border.tolerance, sides[side].added[step - 1])
  }

  if step < sides[side].added.size {
    geometry.near_spans_overlap(drawn, border.tolerance, sides[side].added[step])
  }
}

proof fn edge_is_in_bounds(border: Border, index: Int) {
  require 0 <= index < border.ring().size
  claim border.bounds().covers(Bounds.of_segment(border.edge_at(index)))

  side = side_at(border.sides, index)
  edge_stays_in_box(border, side, index - index_of(border.sides, side, 0))
  bounds.bounds_cover_edge(border.tree, side)
}

pub proof fn points_are_in_bounds(border: Border, point: Point) {
  spec is_inside = border.bounds().covers(Bounds.of_point(point))
  claim if border.ring().has(point) or border.passes(point) { is_inside }

  prove every index in 0..border.ring().size {
    if border.ring()[index] == point or comes_within(border.edge_at(index), 0, point) { is_inside }
  } by {
    edge_is_in_bounds(border, index)
    geometry.near_spans_overlap(border.edge_at(index), 0, point)
  }
}

// A point is an end of just two edges.
proof fn edges_at_index(border: Border, index: Int) {
  require 0 <= index < border.ring().size

  (ring, before) = (border.ring(), previous_index(index, border.ring().size))
  claim ring.size >= 3
  claim every other, edge in edges_of(ring) {
    (edge.from == ring[index]) == (other == index) and (edge.to == ring[index]) == (other == before)
  }

  claim border.runs_along(border.edge_at(index)) and border.runs_along(border.edge_at(before))
}

// The spot is where the edit happens, and the detour replaces just the edges that are there.
spec fn Border.is_plan(self, change: Edit, spot: Spot, detour: Detour) -> Bool {
  Detour { removed, first, second } = detour
  step = if change is :move(_, _) { spot.step } else { spot.step - 1 }
  if not is_spot(@sides, spot.side, step) { return false }

  index = index_of(@sides, spot.side, step)
  if index >= @ring().size or removed.size == 0 { return false }

  (before, after) = (@edge_at(previous_index(index, @ring().size)), @edge_at(index))
  is_removed = match change {
    :move(from, _) => from == @ring()[index]
      and removed == if @twice_area < 0 { [after, before] } else { [before, after] }
    :insert(edge, _) => edge == after and removed == [after]
  }

  is_removed
    and first == Segment { from: removed[0].from, to: change.point() }
    and second == Segment { from: change.point(), to: removed[removed.size - 1].to }
}

spec fn Border.is_clear(self, edge: Segment, removed: [Segment]) -> Bool {
  every index in 0..@ring().size {
    removed.has(@edge_at(index)) or are_apart(edge, @edge_at(index))
  }
}

spec fn Border.area_with(self, detour: Detour) -> Int {
  Detour { removed, first, second } = detour
  max(@twice_area, -@twice_area)
    + swept_by(first)
    + swept_by(second)
    - removed.sum(edge => swept_by(edge))
}

// What's known of a detour that `shape_refusal` lets through.
spec fn Border.is_safe(self, detour: Detour) -> Bool {
  Detour { removed, first, second } = detour
  @area_with(detour) > 0
    and not @ring().has(first.to)
    and not geometry.meet_again(first, second)
    and @is_clear(first, removed)
    and @is_clear(second, removed)
}

spec fn ring_after(sides: [Side], change: Edit, spot: Spot) -> [Point] {
  index = index_of(sides, spot.side, spot.step)
  match change {
    :move(_, point) => ring_of(sides).with_item_at(index, point)
    :insert(_, point) => with_point_after(ring_of(sides), index - 1, point)
  }
}

// The detour's edges, as they run in the order of the file.
spec fn Border.first_in_file(self, detour: Detour) -> Segment {
  if @twice_area < 0 { detour.second.reversed() } else { detour.first }
}

spec fn Border.second_in_file(self, detour: Detour) -> Segment {
  if @twice_area < 0 { detour.first.reversed() } else { detour.second }
}

proof fn safe_way_is_clear(border: Border, detour: Detour, removed: [Int]) {
  require border.is_safe(detour), detour.first.to == detour.second.from
  require every index in 0..border.ring().size {
    removed.has(index) or not detour.removed.has(border.edge_at(index))
  }

  (first, second) = (border.first_in_file(detour), border.second_in_file(detour))
  claim is_clear_way(border.ring(), first, second, removed)

  geometry.meeting_ignores_direction(detour.first, detour.second)
  prove every index, edge in edges_of(border.ring()) {
    removed.has(index) or (are_apart(first, edge) and are_apart(second, edge))
  } by {
    rings.apart_ignores_direction(detour.first, border.edge_at(index))

    // In a clockwise file, the two edges also change places.
    rings.apart_ignores_direction(detour.second, border.edge_at(index))
  }
}

proof fn edit_keeps_shape(border: Border, change: Edit, spot: Spot, detour: Detour) {
  require border.is_plan(change, spot, detour), border.is_safe(detour)

  after = ring_after(border.sides, change, spot)
  claim is_simple(after)
  claim twice_area_of(after)
    == if border.twice_area < 0 { -border.area_with(detour) } else { border.area_with(detour) }
  claim every point: Point {
    after.has(point)
      == (point == change.point() or (border.ring().has(point) and change.moved() != point))
  }

  (ring, index) = (border.ring(), index_of(border.sides, spot.side, spot.step))
  (first, second) = (border.first_in_file(detour), border.second_in_file(detour))
  if change is :move(_, _) {
    edges_at_index(border, index)
    edges_at_index(border, previous_index(index, ring.size))
    safe_way_is_clear(border, detour, [previous_index(index, ring.size), index])
    rings.move_keeps_simple(ring, index, first, second)
  } else {
    edges_at_index(border, index - 1)
    safe_way_is_clear(border, detour, [index - 1])
    rings.insertion_keeps_simple(ring, index - 1, first, second)
  }
}

// What `apply` does to the sides, which `edited_ring` shows to be `ring_after`.
spec fn is_edited(before: [Side], after: [Side], change: Edit, spot: Spot) -> Bool {
  step = if change is :move(_, _) { spot.step } else { spot.step - 1 }
  if not is_spot(before, spot.side, step) or after.size != before.size { return false }

  (was, now) = (before[spot.side], after[spot.side])
  (old_points, new_points) = ([was.start] + was.added, [now.start] + now.added)
  after == before.with_item_at(spot.side, now)
    and new_points == match change {
      :move(_, point) => old_points.with_item_at(step, point)
      :insert(_, point) => with_point_after(old_points, step, point)
    }
}

proof fn edited_ring(before: [Side], after: [Side], change: Edit, spot: Spot) {
  require is_edited(before, after, change, spot)
  claim ring_of(after) == ring_after(before, change, spot)

  ring_around(before, spot.side)
  ring_around(after, spot.side)
  prove after[..spot.side] == before[..spot.side]
    and after[spot.side + 1..] == before[spot.side + 1..]
}
