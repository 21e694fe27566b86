// Shows when a ring is simple, and that it stays so when a point is moved or inserted.
part of rings

// `edges_clash`, which knows by their positions whether two edges follow one another.
spec fn clash_at(ring: [Point], first: Int, second: Int) -> Bool {
  (a, b) = (edges_of(ring)[first], edges_of(ring)[second])
  if second == first + 1 { return meet_again(a, b) }
  if first == 0 and second == ring.size - 1 { meet_again(b, a) } else { have_common_point(a, b) }
}

proof fn distant_edges_do_not_clash(ring: [Point], first: Int, second: Int) {
  require 0 <= first < second < ring.size

  (a, b) = (edges_of(ring)[first], edges_of(ring)[second])
  claim not clash_at(ring, first, second) or Bounds.of_segment(b).overlaps(Bounds.of_segment(a))

  geometry.meeting_spans_overlap(a, b)
}

pub proof fn apart_is_mutual(a: Segment, b: Segment) {
  claim are_apart(a, b) == are_apart(b, a)

  geometry.meeting_is_mutual(a, b)
}

pub proof fn apart_ignores_direction(a: Segment, b: Segment) {
  claim are_apart(a.reversed(), b.reversed()) == are_apart(a, b)

  geometry.meeting_ignores_direction(a, b)
  geometry.meeting_ignores_direction(b, a)
}

pub proof fn distant_edges_are_apart(a: Segment, b: Segment) {
  claim are_apart(a, b) or Bounds.of_segment(b).overlaps(Bounds.of_segment(a))

  geometry.meeting_spans_overlap(a, b)
}

proof fn no_clash_is_simple(ring: [Point]) {
  edges = edges_of(ring)

  require ring.size >= 3, every index in 0..ring.size { edges[index].from != edges[index].to }
  require every first in 0..ring.size {
    every second in first + 1..ring.size { not clash_at(ring, first, second) }
  }

  claim is_simple(ring)

  prove every first in 0..ring.size {
    every second in first + 1..ring.size { ring[first] != ring[second] }
  } by {
    geometry.shared_end_is_common(edges[first], edges[second])
  }

  prove every first in 0..ring.size {
    every second in first + 1..ring.size {
      are_apart(edges[first], edges[second]) and are_apart(edges[second], edges[first])
    }
  } by {
    apart_is_mutual(edges[first], edges[second])
  }
}

// A way through a new point, which keeps apart from all of a ring's edges but those it replaces.
pub spec fn is_clear_way(ring: [Point], first: Segment, second: Segment, removed: [Int]) -> Bool {
  first.to == second.from
    and not ring.has(first.to)
    and not meet_again(first, second)
    and every index, edge in edges_of(ring) {
      removed.has(index) or (are_apart(first, edge) and are_apart(second, edge))
    }
}

pub proof fn edges_after_move(ring: [Point], index: Int, point: Point) {
  require ring.size >= 3, 0 <= index < ring.size

  (before, edges) = (previous_index(index, ring.size), edges_of(ring))
  (first, second) =
    (Segment { from: ring[before], to: point }, Segment { from: point, to: edges[index].to })
  claim edges_of(ring.with_item_at(index, point))
    == edges.with_item_at(before, first).with_item_at(index, second)
}

pub proof fn move_keeps_simple(ring: [Point], index: Int, first: Segment, second: Segment) {
  require is_simple(ring), 0 <= index < ring.size

  (before, edges, moved) =
    (previous_index(index, ring.size), edges_of(ring), ring.with_item_at(index, first.to))

  require first.from == edges[before].from, second.to == edges[index].to
  require is_clear_way(ring, first, second, [before, index])

  claim is_simple(moved)
  claim twice_area_of(moved)
    == twice_area_of(ring)
      + swept_by(first)
      + swept_by(second)
      - swept_by(edges[before])
      - swept_by(edges[index])

  edges_after_move(ring, index, first.to)
  prove are_apart(first, second) and are_apart(second, first)
  prove every edge in edges { are_apart(edge, first) == are_apart(first, edge) } by {
    apart_is_mutual(edge, first)
  }
}

// The ring with a point inserted in the edge that leaves `index`.
pub spec fn with_point_after(ring: [Point], index: Int, point: Point) -> [Point] {
  ring[..index + 1] + [point] + ring[index + 1..]
}

pub proof fn edges_after_insertion(ring: [Point], index: Int, point: Point) {
  require ring.size >= 3, 0 <= index < ring.size

  edges = edges_of(ring)
  (first, second) =
    (Segment { from: ring[index], to: point }, Segment { from: point, to: edges[index].to })
  claim edges_of(with_point_after(ring, index, point))
    == edges[..index] + [first, second] + edges[index + 1..]
}

pub proof fn insertion_keeps_simple(ring: [Point], index: Int, first: Segment, second: Segment) {
  require is_simple(ring), 0 <= index < ring.size

  (edges, longer) = (edges_of(ring), with_point_after(ring, index, first.to))

  require first.from == edges[index].from, second.to == edges[index].to
  require is_clear_way(ring, first, second, [index])

  claim is_simple(longer)
  claim twice_area_of(longer)
    == twice_area_of(ring) + swept_by(first) + swept_by(second) - swept_by(edges[index])

  edges_after_insertion(ring, index, first.to)
  prove are_apart(first, second) and are_apart(second, first)
  prove every edge in edges { are_apart(edge, first) == are_apart(first, edge) } by {
    apart_is_mutual(edge, first)
  }
}
