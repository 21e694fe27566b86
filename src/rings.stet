// Checks that a ring of points is a proper outline, which neither crosses nor touches itself.
part proofs/rings

import ./bounds { Bounds, EdgeTree }
import ./geometry {
  Point, Segment, edge_of, edges_of, have_common_point, meet_again, next_index, previous_index,
  swept_by, twice_area_of,
}

// The numbers are positions in the ring. An edge has the position of the point that it leaves.
pub type Fault = too_few_points | repeated_point(Size) | edges_meet(Size, Size)

// The ring has at least three points, which all differ, and its edges keep apart.
pub spec fn is_simple(ring: [Point]) -> Bool {
  opaque
  edges = edges_of(ring)
  ring.size >= 3 and every first in 0..ring.size {
    every second in 0..ring.size {
      first == second or (ring[first] != ring[second] and are_apart(edges[first], edges[second]))
    }
  }
}

// Two edges have no point in common, except a corner where one ends and the other starts.
pub spec fn are_apart(a: Segment, b: Segment) -> Bool {
  opaque
  if a.to != b.from and b.to != a.from { return not have_common_point(a, b) }
  not (a.to == b.from and meet_again(a, b)) and not (b.to == a.from and meet_again(b, a))
}

// Whether two edges of a ring have more in common than the corner that joins them, if there is one.
fn edges_clash(ring: [Point], first: Int, second: Int) -> Bool {
  require 0 <= first < second < ring.size
  claim result == clash_at(ring, first, second)

  (a, b) = (edge_of(ring, first), edge_of(ring, second))
  if second == first + 1 { return a.doubles_back(b) }
  if first == 0 and second == ring.size - 1 { return b.doubles_back(a) }
  a.meets(b)
}

pub fn find_fault(ring: [Point]) -> Fault? {
  claim if result is none { is_simple(ring) }

  if ring.size < 3 { return :too_few_points }

  for index in 0..ring.size {
    invariant every done in 0..index { edges_of(ring)[done].from != edges_of(ring)[done].to }

    edge = edge_of(ring, index)
    if edge.from == edge.to { return :repeated_point(index) }
  }

  tree = EdgeTree(ring)
  for first in 0..ring.size {
    nearby = tree.search(Bounds.of_segment(edge_of(ring, first)))
    clash = nearby.first_where(second => first < second and edges_clash(ring, first, second))
    if clash is some(second) { return :edges_meet(first, second) }

    prove every second in first + 1..ring.size { not clash_at(ring, first, second) } by {
      distant_edges_do_not_clash(ring, first, second)
    }
  }

  proof no_clash_is_simple(ring)
  none
}
