// Checks that a ring of points is a proper outline, which neither crosses nor touches itself.
import ./bounds { Bounds, EdgeTree }
import ./geometry { Point, edge_of, have_common_point, meet_again }

// The numbers are positions in the ring. An edge has the position of the point that it leaves.
pub type Fault = too_few_points | repeated_point(Size) | edges_meet(Size, Size)

// The ring has at least three edges, and each has a length. None goes back over the one before it,
// and those that don't follow one another have no point in common.
pub spec fn is_simple(ring: [Point]) -> Bool {
  ring.size >= 3 and every first in 0..ring.size {
    edge = edge_of(ring, first)
    edge.from != edge.to and every second in first + 1..ring.size { are_apart(ring, first, second) }
  }
}

spec fn are_apart(ring: [Point], first: Int, second: Int) -> Bool {
  (a, b) = (edge_of(ring, first), edge_of(ring, second))
  match second - first {
    1 => not meet_again(a, b)
    gap if gap == ring.size - 1 => not meet_again(b, a)
    else => not have_common_point(a, b)
  }
}

proof fn distant_edges_are_apart(ring: [Point], first: Int, second: Int) {
  require 0 <= first < second < ring.size
  claim are_apart(ring, first, second)
    or Bounds.of_segment(edge_of(ring, second)).overlaps(Bounds.of_segment(edge_of(ring, first)))

  geometry.meeting_spans_overlap(edge_of(ring, first), edge_of(ring, second))
}

// Whether two edges of a ring have more in common than the corner that joins them, if there is one.
fn edges_clash(ring: [Point], first: Int, second: Int) -> Bool {
  require 0 <= first < second < ring.size
  claim result == not are_apart(ring, first, second)

  (a, b) = (edge_of(ring, first), edge_of(ring, second))
  if second == first + 1 { return a.doubles_back(b) }
  if first == 0 and second == ring.size - 1 { return b.doubles_back(a) }
  a.meets(b)
}

pub fn find_fault(ring: [Point]) -> Fault? {
  claim if result is none { is_simple(ring) }

  if ring.size < 3 { return :too_few_points }

  for index in 0..ring.size {
    invariant every done in 0..index { edge_of(ring, done).from != edge_of(ring, done).to }

    edge = edge_of(ring, index)
    if edge.from == edge.to { return :repeated_point(index) }
  }

  tree = EdgeTree(ring)
  for first in 0..ring.size {
    invariant every done in 0..first {
      every second in done + 1..ring.size { are_apart(ring, done, second) }
    }

    nearby = tree.search(Bounds.of_segment(edge_of(ring, first)))
    clash = nearby.first_where(second => first < second and edges_clash(ring, first, second))
    if clash is some(second) { return :edges_meet(first, second) }

    prove every second in first + 1..ring.size { are_apart(ring, first, second) } by {
      distant_edges_are_apart(ring, first, second)
    }
  }

  none
}
