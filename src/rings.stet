// Checks that a ring of points is a proper outline, which neither crosses nor touches itself.
import ./bounds { Bounds, EdgeTree }
import ./geometry { Point, edge_of }

// The numbers are positions in the ring. An edge has the position of the point that it leaves.
pub type Fault = too_few_points | repeated_point(Size) | edges_meet(Size, Size)

// Whether two edges of a ring have more in common than the corner that joins them, if there is one.
fn edges_clash(ring: [Point], first: Int, second: Int) -> Bool {
  require 0 <= first < second < ring.size

  (a, b) = (edge_of(ring, first), edge_of(ring, second))
  if second == first + 1 { return a.doubles_back(b) }
  if first == 0 and second == ring.size - 1 { return b.doubles_back(a) }
  a.meets(b)
}

pub fn find_fault(ring: [Point]) -> Fault? {
  if ring.size < 3 { return :too_few_points }

  for index in 0..ring.size {
    edge = edge_of(ring, index)
    if edge.from == edge.to { return :repeated_point(index) }
  }

  tree = EdgeTree(ring)
  for first in 0..ring.size {
    for second in tree.search(Bounds.of_segment(edge_of(ring, first))) {
      if first < second and edges_clash(ring, first, second) { return :edges_meet(first, second) }
    }
  }

  none
}
