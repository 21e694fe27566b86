// Bounding boxes, and a tree of them that finds the edges near a place without visiting the rest.
import ./geometry { Point, Segment, edge_of }

// A box, which includes its sides.
pub data Bounds { left: Int, bottom: Int, right: Int, top: Int }

pub fn Bounds.of_segment(segment: Segment) -> Bounds {
  Segment { from, to } = segment
  Bounds {
    left: min(from.x, to.x),
    bottom: min(from.y, to.y),
    right: max(from.x, to.x),
    top: max(from.y, to.y),
  }
}

pub fn Bounds.of_point(point: Point) -> Bounds {
  Bounds { left: point.x, bottom: point.y, right: point.x, top: point.y }
}

pub fn Bounds.padded(self, by: Int) -> Bounds {
  Bounds { left: @left - by, bottom: @bottom - by, right: @right + by, top: @top + by }
}

pub fn Bounds.overlaps(self, other: Bounds) -> Bool {
  @left <= other.right and other.left <= @right and @bottom <= other.top and other.bottom <= @top
}

fn Bounds.joined(self, other: Bounds) -> Bounds {
  Bounds {
    left: min(@left, other.left),
    bottom: min(@bottom, other.bottom),
    right: max(@right, other.right),
    top: max(@top, other.top),
  }
}

// A binary tree over a ring's edges. Node 1 is the root, node n has the children 2n and 2n + 1, and
// the second half of the nodes are the edges. Edges that follow one another lie close together, so
// they need no sorting.
pub type EdgeTree { nodes: List<Bounds> }

pub fn EdgeTree.new(ring: [Point]) -> EdgeTree {
  require ring.size > 0

  leaves = List.filled_by(ring.size, index => Bounds.of_segment(edge_of(ring, index)))
  var nodes = leaves + leaves  // The first half is filled in below.
  for node in reverse 1..ring.size { nodes[node] = nodes[2 * node].joined(nodes[2 * node + 1]) }

  EdgeTree { nodes }
}

// The box around the whole ring.
pub fn EdgeTree.bounds(self) -> Bounds { @nodes[1] }

// Returns the position of each edge whose box overlaps the area.
pub fn EdgeTree.search(self, area: Bounds) -> List<Size> {
  var found = List<Size>()
  @search_below(1, area, edit found)
  found
}

fn EdgeTree.search_below(self, node: Int, area: Bounds, edit found: List<Size>) {
  if not @nodes[node].overlaps(area) { return }

  edge_count = @nodes.size / 2
  if node >= edge_count { return found.push(node - edge_count) }

  @search_below(2 * node, area, edit found)
  @search_below(2 * node + 1, area, edit found)
}
