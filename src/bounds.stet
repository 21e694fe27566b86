// Bounding boxes, and a tree of them that finds the edges near a place without visiting the rest.
import ./geometry { Point, Segment, edge_of, edges_of, max_coordinate }

// A box, which includes its sides.
pub data Bounds { left: Int, bottom: Int, right: Int, top: Int }

pub fn Bounds.of_segment(segment: Segment) -> Bounds {
  Segment { from, to } = segment
  Bounds {
    left: min(from.x, to.x),
    bottom: min(from.y, to.y),
    right: max(from.x, to.x),
    top: max(from.y, to.y),
  }
}

pub fn Bounds.of_point(point: Point) -> Bounds {
  Bounds { left: point.x, bottom: point.y, right: point.x, top: point.y }
}

pub fn Bounds.padded(self, by: Int) -> Bounds {
  Bounds { left: @left - by, bottom: @bottom - by, right: @right + by, top: @top + by }
}

pub fn Bounds.overlaps(self, other: Bounds) -> Bool {
  @left <= other.right and other.left <= @right and @bottom <= other.top and other.bottom <= @top
}

// The part that two overlapping boxes have in common.
pub fn Bounds.common(self, other: Bounds) -> Bounds {
  Bounds {
    left: max(@left, other.left),
    bottom: max(@bottom, other.bottom),
    right: min(@right, other.right),
    top: min(@top, other.top),
  }
}

pub fn Bounds.joined(self, other: Bounds) -> Bounds {
  Bounds {
    left: min(@left, other.left),
    bottom: min(@bottom, other.bottom),
    right: max(@right, other.right),
    top: max(@top, other.top),
  }
}

pub spec fn Bounds.covers(self, other: Bounds) -> Bool {
  @left <= other.left and other.right <= @right and @bottom <= other.bottom and other.top <= @top
}

spec fn Bounds.is_on_grid(self) -> Bool {
  every side in [@left, @bottom, @right, @top] { -max_coordinate <= side <= max_coordinate }
}

// A binary tree over a ring's edges. Node 1 is the root, node n has the children 2n and 2n + 1, and
// the second half of the nodes are the edges. Edges that follow one another lie close together, so
// they need no sorting.
pub type EdgeTree { nodes: List<Bounds> }
  claim @nodes.size >= 2 and @nodes.size % 2 == 0
  claim every node in 2..@nodes.size { @nodes[node / 2].covers(@nodes[node]) }
  claim every node in @nodes { node.is_on_grid() }

pub spec fn EdgeTree.edge_count(self) -> Int { @nodes.size / 2 }
pub spec fn EdgeTree.box_of(self, edge: Int) -> Bounds { @nodes[@edge_count() + edge] }

pub spec fn EdgeTree.is_of(self, ring: [Point]) -> Bool {
  @edge_count() == ring.size
    and every edge in 0..ring.size { @box_of(edge) == Bounds.of_segment(edges_of(ring)[edge]) }
}

// Whether `node` is `top` or one of its descendants.
spec fn is_under(node: Int, top: Int) -> Bool {
  claim if result { top <= node }

  node == top or (node > top and node > 1 and is_under(node / 2, top))
}

proof fn all_are_under_root(node: Int) {
  require node >= 1
  claim is_under(node, 1)

  if node > 1 { all_are_under_root(node / 2) }
}

proof fn is_under_a_child(node: Int, top: Int) {
  require top >= 1
  claim if is_under(node, top) {
    node == top or is_under(node, 2 * top) or is_under(node, 2 * top + 1)
  }

  if node > top { is_under_a_child(node / 2, top) }
}

proof fn covers_all_under(tree: EdgeTree, node: Int, top: Int) {
  require 1 <= top < tree.nodes.size, node < tree.nodes.size
  claim if is_under(node, top) { tree.nodes[top].covers(tree.nodes[node]) }

  if node > top { covers_all_under(tree, node / 2, top) }
}

pub fn EdgeTree.new(ring: [Point]) -> EdgeTree {
  require ring.size > 0
  claim result.is_of(ring)

  leaves = List.filled_by(ring.size, index => Bounds.of_segment(edge_of(ring, index)))
  var nodes = leaves + leaves  // The first half is filled in below.
  for node in reverse 1..ring.size { nodes[node] = nodes[2 * node].joined(nodes[2 * node + 1]) }

  EdgeTree { nodes }
}

// The box around the whole ring.
pub fn EdgeTree.bounds(self) -> Bounds { @nodes[1] }

pub proof fn bounds_cover_edge(tree: EdgeTree, edge: Int) {
  require 0 <= edge < tree.edge_count()
  claim tree.bounds().covers(tree.box_of(edge))

  all_are_under_root(tree.edge_count() + edge)
  covers_all_under(tree, tree.edge_count() + edge, 1)
}

// Returns the position of each edge whose box overlaps the area.
pub fn EdgeTree.search(self, area: Bounds) -> List<Size> {
  claim every edge in 0..@edge_count() {
    if @box_of(edge).overlaps(area) { result.has(edge) }
  }

  prove every edge in 0..@edge_count() { is_under(@edge_count() + edge, 1) } by {
    all_are_under_root(@edge_count() + edge)
  }

  var found = List<Size>()
  @search_below(1, area, edit found)
  found
}

fn EdgeTree.search_below(self, node: Int, area: Bounds, edit found: List<Size>) {
  proved require 1 <= node < @nodes.size
  claim every edge in old found { found.has(edge) }
  claim every edge in 0..@edge_count() {
    if is_under(@edge_count() + edge, node) and @box_of(edge).overlaps(area) { found.has(edge) }
  }

  prove every edge in 0..@edge_count() {
    leaf = @edge_count() + edge
    if is_under(leaf, node) {
      @nodes[node].covers(@nodes[leaf])
        and (leaf == node or is_under(leaf, 2 * node) or is_under(leaf, 2 * node + 1))
    }
  } by {
    covers_all_under(self, @edge_count() + edge, node)
    is_under_a_child(@edge_count() + edge, node)
  }

  if not @nodes[node].overlaps(area) { return }

  edge_count = @nodes.size / 2
  if node >= edge_count { return found.push(node - edge_count) }

  @search_below(2 * node, area, edit found)
  @search_below(2 * node + 1, area, edit found)
}
