// All the borders together. A point that several of them have is treated as one, so what has been
// stitched never comes apart. Borders are known by their positions in the list.
import ./border { Border, Edit, Refusal }
import ./geometry { Distance, Point, Segment }
import ./outline { Outline }
import ./rings { is_simple }

// Edits that make several borders meet at one point. Either all are made, or none is.
pub data Join { point: Point, moved: Point?, split: Segment? }

pub data Refused { border: Size, why: Refusal }

// Whatever has the lower standing gives way. Trust comes first, then being a verified corner, and
// then coming earlier in the list.
pub type Standing { trust: Int, is_verified: Bool, earliness: Int }

pub Standing is Ordered

pub type Atlas {
  pub readonly tolerance: Distance,
  pub readonly borders: List<Border>,
  owners: Map<Point, List<Size>>,
}

// There's a border for each of these outlines, and it's held to this tolerance.
pub spec fn Atlas.is_of(self, outlines: [Outline], tolerance: Distance) -> Bool {
  @borders.size == outlines.size and every index, border in @borders {
    border.outline == outlines[index] and border.tolerance == tolerance
  }
}

// The two have the same drawn outlines and tolerances, however they've been edited.
pub spec fn Atlas.is_like(self, other: Atlas) -> Bool {
  @borders.size == other.borders.size and every index, border in @borders {
    border.outline == other.borders[index].outline
      and border.tolerance == other.borders[index].tolerance
  }
}

pub fn Atlas.new(outlines: [Outline], tolerance: Distance) -> Atlas {
  proved require every outline in outlines { is_simple(outline.ring()) }
  claim result.is_of(outlines, tolerance)

  var owners = Map<Point, List<Size>>()
  for index, outline in outlines {
    for corner in outline.corners { owners.get_or_insert(corner.at, []).push(index) }
  }

  Atlas { tolerance, borders: outlines.map(outline => Border(outline, tolerance)), owners }
}

// The borders that have this point, of which there has to be one.
pub fn Atlas.owners_of(self, point: Point) -> [Size] {
  @owners.get(point) else panic("some border has this point")
}

// The borders that have this edge with their district on its left.
pub fn Atlas.owners_of_edge(self, edge: Segment) -> List<Size> {
  @owners_of(edge.from).filter(owner => @borders[owner].has_edge(edge))
}

// An edge is open until there's a district on its other side too. Only open edges need stitching.
pub fn Atlas.is_open(self, edge: Segment) -> Bool {
  not @owners_of(edge.to).any(owner => @borders[owner].has_edge(edge.reversed()))
}

pub fn Atlas.open_edges_at(self, border: Size, point: Point) -> List<Segment> {
  @borders[border].edges_at(point).filter(edge => @is_open(edge))
}

pub fn Atlas.has_common_owner(self, first: Point, second: Point) -> Bool {
  @owners_of(first).any(owner => @borders[owner].has(second))
}

fn Atlas.standing(self, border: Size, is_verified: Bool) -> Standing {
  Standing { trust: @borders[border].outline.trust, is_verified, earliness: -border }
}

pub fn Atlas.standing_of(self, point: Point) -> Standing {
  standings = @owners_of(point).map(owner => @standing(owner, @borders[owner].is_verified(point)))
  standings.max() else panic("a point has an owner")
}

pub fn Atlas.standing_of_edge(self, edge: Segment) -> Standing {
  standings = @owners_of_edge(edge).map(owner => @standing(owner, false))
  standings.max() else panic("an edge has an owner")
}

fn Atlas.edits_of(self, join: Join) -> List<(Size, Edit)> {
  var edits = List<(Size, Edit)>()
  if join.moved is some(from) {
    for owner in @owners_of(from) { edits.push((owner, :move(from, join.point))) }
  }

  if join.split is some(edge) {
    for owner in @owners_of_edge(edge) { edits.push((owner, :insert(edge, join.point))) }
  }

  edits
}

// Whether a corner that's now at this point was drawn within the tolerance of a border's outline.
fn Atlas.was_drawn_near(self, point: Point, border: Size) -> Bool {
  @owners_of(point).any(owner => {
    @borders[owner].drawn_at(point) is some(drawn) and @borders[border].was_near(drawn)
  })
}

// Returns a border that the join would reach across a gap that was drawn wider than the tolerance.
// Earlier joins may have narrowed such a gap, by moving one of its sides.
fn Atlas.find_distant_border(self, join: Join) -> Size? {
  corner = join.moved else join.point
  if join.split is some(edge) {
    distant = @owners_of_edge(edge).first_where(owner => not @was_drawn_near(corner, owner))
    if distant is some(border) { return border }
  }

  if corner == join.point or not @owners.has(join.point) { return none }

  is_near = @owners_of(join.point).any(owner => @was_drawn_near(corner, owner))
    or @owners_of(corner).any(owner => @was_drawn_near(join.point, owner))
  if is_near { none } else { @owners_of(corner)[0] }
}

pub fn Atlas.refusal(self, join: Join) -> Refused? {
  for (border, change) in @edits_of(join) {
    if @borders[border].refusal(change) is some(why) { return Refused { border, why } }
  }

  @find_distant_border(join).map(border => Refused { border, why: :drawn_apart })
}

// Returns false, and changes nothing, if any border refuses. No border may have both the point
// that's moved and the edge that's split, since each edit is judged by itself.
pub fn Atlas.try_join(edit self, join: Join) -> Bool {
  claim @is_like(old self)
  claim if not result { identical(self, old self) }

  if @refusal(join) is not none { return false }

  for (border, change) in @edits_of(join) {
    @borders[border].apply(change) catch _ { panic("each border has agreed to its one edit") }
    @owners.get_or_insert(join.point, []).push(border)
  }

  if join.moved is some(from) { _ = @owners.swap_remove(from) }
  true
}
