// All the borders together. A point that several of them have is treated as one, so what has been
// stitched never comes apart. Borders are known by their positions in the list.
import ./banks
import ./border { Border, Edit, Refusal, corner_is_in_ring, is_applied, moves_only }
import ./geometry { Distance, Point, Segment, max_distance }
import ./keep { Keeps }
import ./outline { Outline }
import ./rings { is_simple }

// The ways to make several borders meet at one point. A join edits every border that has its corner
// or its edge, and either all of those edits are made, or none is.
pub type Join =
  // A corner moves to a better one.
  | snap(corner: Point, to: Point)
  // A corner goes to a point of a better edge, which gets that point. It may be there already.
  | land(corner: Point, to: Point, edge: Segment)
  // A corner stays where it is, and an edge bends to get it.
  | insert(corner: Point, edge: Segment)

// Where the corner is before the join.
pub fn Join.corner(self) -> Point {
  match self {
    :snap(corner, _) | :land(corner, _, _) | :insert(corner, _) => corner
  }
}

// Where the borders meet after it.
pub fn Join.point(self) -> Point {
  match self {
    :snap(_, point) | :land(_, point, _) | :insert(point, _) => point
  }
}

// The point that its borders give up, if the corner moves.
pub fn Join.moved(self) -> Point? {
  match self {
    :snap(corner, _) => corner
    :land(corner, to, _) => if corner == to { none } else { corner }
    :insert(_, _) => none
  }
}

// The edge that gets a new point, if one does.
pub fn Join.split(self) -> Segment? {
  match self {
    :snap(_, _) => none
    :land(_, _, edge) | :insert(_, edge) => edge
  }
}

pub data Refused { border: Size, why: Refusal }

// Whatever has the lower standing gives way. Trust comes first, then being a verified corner, and
// then coming earlier in the list.
pub type Standing { pub readonly trust: Int, is_verified: Bool, earliness: Int }

pub Standing is Ordered

pub type Atlas {
  pub readonly tolerance: Distance,
  pub readonly borders: List<Border>,
  pub readonly keeps: Keeps,
  owners: Map<Point, List<Size>>,
}
  claim every point: Point {
    every index: Size {
      is_filed(@owners, point, index) == has_point(@borders, index, point)
    }
  }
  claim respects_trust(@borders)

// A corner that has moved is now a point of another outline, which is trusted at least as much.
pub spec fn respects_trust(borders: [Border]) -> Bool {
  every index in 0..borders.size {
    every corner in 0..borders[index].sides.size { has_reason_to_be(borders, index, corner) }
  }
}

spec fn has_reason_to_be(borders: [Border], index: Int, corner: Int) -> Bool {
  require 0 <= index < borders.size, 0 <= corner < borders[index].sides.size

  (outline, now) = (borders[index].outline, borders[index].sides[corner].start)
  now == outline.corners[corner].at or any other in 0..borders.size {
    other != index
      and has_point(borders, other, now)
      and borders[other].outline.trust >= outline.trust
  }
}

spec fn is_filed(owners: Map<Point, List<Size>>, point: Point, border: Int) -> Bool {
  owners.get(point) is some(listed) and any owner in listed { owner == border }
}

pub spec fn has_point(borders: [Border], index: Int, point: Point) -> Bool {
  0 <= index < borders.size and borders[index].ring().has(point)
}

pub spec fn has_edge(borders: [Border], index: Int, edge: Segment) -> Bool {
  0 <= index < borders.size and borders[index].runs_along(edge)
}

// There's a border for each of these outlines, and it's held to this tolerance.
pub spec fn Atlas.is_of(self, outlines: [Outline], tolerance: Distance) -> Bool {
  @borders.size == outlines.size and every index, border in @borders {
    border.outline == outlines[index] and border.tolerance == tolerance
  }
}

// The two have the same drawn outlines and tolerances, however they've been edited.
pub spec fn Atlas.is_like(self, other: Atlas) -> Bool {
  @borders.size == other.borders.size and every index, border in @borders {
    border.outline == other.borders[index].outline
      and border.tolerance == other.borders[index].tolerance
  }
}

fn file_point(edit owners: Map<Point, List<Size>>, border: Size, at: Point) {
  claim every point: Point {
    every owner: Size {
      is_filed(owners, point, owner)
        == (is_filed(old owners, point, owner) or (point == at and owner == border))
    }
  }

  owners.get_or_insert(at, []).push(border)
}

fn file_corners(edit owners: Map<Point, List<Size>>, border: Size, outline: Outline) {
  claim every point: Point {
    every owner: Size {
      is_filed(owners, point, owner)
        == (is_filed(old owners, point, owner) or (owner == border and outline.ring().has(point)))
    }
  }

  for done, corner in outline.corners {
    invariant every point: Point {
      every owner: Size {
        is_filed(owners, point, owner)
          == (is_filed(old owners, point, owner)
            or (owner == border and outline.ring()[..done].has(point)))
      }
    }

    file_point(edit owners, border, corner.at)
  }
}

pub fn Atlas.new(outlines: [Outline], tolerance: Distance, keeps: Keeps = Keeps([])) -> Atlas {
  proved require every outline in outlines { is_simple(outline.ring()) }
  claim result.is_of(outlines, tolerance)

  var owners = Map<Point, List<Size>>()
  for index, outline in outlines {
    invariant every point: Point {
      every owner: Size {
        is_filed(owners, point, owner) == (owner < index and outlines[owner].ring().has(point))
      }
    }

    file_corners(edit owners, index, outline)
  }

  Atlas { tolerance, borders: outlines.map(outline => Border(outline, tolerance)), keeps, owners }
}

// The tolerance counts from where a corner or an edge was drawn, and edits may have taken that as
// far again. Likewise, two corners that are this far apart may still meet at one junction.
pub fn Atlas.twice_tolerance(self) -> Distance { min(2 * @tolerance, max_distance) }

// The borders that have this point, of which there has to be one.
pub fn Atlas.owners_of(self, point: Point) -> [Size] {
  claim every index: Size { result.has(index) == has_point(@borders, index, point) }

  @owners.get(point) else panic("some border has this point")
}

// The borders that have this edge with their district on its left.
pub fn Atlas.owners_of_edge(self, edge: Segment) -> List<Size> {
  claim every index: Size { result.has(index) == has_edge(@borders, index, edge) }

  @owners_of(edge.from).filter(owner => @borders[owner].has_edge(edge))
}

// An edge is open until there's a district on its other side too. Only open edges need stitching.
pub fn Atlas.is_open(self, edge: Segment) -> Bool {
  not @owners_of(edge.to).any(owner => @borders[owner].has_edge(edge.reversed()))
}

pub fn Atlas.open_edges_at(self, border: Size, point: Point) -> List<Segment> {
  @borders[border].edges_at(point).filter(edge => @is_open(edge))
}

pub fn Atlas.has_common_owner(self, first: Point, second: Point) -> Bool {
  @owners_of(first).any(owner => @borders[owner].has(second))
}

// Whether the point is a verified corner of an outline that's trusted less than `better`.
pub fn Atlas.is_verified_by_worse(self, point: Point, better: Size) -> Bool {
  @owners_of(point).any(owner => {
    @borders[owner].outline.trust < @borders[better].outline.trust
      and @borders[owner].is_verified(point)
  })
}

fn Atlas.standing(self, border: Size, is_verified: Bool) -> Standing {
  Standing { trust: @borders[border].outline.trust, is_verified, earliness: -border }
}

pub fn Atlas.standing_of(self, point: Point) -> Standing {
  claim any index, border in @borders {
    has_point(@borders, index, point) and border.outline.trust == result.trust
  }

  claim every index, border in @borders {
    if has_point(@borders, index, point) { border.outline.trust <= result.trust }
  }

  standings = @owners_of(point).map(owner => @standing(owner, @borders[owner].is_verified(point)))
  standings.max() else panic("a point has an owner")
}

// The standing of the best corner that's at this point, which is the one that chose its place. An
// outline that only got the point added to an edge doesn't count.
pub fn Atlas.standing_of_corner(self, point: Point) -> Standing {
  standings = @owners_of(point)
    .filter(owner => @borders[owner].drawn_at(point) is not none)
    .map(owner => @standing(owner, @borders[owner].is_verified(point)))
  standings.max() else panic("every point began as a corner")
}

// The owners that have a say in where a point moves. One that's less trusted than the best corner
// there only follows.
pub fn Atlas.leaders_of(self, point: Point) -> List<Size> {
  owners = @owners_of(point)
  if owners.size == 1 { return owners }

  trust = @standing_of_corner(point).trust
  owners.filter(owner => @borders[owner].outline.trust >= trust)
}

pub fn Atlas.standing_of_edge(self, edge: Segment) -> Standing {
  claim any index, border in @borders {
    has_edge(@borders, index, edge) and border.outline.trust == result.trust
  }

  standings = @owners_of_edge(edge).map(owner => @standing(owner, false))
  standings.max() else panic("an edge has an owner")
}

fn Atlas.edits_of(self, join: Join) -> List<(Size, Edit)> {
  claim every (border, change) in result {
    change.point() == join.point() and match change {
      :move(from, _) => join.moved() == from and has_point(@borders, border, from)
      :insert(edge, _) => join.split() == edge and has_edge(@borders, border, edge)
    }
  }

  claim every border: Size {
    if join.moved() is some(from) and has_point(@borders, border, from) {
      result.has((border, :move(from, join.point())))
    }
  }

  claim every border: Size {
    if join.split() is some(edge) and has_edge(@borders, border, edge) {
      result.has((border, :insert(edge, join.point())))
    }
  }

  var edits = List<(Size, Edit)>()
  if join.moved() is some(from) {
    edits.append(@owners_of(from).map(owner => (owner, Edit.move(from, join.point()))))
  }

  if join.split() is some(edge) {
    edits.append(@owners_of_edge(edge).map(owner => (owner, Edit.insert(edge, join.point()))))
  }

  edits
}

// Whether one of these owners has a corner at the point, that was drawn within the tolerance of a
// border's outline.
fn Atlas.was_drawn_near(self, owners: [Size], point: Point, border: Size) -> Bool {
  owners.any(owner => {
    @borders[owner].drawn_at(point) is some(drawn)
      and @borders[border].was_within(@tolerance, drawn)
  })
}

// Returns a border that the join would reach across a gap that was drawn wider than the tolerance.
// Earlier joins may have narrowed such a gap, by moving one of its sides.
fn Atlas.find_distant_border(self, join: Join) -> Size? {
  corner = join.moved() else join.point()
  owners = if join.moved() is none { copy @owners_of(corner) } else { @leaders_of(corner) }
  if join.split() is some(edge) {
    distant = @owners_of_edge(edge).first_where(other => not @was_drawn_near(owners, corner, other))
    if distant is some(border) { return border }
  }

  if corner == join.point() or not @owners.has(join.point()) { return none }

  others = @owners_of(join.point())
  is_near = others.any(other => @was_drawn_near(owners, corner, other))
    or owners.any(owner => @was_drawn_near(others, join.point(), owner))
  if is_near { none } else { owners[0] }
}

// For each border that has this point, a line from its point before to its point after.
fn Atlas.ways_through(self, point: Point) -> List<Segment> {
  owners = @owners.get(point) else return []
  owners.map(owner => {
    [arriving, leaving] = @borders[owner].edges_at(point)
    Segment { from: arriving.from, to: leaving.to }
  })
}

// Whether two districts would be on the same side of an edge at the join's point. They then overlap
// for good, since shared points never come apart.
pub fn Atlas.would_stack(self, join: Join) -> Bool {
  var ways = @ways_through(join.point())
  if join.moved() is some(from) { ways.append(@ways_through(from)) }
  if join.split() is some(edge) { ways.push(edge) }

  (starts, ends) = (Set.of(ways.map(way => way.from)), Set.of(ways.map(way => way.to)))
  starts.size < ways.size or ends.size < ways.size
}

fn Atlas.refusal_if_unlocked(self, join: Join, edits: [(Size, Edit)]) -> Refused? {
  for (border, change) in edits {
    if @borders[border].refusal(change) is some(why) { return Refused { border, why } }
  }

  @find_distant_border(join).map(border => Refused { border, why: :drawn_apart })
    else banks.find_closing(@borders, @keeps, edits)
      .map(border => Refused { border, why: :kept_gap })
}

pub fn Atlas.refusal(self, join: Join) -> Refused? {
  edits = @edits_of(join)
  for (border, _) in edits {
    if @borders[border].outline.is_locked { return Refused { border, why: :locked } }
  }

  @refusal_if_unlocked(join, edits)
}

pub fn Atlas.is_refused_without_locks(self, join: Join) -> Bool {
  @refusal_if_unlocked(join, @edits_of(join)) is not none
}

// Whether the join moves a locked corner, and would be made if there were no locks.
pub fn Atlas.would_move_locked(self, join: Join) -> Bool {
  join.moved() is some(from)
    and @owners_of(from).any(owner => @borders[owner].outline.is_locked)
    and not @is_refused_without_locks(join)
}

// Whether a border has the point that a join moves, or the edge that it splits.
pub spec fn Join.involves(self, borders: [Border], index: Int) -> Bool {
  (@moved() is some(from) and has_point(borders, index, from))
    or (@split() is some(edge) and has_edge(borders, index, edge))
}

// The point that's moved goes to a border that's trusted at least as much as all that have it.
pub spec fn Join.is_fair(self, borders: [Border]) -> Bool {
  from = @moved() else return true
  any better in 0..borders.size {
    @leads_to(borders, better) and outranks_owners(borders, better, from)
  }
}

spec fn Join.leads_to(self, borders: [Border], index: Int) -> Bool {
  has_point(borders, index, @point()) or (@split() is some(edge) and has_edge(borders, index, edge))
}

spec fn outranks_owners(borders: [Border], better: Int, point: Point) -> Bool {
  0 <= better < borders.size and every index, border in borders {
    if has_point(borders, index, point) { border.outline.trust <= borders[better].outline.trust }
  }
}

// A border that's involved gains the join's point and loses only the moved one. The rest are left.
pub spec fn Join.is_made_in(self, before: [Border], after: [Border], index: Int) -> Bool {
  if index < 0 or index >= before.size or index >= after.size { return false }
  if not @involves(before, index) { return identical(after[index], before[index]) }

  moves_only(before[index], after[index], @moved(), @point())
    and not has_point(before, index, @point())
    and every point: Point {
      has_point(after, index, point)
        == (point == @point() or (has_point(before, index, point) and @moved() != point))
    }
}

// Returns false, and changes nothing, if any border refuses. No border may have both the point
// that's moved and the edge that's split, since each edit is judged by itself.
pub fn Atlas.try_join(edit self, join: Join) -> Bool {
  proved require join.is_fair(@borders)
  claim @is_like(old self)
  claim if not result { identical(self, old self) }

  // Every border that's involved gets the very same point, and they all give up the old one.
  claim if result {
    every index in 0..@borders.size { join.is_made_in(old @borders, @borders, index) }
  }

  if @refusal(join) is not none { return false }

  @make(join)
  true
}

// The two have the same drawn outlines, and each corner is in the same place in both.
pub spec fn has_same_corners(after: Atlas, before: Atlas) -> Bool {
  after.is_like(before) and every index, border in after.borders {
    every corner, side in border.sides { side.start == before.borders[index].sides[corner].start }
  }
}

// `try_join` for an insertion, which can promise that no corner moves.
pub fn Atlas.try_insert(edit self, join: Join) -> Bool {
  proved require join is :insert(_, _)
  claim has_same_corners(self, old self)

  @try_join(join)
}

fn Atlas.make(edit self, join: Join) {
  proved require join.is_fair(@borders)
  claim @is_like(old self)
  claim every index in 0..@borders.size { join.is_made_in(old @borders, @borders, index) }

  edits = @edits_of(join)
  if join.moved() is some(from) { _ = @owners.swap_remove(from) }

  for done, (border, change) in edits {
    invariant every index, now in @borders {
      was = (old @borders)[index]
      now.outline == was.outline and now.tolerance == was.tolerance
    }

    invariant every index in 0..@borders.size {
      if every at in 0..done { edits[at].0 != index } {
        identical(@borders[index], (old @borders)[index])
      }
    }

    invariant every at in 0..done {
      is_applied((old @borders)[edits[at].0], @borders[edits[at].0], edits[at].1)
    }

    invariant every point: Point {
      every owner: Size {
        is_filed(@owners, point, owner)
          == ((is_filed(old @owners, point, owner) and join.moved() != point)
            or (point == join.point() and any at in 0..done { edits[at].0 == owner }))
      }
    }

    @borders[border].apply(change) catch _ { panic("each border has agreed to its one edit") }
    file_point(edit @owners, border, join.point())
  }

  prove every index: Size {
    join.involves(old @borders, index) == edits.any(each => each.0 == index)
  }

  prove every index: Size {
    if join.moved() is some(from) and has_point(old @borders, index, from) {
      is_applied((old @borders)[index], @borders[index], :move(from, join.point()))
    }
  }

  prove every index: Size {
    if join.split() is some(edge) and has_edge(old @borders, index, edge) {
      is_applied((old @borders)[index], @borders[index], :insert(edge, join.point()))
    }
  }

  prove every index in 0..@borders.size { join.is_made_in(old @borders, @borders, index) }
  prove every index in 0..@borders.size {
    every corner in 0..@borders[index].sides.size { has_reason_to_be(@borders, index, corner) }
  } by {
    fair_join_respects_trust(old @borders, @borders, join, index, corner)
  }
}

proof fn fair_join_respects_trust(
  before: [Border],
  after: [Border],
  join: Join,
  index: Int,
  corner: Int,
) {
  require after.size == before.size,
    every at, border in after { border.outline == before[at].outline }
  require every at in 0..after.size { join.is_made_in(before, after, at) }
  require 0 <= index < after.size, 0 <= corner < after[index].sides.size
  require join.is_fair(before), has_reason_to_be(before, index, corner)
  require not (join.moved() is some(from)
    and has_point(before, index, from)
    and join.split() is some(edge)
    and has_edge(before, index, edge))
  claim has_reason_to_be(after, index, corner)

  corner_is_in_ring(before[index], corner)
  corner_is_in_ring(after[index], corner)
}
