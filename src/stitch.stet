// Proposes the joins that could close each contact, and tries them in rounds. turns.stet says when
// a join has to wait, and the borders themselves refuse any that would break a rule.
import ./atlas { Atlas, Join, respects_trust }
import ./bounds { Bounds }
import ./contacts { Contact, find_contact, find_contacts, find_neighbors }
import ./geometry { Distance, Point, Segment }
import ./keep { Keeps }
import ./landing { landing_points }
import ./outline { Outline, follows_edges, keeps_corners, keeps_shape }
import ./owed
import ./rings { is_simple }
import ./turns { Headings, Pass, Plan }
import ./verified

// For each edge that was made by landing a corner on a longer one, the edge that it began as.
type Courses = Map<Segment, Segment>

// `neighbors` has, for each border, the others that may come within the tolerance of it.
pub type Stitched { pub readonly atlas: Atlas, neighbors: List<List<Size>>, courses: Courses }

// Whether a point next to `point` on its border is nearer to `target`, and so has the better claim
// to it. Joining the farther one would put the two borders' points out of order.
fn has_nearer_rival(atlas: Atlas, border: Size, point: Point, target: Point) -> Bool {
  atlas.borders[border].edges_at(point).any(edge => {
    rival = edge.other_end(point)
    rival.squared_distance(target) < point.squared_distance(target)
      and not atlas.has_common_owner(rival, target)
  })
}

// Snaps the contact's corner and the nearer free end of its edge together, if they're a pair.
fn corner_join(atlas: Atlas, contact: Contact) -> Join? {
  claim if result is some(join) { join.is_fair(atlas.borders) }

  Contact { corner, edge, .. } = contact
  nearer = edge.nearer_end(corner)
  end = if atlas.has_common_owner(corner, nearer) { edge.other_end(nearer) } else { nearer }
  if not corner.is_within(atlas.tolerance, end) or atlas.has_common_owner(corner, end) {
    return none
  }

  if has_nearer_rival(atlas, contact.border, corner, end) { return none }
  if has_nearer_rival(atlas, contact.neighbor, end, corner) { return none }

  if atlas.standing_of(corner) < atlas.standing_of(end) {
    Join.snap(corner, end)
  } else {
    Join.snap(end, corner)
  }
}

fn Stitched.course_of(self, edge: Segment) -> Segment { @courses.get(edge) else edge }

// Whether moving to this point would bring a corner to a worse one, which only outranks it by
// having landed on a better edge. It's no pull if the corner would have landed at that very point
// itself.
fn Stitched.is_pulled(self, corner: Point, point: Point) -> Bool {
  if @atlas.owners_of(point).size == 1 { return false }
  if @atlas.standing_of_corner(point) > @atlas.standing_of_corner(corner) { return false }

  not @atlas.owners_of(point).any(owner => {
    @atlas.borders[owner].drawn_at(point) is none
      and @atlas.borders[owner].edges_at(point).any(edge => {
        course = @course_of(edge)
        course.is_within(@atlas.tolerance, corner)
          and landing_points(course, course, corner).first() == point
      })
  })
}

// Brings the edge to the corner, or the corner to the edge, whichever has to give way.
fn Stitched.edge_joins(self, contact: Contact) -> List<Join> {
  claim every join in result { join.is_fair(@atlas.borders) }

  Contact { corner, edge, .. } = contact
  if not contact.is_beside_edge(@atlas) { return [] }
  if @atlas.standing_of(corner) > @atlas.standing_of_edge(edge) {
    return owed.pieces_for(@atlas, contact).map(piece => Join.insert(corner, piece))
  }

  // If a worse corner has cut the edge short, this one doesn't go out of its way to reach it.
  course = @course_of(edge)
  is_cut_short = edge.end_facing(corner) is some(end)
    and @atlas.standing_of_corner(end) < @atlas.standing_of_corner(corner)

  // Corners that have been snapped together need a point that all of them can reach.
  drawn = @atlas.leaders_of(corner).filter_map(owner => @atlas.borders[owner].drawn_at(corner))
  var joins = List<Join>()
  for start in [corner] + drawn {
    for point in landing_points(course, edge, start) {
      if is_cut_short and not landing_points(course, course, start).has(point) { continue }

      joins.push_unique(Join.land(corner, point, edge))
    }
  }

  joins
}

// Returns the ways to close a contact, best first.
pub fn Stitched.joins_for(self, contact: Contact) -> List<Join> {
  claim every join in result { join.is_fair(@atlas.borders) }

  if contact.is_held_apart(@atlas) { return [] }

  var joins = @edge_joins(contact)
  if corner_join(@atlas, contact) is some(join)
      and not (join.moved() is some(from) and @is_pulled(from, join.point())) {
    joins.insert(0, join)
  }

  joins
}

fn Stitched.first_choice(self, nearest: Contact) -> Plan? {
  contact = nearest.preferring_seam(@atlas)
  Plan { contact, join: try @joins_for(contact).first() }
}

// A locked corner that should have moved is left for review. Its next choice would bring the
// neighbor to it, and only a less trusted one has to come.
fn is_left_for_review(atlas: Atlas, contact: Contact, refused: Join) -> Bool {
  refused.moved() == contact.corner
    and atlas.would_move_locked(refused)
    and atlas.standing_of_edge(contact.edge).trust >= atlas.standing_of(contact.corner).trust
}

// Earlier joins may have moved the corner or changed what's near it, so this looks again.
fn Stitched.try_close(edit self, found: Contact, pass: Pass, headings: Headings) -> Bool {
  claim @atlas.is_like(old @atlas)

  Contact { border, corner, neighbor, .. } = found
  if not @atlas.borders[border].has(corner) { return false }

  nearest = find_contact(@atlas, border, corner, neighbor, @atlas.tolerance, []) else return false
  contact = if pass is :last_resort { nearest } else { nearest.preferring_seam(@atlas) }
  for join in @joins_for(contact) {
    if turns.must_wait(@atlas, @neighbors, Plan { contact, join }, pass, headings) { return false }
    if not @atlas.try_join(join) {
      if is_left_for_review(@atlas, contact, join) { return false }
      continue
    }

    if join is :land(_, point, edge) {
      course = @course_of(edge)
      @courses[Segment { from: edge.from, to: point }] = course
      @courses[Segment { from: point, to: edge.to }] = course
    }

    return true
  }

  false
}

// Returns true if it made a join.
fn Stitched.try_close_all(
  edit self,
  contacts: [Contact],
  pass: Pass,
  headings: Headings = Map(),
) -> Bool {
  claim @atlas.is_like(old @atlas)

  var has_joined = false
  for contact in contacts {
    if @try_close(contact, pass, headings) { has_joined = true }
  }

  has_joined
}

// Nothing may bring a kept gap's banks together in its box. So where they were drawn touching,
// they're joined before a snap can pull one off the other.
fn Stitched.join_touching_banks(edit self) {
  claim @atlas.is_like(old @atlas)

  if @atlas.keeps.lines.is_empty() { return }

  touches = find_contacts(@atlas, @neighbors, 0).filter(touch => {
    @atlas.keeps.has_gap_in(touch.border, Bounds.of_segment(touch.edge), touch.neighbor)
  })

  _ = @try_close_all(touches, :moves)
  _ = @try_close_all(touches, :insertions)
}

// Among outlines of equal trust, the later one gives way.
pub fn stitch(outlines: [Outline], tolerance: Distance, keeps: Keeps = Keeps([])) -> Stitched {
  proved require every outline in outlines { is_simple(outline.ring()) }
  claim result.atlas.borders.size == outlines.size
  claim every index, border in result.atlas.borders {
    keeps_corners(outlines[index], border.sides, tolerance)
      and follows_edges(outlines[index], border.sides, tolerance)
      and keeps_shape(outlines[index], border.sides)
  }

  claim result.atlas.is_of(outlines, tolerance) and respects_trust(result.atlas.borders)

  unstitched = Atlas(outlines, tolerance, keeps)
  neighbors = find_neighbors(unstitched, tolerance)
  var stitched = Stitched { atlas: unstitched, neighbors, courses: Map() }
  stitched.join_touching_banks()

  // One join can clear the way for another, so this goes on until a round makes none. That has to
  // happen, since a join either merges two points or gives a border one more of the points.
  loop {
    (contacts, headings) = turns.in_working_order(
      stitched.atlas,
      neighbors,
      find_contacts(stitched.atlas, neighbors, tolerance),
      contact => stitched.first_choice(contact),
    )
    has_moved = stitched.try_close_all(contacts, :moves, headings)
    has_inserted = stitched.try_close_all(contacts, :insertions)
    if has_moved or has_inserted { continue }

    stranded = owed.find_stranded(stitched.atlas, neighbors)
    has_joined = owed.try_add_all(edit stitched.atlas, neighbors, stranded, :insertions)
      or stitched.try_close_all(contacts, :last_resort)
      or owed.try_add_all(edit stitched.atlas, neighbors, stranded, :last_resort)
    if not has_joined { break }
  }

  verified.take_in(edit stitched.atlas, neighbors)
  stitched
}
