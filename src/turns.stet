// Why a join waits. A join can't be undone, so one that could block a better one lets that go
// first.
import ./atlas { Atlas, Join }
import ./bounds { Bounds }
import ./contacts { Contact, reach_of }
import ./geometry { Point, Segment }
import ./seams { is_on_seam, is_stitched_to_seam, would_stray }

// Each round tries its contacts in these passes. It only comes to the last resort if the other two
// have made no join.
pub type Pass = moves | insertions | last_resort

// For each corner that's due to move or to land in this round, the join that's planned for it.
pub type Headings = Map<Point, Join>

// `plans` are in the order that they'll be tried.
pub fn find_headings(plans: [(Contact, Join)]) -> Headings {
  var headings = Headings()
  for (_, join) in reverse plans {
    if join is not :insert(_, _) { headings[join.corner()] = join }
  }

  headings
}

// Whether the join could stitch up the edge that another corner is heading for. It could by landing
// on it, or by snapping to its end and bringing one of its own edges along it.
fn could_take_edge(atlas: Atlas, join: Join, heading: Join) -> Bool {
  if join.split() is some(landed) {
    return heading.split() == landed or [landed.from, landed.to].has(heading.point())
  }

  edge = heading.split() else return false
  if join.point() != edge.from and join.point() != edge.to { return false }

  corner = join.moved() else return false
  atlas.owners_of(corner).any(owner => {
    [arriving, leaving] = atlas.borders[owner].edges_at(corner)
    own = if join.point() == edge.to { leaving } else { arriving }
    atlas.is_open(own) and own.direction().runs_with(edge.reversed().direction())
  })
}

// Whether a better corner is about to settle near where this one would land, or on an edge
// that this join could take from it. A join that's refused counts as a landing, since that's its
// corner's next choice. A better corner that's only on a seam with this one isn't waited for.
fn should_wait(
  atlas: Atlas,
  others: [Size],
  contact: Contact,
  join: Join,
  headings: Headings,
) -> Bool {
  if join is :insert(_, _) { return false }

  (corner, point) = (join.corner(), join.point())
  area = Bounds.of_point(point).padded(reach_of(atlas))
  others.any(other => {
    if other == contact.neighbor or not atlas.borders[other].bounds().overlaps(area) {
      return false
    }

    atlas.borders[other].edges_near(area).any(edge => {
      (rival, heading) = (edge.from, headings.get(edge.from) else return false)
      is_in_way = could_take_edge(atlas, join, heading)
      reach = if is_in_way { reach_of(atlas) } else { atlas.tolerance }
      (rival.is_within(reach, point) or corner.is_within(reach, heading.point()))
        and atlas.standing_of(rival) > atlas.standing_of(corner)
        and (join is :land(_, _, _) or is_in_way or atlas.is_refused_without_locks(join))
        and not atlas.owners_of(corner).any(owner => is_on_seam(atlas, other, rival, owner))
    })
  })
}

// Returns the plans' contacts, with those of the corners that have to wait put last. Such a corner
// may still join one that's due to move, and go with it, unless that's refused.
pub fn best_landings_first(
  atlas: Atlas,
  neighbors: [List<Size>],
  plans: [(Contact, Join)],
  headings: Headings,
) -> List<Contact> {
  waiting_corners = Set.of(plans.filter_map(((contact, join)) => {
    waits = should_wait(atlas, neighbors[contact.border], contact, join, headings)
    if waits { join.corner() } else { none }
  }))

  var first = List<Contact>(), waiting = List<(Contact, Point)>()
  for (contact, join) in plans {
    corner = join.corner()
    waits = waiting_corners.has(corner)
      and (join is :land(_, _, _)
        or (join is :snap(_, _) and not headings.has(join.point()))
        or atlas.is_refused_without_locks(join))
    if waits { waiting.push((contact, corner)) } else { first.push(contact) }
  }

  waiting.sort_with((a, b) => atlas.standing_of(a.1) > atlas.standing_of(b.1))
  first + waiting.map(((contact, _)) => contact)
}

// Whether the join has to wait for a later pass or round.
pub fn must_wait(
  atlas: Atlas,
  neighbors: [List<Size>],
  contact: Contact,
  join: Join,
  pass: Pass,
  headings: Headings,
) -> Bool {
  if either_waits_for_seam(atlas, neighbors, contact, join, pass) { return true }

  is_too_soon = match pass {
    // Corners move before better ones are inserted, since an edge with only one end moved slants
    // across the place where its other end belongs.
    :moves => join is :insert(_, _) or would_divert(atlas, join, headings)
    :insertions => join is :insert(_, _)
      and (would_bend_better_edge(atlas, contact) or would_shut_in(atlas, contact))
    :last_resort => false
  }

  is_too_soon or waits_to_stack(atlas, join, pass)
}

// A corner on a seam is only joined to a third district as a last resort, and only once it has been
// stitched to that seam.
pub fn waits_for_seam(
  atlas: Atlas,
  neighbors: [List<Size>],
  corner: Point,
  third: Size,
  pass: Pass,
) -> Bool {
  would_stray(atlas, neighbors, corner, third)
    and not (pass is :last_resort and is_stitched_to_seam(atlas, corner))
}

// Asks that of the contact's corner, and of the neighbor's corner that a snap pairs it with.
pub fn either_waits_for_seam(
  atlas: Atlas,
  neighbors: [List<Size>],
  contact: Contact,
  join: Join,
  pass: Pass,
) -> Bool {
  Contact { border, corner, neighbor, .. } = contact
  if waits_for_seam(atlas, neighbors, corner, neighbor, pass) { return true }

  :snap(from, to) = join else return false
  waits_for_seam(atlas, neighbors, if from == corner { to } else { from }, border, pass)
}

// Districts are only stacked as a last resort, since they then overlap for good.
pub fn waits_to_stack(atlas: Atlas, join: Join, pass: Pass) -> Bool {
  pass is not :last_resort and atlas.would_stack(join)
}

fn landing_place(headings: Headings, corner: Point) -> Point? {
  join = try headings.get(corner)
  if join.split() is none { none } else { join.point() }
}

// Whether the join would make a better corner that's due to settle go somewhere else. The working
// order can't tell, since it only has each contact's first choice.
fn would_divert(atlas: Atlas, join: Join, headings: Headings) -> Bool {
  tolerance = atlas.tolerance

  // A point that's added close to that corner may be in its way.
  if join.split() is some(edge) {
    return [edge.from, edge.to].any(end => {
      place = headings.get(end)?.point() else return false
      join.point().is_within(tolerance, end) or join.point().is_within(tolerance, place)
    })
  }

  // A corner that's tied to it has to be able to follow, and needn't leave only to come back.
  (from, place) =
    (join.moved() else return false, landing_place(headings, join.point()) else return false)
  place == from or atlas.owners_of(from).any(owner => {
    atlas.borders[owner].drawn_at(from) is some(drawn) and not drawn.is_within(tolerance, place)
  })
}

// Whether the contact's corner is worse than the edge that it would bend, and only outranks that by
// having landed on the best edge.
fn would_bend_better_edge(atlas: Atlas, contact: Contact) -> Bool {
  Contact { corner, edge, .. } = contact
  atlas.standing_of_corner(corner) < atlas.standing_of_edge(edge) and not edge.is_within(0, corner)
}

// Whether inserting the contact's corner would stitch up the edge that has to take in a verified
// corner beside it, which is inside the contact's own district. At a junction, another district can
// insert the point on that corner's other side instead.
fn would_shut_in(atlas: Atlas, contact: Contact) -> Bool {
  end = contact.edge.nearer_end(contact.corner)
  end.is_within(atlas.tolerance, contact.corner)
    and atlas.owners_of(contact.corner).size > 1
    and atlas.is_verified_by_worse(end, contact.border)
    and atlas.borders[contact.border].surrounds(end)
}
