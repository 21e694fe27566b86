// Why a join waits. A join can't be undone, so one that could block a better one lets that go
// first. It can wait in two ways: `in_working_order` puts its contact later in the round, and
// `must_wait` holds it over for a later pass. The points that owed.stet and verified.stet add once
// the rest is done only ask `waits_for_seam` and `waits_to_stack`.
import ./atlas { Atlas, Join }
import ./bounds { Bounds }
import ./contacts { Contact }
import ./geometry { Distance, Point }
import ./seams { is_on_seam, is_stitched_to_seam, would_stray }

// Each round tries its contacts in these passes. It only comes to the last resort if the other two
// have made no join.
pub type Pass = moves | insertions | last_resort

// One way to close a contact.
pub data Plan { contact: Contact, join: Join }

// Where corners are going: for each that's due to snap or to land, the join that's planned for it.
pub type Headings = Map<Point, Join>

// A corner that has several plans heads for the first of them.
fn find_headings(plans: [Plan]) -> Headings {
  var headings = Headings()
  headings.reserve(plans.count(plan => plan.join is not :insert(_, _)))
  for Plan { join, .. } in reverse plans {
    if join is not :insert(_, _) { headings[join.corner()] = join }
  }

  headings
}

// Returns the order in which a round tries the contacts, and where their corners are heading. Going
// by each one's first choice, the order is:
// 1. those that wait for nothing, narrowest first
// 2. those that wait for another corner to move, narrowest first
// 3. those that wait for a better corner at their junction, best first
// 4. those that would take a corner off its seam. Nothing waits for these.
pub fn in_working_order(
  atlas: Atlas,
  neighbors: [List<Size>],
  contacts: [Contact],
  first_choice: fn(Contact) -> Plan?,
) -> (List<Contact>, Headings) {
  // Planning a contact and judging its seam look up the same points, so one loop is faster.
  var plans = List<Plan>(), strays = List<Plan>()
  for contact in contacts {
    plan = first_choice(contact) else continue
    is_stray = either_waits_for_seam(atlas, neighbors, plan, :moves)
    if is_stray { strays.push(plan) } else { plans.push(plan) }
  }

  sort_narrowest_first(edit plans, atlas.tolerance)
  headings = find_headings(plans)
  outranked = remove_outranked(atlas, neighbors, edit plans, headings)
  plans.append(outranked + strays)
  (plans.map(plan => plan.contact), headings)
}

// The narrowest gaps go first, so that a border joins its real neighbor and not one beyond that.
// But the plans that wait for another corner to move come after all the rest.
fn sort_narrowest_first(edit plans: [Plan], tolerance: Distance) {
  // The round's own headings follow from this order, so it has to go by a guess at them: that each
  // corner moves across its narrowest gap. Unlike them, it leaves out a landing on the spot.
  var moves = plans.filter(plan => plan.join.moved() is not none)
  moves.reverse()  // Of two gaps that are equally narrow, the later one counts.
  moves.sort_by(plan => plan.contact.distance())
  likely_moves = find_headings(moves)

  // A corner that could follow a better one onto an edge lets that one choose the place.
  followers = Set.of(plans.filter_map(plan => {
    if likely_moves.has(plan.join.point()) { plan.join.moved() } else { none }
  }))

  plans.sort_by(plan => {
    can_follow = plan.join is :land(corner, to, _) and corner != to and followers.has(corner)
    (can_follow or is_premature(plan.join, likely_moves, tolerance), plan.contact.distance())
  })
}

// Whether the join's point is itself about to move, to somewhere that the joining side can't
// follow. Such a join would hold a better outline back for the sake of a worse one.
fn is_premature(join: Join, moves: Headings, tolerance: Distance) -> Bool {
  destination = moves.get(join.point())?.point() else return false
  if join.moved() is some(from) { return not from.is_within(tolerance, destination) }
  join.split() is some(edge) and not edge.is_within(tolerance, destination)
}

// Where corners of several outlines meet a better edge, the best of them lands first. So it lands
// where it would without the others, and they can then come to it. This removes the others' plans,
// and returns them best first.
fn remove_outranked(
  atlas: Atlas,
  neighbors: [List<Size>],
  edit plans: List<Plan>,
  headings: Headings,
) -> List<Plan> {
  waiting_corners = Set.of(plans.filter_map(plan => {
    waits = has_better_rival(atlas, neighbors[plan.contact.border], plan, headings)
    if waits { plan.join.corner() } else { none }
  }))

  var outranked = List<Plan>()
  plans.retain(plan => {
    waits = waiting_corners.has(plan.join.corner()) and not may_go_early(atlas, plan.join, headings)
    if waits { outranked.push(plan) }
    not waits
  })

  outranked.sort_with(
    (a, b) => atlas.standing_of(a.join.corner()) > atlas.standing_of(b.join.corner())
  )
  outranked
}

// A corner that has a better rival may still be inserted, or snap to one that's due to move and go
// with it. But if that's refused, its next choice would be to land.
fn may_go_early(atlas: Atlas, join: Join, headings: Headings) -> Bool {
  leaves_place_open = match join {
    :snap(_, to) => headings.has(to)
    :land(_, _, _) => false
    :insert(_, _) => true
  }

  leaves_place_open and not atlas.is_refused_without_locks(join)
}

// Whether a better corner is about to settle near where this one would land, or on an edge
// that this join could take from it. A join that's refused counts as a landing, since that's its
// corner's next choice. A better corner that's only on a seam with this one isn't waited for.
fn has_better_rival(atlas: Atlas, others: [Size], plan: Plan, headings: Headings) -> Bool {
  Plan { contact, join } = plan
  if join is :insert(_, _) { return false }

  (corner, point) = (join.corner(), join.point())
  area = Bounds.of_point(point).padded(atlas.twice_tolerance())
  others.any(other => {
    if other == contact.neighbor or not atlas.borders[other].bounds().overlaps(area) {
      return false
    }

    atlas.borders[other].edges_near(area).any(edge => {
      (rival, heading) = (edge.from, headings.get(edge.from) else return false)
      is_in_way = could_take_edge(atlas, join, heading)
      limit = if is_in_way { atlas.twice_tolerance() } else { atlas.tolerance }
      (rival.is_within(limit, point) or corner.is_within(limit, heading.point()))
        and atlas.standing_of(rival) > atlas.standing_of(corner)
        and (join is :land(_, _, _) or is_in_way or atlas.is_refused_without_locks(join))
        and not atlas.owners_of(corner).any(owner => is_on_seam(atlas, other, rival, owner))
    })
  })
}

// Whether the join could stitch up the edge that another corner is heading for. It could by landing
// on it, or by snapping to its end and bringing one of its own edges along it.
fn could_take_edge(atlas: Atlas, join: Join, heading: Join) -> Bool {
  if join.split() is some(landed) {
    return heading.split() == landed or [landed.from, landed.to].has(heading.point())
  }

  edge = heading.split() else return false
  if join.point() != edge.from and join.point() != edge.to { return false }

  corner = join.moved() else return false
  atlas.owners_of(corner).any(owner => {
    [arriving, leaving] = atlas.borders[owner].edges_at(corner)
    own = if join.point() == edge.to { leaving } else { arriving }
    atlas.is_open(own) and own.direction().runs_with(edge.reversed().direction())
  })
}

// Whether the join has to wait for a later pass or round.
pub fn must_wait(
  atlas: Atlas,
  neighbors: [List<Size>],
  plan: Plan,
  pass: Pass,
  headings: Headings,
) -> Bool {
  if either_waits_for_seam(atlas, neighbors, plan, pass) { return true }

  Plan { contact, join } = plan
  is_too_soon = match pass {
    // Corners move before better ones are inserted, since an edge with only one end moved slants
    // across the place where its other end belongs.
    :moves => join is :insert(_, _) or would_divert(atlas, join, headings)
    :insertions => join is :insert(_, _)
      and (would_bend_better_edge(atlas, contact) or would_shut_in(atlas, contact))
    :last_resort => false
  }

  is_too_soon or waits_to_stack(atlas, join, pass)
}

// A corner on a seam is only joined to a third district as a last resort, and only once it has been
// stitched to that seam.
pub fn waits_for_seam(
  atlas: Atlas,
  neighbors: [List<Size>],
  corner: Point,
  third: Size,
  pass: Pass,
) -> Bool {
  would_stray(atlas, neighbors, corner, third)
    and not (pass is :last_resort and is_stitched_to_seam(atlas, corner))
}

// Whether the contact's corner waits for its seam, or the one that a snap pairs it with does.
fn either_waits_for_seam(atlas: Atlas, neighbors: [List<Size>], plan: Plan, pass: Pass) -> Bool {
  Contact { border, corner, neighbor, .. } = plan.contact
  if waits_for_seam(atlas, neighbors, corner, neighbor, pass) { return true }

  :snap(from, to) = plan.join else return false
  waits_for_seam(atlas, neighbors, if from == corner { to } else { from }, border, pass)
}

// Districts are only stacked as a last resort, since they then overlap for good.
pub fn waits_to_stack(atlas: Atlas, join: Join, pass: Pass) -> Bool {
  pass is not :last_resort and atlas.would_stack(join)
}

// Whether the join would make a better corner that's due to settle go somewhere else. The working
// order can't tell, since it only has each contact's first choice.
fn would_divert(atlas: Atlas, join: Join, headings: Headings) -> Bool {
  tolerance = atlas.tolerance

  // A point that's added close to that corner may be in its way.
  if join.split() is some(edge) {
    return [edge.from, edge.to].any(end => {
      place = headings.get(end)?.point() else return false
      join.point().is_within(tolerance, end) or join.point().is_within(tolerance, place)
    })
  }

  // A corner that's tied to it has to be able to follow, and needn't leave only to come back.
  :snap(from, to) = join else return false
  some(:land(_, place, _)) = headings.get(to) else return false
  place == from or atlas.owners_of(from).any(owner => {
    atlas.borders[owner].drawn_at(from) is some(drawn) and not drawn.is_within(tolerance, place)
  })
}

// Whether the contact's corner is worse than the edge that it would bend, and only outranks that by
// having landed on the best edge.
fn would_bend_better_edge(atlas: Atlas, contact: Contact) -> Bool {
  Contact { corner, edge, .. } = contact
  atlas.standing_of_corner(corner) < atlas.standing_of_edge(edge) and not edge.is_within(0, corner)
}

// Whether inserting the contact's corner would stitch up the edge that has to take in a verified
// corner beside it, which is inside the contact's own district. At a junction, another district can
// insert the point on that corner's other side instead.
fn would_shut_in(atlas: Atlas, contact: Contact) -> Bool {
  end = contact.edge.nearer_end(contact.corner)
  end.is_within(atlas.tolerance, contact.corner)
    and atlas.owners_of(contact.corner).size > 1
    and atlas.is_verified_by_worse(end, contact.border)
    and atlas.borders[contact.border].surrounds(end)
}
