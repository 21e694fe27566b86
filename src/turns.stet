// Where corners of several outlines meet a better edge, the best of them lands first. So it lands
// where it would without the others, and they can then come to it.
import ./atlas { Atlas, Join }
import ./bounds { Bounds }
import ./contacts { Contact, reach_of }
import ./geometry { Point }

// For each corner that's due to move or to land in this round, the join that's planned for it.
pub type Headings = Map<Point, Join>

pub fn is_landing(atlas: Atlas, contact: Contact, join: Join) -> Bool {
  join.split is some(edge) and atlas.standing_of(contact.corner) < atlas.standing_of_edge(edge)
}

// `plans` are in the order that they'll be tried.
pub fn find_headings(atlas: Atlas, plans: [(Contact, Join)]) -> Headings {
  var headings = Headings()
  for (contact, join) in reverse plans {
    if join.moved is not none or is_landing(atlas, contact, join) {
      headings[join.moved else join.point] = join
    }
  }

  headings
}

// Whether a better corner is about to settle near where this one would land.
fn should_wait(
  atlas: Atlas,
  others: [Size],
  contact: Contact,
  point: Point,
  headings: Headings,
) -> Bool {
  Contact { corner, neighbor, .. } = contact
  area = Bounds.of_point(point).padded(reach_of(atlas))
  others.any(other => {
    if other == neighbor or not atlas.borders[other].bounds().overlaps(area) { return false }

    atlas.borders[other].edges_near(area).any(edge => {
      (rival, place) = (edge.from, headings.get(edge.from)?.point else return false)
      (rival.is_within(atlas.tolerance, point) or corner.is_within(atlas.tolerance, place))
        and atlas.standing_of(rival) > atlas.standing_of(corner)
    })
  })
}

// Returns the plans' contacts, with the landings that have to wait put last. A join that's refused
// counts as one, since a landing is its corner's next choice.
pub fn best_landings_first(
  atlas: Atlas,
  neighbors: [List<Size>],
  plans: [(Contact, Join)],
  headings: Headings,
) -> List<Contact> {
  waiting_corners = Set.of(plans.filter_map(((contact, join)) => {
    waits = is_landing(atlas, contact, join)
      and should_wait(atlas, neighbors[contact.border], contact, join.point, headings)
    if waits { contact.corner } else { none }
  }))

  var first = List<Contact>(), waiting = List<Contact>()
  for (contact, join) in plans {
    waits = waiting_corners.has(contact.corner)
      and (is_landing(atlas, contact, join) or atlas.is_refused_without_locks(join))
    if waits { waiting.push(contact) } else { first.push(contact) }
  }

  waiting.sort_with((a, b) => atlas.standing_of(a.corner) > atlas.standing_of(b.corner))
  first + waiting
}

fn landing_place(headings: Headings, corner: Point) -> Point? {
  join = try headings.get(corner)
  if join.split is none { none } else { join.point }
}

// Whether the join would make a better corner that's due to land go somewhere else. The working
// order can't tell, since it only has each contact's first choice.
pub fn would_divert(atlas: Atlas, join: Join, headings: Headings) -> Bool {
  tolerance = atlas.tolerance

  // A point that's added close to that corner may be in its way.
  if join.split is some(edge) {
    return [edge.from, edge.to].any(end => {
      place = landing_place(headings, end) else return false
      join.point.is_within(tolerance, end) or join.point.is_within(tolerance, place)
    })
  }

  // A corner that's tied to it has to be able to follow, and needn't leave only to come back.
  (from, place) =
    (join.moved else return false, landing_place(headings, join.point) else return false)
  place == from or atlas.owners_of(from).any(owner => {
    atlas.borders[owner].drawn_at(from) is some(drawn) and not drawn.is_within(tolerance, place)
  })
}
