// A worse edge is owed each better corner that's within the tolerance of it as it was drawn. Adding
// one bends the edge, so the next may be beyond the tolerance, or nearest to the wrong piece.
import ./atlas { Atlas, Join, has_same_corners }
import ./bounds { Bounds }
import ./contacts { Contact, find_contact, forks_at, open_edges_within }
import ./geometry { Point, Segment }
import ./turns { Pass, waits_for_seam, waits_to_stack }

// Measured along the drawn edge, this is 1 if the corner is between the ends of the contact's
// piece, 0 if it's level with one of them, and -1 if it's beyond them.
fn fit_of(atlas: Atlas, contact: Contact) -> Int {
  Contact { corner, edge, .. } = contact
  along = contact.drawn_edge(atlas).direction()
  min(along.dot(edge.from.toward(corner)), along.dot(corner.toward(edge.to))).sign()
}

// Whether the edge cuts past the corner, between two points of the corner's own border.
fn is_bypassed(atlas: Atlas, contact: Contact) -> Bool {
  own = atlas.borders[contact.border]
  own.has(contact.edge.from)
    and own.has(contact.edge.to)
    and not own.has_edge(contact.edge)
    and fit_of(atlas, contact) >= 0
}

fn is_fork(atlas: Atlas, contact: Contact) -> Bool {
  Contact { border, neighbor, edge, .. } = contact
  [edge.from, edge.to].any(end => {
    atlas.borders[border].has(end) and forks_at(atlas, border, neighbor, end).has(contact)
  })
}

// Whether the corner should come to an end of the edge instead, as to a verified one at equal
// trust. If it's locked, it's then left for review.
fn should_give_way(atlas: Atlas, contact: Contact) -> Bool {
  (edge, standing) = (contact.edge, atlas.standing_of(contact.corner))
  atlas.standing_of_edge(edge).trust >= standing.trust and [edge.from, edge.to].any(end => {
    atlas.standing_of(end) > standing
      and not atlas.is_refused_without_locks(:snap(contact.corner, end))
  })
}

pub fn is_owed(atlas: Atlas, contact: Contact) -> Bool {
  not contact.is_held_apart(atlas)
    and contact.is_near_drawn_edge(atlas)
    and atlas.standing_of(contact.corner) > atlas.standing_of_edge(contact.edge)
    and not should_give_way(atlas, contact)
    and (is_bypassed(atlas, contact) or (contact.is_beside_edge(atlas) and contact.is_gap(atlas)))
}

// Returns the open edges that are owed the corner. Those that keep the points in order come first.
fn find_all(atlas: Atlas, border: Size, corner: Point, neighbor: Size) -> List<Contact> {
  if atlas.borders[neighbor].has(corner) { return [] }
  if atlas.open_edges_at(border, corner).is_empty() { return [] }

  open_edges_within(atlas, neighbor, atlas.twice_tolerance(), corner)
    .map(edge => Contact { border, corner, neighbor, edge })
    .filter(each => is_owed(atlas, each))
    .sorted_by(each => (each.pieces_left_open(atlas), -fit_of(atlas, each), each.distance()))
}

// Returns the pieces of the contact's drawn edge that could get its corner, best first.
pub fn pieces_for(atlas: Atlas, contact: Contact) -> List<Segment> {
  if fit_of(atlas, contact) > 0 { return [contact.edge] }

  var pieces = find_all(atlas, contact.border, contact.corner, contact.neighbor)
    .filter(each => each.drawn_edge(atlas) == contact.drawn_edge(atlas))
    .map(each => each.edge)
  pieces.push_unique(contact.edge)
  pieces
}

// Returns the edges that are owed the corner, and would leave a gap for review without it. One
// beyond the tolerance isn't measured across the corner's district or the `others`.
fn stranded_at(
  atlas: Atlas,
  border: Size,
  corner: Point,
  neighbor: Size,
  others: [Size],
) -> List<Contact> {
  find_all(atlas, border, corner, neighbor).filter(each => {
    is_bypassed(atlas, each)
      or is_fork(atlas, each)
      or if each.edge.is_within(atlas.tolerance, corner) {
        find_contact(atlas, border, corner, neighbor, atlas.tolerance, []) == each
      } else {
        each.counts(atlas, others)
      }
  })
}

// A quick test that rules out most corners, such as those along a wide gap or a kept one.
fn may_be_owed(atlas: Atlas, border: Size, corner: Point, neighbor: Size) -> Bool {
  (other, here) = (atlas.borders[neighbor], Bounds.of_point(corner))
  other.bounds().overlaps(here)
    and not atlas.keeps.has_gap_in(border, here, neighbor)
    and not other.has(corner)
    and other.was_within(atlas.tolerance, corner)
}

// Returns the best edge that's owed a stranded corner, for each corner and neighbor.
pub fn find_stranded(atlas: Atlas, neighbors: [List<Size>]) -> List<Contact> {
  var stranded = List<Contact>()
  for index, border in atlas.borders {
    for corner in border.points() {
      for neighbor in neighbors[index] {
        if may_be_owed(atlas, index, corner, neighbor) {
          stranded.extend(
            stranded_at(atlas, index, corner, neighbor, neighbors[index]).first_items(1)
          )
        }
      }
    }
  }

  stranded
}

// Adds each stranded corner to the best edge that takes it. Returns true if it made a join.
pub fn try_add_all(
  edit atlas: Atlas,
  neighbors: [List<Size>],
  stranded: [Contact],
  pass: Pass,
) -> Bool {
  claim has_same_corners(atlas, old atlas)

  var has_joined = false
  for Contact { border, corner, neighbor, .. } in stranded {
    if waits_for_seam(atlas, neighbors, corner, neighbor, pass) { continue }

    for contact in stranded_at(atlas, border, corner, neighbor, neighbors[border]) {
      join = Join.insert(corner, contact.edge)
      if not waits_to_stack(atlas, join, pass) and atlas.try_insert(join) {
        has_joined = true
        break
      }
    }
  }

  has_joined
}
