// The one exception to "the less trusted outline gives way". A verified corner can't move, so if
// snapping leaves it short of a better outline, that one takes it in as an added point.
import ./atlas { Atlas, Join, has_same_corners }
import ./contacts { Contact, find_contact, forks_at }
import ./geometry { Point, Segment }
import ./owed
import ./turns { Pass, waits_for_seam, waits_to_stack }

// Returns the ways for the neighbor to take in the contact's corner, best first. The best leaves no
// piece of its edge open, since it's between the points that the corner's own edges lead to.
pub fn joins_for(atlas: Atlas, contact: Contact) -> List<Join> {
  claim every join in result { join is :insert(_, _) }

  Contact { corner, neighbor, .. } = contact
  if not atlas.is_verified_by_worse(corner, neighbor) or contact.is_held_apart(atlas) { return [] }

  contact.alternatives(atlas, atlas.twice_tolerance())
    .filter(each => each.is_near_drawn_edge(atlas))
    .sorted_by(
      each => (each.pieces_left_open(atlas), not each.is_across_seam(atlas), each.distance())
    )
    .map(each => Join.insert(corner, each.edge))
}

// Returns the gap that a verified corner would be listed for, if the neighbor is a better outline.
fn find_gap(
  atlas: Atlas,
  neighbors: [List<Size>],
  border: Size,
  corner: Point,
  neighbor: Size,
) -> Contact? {
  better = atlas.borders[neighbor]
  if better.has(corner) or not atlas.is_verified_by_worse(corner, neighbor) { return none }

  forks = atlas.borders[border].edges_at(corner)
    .map(own => own.other_end(corner))
    .filter(point => better.has(point))
    .flat_map(point => forks_at(atlas, border, neighbor, point))
  better.edge_through(corner).map(edge => Contact { border, corner, neighbor, edge })
    else find_contact(atlas, border, corner, neighbor, atlas.twice_tolerance(), neighbors[border])
    else forks.filter(fork => fork.corner == corner).first()
}

// Returns the gaps that are left between verified corners and better outlines near them.
pub fn find_gaps(atlas: Atlas, neighbors: [List<Size>]) -> List<Contact> {
  corners =
    atlas.borders.flat_map(border => border.outline.corners.filter(each => each.is_verified))
  var gaps = List<Contact>()
  for corner in Set.of(corners.map(each => each.at)) {
    for border in atlas.owners_of(corner) {
      for neighbor in neighbors[border] {
        if find_gap(atlas, neighbors, border, corner, neighbor) is some(gap) { gaps.push(gap) }
      }
    }
  }

  gaps
}

// Returns true if it made a join. Each gap that it closes is added to `closed`.
fn try_take_in_all(
  edit atlas: Atlas,
  neighbors: [List<Size>],
  edit closed: List<Contact>,
  pass: Pass,
) -> Bool {
  claim has_same_corners(atlas, old atlas)

  var has_joined = false
  for found in find_gaps(atlas, neighbors) {
    // Taking in another corner may have closed the seam without this one, so this looks again.
    gap = find_gap(atlas, neighbors, found.border, found.corner, found.neighbor) else continue
    if waits_for_seam(atlas, neighbors, gap.corner, gap.neighbor, pass) { continue }

    for join in joins_for(atlas, gap) {
      if not waits_to_stack(atlas, join, pass) and atlas.try_insert(join) {
        closed.push(gap)
        has_joined = true
        break
      }
    }
  }

  has_joined
}

// A better corner next to one that was taken in can't move to it, so the worse outline gets it too
// if it's close by. Returns true if it made a join.
fn try_give_back_all(edit atlas: Atlas, closed: [Contact]) -> Bool {
  claim has_same_corners(atlas, old atlas)

  var has_joined = false
  for Contact { border, corner, neighbor, .. } in closed {
    [arriving, leaving] = atlas.borders[border].edges_at(corner)
    for bent in atlas.open_edges_at(neighbor, corner) {
      (point, edge) = (bent.other_end(corner), if bent.to == corner { leaving } else { arriving })
      join = Join.insert(point, edge)
      if atlas.is_open(edge)
          and edge.is_within(atlas.tolerance, point)
          and atlas.standing_of(point) > atlas.standing_of_edge(edge)
          and not atlas.would_stack(join)
          and atlas.try_insert(join) {
        has_joined = true
      }
    }
  }

  has_joined
}

// This comes after all snapping, and only adds points. So no corner snaps to a bent edge, or to a
// worse outline's corner that a better one has taken in. Taking one in may strand a better corner,
// which is then added too.
pub fn take_in(edit atlas: Atlas, neighbors: [List<Size>]) {
  claim has_same_corners(atlas, old atlas)

  var closed = List<Contact>()
  loop {
    stranded = if closed.is_empty() { [] } else { owed.find_stranded(atlas, neighbors) }
    has_joined = owed.try_add_all(edit atlas, neighbors, stranded, :insertions)
      or try_take_in_all(edit atlas, neighbors, edit closed, :insertions)
      or try_give_back_all(edit atlas, closed)
      or try_take_in_all(edit atlas, neighbors, edit closed, :last_resort)
      or owed.try_add_all(edit atlas, neighbors, stranded, :last_resort)
    if not has_joined { return }
  }
}
