// Finds the corners that still miss a neighbor after stitching, and groups those along wider gaps.
import graph { UnionFind }
import ./atlas { Atlas }
import ./contacts { Contact, find_contacts, forks_at }
import ./enclave { Nesting }
import ./geometry { Distance, Point, Segment }
import ./owed
import ./verified

// A gap beyond the tolerance. It's measured at its corners, which lie along one piece of border.
pub data WideGap { widest: Contact, corner_count: Size }

fn find_forks(atlas: Atlas) -> List<Contact> {
  var forks = List<Contact>()
  for index, border in atlas.borders {
    for point in border.points() {
      for neighbor in atlas.owners_of(point).sorted() {
        if neighbor != index { forks.append(forks_at(atlas, index, neighbor, point)) }
      }
    }
  }

  forks
}

// A better or a verified corner that was drawn within the tolerance should be taken in, wherever
// the edge is now.
pub fn should_close(atlas: Atlas, contact: Contact) -> Bool {
  (contact.edge.is_within(atlas.tolerance, contact.corner) and not contact.is_held_apart(atlas))
    or owed.is_owed(atlas, contact)
    or not verified.joins_for(atlas, contact).is_empty()
}

// Returns the contacts within `reach`, which is that of `--review`. At any width, it adds the
// corners that a neighbor should have got, and the forks. There's at most one for a corner and a
// neighbor, and none where they touch, since the nearest open edge may be another, far away.
pub fn find_misses(
  atlas: Atlas,
  neighbors: [List<Size>],
  reach: Distance,
  touches: [Contact],
) -> List<Contact> {
  var seen = Set.of(touches.map(touch => (touch.border, touch.corner, touch.neighbor)))

  // A stranded corner is at most twice the tolerance from its edge, so that reach finds it anyway.
  stranded = if reach < atlas.twice_tolerance() { owed.find_stranded(atlas, neighbors) } else { [] }
  misses = find_contacts(atlas, neighbors, reach)
    + verified.find_gaps(atlas, neighbors).filter(gap => should_close(atlas, gap))
    + stranded
    + find_forks(atlas)
  misses.filter(miss => seen.add((miss.border, miss.corner, miss.neighbor)))
}

// A point along a gap is often also diagonally near a third district. That says nothing new. But an
// enclave's gap doesn't stand in for one that's outside its host.
pub fn without_echoes(atlas: Atlas, nesting: Nesting, contacts: [Contact]) -> List<Contact> {
  var along_gaps = Map<Point, List<Contact>>()
  for contact in contacts {
    if contact.is_beside_edge(atlas) { along_gaps.get_or_insert(contact.corner, []).push(contact) }
  }

  contacts.filter(contact => {
    along = along_gaps.get(contact.corner) else return true
    hosts = nesting.hosts_in(contact)
    along.has(contact) or not along.any(each => nesting.hosts_in(each).all(host => hosts.has(host)))
  })
}

// A gap is measured straight across if it can be, since a diagonal would overstate it.
fn widest_of(contacts: [Contact]) -> Contact {
  widest = contacts.max_by(each => (each.edge.end_facing(each.corner) is none, each.distance()))
  widest else panic("a gap has a contact")
}

// Contacts between the same two borders belong to one gap if they have an edge in common.
pub fn group_gaps(atlas: Atlas, contacts: [Contact]) -> List<WideGap> {
  var gaps = UnionFind(), first_by_edge = Map<(Size, Size, Segment), Size>()
  for index, contact in contacts {
    (low, high) = (min(contact.border, contact.neighbor), max(contact.border, contact.neighbor))
    for edge in atlas.open_edges_at(contact.border, contact.corner) + [contact.edge] {
      _ = gaps.union(index, first_by_edge.get_or_insert((low, high, edge), index))
    }
  }

  var members = Map<Size, List<Contact>>()
  for index, contact in contacts { members.get_or_insert(gaps.find(index), []).push(contact) }

  members.map((_, group) => WideGap { widest: widest_of(group), corner_count: group.size })
}
