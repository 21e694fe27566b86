// Looks over the stitched borders, for the stretches that they share and for what's left to mend.
import graph { UnionFind }
import ./atlas { Atlas, Refused }
import ./contacts { Contact, find_contacts, find_neighbors, forks_at, reach_of }
import ./enclave { Nesting }
import ./geometry { Distance, Point, Segment }
import ./holes { Hole, find_holes }
import ./keeping { Places, without_mouths }
import ./overlaps { Overlap, find_overlaps }
import ./owed
import ./stitch { Stitched }
import ./stretches { Stretch, find_stretches }
import ./touches { find_touches, is_unmatched }
import ./verified

// A gap within the tolerance that wasn't closed. If nothing refused, there was no join to try.
pub data Unclosed { contact: Contact, refused: Refused? }

// A gap beyond the tolerance. It's measured at its corners, which lie along one piece of border.
pub data WideGap { widest: Contact, corner_count: Size }

// The places that one line of the keep file takes out of the review.
pub data Kept {
  line_number: Int,
  wide_gaps: List<WideGap>,
  holes: List<Hole>,
  overlaps: List<Overlap>,
}

pub data Review {
  stretches: List<Stretch>,
  unclosed: List<Unclosed>,
  wide_gaps: List<WideGap>,
  holes: List<Hole>,  // those that the gaps above don't measure in full
  overlaps: List<Overlap>,
  kept: List<Kept>,  // one for each line
}

pub fn Review.finding_count(self) -> Int {
  @unclosed.size + @wide_gaps.size + @holes.size + @overlaps.size
}

fn find_forks(atlas: Atlas) -> List<Contact> {
  var forks = List<Contact>()
  for index, border in atlas.borders {
    for point in border.points() {
      for neighbor in atlas.owners_of(point).sorted() {
        if neighbor != index { forks.append(forks_at(atlas, index, neighbor, point)) }
      }
    }
  }

  forks
}

// A better or a verified corner that was drawn within the tolerance should be taken in, wherever
// the edge is now.
fn should_close(atlas: Atlas, contact: Contact) -> Bool {
  (contact.edge.is_within(atlas.tolerance, contact.corner) and not contact.is_held_apart(atlas))
    or owed.is_owed(atlas, contact)
    or not verified.joins_for(atlas, contact).is_empty()
}

// Returns the contacts within reach, the corners that weren't taken in, and the forks,
// with at most one for a corner and a neighbor. There's none where they touch, since the nearest
// open edge may be a different one, far away.
fn find_misses(
  atlas: Atlas,
  neighbors: [List<Size>],
  reach: Distance,
  touches: [Contact],
) -> List<Contact> {
  var seen = Set.of(touches.map(touch => (touch.border, touch.corner, touch.neighbor)))

  // A longer reach finds these anyway.
  stranded = if reach < reach_of(atlas) { owed.find_stranded(atlas, neighbors) } else { [] }
  misses = find_contacts(atlas, neighbors, reach)
    + verified.find_gaps(atlas, neighbors).filter(gap => should_close(atlas, gap))
    + stranded
    + find_forks(atlas)
  misses.filter(miss => seen.add((miss.border, miss.corner, miss.neighbor)))
}

// Returns the districts that either side of a contact is an enclave of.
fn hosts_in(nesting: Nesting, contact: Contact) -> List<Size> {
  nesting.hosts_of(contact.border) + nesting.hosts_of(contact.neighbor)
}

// A point along a gap is often also diagonally near a third district. That says nothing new. But an
// enclave's gap doesn't stand in for one that's outside its host.
fn without_echoes(atlas: Atlas, nesting: Nesting, contacts: [Contact]) -> List<Contact> {
  var along_gaps = Map<Point, List<Contact>>()
  for contact in contacts {
    if contact.is_beside_edge(atlas) { along_gaps.get_or_insert(contact.corner, []).push(contact) }
  }

  contacts.filter(contact => {
    along = along_gaps.get(contact.corner) else return true
    hosts = hosts_in(nesting, contact)
    along.has(contact)
      or not along.any(each => hosts_in(nesting, each).all(host => hosts.has(host)))
  })
}

// A gap is measured straight across if it can be, since a diagonal would overstate it.
fn widest_of(contacts: [Contact]) -> Contact {
  widest = contacts.max_by(each => (each.edge.end_facing(each.corner) is none, each.distance()))
  widest else panic("a gap has a contact")
}

// Contacts between the same two borders belong to one gap if they have an edge in common.
fn group_gaps(atlas: Atlas, contacts: [Contact]) -> List<WideGap> {
  var gaps = UnionFind(), first_by_edge = Map<(Size, Size, Segment), Size>()
  for index, contact in contacts {
    (low, high) = (min(contact.border, contact.neighbor), max(contact.border, contact.neighbor))
    for edge in atlas.open_edges_at(contact.border, contact.corner) + [contact.edge] {
      _ = gaps.union(index, first_by_edge.get_or_insert((low, high, edge), index))
    }
  }

  var members = Map<Size, List<Contact>>()
  for index, contact in contacts { members.get_or_insert(gaps.find(index), []).push(contact) }

  members.map((_, group) => WideGap { widest: widest_of(group), corner_count: group.size })
}

// A hole says nothing new if the listed contacts measure across it from each of its points, apart
// from the ends where its sides meet. Those of an enclave behind its rim don't count.
fn find_unmeasured_holes(atlas: Atlas, nesting: Nesting, listed: [Contact]) -> List<Hole> {
  var facing = Map<Segment, List<Contact>>()
  for contact in listed { facing.get_or_insert(contact.edge, []).push(contact) }

  find_holes(atlas, nesting).filter(hole => {
    var measured = Set<Point>()
    for edge in hole.edges {
      contacts = facing.get(edge) else continue
      for contact in contacts {
        if not hosts_in(nesting, contact).any(host => hole.borders.has(host)) {
          measured.add(contact.corner)
        }
      }
    }

    not hole.edges.all(edge => {
      measured.has(edge.from) or hole.borders.all(border => atlas.borders[border].has(edge.from))
    })
  })
}

fn find_refusal(stitched: Stitched, contact: Contact) -> Refused? {
  joins = verified.joins_for(stitched.atlas, contact) + stitched.joins_for(contact)
  joins.filter_map(join => stitched.atlas.refusal(join)).first()
}

// `reach` is how far from each corner to look for a gap.
pub fn review(stitched: Stitched, reach: Distance) -> Review {
  require reach >= stitched.atlas.tolerance
  spec borders = stitched.atlas.borders

  // A stretch that's reported has exactly the same points on both sides.
  claim every stretch in result.stretches { stretch.is_shared_in(borders) }

  // Wherever one border has a point on another, that one has it too, or else it's listed.
  claim every border in 0..borders.size {
    every corner in borders[border].ring() {
      every neighbor in 0..borders.size {
        if is_unmatched(borders[neighbor], corner) {
          any each in result.unclosed { each.contact.is_between(border, corner, neighbor) }
        }
      }
    }
  }

  atlas = stitched.atlas
  neighbors = find_neighbors(atlas, reach)
  touches = find_touches(atlas, neighbors)
  misses = find_misses(atlas, neighbors, reach, touches)
  narrow = misses.filter(miss => should_close(atlas, miss))
  wide = misses.filter(miss => not should_close(atlas, miss))

  overlaps = find_overlaps(atlas, neighbors)
  nesting = Nesting(atlas.borders, overlaps.map(each => (each.border, each.neighbor)))
  along_gaps = without_echoes(atlas, nesting, wide)
  (left, by_line) = keeping.set_aside(atlas, Places {
    corners: along_gaps,
    holes: find_unmeasured_holes(atlas, nesting, touches + narrow + along_gaps),
    overlaps,
  })

  unclosed = (touches + without_mouths(atlas, narrow, along_gaps)).map(contact => Unclosed {
    contact,
    refused: find_refusal(stitched, contact),
  })

  kept = List.filled_by(by_line.size, index => Kept {
    line_number: atlas.keeps.lines[index].line_number,
    wide_gaps: group_gaps(atlas, by_line[index].corners),
    holes: by_line[index].holes,
    overlaps: by_line[index].overlaps,
  })

  Review {
    stretches: find_stretches(atlas),
    unclosed,
    wide_gaps: group_gaps(atlas, without_mouths(atlas, left.corners, along_gaps)),
    holes: left.holes,
    overlaps: left.overlaps,
    kept,
  }
}
