// Looks over the stitched borders, for the stretches that they share and for what's left to mend.
import graph { UnionFind }
import ./atlas { Atlas, Refused, has_edge }
import ./border { Border, points_are_in_bounds }
import ./bounds { Bounds }
import ./contacts { Contact, find_contacts, find_neighbors, finds_neighbors, forks_at, reach_of }
import ./enclave { Nesting }
import ./geometry { Distance, Point, Segment, comes_within }
import ./holes { Hole, find_holes }
import ./keeping { Places, without_mouths }
import ./owed
import ./stitch { Stitched }
import ./verified

// A run of points that two borders both pass through, one after the other.
pub data Stretch { border: Size, neighbor: Size, points: List<Point> }

// A gap within the tolerance that wasn't closed. If nothing refused, there was no join to try.
pub data Unclosed { contact: Contact, refused: Refused? }

// A gap beyond the tolerance. It's measured at its corners, which lie along one piece of border.
pub data WideGap { widest: Contact, corner_count: Size }

// Two districts cover the same ground along this edge of `border`, and perhaps elsewhere.
pub data Overlap { border: Size, neighbor: Size, edge: Segment }

// The places that one line of the keep file takes out of the review.
pub data Kept {
  line_number: Int,
  wide_gaps: List<WideGap>,
  holes: List<Hole>,
  overlaps: List<Overlap>,
}

pub data Review {
  stretches: List<Stretch>,
  unclosed: List<Unclosed>,
  wide_gaps: List<WideGap>,
  holes: List<Hole>,  // those that the gaps above don't measure in full
  overlaps: List<Overlap>,
  kept: List<Kept>,  // one for each line
}

pub fn Review.finding_count(self) -> Int {
  @unclosed.size + @wide_gaps.size + @holes.size + @overlaps.size
}

// Each step of the stretch is a whole edge of both borders, with one district on either side.
pub spec fn Stretch.is_shared_in(self, borders: [Border]) -> Bool {
  @points.size >= 2 and every step in 1..@points.size {
    edge = Segment { from: @points[step - 1], to: @points[step] }
    has_edge(borders, @border, edge) and has_edge(borders, @neighbor, edge.reversed())
  }
}

// The point lies on the border, but isn't one of its points.
pub spec fn is_unmatched(border: Border, point: Point) -> Bool {
  border.passes(point) and not border.ring().has(point)
}

// Follows an edge that two borders share, for as long as they stay together.
fn stretch_from(atlas: Atlas, border: Size, neighbor: Size, first: Segment) -> Stretch {
  proved require has_edge(atlas.borders, border, first)
  proved require has_edge(atlas.borders, neighbor, first.reversed())
  claim result.is_shared_in(atlas.borders)

  var points: List<Point> = [first.from, first.to]
  loop {
    edge = atlas.borders[border].edges_at(points[points.size - 1])[1]
    if not atlas.borders[neighbor].has_edge(edge.reversed()) {
      return Stretch { border, neighbor, points }
    }

    points.push(edge.to)
  }
}

fn find_stretches(atlas: Atlas) -> List<Stretch> {
  claim every stretch in result { stretch.is_shared_in(atlas.borders) }

  var stretches = List<Stretch>()
  for index, border in atlas.borders {
    for start in border.points() {
      [arriving, leaving] = border.edges_at(start)
      for neighbor in atlas.owners_of_edge(leaving.reversed()) {
        if neighbor < index or atlas.borders[neighbor].has_edge(arriving.reversed()) { continue }

        stretches.push(stretch_from(atlas, index, neighbor, leaving))
      }
    }
  }

  stretches
}

// A corner that's right on an edge should be a point of it. That's so even if the edge isn't open,
// as where districts lie on top of each other.
fn touches_at(atlas: Atlas, border: Size, neighbors: [Size], corner: Point) -> List<Contact> {
  claim every neighbor in neighbors {
    if neighbor < atlas.borders.size and is_unmatched(atlas.borders[neighbor], corner) {
      lists_touch(result, border, corner, neighbor)
    }
  }

  var touches = List<Contact>()
  for done, neighbor in neighbors {
    invariant every earlier in neighbors[..done] {
      if earlier < atlas.borders.size and is_unmatched(atlas.borders[earlier], corner) {
        lists_touch(touches, border, corner, earlier)
      }
    }

    if atlas.owners_of(corner).has(neighbor) { continue }
    if atlas.borders[neighbor].edge_through(corner) is some(edge) {
      touches.push(Contact { border, corner, neighbor, edge })
    }
  }

  touches
}

spec fn lists_touch(contacts: [Contact], border: Int, corner: Point, neighbor: Int) -> Bool {
  any contact in contacts {
    contact.is_between(border, corner, neighbor) and comes_within(contact.edge, 0, corner)
  }
}

fn find_touches(atlas: Atlas, neighbors: [List<Size>]) -> List<Contact> {
  proved require finds_neighbors(atlas, neighbors)
  claim every border in 0..atlas.borders.size {
    every corner in atlas.borders[border].ring() {
      every neighbor in 0..atlas.borders.size {
        if is_unmatched(atlas.borders[neighbor], corner) {
          lists_touch(result, border, corner, neighbor)
        }
      }
    }
  }

  var touches = List<Contact>()
  for index, border in atlas.borders {
    invariant every earlier in 0..index {
      every corner in atlas.borders[earlier].ring() {
        every neighbor in 0..atlas.borders.size {
          if is_unmatched(atlas.borders[neighbor], corner) {
            lists_touch(touches, earlier, corner, neighbor)
          }
        }
      }
    }

    prove every corner in border.ring() {
      every neighbor in 0..atlas.borders.size {
        if is_unmatched(atlas.borders[neighbor], corner) { neighbors[index].has(neighbor) }
      }
    } by {
      points_are_in_bounds(border, corner)
    }

    touches.append(touches_of(atlas, index, neighbors[index]))
  }

  touches
}

fn touches_of(atlas: Atlas, border: Size, neighbors: [Size]) -> List<Contact> {
  claim border < atlas.borders.size and every corner in atlas.borders[border].ring() {
    every neighbor in neighbors {
      if neighbor < atlas.borders.size and is_unmatched(atlas.borders[neighbor], corner) {
        lists_touch(result, border, corner, neighbor)
      }
    }
  }

  var touches = List<Contact>()
  for point in atlas.borders[border].points() {
    touches.append(touches_at(atlas, border, neighbors, point))
  }

  touches
}

fn find_forks(atlas: Atlas) -> List<Contact> {
  var forks = List<Contact>()
  for index, border in atlas.borders {
    for point in border.points() {
      for neighbor in atlas.owners_of(point).sorted() {
        if neighbor != index { forks.append(forks_at(atlas, index, neighbor, point)) }
      }
    }
  }

  forks
}

// A better or a verified corner that was drawn within the tolerance should be taken in, wherever
// the edge is now.
fn should_close(atlas: Atlas, contact: Contact) -> Bool {
  (contact.edge.is_within(atlas.tolerance, contact.corner) and not contact.is_held_apart(atlas))
    or owed.is_owed(atlas, contact)
    or not verified.joins_for(atlas, contact).is_empty()
}

// Returns the contacts within reach, the corners that weren't taken in, and the forks,
// with at most one for a corner and a neighbor. There's none where they touch, since the nearest
// open edge may be a different one, far away.
fn find_misses(
  atlas: Atlas,
  neighbors: [List<Size>],
  reach: Distance,
  touches: [Contact],
) -> List<Contact> {
  var seen = Set.of(touches.map(touch => (touch.border, touch.corner, touch.neighbor)))

  // A longer reach finds these anyway.
  stranded = if reach < reach_of(atlas) { owed.find_stranded(atlas, neighbors) } else { [] }
  misses = find_contacts(atlas, neighbors, reach)
    + verified.find_gaps(atlas, neighbors).filter(gap => should_close(atlas, gap))
    + stranded
    + find_forks(atlas)
  misses.filter(miss => seen.add((miss.border, miss.corner, miss.neighbor)))
}

// Returns the districts that either side of a contact is an enclave of.
fn hosts_in(nesting: Nesting, contact: Contact) -> List<Size> {
  nesting.hosts_of(contact.border) + nesting.hosts_of(contact.neighbor)
}

// A point along a gap is often also diagonally near a third district. That says nothing new. But an
// enclave's gap doesn't stand in for one that's outside its host.
fn without_echoes(atlas: Atlas, nesting: Nesting, contacts: [Contact]) -> List<Contact> {
  var along_gaps = Map<Point, List<Contact>>()
  for contact in contacts {
    if contact.is_beside_edge(atlas) { along_gaps.get_or_insert(contact.corner, []).push(contact) }
  }

  contacts.filter(contact => {
    along = along_gaps.get(contact.corner) else return true
    hosts = hosts_in(nesting, contact)
    along.has(contact)
      or not along.any(each => hosts_in(nesting, each).all(host => hosts.has(host)))
  })
}

// A gap is measured straight across if it can be, since a diagonal would overstate it.
fn widest_of(contacts: [Contact]) -> Contact {
  widest = contacts.max_by(each => (each.edge.end_facing(each.corner) is none, each.distance()))
  widest else panic("a gap has a contact")
}

// Contacts between the same two borders belong to one gap if they have an edge in common.
fn group_gaps(atlas: Atlas, contacts: [Contact]) -> List<WideGap> {
  var gaps = UnionFind(), first_by_edge = Map<(Size, Size, Segment), Size>()
  for index, contact in contacts {
    (low, high) = (min(contact.border, contact.neighbor), max(contact.border, contact.neighbor))
    for edge in atlas.open_edges_at(contact.border, contact.corner) + [contact.edge] {
      _ = gaps.union(index, first_by_edge.get_or_insert((low, high, edge), index))
    }
  }

  var members = Map<Size, List<Contact>>()
  for index, contact in contacts { members.get_or_insert(gaps.find(index), []).push(contact) }

  members.map((_, group) => WideGap { widest: widest_of(group), corner_count: group.size })
}

// A hole says nothing new if the listed contacts measure across it from each of its points, apart
// from the ends where its sides meet. Those of an enclave behind its rim don't count.
fn find_unmeasured_holes(atlas: Atlas, nesting: Nesting, listed: [Contact]) -> List<Hole> {
  var facing = Map<Segment, List<Contact>>()
  for contact in listed { facing.get_or_insert(contact.edge, []).push(contact) }

  find_holes(atlas, nesting).filter(hole => {
    var measured = Set<Point>()
    for edge in hole.edges {
      contacts = facing.get(edge) else continue
      for contact in contacts {
        if not hosts_in(nesting, contact).any(host => hole.borders.has(host)) {
          measured.add(contact.corner)
        }
      }
    }

    not hole.edges.all(edge => {
      measured.has(edge.from) or hole.borders.all(border => atlas.borders[border].has(edge.from))
    })
  })
}

// Whether `own`, which is an edge of `border`, starts on another district's edge, at a place where
// the two districts cover the same ground.
fn starts_in_overlap(border: Border, own: Segment, edge: Segment) -> Bool {
  if own.from == edge.from { return border.leads_into(own.from, edge.direction()) }

  edge.passes_through(own.from)
    and (border.leads_into(own.from, edge.direction())
      or edge.direction().cross(own.direction()) > 0)
}

// Finds a district that's inside another. If their borders never touch, any one point will tell.
fn find_nested(atlas: Atlas, inner: Size, outer: Size) -> Overlap? {
  point = atlas.borders[inner].sides[0].start
  if not atlas.borders[outer].surrounds(point) { return none }

  Overlap { border: inner, neighbor: outer, edge: atlas.borders[inner].edges_at(point)[1] }
}

fn find_overlaps(atlas: Atlas, neighbors: [List<Size>]) -> List<Overlap> {
  var overlaps = List<Overlap>()
  for index, border in atlas.borders {
    edges = border.points().map(point => border.edges_at(point)[1])
    for neighbor in neighbors[index] {
      if neighbor < index { continue }

      other = atlas.borders[neighbor]
      found = edges.first_where(edge => other.edges_near(Bounds.of_segment(edge)).any(near => {
        near.crosses(edge)
          or starts_in_overlap(border, edge, near)
          or starts_in_overlap(other, near, edge)
      }))

      overlap = found.map(edge => Overlap { border: index, neighbor, edge })
        else find_nested(atlas, index, neighbor)
        else find_nested(atlas, neighbor, index)
        else continue
      overlaps.push(overlap)
    }
  }

  overlaps
}

fn find_refusal(stitched: Stitched, contact: Contact) -> Refused? {
  joins = verified.joins_for(stitched.atlas, contact) + stitched.joins_for(contact)
  joins.filter_map(join => stitched.atlas.refusal(join)).first()
}

// `reach` is how far from each corner to look for a gap.
pub fn review(stitched: Stitched, reach: Distance) -> Review {
  require reach >= stitched.atlas.tolerance
  spec borders = stitched.atlas.borders

  // A stretch that's reported has exactly the same points on both sides.
  claim every stretch in result.stretches { stretch.is_shared_in(borders) }

  // Wherever one border has a point on another, that one has it too, or else it's listed.
  claim every border in 0..borders.size {
    every corner in borders[border].ring() {
      every neighbor in 0..borders.size {
        if is_unmatched(borders[neighbor], corner) {
          any each in result.unclosed { each.contact.is_between(border, corner, neighbor) }
        }
      }
    }
  }

  atlas = stitched.atlas
  neighbors = find_neighbors(atlas, reach)
  touches = find_touches(atlas, neighbors)
  misses = find_misses(atlas, neighbors, reach, touches)
  narrow = misses.filter(miss => should_close(atlas, miss))
  wide = misses.filter(miss => not should_close(atlas, miss))

  overlaps = find_overlaps(atlas, neighbors)
  nesting = Nesting(atlas.borders, overlaps.map(each => (each.border, each.neighbor)))
  along_gaps = without_echoes(atlas, nesting, wide)
  (left, by_line) = keeping.set_aside(atlas, Places {
    corners: along_gaps,
    holes: find_unmeasured_holes(atlas, nesting, touches + narrow + along_gaps),
    overlaps,
  })

  unclosed = (touches + without_mouths(atlas, narrow, along_gaps)).map(contact => Unclosed {
    contact,
    refused: find_refusal(stitched, contact),
  })

  kept = List.filled_by(by_line.size, index => Kept {
    line_number: atlas.keeps.lines[index].line_number,
    wide_gaps: group_gaps(atlas, by_line[index].corners),
    holes: by_line[index].holes,
    overlaps: by_line[index].overlaps,
  })

  Review {
    stretches: find_stretches(atlas),
    unclosed,
    wide_gaps: group_gaps(atlas, without_mouths(atlas, left.corners, along_gaps)),
    holes: left.holes,
    overlaps: left.overlaps,
    kept,
  }
}
