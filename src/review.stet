// Looks over the stitched borders, for the stretches that they share and for what's left to mend.
import graph { UnionFind }
import ./atlas { Atlas, Refused }
import ./border { Border }
import ./bounds { Bounds }
import ./contacts { Contact, find_contacts, find_neighbors }
import ./geometry { Distance, Point, Segment, Vector }
import ./holes { Hole, find_holes }
import ./stitch { Stitched }

// A run of points that two borders both pass through, one after the other.
pub data Stretch { border: Size, neighbor: Size, points: List<Point> }

// A gap within the tolerance that wasn't closed. If nothing refused, there was no join to try.
pub data Unclosed { contact: Contact, refused: Refused? }

// A gap beyond the tolerance. It's measured at its corners, which lie along one piece of border.
pub data WideGap { widest: Contact, corner_count: Size }

// Two districts cover the same ground along this edge of `border`, and perhaps elsewhere.
pub data Overlap { border: Size, neighbor: Size, edge: Segment }

pub data Review {
  stretches: List<Stretch>,
  unclosed: List<Unclosed>,
  wide_gaps: List<WideGap>,
  holes: List<Hole>,  // those that have none of the gaps above along them
  overlaps: List<Overlap>,
}

pub fn Review.finding_count(self) -> Int {
  @unclosed.size + @wide_gaps.size + @holes.size + @overlaps.size
}

fn find_stretches(atlas: Atlas) -> List<Stretch> {
  var stretches = List<Stretch>()
  for index, border in atlas.borders {
    for start in border.points() {
      [arriving, leaving] = border.edges_at(start)
      for neighbor in atlas.owners_of_edge(leaving.reversed()) {
        other = atlas.borders[neighbor]
        if neighbor < index or other.has_edge(arriving.reversed()) { continue }

        var points: List<Point> = [start], edge = leaving
        while other.has_edge(edge.reversed()) {
          points.push(edge.to)
          edge = border.edges_at(edge.to)[1]
        }

        stretches.push(Stretch { border: index, neighbor, points })
      }
    }
  }

  stretches
}

// Where two borders leave a shared point at a narrow angle, there's a sliver between them, however
// wide it grows. It's measured at the end of the shorter edge.
fn forks_at(atlas: Atlas, border: Size, neighbor: Size, point: Point) -> List<Contact> {
  var forks = List<Contact>()
  for own in atlas.open_edges_at(border, point) {
    for edge in atlas.open_edges_at(neighbor, point) {
      (corner, end) = (own.other_end(point), edge.other_end(point))
      is_shorter = point.squared_distance(corner) <= point.squared_distance(end)
      if corner != end and is_shorter and point.toward(corner).runs_with(point.toward(end)) {
        forks.push(Contact { border, corner, neighbor, edge })
      }
    }
  }

  forks
}

// A corner that's right on an edge should be a point of it. That's so even if the edge isn't open,
// as where districts lie on top of each other.
fn touches_at(atlas: Atlas, border: Size, neighbor: Size, corner: Point) -> List<Contact> {
  edges = atlas.borders[neighbor].edges_near(Bounds.of_point(corner))
  edges
    .filter(edge => edge.is_within(0, corner))
    .map(edge => Contact { border, corner, neighbor, edge })
}

// Returns every touch, contact within reach and fork, with at most one for a corner and a neighbor.
// A touch is kept before any other, since the nearest open edge may be a different one, far away.
fn find_misses(atlas: Atlas, neighbors: [List<Size>], reach: Distance) -> List<Contact> {
  var touches = List<Contact>(), others = find_contacts(atlas, neighbors, reach)
  for index, border in atlas.borders {
    for point in border.points() {
      for neighbor in neighbors[index] {
        if atlas.owners_of(point).has(neighbor) {
          others.append(forks_at(atlas, index, neighbor, point))
        } else {
          touches.append(touches_at(atlas, index, neighbor, point))
        }
      }
    }
  }

  var seen = Set.of(touches.map(touch => (touch.border, touch.corner, touch.neighbor)))
  touches + others.filter(miss => seen.add((miss.border, miss.corner, miss.neighbor)))
}

// A point along a gap is often also diagonally near a third district. That says nothing new.
fn without_echoes(atlas: Atlas, contacts: [Contact]) -> List<Contact> {
  along_gaps = Set.of(contacts.filter(each => each.is_beside_edge(atlas)).map(each => each.corner))
  contacts.filter(each => each.is_beside_edge(atlas) or not along_gaps.has(each.corner))
}

// A gap is measured straight across if it can be, since a diagonal would overstate it.
fn widest_of(contacts: [Contact]) -> Contact {
  widest = contacts.max_by(each => (each.edge.end_facing(each.corner) is none, each.distance()))
  widest else panic("a gap has a contact")
}

// Contacts between the same two borders belong to one gap if they have an edge in common.
fn group_gaps(atlas: Atlas, contacts: [Contact]) -> List<WideGap> {
  var gaps = UnionFind(), first_by_edge = Map<(Size, Size, Segment), Size>()
  for index, contact in contacts {
    (low, high) = (min(contact.border, contact.neighbor), max(contact.border, contact.neighbor))
    for edge in atlas.open_edges_at(contact.border, contact.corner) + [contact.edge] {
      _ = gaps.union(index, first_by_edge.get_or_insert((low, high, edge), index))
    }
  }

  var members = Map<Size, List<Contact>>()
  for index, contact in contacts { members.get_or_insert(gaps.find(index), []).push(contact) }

  members.map((_, group) => WideGap { widest: widest_of(group), corner_count: group.size })
}

// Whether a direction, taken from one of the border's points, heads into its district or along the
// same side of its edge.
fn leads_into(border: Border, point: Point, direction: Vector) -> Bool {
  [arriving, leaving] = border.edges_at(point)
  leaving.direction().turns_sooner_to(direction, arriving.reversed().direction())
}

// Whether `own`, which is an edge of `border`, starts on another district's edge, at a place where
// the two districts cover the same ground.
fn starts_in_overlap(border: Border, own: Segment, edge: Segment) -> Bool {
  if own.from == edge.from { return leads_into(border, own.from, edge.direction()) }

  edge.passes_through(own.from)
    and (leads_into(border, own.from, edge.direction())
      or edge.direction().cross(own.direction()) > 0)
}

fn find_overlaps(atlas: Atlas, neighbors: [List<Size>]) -> List<Overlap> {
  var overlaps = List<Overlap>()
  for index, border in atlas.borders {
    edges = border.points().map(point => border.edges_at(point)[1])
    for neighbor in neighbors[index] {
      if neighbor < index { continue }

      other = atlas.borders[neighbor]
      found = edges.first_where(edge => other.edges_near(Bounds.of_segment(edge)).any(near => {
        near.crosses(edge)
          or starts_in_overlap(border, edge, near)
          or starts_in_overlap(other, near, edge)
      }))

      if found is some(edge) { overlaps.push(Overlap { border: index, neighbor, edge }) }
    }
  }

  overlaps
}

// `reach` is how far from each corner to look for a gap.
pub fn review(stitched: Stitched, reach: Distance) -> Review {
  require reach >= stitched.atlas.tolerance

  atlas = stitched.atlas
  neighbors = find_neighbors(atlas, reach)
  var unclosed = List<Unclosed>(), wide = List<Contact>()
  misses = find_misses(atlas, neighbors, reach)
  for contact in misses {
    if contact.edge.is_within(atlas.tolerance, contact.corner) {
      refused = stitched.joins_for(contact).filter_map(join => atlas.refusal(join)).first()
      unclosed.push(Unclosed { contact, refused })
    } else {
      wide.push(contact)
    }
  }

  listed = Set.of(misses.map(contact => contact.edge))
  Review {
    stretches: find_stretches(atlas),
    unclosed,
    wide_gaps: group_gaps(atlas, without_echoes(atlas, wide)),
    holes: find_holes(atlas).filter(hole => not hole.edges.any(edge => listed.has(edge))),
    overlaps: find_overlaps(atlas, neighbors),
  }
}
