// Finds the places where a corner of one border comes close to another border without being on it.
import ./atlas { Atlas }
import ./bounds { Bounds }
import ./geometry { Distance, Point, Segment }
import ./ground { Sightline }

// `corner` is a point of `border`, and `edge` is the edge of `neighbor` that it's measured to.
// `find_contact` takes the nearest open edge. But a fork has the one that leaves the shared point,
// a touch the one that the corner is on, and an owed corner the one that should get it.
pub data Contact { border: Size, corner: Point, neighbor: Size, edge: Segment }

pub fn Contact.distance(self) -> F64 { @edge.distance(@corner) }

pub spec fn Contact.is_between(self, border: Int, corner: Point, neighbor: Int) -> Bool {
  @border == border and @corner == corner and @neighbor == neighbor
}

// Each border's list has every other border whose box overlaps its own.
pub spec fn finds_neighbors(atlas: Atlas, neighbors: [List<Size>]) -> Bool {
  neighbors.size == atlas.borders.size and every first in 0..neighbors.size {
    every second in 0..neighbors.size {
      if first != second
          and atlas.borders[first].bounds().overlaps(atlas.borders[second].bounds()) {
        neighbors[first].has(second)
      }
    }
  }
}

// Boxes that overlap are in each other's lists, for all the pairs before `(index, other)`.
spec fn are_paired(boxes: [Bounds], neighbors: [List<Size>], index: Int, other: Int) -> Bool {
  neighbors.size == boxes.size and every later in 0..boxes.size {
    every earlier in 0..later {
      if (later < index or (later == index and earlier < other))
          and boxes[later].overlaps(boxes[earlier]) {
        neighbors[later].has(earlier) and neighbors[earlier].has(later)
      }
    }
  }
}

// Returns, for each border, the others that may come within `limit` of it.
pub fn find_neighbors(atlas: Atlas, limit: Distance) -> List<List<Size>> {
  claim finds_neighbors(atlas, result)

  boxes = atlas.borders.map(border => border.bounds())
  var neighbors = List.filled(boxes.size, List<Size>())
  for index, box in boxes {
    area = box.padded(limit)
    for other in 0..index {
      invariant neighbors.size == boxes.size, are_paired(boxes, neighbors, index, other)

      if area.overlaps(boxes[other]) {
        neighbors[index].push(other)
        neighbors[other].push(index)
      }
    }
  }

  neighbors
}

// Whether the corner lies beside the edge: it's level with some part of it, or else one of its own
// open edges goes on to run along it or to rejoin it. Otherwise it's only near the edge's end.
pub fn Contact.is_beside_edge(self, atlas: Atlas) -> Bool {
  end = @edge.end_facing(@corner) else return true
  along = end.toward(@edge.other_end(end))
  atlas.open_edges_at(@border, @corner).any(own => {
    next = own.other_end(@corner)
    end.toward(next).dot(along) > 0
      and (@corner.toward(next).runs_with(along) or atlas.borders[@neighbor].has(next))
  })
}

// Borders are also close where they lead away from a point at which they've met, or where a third
// district ends between them. That isn't a gap.
pub fn Contact.is_gap(self, atlas: Atlas) -> Bool {
  if atlas.owners_of_edge(@edge).any(owner => atlas.borders[owner].has(@corner)) { return false }

  @is_beside_edge(atlas) or not atlas.has_common_owner(@corner, @edge.nearer_end(@corner))
}

pub fn open_edges_within(
  atlas: Atlas,
  border: Size,
  limit: Distance,
  point: Point,
) -> List<Segment> {
  nearby = atlas.borders[border].edges_near(Bounds.of_point(point).padded(limit))
  nearby.filter(edge => edge.is_within(limit, point) and atlas.is_open(edge))
}

// Whether one of the corner's own open edges runs against the edge, as the two sides of a seam do.
// They're compared as they were drawn, since a snap can turn a short edge any way.
pub fn Contact.is_across_seam(self, atlas: Atlas) -> Bool {
  back = @drawn_edge(atlas).reversed().direction()
  atlas.open_edges_at(@border, @corner).any(own => {
    atlas.borders[@border].drawn_edge(own).direction().runs_with(back)
  })
}

// Returns the corner's gap to each of the neighbor's open edges within the limit, and not just the
// nearest.
pub fn Contact.alternatives(self, atlas: Atlas, limit: Distance) -> List<Contact> {
  open_edges_within(atlas, @neighbor, limit, @corner)
    .map(edge => Contact { ..self, edge })
    .filter(contact => contact.is_gap(atlas))
}

// Near a seam's end, the nearest edge may be the one that leads away from the seam. This takes the
// nearest on the seam itself, if there's one within the tolerance.
pub fn Contact.preferring_seam(self, atlas: Atlas) -> Contact {
  if @is_across_seam(atlas) { return self }

  across = @alternatives(atlas, atlas.tolerance).filter(contact => contact.is_across_seam(atlas))
  across.min_by(contact => contact.distance()) else self
}

pub fn Contact.drawn_edge(self, atlas: Atlas) -> Segment {
  atlas.borders[@neighbor].drawn_edge(@edge)
}

pub fn Contact.is_near_drawn_edge(self, atlas: Atlas) -> Bool {
  @drawn_edge(atlas).is_within(atlas.tolerance, @corner)
}

// How many of the edge's two pieces would still be open if it got the corner.
pub fn Contact.pieces_left_open(self, atlas: Atlas) -> Size {
  [Segment { ..@edge, to: @corner }, Segment { ..@edge, from: @corner }].count(
    piece => atlas.is_open(piece)
  )
}

// Whether a kept gap holds the corner off the neighbor. It's then like a wider gap, however narrow.
pub fn Contact.is_held_apart(self, atlas: Atlas) -> Bool {
  atlas.keeps.has_gap_in(@border, Bounds.of_point(@corner), @neighbor)
    and atlas.borders[@neighbor].edge_through(@corner) is none
}

// A gap beyond the tolerance only counts if the line across it runs over open ground. A corner
// that's inside the neighbor counts too, since it shows how deep they overlap.
pub fn Contact.counts(self, atlas: Atlas, others: [Size]) -> Bool {
  if @edge.is_within(atlas.tolerance, @corner) and not @is_held_apart(atlas) { return true }
  if atlas.borders[@neighbor].surrounds(@corner) { return true }

  line = Sightline(@corner, @edge)
  not line.runs_over(atlas.borders[@border])
    and not others.any(other => line.runs_over(atlas.borders[other]))
}

// Two distances that are equal may be worked out as floats that differ by this part of their size.
const rounding_error = 1e-15

// `others` has every other border that may be in the way of a gap beyond the tolerance.
pub fn find_contact(
  atlas: Atlas,
  border: Size,
  corner: Point,
  neighbor: Size,
  limit: Distance,
  others: [Size],
) -> Contact? {
  if atlas.borders[neighbor].has(corner) { return none }
  if atlas.open_edges_at(border, corner).is_empty() { return none }

  open = open_edges_within(atlas, neighbor, limit, corner)
  least = try open.map(edge => edge.distance(corner)).min_by(distance => distance)

  // Two edges may be equally near, as when the nearest point is the corner between them.
  open
    .filter(edge => edge.distance(corner) <= least * (1.0 + rounding_error))
    .map(edge => Contact { border, corner, neighbor, edge })
    .filter(contact => contact.is_gap(atlas) and contact.counts(atlas, others))
    .min_by(contact => (contact.distance(), not contact.is_beside_edge(atlas)))
}

pub fn find_contacts(atlas: Atlas, neighbors: [List<Size>], limit: Distance) -> List<Contact> {
  boxes = atlas.borders.map(border => border.bounds().padded(limit))
  var contacts = List<Contact>()
  for index, border in atlas.borders {
    // If any district is in the way of a long line, it's likely that a nearby one is.
    others = neighbors[index].sorted_by(
      other => border.sides[0].start.squared_distance(atlas.borders[other].sides[0].start)
    )
    for corner in border.points() {
      for neighbor in neighbors[index] {
        if not boxes[neighbor].overlaps(Bounds.of_point(corner)) { continue }
        if find_contact(atlas, index, corner, neighbor, limit, others) is some(contact) {
          contacts.push(contact)
        }
      }
    }
  }

  contacts
}

// Where two borders leave a shared point at a narrow angle, there's a sliver between them, however
// wide it grows. It's measured at the end of the shorter edge.
pub fn forks_at(atlas: Atlas, border: Size, neighbor: Size, point: Point) -> List<Contact> {
  var forks = List<Contact>()
  for own in atlas.open_edges_at(border, point) {
    for edge in atlas.open_edges_at(neighbor, point) {
      (corner, end) = (own.other_end(point), edge.other_end(point))
      is_shorter = point.squared_distance(corner) <= point.squared_distance(end)
      if corner != end and is_shorter and point.toward(corner).runs_with(point.toward(end)) {
        forks.push(Contact { border, corner, neighbor, edge })
      }
    }
  }

  forks
}
