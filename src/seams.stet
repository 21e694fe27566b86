// A corner that lies along a seam belongs to it, even if a junction is within the tolerance too.
// Seams are judged as they were drawn, since a snap can turn a short edge any way.
import ./atlas { Atlas }
import ./bounds { Bounds }
import ./geometry { Point, Segment }

// Whether `other` goes the same way as `own`, within the tolerance of it. It has to keep that up
// for most of a short edge. Along a longer one, it only has to get clear of the junction.
fn keeps_pace(atlas: Atlas, own: Segment, other: Segment) -> Bool {
  along = own.direction()
  if not along.runs_with(other.direction()) { return false }

  passes_middle = along.dot(own.from.toward(other.to)) >= along.dot(other.to.toward(own.to))
  gets_clear = not own.from.is_within(atlas.twice_tolerance(), other.to)
  (passes_middle and other.is_within(atlas.tolerance, own.to))
    or (gets_clear and own.is_within(atlas.tolerance, other.to))
}

// Returns the drawn edges of the border's corner at this point that run along the neighbor. Each
// leads away from the corner.
fn edges_along(atlas: Atlas, border: Size, point: Point, neighbor: Size) -> List<Segment> {
  (own, other) = (atlas.borders[border], atlas.borders[neighbor])
  corner = own.drawn_at(point) else return []
  if not other.was_within(atlas.tolerance, corner) { return [] }

  [arriving, leaving] = own.edges_at(point)
  (back, onward) = (own.drawn_edge(arriving).reversed(), own.drawn_edge(leaving))
  nearby = other.drawn_edges_within(atlas.twice_tolerance(), corner)
  var edges = List<Segment>()
  if nearby.any(edge => keeps_pace(atlas, back, edge)) { edges.push(back) }
  if nearby.any(edge => keeps_pace(atlas, onward, edge.reversed())) { edges.push(onward) }
  edges
}

// Whether the border's corner at this point lies along a seam with the neighbor. A kept gap is no
// seam, except where its banks were drawn touching.
pub fn is_on_seam(atlas: Atlas, border: Size, point: Point, neighbor: Size) -> Bool {
  other = atlas.borders[neighbor]
  corner = atlas.borders[border].drawn_at(point) else return false
  edges_along(atlas, border, point, neighbor).size == 2
    and (other.was_within(0, corner)
      or not atlas.keeps.has_gap_in(border, Bounds.of_point(corner), neighbor))
}

// Whether the corner was drawn straight across from an edge of `third` that faces it, and is nearer
// than the neighbor. `third` is then a narrow district that lies between the two.
fn is_screened(atlas: Atlas, border: Size, point: Point, neighbor: Size, third: Size) -> Bool {
  own = atlas.borders[border]
  corner = own.drawn_at(point) else return false
  beyond = atlas.borders[neighbor].drawn_edges_within(atlas.tolerance, corner)
  atlas.borders[third].drawn_edges_within(atlas.tolerance, corner).any(edge => {
    back = edge.reversed().direction()
    back.dot(corner.toward(edge.from)) >= 0
      and back.dot(edge.to.toward(corner)) >= 0
      and own.edges_at(point).any(each => own.drawn_edge(each).direction().runs_with(back))
      and beyond.all(far => edge.distance(corner) < far.distance(corner))
  })
}

// Whether the corner lies along a seam with one of the `others`, and doesn't run along `third`. A
// single edge along `third` is enough, if that leads clear of the junction.
fn has_other_seam(atlas: Atlas, border: Size, point: Point, others: [Size], third: Size) -> Bool {
  area = Bounds.of_point(point).padded(atlas.tolerance)
  along = others.filter(other => {
    other != third
      and atlas.borders[other].bounds().overlaps(area)
      and is_on_seam(atlas, border, point, other)
  })

  if along.is_empty() { return false }

  shared = edges_along(atlas, border, point, third)
  shared.size < 2
    and shared.all(edge => edge.from.is_within(atlas.twice_tolerance(), edge.to))
    and along.any(other => not is_screened(atlas, border, point, other, third))
}

// Whether joining this point to `third` would take it off its seam. A point that has met a
// junction's corner is part of that junction.
pub fn would_stray(atlas: Atlas, neighbors: [List<Size>], point: Point, third: Size) -> Bool {
  atlas.owners_of(point).all(owner => {
    atlas.borders[owner].drawn_at(point) is none
      or has_other_seam(atlas, owner, point, neighbors[owner], third)
  })
}

// Whether a corner at this point lies along a seam with another outline that has the point.
pub fn is_stitched_to_seam(atlas: Atlas, point: Point) -> Bool {
  owners = atlas.owners_of(point)
  owners.any(owner => {
    owners.any(neighbor => neighbor != owner and is_on_seam(atlas, owner, point, neighbor))
  })
}
