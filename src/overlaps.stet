// Finds the pairs of districts that cover the same ground.
import ./atlas { Atlas }
import ./border { Border }
import ./bounds { Bounds }
import ./geometry { Segment }

// Two districts cover the same ground along this edge of `border`, and perhaps elsewhere.
pub data Overlap { border: Size, neighbor: Size, edge: Segment }

// Whether `own`, which is an edge of `border`, starts on another district's edge, at a place where
// the two districts cover the same ground.
fn starts_in_overlap(border: Border, own: Segment, edge: Segment) -> Bool {
  if own.from == edge.from { return border.leads_into(own.from, edge.direction()) }

  edge.passes_through(own.from)
    and (border.leads_into(own.from, edge.direction())
      or edge.direction().cross(own.direction()) > 0)
}

// Finds a district that's inside another. If their borders never touch, any one point will tell.
fn find_nested(atlas: Atlas, inner: Size, outer: Size) -> Overlap? {
  point = atlas.borders[inner].sides[0].start
  if not atlas.borders[outer].surrounds(point) { return none }

  Overlap { border: inner, neighbor: outer, edge: atlas.borders[inner].edges_at(point)[1] }
}

pub fn find_overlaps(atlas: Atlas, neighbors: [List<Size>]) -> List<Overlap> {
  var overlaps = List<Overlap>()
  for index, border in atlas.borders {
    edges = border.points().map(point => border.edges_at(point)[1])
    for neighbor in neighbors[index] {
      if neighbor < index { continue }

      other = atlas.borders[neighbor]
      found = edges.first_where(edge => other.edges_near(Bounds.of_segment(edge)).any(near => {
        near.crosses(edge)
          or starts_in_overlap(border, edge, near)
          or starts_in_overlap(other, near, edge)
      }))

      overlap = found.map(edge => Overlap { border: index, neighbor, edge })
        else find_nested(atlas, index, neighbor)
        else find_nested(atlas, neighbor, index)
        else continue
      overlaps.push(overlap)
    }
  }

  overlaps
}
