// Tells whether one district lies wholly in another. It may touch that one's border or run along
// it.
import ./border { Border }
import ./bounds { Bounds }
import ./geometry { Segment }

// Whether an edge heads out of the district, at a place where it meets that one's edge `rim`.
fn leaves_at(outer: Border, rim: Segment, edge: Segment) -> Bool {
  if rim.from == edge.from or edge.passes_through(rim.from) {
    return not outer.leads_into(rim.from, edge.direction())
  }

  rim.crosses(edge)
    or (rim.passes_through(edge.from)
      and not rim.direction().turns_sooner_to(edge.direction(), rim.reversed().direction()))
}

// A district has no holes, so it's enough that the inner border starts in it and never leaves.
pub fn lies_within(inner: Border, outer: Border) -> Bool {
  start = inner.sides[0].start
  (outer.surrounds(start) or outer.edge_through(start) is not none)
    and inner.points().all(point => {
      edge = inner.edges_at(point)[1]
      not outer.edges_near(Bounds.of_segment(edge)).any(rim => leaves_at(outer, rim, edge))
    })
}
