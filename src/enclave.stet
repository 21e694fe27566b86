// Tells whether one district lies wholly in another. It may touch that one's border or run along
// it.
import ./border { Border }
import ./bounds { Bounds }
import ./contacts { Contact }
import ./geometry { Segment }

// Whether an edge heads out of the district, at a place where it meets that one's edge `rim`.
fn leaves_at(outer: Border, rim: Segment, edge: Segment) -> Bool {
  if rim.from == edge.from or edge.passes_through(rim.from) {
    return not outer.leads_into(rim.from, edge.direction())
  }

  rim.crosses(edge)
    or (rim.passes_through(edge.from)
      and not rim.direction().turns_sooner_to(edge.direction(), rim.reversed().direction()))
}

// A district has no holes, so it's enough that the inner border starts in it and never leaves.
pub fn lies_within(inner: Border, outer: Border) -> Bool {
  start = inner.sides[0].start
  (outer.surrounds(start) or outer.edge_through(start) is not none)
    and inner.points().all(point => {
      edge = inner.edges_at(point)[1]
      not outer.edges_near(Bounds.of_segment(edge)).any(rim => leaves_at(outer, rim, edge))
    })
}

// For each border, the larger ones that it lies within.
pub type Nesting { hosts: List<List<Size>> }

// `pairs` has every two borders that overlap.
pub fn Nesting.new(borders: [Border], pairs: [(Size, Size)]) -> Nesting {
  var hosts = List.filled(borders.size, List<Size>())
  for (a, b) in pairs {
    (is_a_in_b, is_b_in_a) =
      (lies_within(borders[a], borders[b]), lies_within(borders[b], borders[a]))
    if is_a_in_b and not is_b_in_a { hosts[a].push(b) }
    if is_b_in_a and not is_a_in_b { hosts[b].push(a) }
  }

  Nesting { hosts }
}

pub fn Nesting.hosts_of(self, border: Size) -> [Size] { @hosts[border] }

pub fn Nesting.is_enclave_of(self, border: Size, host: Size) -> Bool { @hosts[border].has(host) }

// Returns the districts that either side of a contact is an enclave of.
pub fn Nesting.hosts_in(self, contact: Contact) -> List<Size> {
  @hosts_of(contact.border) + @hosts_of(contact.neighbor)
}
