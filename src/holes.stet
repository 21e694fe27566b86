// Finds the ground that districts enclose and none of them covers. An enclave is no part of the rim
// of a hole that's outside its host, even if it touches that rim or runs along it.
import ./atlas { Atlas, has_edge }
import ./contacts { Contact }
import ./enclave { Nesting }
import ./geometry { Point, Segment }

// The edges around a hole, and the borders that they belong to. Each edge has a district on its
// left and the hole on its right.
pub data Hole { edges: List<Segment>, borders: List<Size> }

// It's negative for a loop that runs around districts, and not around a hole.
fn twice_area_within(edges: [Segment]) -> i128 { -edges.sum(edge => edge.swept_area()) }

pub fn Hole.twice_area(self) -> i128 { twice_area_within(@edges) }

// Whether a border that has the edge is an enclave of another that has it too.
fn is_covered(atlas: Atlas, nesting: Nesting, border: Size, edge: Segment) -> Bool {
  nesting.hosts_of(border).any(host => atlas.borders[host].has_edge(edge))
}

fn outer_owners(atlas: Atlas, nesting: Nesting, edge: Segment) -> List<Size> {
  atlas.owners_of_edge(edge).filter(owner => not is_covered(atlas, nesting, owner, edge))
}

fn Hole.new(atlas: Atlas, nesting: Nesting, edges: [Segment]) -> Hole {
  claim result.edges == edges and every edge in edges {
    every border: Size {
      if has_edge(atlas.borders, border, edge) {
        result.borders.has(border) or is_covered(atlas, nesting, border, edge)
      }
    }
  }

  around = Set.of(edges.flat_map(edge => outer_owners(atlas, nesting, edge)))
  Hole { edges, borders: around.keys().sorted() }
}

// Whether, as `viewer` sees it, a border that has the point is behind its host's border there.
fn is_behind_host(
  atlas: Atlas,
  nesting: Nesting,
  border: Size,
  point: Point,
  viewer: Size,
) -> Bool {
  nesting.hosts_of(border).any(host => {
    not nesting.is_enclave_of(viewer, host) and atlas.borders[host].edge_through(point) is not none
  })
}

// Like `Atlas.is_open`, but a neighbor's enclave doesn't close an edge.
fn is_rim(atlas: Atlas, nesting: Nesting, border: Size, edge: Segment) -> Bool {
  atlas.owners_of(edge.to).all(other => {
    not atlas.borders[other].has_edge(edge.reversed())
      or is_behind_host(atlas, nesting, other, edge.to, border)
  })
}

// Keeps the same uncovered ground on the right, by taking the sharpest turn that way.
fn next_rim_edge(atlas: Atlas, nesting: Nesting, edge: Segment) -> Segment? {
  back = edge.reversed().direction()
  var best: Segment? = none
  for owner in atlas.owners_of(edge.to) {
    leaving = atlas.borders[owner].edges_at(edge.to)[1]
    is_hidden = not nesting.hosts_of(owner).is_empty()
      and is_behind_host(atlas, nesting, owner, edge.to, outer_owners(atlas, nesting, edge)[0])
    if is_hidden or not is_rim(atlas, nesting, owner, leaving) { continue }
    if best is some(rival) and back.turns_sooner_to(rival.direction(), leaving.direction()) {
      continue
    }

    best = leaving
  }

  best
}

// Returns the loop that a walk ends in, unless an earlier walk has found it. From an enclave or an
// overlap, a walk may lead into a loop that it didn't start on, or may come to a dead end.
fn find_loop(
  atlas: Atlas,
  nesting: Nesting,
  start: Segment,
  edit visited: Set<Segment>,
) -> List<Segment>? {
  var edges = List<Segment>(), edge = start
  while visited.add(edge) {
    edges.push(edge)
    edge = try next_rim_edge(atlas, nesting, edge)
  }

  edges.split_off(try edges.find(edge))
}

// The holes, and the edges of each, start in the order of the borders and their points.
fn find_holes(atlas: Atlas, nesting: Nesting) -> List<Hole> {
  var order = Map<Segment, Int>()
  for index, border in atlas.borders {
    for point in border.points() {
      edge = border.edges_at(point)[1]
      if is_rim(atlas, nesting, index, edge) and not is_covered(atlas, nesting, index, edge) {
        _ = order.get_or_insert(edge, order.size)
      }
    }
  }

  var holes = List<Hole>(), visited = Set<Segment>()
  for start, _ in order {
    edges = find_loop(atlas, nesting, start, edit visited) else continue
    if twice_area_within(edges) <= 0 { continue }

    first = edges.find_min_by(edge => order[edge]) else panic("a loop has edges")
    holes.push(Hole(atlas, nesting, edges[first..] + edges[..first]))
  }

  holes.sorted_by(hole => order[hole.edges[0]])
}

// A hole says nothing new if the listed contacts measure across it from each of its points, apart
// from the ends where its sides meet. Those of an enclave behind its rim don't count.
pub fn find_unmeasured_holes(atlas: Atlas, nesting: Nesting, listed: [Contact]) -> List<Hole> {
  var facing = Map<Segment, List<Contact>>()
  for contact in listed { facing.get_or_insert(contact.edge, []).push(contact) }

  find_holes(atlas, nesting).filter(hole => {
    var measured = Set<Point>()
    for edge in hole.edges {
      contacts = facing.get(edge) else continue
      for contact in contacts {
        if not nesting.hosts_in(contact).any(host => hole.borders.has(host)) {
          measured.add(contact.corner)
        }
      }
    }

    not hole.edges.all(edge => {
      measured.has(edge.from) or hole.borders.all(border => atlas.borders[border].has(edge.from))
    })
  })
}
