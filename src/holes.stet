// Finds the ground that districts enclose and none of them covers.
import ./atlas { Atlas, has_edge }
import ./geometry { Segment }

// The edges around a hole. Each has a district on its left and the hole on its right.
pub data Hole { edges: List<Segment> }

// It's negative for a loop that runs around districts, and not around a hole.
pub fn Hole.twice_area(self) -> i128 { -@edges.sum(edge => edge.swept_area()) }

pub fn Hole.borders(self, atlas: Atlas) -> List<Size> {
  claim every edge in @edges {
    every border: Size {
      if has_edge(atlas.borders, border, edge) { result.has(border) }
    }
  }

  Set.of(@edges.flat_map(edge => atlas.owners_of_edge(edge))).keys().sorted()
}

// Keeps the same uncovered ground on the right, by taking the sharpest turn that way.
fn next_open_edge(atlas: Atlas, edge: Segment) -> Segment? {
  back = edge.reversed().direction()
  var best: Segment? = none
  for owner in atlas.owners_of(edge.to) {
    leaving = atlas.borders[owner].edges_at(edge.to)[1]
    if not atlas.is_open(leaving) { continue }
    if best is some(rival) and back.turns_sooner_to(rival.direction(), leaving.direction()) {
      continue
    }

    best = leaving
  }

  best
}

// Where districts overlap, a walk may not come back to its start, and then this returns none.
fn walk_around(atlas: Atlas, start: Segment, edit visited: Set<Segment>) -> Hole? {
  var edges = List<Segment>(), edge = start
  while visited.add(edge) {
    edges.push(edge)
    edge = try next_open_edge(atlas, edge)
    if edge == start { return Hole { edges } }
  }

  none
}

pub fn find_holes(atlas: Atlas) -> List<Hole> {
  var holes = List<Hole>(), visited = Set<Segment>()
  for border in atlas.borders {
    for point in border.points() {
      edge = border.edges_at(point)[1]
      if atlas.is_open(edge)
          and walk_around(atlas, edge, edit visited) is some(hole)
          and hole.twice_area() > 0 {
        holes.push(hole)
      }
    }
  }

  holes
}
