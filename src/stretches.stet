// Finds the stretches that the stitched borders share.
import ./atlas { Atlas, has_edge }
import ./border { Border }
import ./geometry { Point, Segment }

// A run of points that two borders both pass through, one after the other.
pub data Stretch { border: Size, neighbor: Size, points: List<Point> }

// Each step of the stretch is a whole edge of both borders, with one district on either side.
pub spec fn Stretch.is_shared_in(self, borders: [Border]) -> Bool {
  @points.size >= 2 and every step in 1..@points.size {
    edge = Segment { from: @points[step - 1], to: @points[step] }
    has_edge(borders, @border, edge) and has_edge(borders, @neighbor, edge.reversed())
  }
}

// Follows an edge that two borders share, for as long as they stay together.
fn stretch_from(atlas: Atlas, border: Size, neighbor: Size, first: Segment) -> Stretch {
  proved require has_edge(atlas.borders, border, first)
  proved require has_edge(atlas.borders, neighbor, first.reversed())
  claim result.is_shared_in(atlas.borders)

  var points: List<Point> = [first.from, first.to]
  loop {
    edge = atlas.borders[border].edges_at(points[points.size - 1])[1]
    if not atlas.borders[neighbor].has_edge(edge.reversed()) {
      return Stretch { border, neighbor, points }
    }

    points.push(edge.to)
  }
}

pub fn find_stretches(atlas: Atlas) -> List<Stretch> {
  claim every stretch in result { stretch.is_shared_in(atlas.borders) }

  var stretches = List<Stretch>()
  for index, border in atlas.borders {
    for start in border.points() {
      [arriving, leaving] = border.edges_at(start)
      for neighbor in atlas.owners_of_edge(leaving.reversed()) {
        if neighbor < index or atlas.borders[neighbor].has_edge(arriving.reversed()) { continue }

        stretches.push(stretch_from(atlas, index, neighbor, leaving))
      }
    }
  }

  stretches
}
