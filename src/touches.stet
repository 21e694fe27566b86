// Finds each touch: a corner that's right on another border, but isn't one of its points. It should
// be, even if the edge isn't open, as where districts lie on top of each other.
import ./atlas { Atlas }
import ./border { Border, points_are_in_bounds }
import ./contacts { Contact, finds_neighbors }
import ./geometry { Point, comes_within }

// The point lies on the border, but isn't one of its points.
pub spec fn is_unmatched(border: Border, point: Point) -> Bool {
  border.passes(point) and not border.ring().has(point)
}

pub spec fn lists_touch(contacts: [Contact], border: Int, corner: Point, neighbor: Int) -> Bool {
  any contact in contacts {
    contact.is_between(border, corner, neighbor) and comes_within(contact.edge, 0, corner)
  }
}

pub fn find_touches(atlas: Atlas, neighbors: [List<Size>]) -> List<Contact> {
  proved require finds_neighbors(atlas, neighbors)
  claim every border in 0..atlas.borders.size {
    every corner in atlas.borders[border].ring() {
      every neighbor in 0..atlas.borders.size {
        if is_unmatched(atlas.borders[neighbor], corner) {
          lists_touch(result, border, corner, neighbor)
        }
      }
    }
  }

  var touches = List<Contact>()
  for index, border in atlas.borders {
    invariant every earlier in 0..index {
      every corner in atlas.borders[earlier].ring() {
        every neighbor in 0..atlas.borders.size {
          if is_unmatched(atlas.borders[neighbor], corner) {
            lists_touch(touches, earlier, corner, neighbor)
          }
        }
      }
    }

    prove every corner in border.ring() {
      every neighbor in 0..atlas.borders.size {
        if is_unmatched(atlas.borders[neighbor], corner) { neighbors[index].has(neighbor) }
      }
    } by {
      points_are_in_bounds(border, corner)
    }

    touches.append(search_border(atlas, index, neighbors[index]))
  }

  touches
}

// Returns the touches that one border's corners make.
fn search_border(atlas: Atlas, border: Size, neighbors: [Size]) -> List<Contact> {
  claim border < atlas.borders.size and every corner in atlas.borders[border].ring() {
    every neighbor in neighbors {
      if neighbor < atlas.borders.size and is_unmatched(atlas.borders[neighbor], corner) {
        lists_touch(result, border, corner, neighbor)
      }
    }
  }

  var touches = List<Contact>()
  for point in atlas.borders[border].points() {
    touches.append(search_corner(atlas, border, neighbors, point))
  }

  touches
}

// Returns the touches that one corner makes.
fn search_corner(atlas: Atlas, border: Size, neighbors: [Size], corner: Point) -> List<Contact> {
  claim every neighbor in neighbors {
    if neighbor < atlas.borders.size and is_unmatched(atlas.borders[neighbor], corner) {
      lists_touch(result, border, corner, neighbor)
    }
  }

  var touches = List<Contact>()
  for done, neighbor in neighbors {
    invariant every earlier in neighbors[..done] {
      if earlier < atlas.borders.size and is_unmatched(atlas.borders[earlier], corner) {
        lists_touch(touches, border, corner, earlier)
      }
    }

    if atlas.owners_of(corner).has(neighbor) { continue }
    if atlas.borders[neighbor].edge_through(corner) is some(edge) {
      touches.push(Contact { border, corner, neighbor, edge })
    }
  }

  touches
}
