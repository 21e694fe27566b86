import ./helpers { equally_trusted, ring, square }

// The corners that have a contact within 5 units.
fn close_corners(shapes: [Str]) -> List<Point> {
  atlas = Atlas(equally_trusted(shapes), 5)
  find_contacts(atlas, find_neighbors(atlas, 5), 5).map(contact => contact.corner)
}

test "a corner is found near an edge, from outside or inside, up to the limit" {
  x = each(95, 100, 105)
  expect close_corners([square, "{x} 50, 200 0, 200 100"]) == ring("{x} 50")
  expect close_corners([square, "106 50, 200 0, 200 100"]).is_empty()
}

test "corners that are near each other are both found" {
  expect close_corners([square, "103 104, 200 104, 103 200"]) == ring("100 100, 103 104")
}

test "borders that lead away from a shared point have no gap" {
  west = "0 0, 100 0, 100 100, 98 100, 0 100"
  expect close_corners([west, "100 0, 200 0, 200 100, 102 100, 100 100"]).is_empty()
}

test "a corner past a shared point is found if its edge comes back along the neighbor" {
  wrapped = "100 0, 200 0, 200 200, 0 200, 0 100, 101 102, 100 100"
  expect close_corners([square, wrapped]) == ring("101 102")
}

test "there's no gap across a narrow district that's already stitched" {
  strip = "100 0, 103 0, 103 100, 100 100"
  expect close_corners([square, strip, "103 0, 200 0, 200 100, 103 100"]).is_empty()
}
