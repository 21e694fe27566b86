import ./helpers { equally_trusted, square }

fn hole_areas(shapes: [Str]) -> List<i128> {
  atlas = Atlas(equally_trusted(shapes), 0)
  find_holes(atlas, Nesting(atlas.borders, [])).map(hole => hole.twice_area() / 2)
}

test "the ground around the map isn't a hole" {
  expect hole_areas([square, "100 0, 200 0, 100 100", "300 0, 400 0, 400 50"]).is_empty()
}

test "a hole is found between districts that only touch at two points" {
  expect hole_areas([square, "100 0, 200 0, 200 100, 100 100, 150 50"]) == [2500]
}

test "a hole is found among three districts" {
  expect hole_areas([square, "100 0, 200 0, 160 50", "160 50, 200 100, 100 100"]) == [3000]
}
