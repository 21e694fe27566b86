import ./helpers { drawn, point, ring, segment }

// Two districts that share the edge from (10, 0) to (10, 10), and one above them.
fn three(east_corner: Str) -> Atlas {
  west = drawn(1, "0 0, 10 0, 10 10, 0 10")
  east = drawn(2, "10 0, {east_corner}, 20 10, 20 0")
  Atlas([west, east, drawn(3, "0 12, 20 12, 10 30")], 3)
}

const junction = Join.land(point(10, 10), point(10, 12), segment(0, 12, 20, 12))

test "a shared point moves in every border that has it" {
  var atlas = three("10 10")
  expect atlas.try_join(junction)
  expect atlas.borders.map(border => border.points()) == [
    ring("0 0, 10 0, 10 12, 0 10"),
    ring("10 0, 10 12, 20 10, 20 0"),
    ring("0 12, 10 12, 20 12, 10 30"),
  ]

  expect atlas.owners_of(point(10, 12)).sorted() == [0, 1, 2]
}

test "if one border refuses, none changes" {
  var atlas = three("10 10 !")
  expect atlas.refusal(junction) == Refused { border: 1, why: :verified }
  expect not atlas.try_join(junction)
  expect atlas.borders.all(border => border.points() == border.outline.points())
}

test "an edge is open unless there's a district on each side" {
  expect not three("10 10").is_open(segment(10, 0, 10, 10))
  expect three("11 10").is_open(segment(10, 0, 10, 10))
}

test "trust outranks a verified corner, which outranks coming first" {
  atlas = Atlas(
    [drawn(1, "0 0, 9 0, 0 9"), drawn(1, "20 0 !, 29 0, 20 9"), drawn(2, "40 0, 49 0, 40 9")],
    3,
  )

  expect ring("29 0, 0 0, 20 0, 40 0").map(at => atlas.standing_of(at)).is_sorted()
}
