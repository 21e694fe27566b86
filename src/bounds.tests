import ./helpers { point }

type Small = Int where 0 <= it <= 12

test "a search finds just the edges that a scan would" (
  first: (Small, Small),
  rest: List<(Small, Small)>,
  center: (Small, Small),
  reach: Small,
) {
  ring = [point(first.0, first.1)] + rest.map(((x, y)) => point(x, y))
  area = Bounds.of_point(point(center.0, center.1)).padded(reach / 3)
  var expected = List<Size>()
  for index, from in ring {
    to = ring[(index + 1) % ring.size]
    misses_across =
      [from.x, to.x].all(x => x < area.left) or [from.x, to.x].all(x => x > area.right)
    misses_up = [from.y, to.y].all(y => y < area.bottom) or [from.y, to.y].all(y => y > area.top)
    if not misses_across and not misses_up { expected.push(index) }
  }

  expect EdgeTree(ring).search(area).sorted() == expected
}
