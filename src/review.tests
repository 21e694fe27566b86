import ./geometry { Point }
import ./helpers { drawn, equally_trusted, locked, point, ring, segment, square }

// Stitches a shape to a better surveyed one, with a tolerance of 5 and a reach of 25.
fn reviewed(shape: Str, better: Str = square) -> Review {
  review(stitch.stitch([drawn(2, better), drawn(1, shape)], 5), 25)
}

fn Review.refusals(self) -> List<(Point, Refused?)> {
  @unclosed.map(each => (each.contact.corner, each.refused))
}

fn Review.widths(self) -> List<F64> { @wide_gaps.map(gap => gap.widest.distance()) }

test "a clean seam is one stretch, with nothing to review" {
  result = reviewed("103 0, 200 0, 200 100, 102 99, 97 40")
  expect result.stretches
    == [Stretch { border: 0, neighbor: 1, points: ring("100 0, 100 40, 100 100") }]
  expect result.finding_count() == 0
}

test "a wider gap is listed once, at its widest, if it's within reach" {
  result = reviewed("108 0, 200 0, 200 100, 108 100, 112 50")
  expect result.widths() == [12.0] and result.wide_gaps[0].widest.corner == point(112, 50)
  expect reviewed("125 0, 200 0, 200 100, 125 100").widths() == [25.0]
  expect reviewed("126 0, 200 0, 200 100, 126 100").finding_count() == 0
}

test "gaps on either side of a stitched stretch are listed separately" {
  result = reviewed("100 0, 200 0, 200 100, 100 100, 109 80, 101 60, 101 40, 107 20")
  expect result.widths() == [9.0, 7.0] and result.stretches.size == 1
}

test "a sliver that opens from a shared point is listed even beyond the reach" {
  expect reviewed("100 0, 200 0, 200 100, 100 100, 140 50").widths() == [40.0]
}

test "a verified corner that's only near an edge because a snap has moved that is listed" {
  (best, last) = (drawn(3, "104 100, 200 200, 104 200"), drawn(1, "106 80 !, 200 0, 200 80"))
  expect review(stitch.stitch([best, drawn(2, square), last], 5), 25).refusals()
    == [(point(106, 80), Refused { border: 2, why: :verified })]
}

test "a verified corner that's refused is listed at any reach, even if the edge has moved away" {
  // The best outline pulls the edge 7 from the corner, and a spur is in the way of bending it back.
  (best, last) = (drawn(3, "96 100, 50 200, 0 200"), drawn(1, "104 80 !, 200 60, 200 80"))
  spurred = drawn(2, "0 -50, 150 -50, 101 40, 110 0, 100 0, 100 100")
  expect review(stitch.stitch([best, spurred, last], 5), each(5, 25)).refusals()
    == [(point(104, 80), Refused { border: 1, why: :crosses_itself })]
}

test "a snap that would flatten an outline is listed" {
  expect reviewed("102 10, 103 90, 101 50").refusals()
    == [(point(103, 90), Refused { border: 1, why: :collapses })]
}

test "a snap that would make an outline cross itself is listed" {
  // The inner corner of the notch is verified, so it stays in the way of the edge below it.
  result = reviewed("0 97, 100 97, 100 200, 50 99 !, 0 200")
  expect result.refusals()
    .any(((_, refused)) => refused == Refused { border: 1, why: :crosses_itself })
}

test "a wide gap stays open and is listed, even if another snap has narrowed it" {
  // The square's corner snaps from (100, 100) to (105, 100), which takes its edge from 8 to 4 units
  // from the last outline.
  last = drawn(1, "108 80, 200 0, 200 80")
  stitched = stitch.stitch([drawn(3, "105 100, 200 200, 105 200"), drawn(2, square), last], 5)
  expect stitched.atlas.borders[1].points() == ring("0 0, 100 0, 105 100, 0 100")
  expect stitched.atlas.borders[2].points() == last.points()
  expect review(stitched, 25).refusals()
    == [(point(108, 80), Refused { border: 1, why: :drawn_apart })]
}

test "a deep overlap is listed, whether the borders cross or run together" {
  expect reviewed("50 50, 150 50, 150 150, 50 150").overlaps
    == [Overlap { border: 0, neighbor: 1, edge: segment(100, 0, 100, 100) }]
  expect reviewed("50 0, 150 0, 150 100, 50 100").overlaps.size == 1
}

test "an overlap between two shared points is listed, however deep it is" {
  result = reviewed("100 0, 200 50, 100 100, 100 60, 50 60, 50 40, 100 40")
  expect result.overlaps.size == 1 and result.stretches.size == 2
}

test "a corner on a stitched edge of another district is listed" {
  outlines = [square, "100 0, 200 0, 200 100, 100 100", "100 50, 150 40, 150 60"]
  result = review(stitch.stitch(equally_trusted(outlines), 5), 25)
  expect result.unclosed.map(each => (each.contact.corner, each.contact.neighbor))
    == [(point(100, 50), 0), (point(100, 50), 1)]
}

test "an overlap is listed if the borders only touch at a point that couldn't be shared" {
  outlines = [square, "100 0, 200 0, 200 100, 100 100", "100 50, 150 40, 150 60"]
  result = review(stitch.stitch(equally_trusted(outlines), 5), 25)
  expect result.overlaps.map(each => (each.border, each.neighbor)) == [(1, 2)]
}

test "a district that's wholly inside another is an overlap, and a gap too near the border" {
  expect reviewed("40 40, 60 40, 50 60").overlaps
    == [Overlap { border: 1, neighbor: 0, edge: segment(40, 40, 60, 40) }]
  expect reviewed("40 40, 60 40, 50 60").finding_count() == 1
  expect reviewed("10 40, 60 40, 50 60").widths() == [10.0]
}

test "a corner on a stitched edge is listed there, and not against an open edge farther off" {
  outlines = [square, "100 0, 200 0, 200 100, 100 100", "100 10, 150 40, 150 60"]
  result = review(stitch.stitch(equally_trusted(outlines), 5), 25)
  expect result.unclosed.map(each => (each.contact.corner, each.contact.distance()))
    == [(point(100, 10), 0.0), (point(100, 10), 0.0)]
}

test "a gap is measured straight across, and isn't listed again for the district beside it" {
  outlines = [square, "100 0, 200 0, 200 100, 100 100", "20 112, 80 110, 50 200"]
  expect review(stitch.stitch(equally_trusted(outlines), 5), 25).widths() == [12.0]
}

test "corners that are only diagonally apart are listed" {
  expect reviewed("106 108, 200 150, 150 200").widths() == [10.0]
}

test "a large enclosed gap isn't hidden by one corner that's near its side" {
  result = reviewed("100 0, 300 -50, 300 150, 100 100, 108 99, 200 99, 200 0")
  expect result.widths() == [8.0]
  expect result.holes.map(hole => hole.twice_area() / 2) == [9904]
}

test "a district inside another is listed even if the border near it is already stitched" {
  outlines = [square, "100 0, 200 0, 200 100, 100 100", "97 50, 50 40, 50 60"]
  result = review(stitch.stitch(equally_trusted(outlines), 5), 25)
  expect result.overlaps.map(each => (each.border, each.neighbor)) == [(2, 0)]
}

test "a bay in the map's rim is listed" {
  outlines = [square, "100 0, 115 0, 115 50, 100 50", "115 0, 200 0, 200 100, 115 100"]
  expect review(stitch.stitch(equally_trusted(outlines), 5), 25).widths() == [15.0]
}

test "a corner counts if either of its two shortest lines is over open ground" {
  // The tip at (110, 110) is 10 from both arms of the L, and an island hides one of them.
  (arms, tip) = ("0 0, 300 0, 300 100, 100 100, 100 300, 0 300", "110 110, 200 150, 150 200")
  island = each("103 108, 107 108, 105 112", "108 103, 108 107, 112 105")
  gaps = review(stitch.stitch(equally_trusted([arms, tip, island]), 1), 25).wide_gaps
  expect gaps.any(gap => gap.widest.corner == point(110, 110) and gap.widest.neighbor == 0)
}

test "two lines are equally short even if their lengths round differently" {
  (notch, tip) = ("0 0, 30 30, 0 -100, -31 31", "0 20, 5 100, -5 100")
  island = each("3 14, 7 14, 5 17", "-3 14, -7 14, -5 17")
  gaps = review(stitch.stitch(equally_trusted([notch, tip, island]), 1), 25).wide_gaps
  expect gaps.any(gap => gap.widest.corner == point(0, 20) and gap.widest.neighbor == 0)
}

test "borders that part at a narrow angle are listed even if a district lies between them" {
  outlines = [square, "100 0, 200 0, 120 80", "107 75, 113 75, 110 85"]
  gaps = review(stitch.stitch(equally_trusted(outlines), 1), 25).wide_gaps
  expect gaps.any(gap => gap.widest.corner == point(120, 80) and gap.widest.neighbor == 0)
}

test "a corner that's near a locked edge or on it is listed" {
  x = each(97, 100, 103)
  east = drawn(1, "{x} 50{each("", " !")}, 200 0, 200 100")
  expect review(stitch.stitch([locked(2, square), east], 5), 25).refusals()
    == [(point(x, 50), Refused { border: 0, why: :locked })]
}

test "a locked corner that would have moved is listed, and its neighbor doesn't come to it" {
  // It would move to a better corner, to a slanted edge, or to a verified corner at equal trust.
  west = each(
    drawn(2, "0 0, 100 0, 100 53, 100 100"),
    drawn(2, "0 0, 99 0, 100 200"),
    drawn(1, "0 0, 100 0, 99 53 !, 100 100"),
  )

  stitched = stitch.stitch([locked(1, "100 50, 200 0, 200 100"), west], 5)
  expect stitched.atlas.borders[1].points() == west.points()
  expect review(stitched, 25).refusals().has((point(100, 50), Refused { border: 0, why: :locked }))
}

test "a locked corner that needn't move is added to the better edge that it's on" {
  result = review(stitch.stitch([drawn(2, square), locked(1, "100 20, 200 50, 100 80")], 5), 25)
  expect result.stretches.size == 1 and result.finding_count() == 0
}

test "a better corner that's refused is listed at any reach, even if the edge has moved away" {
  // The edge's ends snap to the west, and a spur is in the way of bending it back.
  (west, east) = ("0 0, 96 0, 104 20, 96 300, 0 300", "100 0, 200 -50, 101 100 !, 200 300, 100 300")
  stitched = stitch.stitch([drawn(2, west), drawn(1, east)], 5)
  expect review(stitched, each(5, 25))
    .refusals()
    .has((point(104, 20), Refused { border: 1, why: :crosses_itself }))
}
