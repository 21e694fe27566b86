import ./gaps { WideGap }
import ./helpers { drawn, gap_line, inside_line, point, ranked, square }
import ./keep { Keeps }
import ./review { Review }
import ./stitch

// The shapes are in order of trust. The tolerance is 5, and the reach is 25.
fn reviewed(shapes: [Str], lines: [Keep]) -> Review {
  review.review(stitch.stitch(ranked(shapes), 5, Keeps(lines)), 25)
}

// Writes each gap as its width and its count of corners.
fn summary(gaps: [WideGap]) -> Text {
  gaps.map(gap => "{gap.widest.distance()} of {gap.corner_count}").join(", ")
}

test "a corner is kept by the first line that has it, and each line's corners are their own gap" {
  east = "102 10, 200 50, 109 90, 108 70, 104 50, 103 30"
  (low, all_but_top) = (gap_line([0, 1], "0 0, 200 30"), gap_line([1, 0], "0 0, 200 70"))
  result = reviewed(["0 0, 100 -100, 100 200", east], [low, all_but_top, low])
  expect result.kept.map(each => summary(each.wide_gaps)) == ["3 of 2", "8 of 2", ""]
  expect summary(result.wide_gaps) == "9 of 1"
}

test "a corner in the box isn't measured across its own district, however narrow that is" {
  result = reviewed([square, "102 40, 104 40, 104 60, 102 60"], [gap_line([0, 1])])
  expect summary(result.kept[0].wide_gaps) == "2 of 2" and result.finding_count() == 0
}

test "a corner that's just inside the other district is neither joined nor kept" {
  result = reviewed([square, "98 50{each("", " !")}, 200 0, 200 100"], [gap_line([0, 1])])
  expect summary(result.wide_gaps) == "2 of 1" and result.overlaps.size == 1
  expect result.unclosed.is_empty() and result.kept[0].wide_gaps.is_empty()
}

test "a line keeps the gap between each pair that it names, and no other" {
  shapes = [square, "110 50, 200 40, 200 60", "50 112, 60 200, 40 200", "-14 50, -99 40, -99 60"]
  result = reviewed(shapes, [gap_line([2, 1, 0])])
  expect summary(result.kept[0].wide_gaps) == "10 of 1, 12 of 1"
  expect summary(result.wide_gaps) == "14 of 1"
}

const lake_shores: [Str] = [square, "100 0, 300 0, 200 50", "200 50, 300 100, 100 100"]

test "an enclosed gap is kept by a line that names all its districts and holds all its corners" {
  result = reviewed(lake_shores, [gap_line([0, 1, 2], "100 0, 200 100")])
  expect result.holes.is_empty() and result.kept[0].holes.size == 1
}

test "an enclosed gap isn't kept by lines that each cover a part of it" {
  by_pair = [gap_line([0, 1]), gap_line([1, 2]), gap_line([0, 2])]
  by_half = [gap_line([0, 1, 2], "0 0, 199 100"), gap_line([0, 1, 2], "101 0, 200 100")]
  result = reviewed(lake_shores, by_pair[..] + by_half)
  expect result.holes.size == 1 and result.kept.all(each => each.holes.is_empty())
}

test "an enclave is stitched as before, and is judged as it is then" {
  result = reviewed([square, "-2 40, 50 40, 50 60, -2 60"], [inside_line(1, 0)])
  expect result.kept[0].overlaps.size == 1 and result.overlaps.is_empty()
}

test "an inside line keeps nothing if it has the two the wrong way round" {
  result = reviewed([square, "10 40, 60 40, 50 60"], [inside_line(0, 1)])
  expect summary(result.wide_gaps) == "10 of 1" and result.overlaps.size == 1
}

test "an inside line keeps neither a refusal nor an overlap with a third district" {
  shapes = [square, "98 10, 97 90, 99 50", "40 40, 60 40, 50 60"]
  result = reviewed(shapes, [inside_line(1, 0)])
  expect result.kept[0].overlaps.size == 1 and result.unclosed.size == 2
  expect result.overlaps.map(each => (each.border, each.neighbor)) == [(2, 0)]
}

test "an enclave that's also a kept gap isn't joined to the border around it" {
  result = reviewed([square, "3 40, 60 40, 50 60"], [gap_line([0, 1]), inside_line(1, 0)])
  expect result.kept.map(each => summary(each.wide_gaps)) == ["", "3 of 1"]
  expect result.finding_count() == 0
}

// The square, and two districts that meet at a tip which faces its east side.
fn shared_tip(x: Int, lines: [Keep]) -> Review {
  reviewed([square, "{x} 50, 200 0, 200 50", "{x} 50, 200 50, 200 100"], lines)
}

test "a third outline at a kept corner is only listed if a line keeps it too" {
  x = each(103, 110)
  result = shared_tip(x, [gap_line([0, 1])])
  expect result.finding_count() == 0 and summary(result.kept[0].wide_gaps) == "{x - 100} of 1"
  expect shared_tip(x, [gap_line([0, 1]), gap_line([0, 1, 2])]).kept
    .all(each => summary(each.wide_gaps) == "{x - 100} of 1")
}

test "a third outline is still listed at a corner that's outside the box or inside the far bank" {
  expect summary(shared_tip(110, [gap_line([0, 1], "0 0, 200 49")]).wide_gaps) == "10 of 1, 10 of 1"
  expect summary(shared_tip(90, [gap_line([0, 1])]).wide_gaps) == "10 of 1, 10 of 1"
}

test "a third outline at a kept corner is still listed against another district" {
  shapes = [square, "110 50, 200 0, 200 50", "110 50, 200 50, 200 100", "105 30, 115 30, 140 -90"]
  gaps = reviewed(shapes, [gap_line([0, 1]), gap_line([0, 3])]).wide_gaps
  expect gaps.map(gap => [gap.widest.border, gap.widest.neighbor].sorted()) == [[1, 3], [2, 3]]
}

test "a third outline is still listed at a corner that only an inside line keeps" {
  shapes = [square, "10 50, 40 30, 40 50", "10 50, 40 50, 40 70"]
  result = reviewed(shapes, [inside_line(1, 0)])
  expect summary(result.kept[0].wide_gaps) == "10 of 1" and summary(result.wide_gaps) == "10 of 1"
}

test "a gap line keeps a mouth even if an earlier inside line has the corner" {
  outlines = [
    drawn(2, "0 0 !, 0 12, 12 0 !"),
    drawn(0, "0 9 !, 0 6, 6 0 !"),
    drawn(1, "3 6, 9 3, 12 0, 0 3"),
    drawn(0, "0 12, 0 0, 12 12"),
  ]

  keeps = Keeps([inside_line(2, 0), gap_line([3, 0, 2])])
  result = review.review(stitch.stitch(outlines, 22, keeps), 110)
  expect result.kept[0].wide_gaps.any(gap => gap.widest.corner == point(6, 0))
  refused = result.unclosed.map(each => (each.contact.corner, each.contact.neighbor))
  expect not refused.has((point(6, 0), 2))
}

test "a river that third outlines close at both ends is still an enclosed gap" {
  (north, south) = ("0 100, 200 100, 100 200", "0 0, 100 -100, 200 0")
  shapes = [square, "110 0, 200 0, 200 100, 110 100, 105 50", north, south]
  expect reviewed(shapes, [gap_line([0, 1])]).holes.size == 1
}

test "an enclave that runs along a lake isn't named with it, and its line needn't name it" {
  shapes = ["100 0, 100 100, 50 50"] + lake_shores
  expect reviewed(shapes, []).holes.map(hole => hole.borders) == [[1, 2, 3]]
  expect reviewed(shapes, [inside_line(0, 1), gap_line([1, 2, 3])]).finding_count() == 0
}

test "a lake is listed if a district that touches it overlaps two of its shores" {
  (lower, upper) = ("100 0, 300 0, 300 50, 200 50", "200 50, 300 50, 300 100, 100 100")
  shapes = ["200 50, 260 30, 260 70", square, lower, upper]
  expect reviewed(shapes, []).holes.map(hole => hole.twice_area()) == [10000]
}

test "a lake among enclaves is still listed" {
  shapes = ["-99 -99, 400 -99, 400 200, -99 200"] + lake_shores
  expect reviewed(shapes, []).holes.map(hole => hole.borders) == [[1, 2, 3]]
}
