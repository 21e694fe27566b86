import ./helpers { drawn, locked, point, ring, ring_text, square }

// Stitches with a tolerance of 5, and writes each result as `ring` reads it.
fn stitched(outlines: [Outline]) -> List<Text> {
  stitch(outlines, 5).atlas.borders.map(border => ring_text(border.points()))
}

test "the less trusted corners snap to the better ones, across a gap or an overlap" {
  east = drawn(1, "{each(97, 103)} 1, 200 0, 200 100, {each(98, 102)} 98")
  expect stitched([drawn(2, square), east]) == [square, "100 0, 200 0, 200 100, 100 100"]
  expect stitched([east, drawn(2, square)]) == ["100 0, 200 0, 200 100, 100 100", square]
}

test "a corner at the tolerance snaps, and one beyond it doesn't" {
  expect stitched([drawn(2, square), drawn(1, "103 -4, 200 0, 200 100, 106 100")])
    == [square, "100 0, 200 0, 200 100, 106 100"]
}

test "each side of a stretch gets the other's points" {
  west = drawn(2, "0 0, 100 0, 99 30, 100 60, 100 100, 0 100")
  east = drawn(1, "103 0, 103 80, 103 100, 200 100, 200 0")
  expect stitched([west, east]) == [
    "0 0, 100 0, 99 30, 100 60, 100 80, 100 100, 0 100",
    "100 0, 99 30, 100 60, 100 80, 100 100, 200 100, 200 0",
  ]
}

test "a corner that's already on an edge is inserted there, even if it's verified" {
  atlas = stitch([drawn(2, square), drawn(1, "100 20 !, 200 50, 100 80")], 0).atlas
  expect atlas.borders[0].points() == ring("0 0, 100 0, 100 20, 100 80, 100 100, 0 100")
}

test "a verified corner stays, and the better outline takes it in from either side" {
  x = each(95, 97, 103, 105)
  expect stitched([drawn(2, square), drawn(1, "103 0, 200 50, 103 100, {x} 50 !")])
    == ["0 0, 100 0, {x} 50, 100 100, 0 100", "100 0, 200 50, 100 100, {x} 50"]
}

test "verified corners are measured from the edge as it was drawn, however it's been bent" {
  seam = "105 20, 95 22, 105 24, 95 60, 105 62"
  east = drawn(1, "100 0, {seam.replace(",", " !,")} !, 100 100, 200 50")
  expect stitched([drawn(2, square), east])[0] == "0 0, 100 0, {seam}, 100 100, 0 100"
}

test "a verified corner is taken in even if a snap has moved the edge away, but not toward it" {
  (away, toward) = (drawn(3, "96 100, 50 200, 0 200"), drawn(3, "104 100, 200 200, 104 200"))
  expect stitched([away, drawn(2, "0 0, 100 0, 100 100"), drawn(1, "104 80 !, 200 0, 200 80")])[1]
    == "0 0, 100 0, 104 80, 96 100"
  expect stitched([toward, drawn(2, "0 0, 100 0, 100 100"), drawn(1, "106 80 !, 200 0, 200 80")])[1]
    == "0 0, 100 0, 104 100"
}

test "a verified corner isn't taken in if taking in another closes the seam without it" {
  east = drawn(1, "103 2 !, 200 0, 200 100, 102 100, 103 50 !")
  expect stitched([drawn(2, square), east])
    == ["0 0, 100 0, 103 50, 100 100, 0 100", "103 2, 200 0, 200 100, 100 100, 103 50, 100 0"]
}

test "a verified corner and a better one diagonally across from it each get the other's point" {
  expect stitched([drawn(2, square), drawn(1, "103 102 !, 200 150, 150 200")])
    == ["0 0, 100 0, 103 102, 100 100, 0 100", "103 102, 200 150, 150 200, 100 100"]
}

test "a better corner between two verified ones is shared too" {
  west = drawn(2, "0 0, 100 0, 100 4, 99 8, 100 11, 100 100, 0 100")
  east = drawn(1, "100 0, 103 7 !, 102 11 !, 100 100, 200 50")
  seam = "100 0, 100 4, 103 7, 99 8, 102 11, 100 11, 100 100"
  expect stitched([west, east]) == ["0 0, {seam}, 0 100", "{seam}, 200 50"]
}

test "a corner doesn't move to a worse outline's verified one after the best has taken that in" {
  (middle, worst) = ("107 53, 200 100, 150 100", "104 50 !, 150 0, 200 0")
  result = stitched([drawn(3, square), drawn(2, middle), drawn(1, worst)])
  expect result[0] == "0 0, 100 0, 104 50, 100 100, 0 100"
  expect result[1].starts_with("107 53, ")
}

test "at equal trust a verified corner wins, and otherwise the earlier outline does" {
  expect stitched([drawn(1, square), drawn(1, "103 0 !, 200 50, 103 100")])
    == ["0 0, 103 0, 100 100, 0 100", "103 0, 200 50, 100 100"]
}

test "three districts meet at one point" {
  upper = drawn(2, "103 51, 200 50, 200 100, 102 101")
  lower = drawn(1, "101 -2, 200 0, 201 48, 102 49")
  expect stitched([drawn(3, square), upper, lower]) == [
    "0 0, 100 0, 100 51, 100 100, 0 100",
    "100 51, 200 50, 200 100, 100 100",
    "100 0, 200 0, 200 50, 100 51",
  ]
}

test "a corner isn't carried along a chain of snaps, and doesn't hold a better one back" {
  middle = drawn(2, "104 100, 200 0, 200 90")
  last = drawn(1, "107 101, 200 150, 150 200")
  expect stitched([drawn(3, square), middle, last])
    == [square, "100 100, 200 0, 200 90, 107 99", "107 99, 200 150, 150 200"]
}

test "a district that's narrower than the tolerance isn't stitched over" {
  strip = drawn(1, "101 0, 103 0, 103 100, 101 100")
  east = "104 0, 200 0, 200 100, 104 100"
  expect stitched([drawn(3, square), drawn(2, east), strip])
    == [square, east, "100 0, 104 0, 104 100, 100 100"]
}

test "a widening gap is only closed as far as it was within the tolerance" {
  west = drawn(2, "0 0, 100 0, 98 10, 96 20, 94 30, 92 40, 0 40")
  expect stitched([west, drawn(1, "100 0, 200 0, 100 900")])[1]
    == "100 0, 200 0, 100 900, 96 20, 98 10"
}

test "many corners that land on a slanted edge don't bend it by more than rounding" {
  edge = Segment { from: point(0, 0), to: point(3000, 30) }
  trace = List.filled_by(299, index => "{index * 10 + 10} {index / 10 + 3}").join(", ")
  atlas = stitch([drawn(2, "0 0, 1500 -900, 3000 30"), drawn(1, "{trace}, 1500 900")], 5).atlas
  added = atlas.borders[0].sides[2].added
  expect added.size == 299 and added.all(at => edge.distance(at) <= 0.5)
}

test "a stubby sliver between two shared points is closed" {
  west = "0 0, 100 0, 100 50, 100 52, 100 100, 0 100"
  east = "100 0, 200 0, 100 100, 100 52, 103 50, 100 50"
  expect stitched([drawn(2, west), drawn(1, east)])[1]
    == "100 0, 200 0, 100 100, 100 52, 100 51, 100 50"
}

test "corners that are close together all reach the seam, and leave no spike" {
  west = drawn(2, "0 0, 100 0, 100 4, 100 100, 0 100")
  east = drawn(1, "104 0, 104 2, 104 4, 104 100, 200 50")
  expect stitched([west, east])[1] == "100 0, 100 2, 100 4, 100 100, 200 50"
}

test "a corner near a seam's end joins the seam, and not the edge that leads away from it" {
  east = drawn(1, "97 0, 97 2, 97 100, 200 100, 200 0")
  expect stitched([drawn(2, square), east])
    == ["0 0, 100 0, 100 2, 100 100, 0 100", "100 0, 100 2, 100 100, 200 100, 200 0"]
}

test "a corner isn't snapped past a shared point, which would leave the districts overlapping" {
  west = drawn(2, "0 0, 100 0, 100 100, 96 99, 0 100")
  east = drawn(1, "103 0, 200 0, 200 100, 101 100, 97 101")
  expect stitched([west, east])[1] == "100 0, 200 0, 200 100, 100 100, 100 99"
}

test "a less trusted outline snaps to a locked one's corners, and gets its points" {
  west = "0 0, 100 0, 101 40, 100 100, 0 100"
  expect stitched([locked(2, west), drawn(1, "103 0, 200 50, 102 99")])
    == [west, "100 0, 200 50, 100 100, 101 40"]
}

test "a corner doesn't land on a locked edge, which couldn't get the same point" {
  expect stitched([locked(2, square), drawn(1, "103 0, 200 50, 102 99, 103 40{each("", " !")}")])
    == [square, "100 0, 200 50, 100 100, 103 40"]
}

test "a point that a locked outline shares doesn't move in the others" {
  (lower, upper) = ("103 50, 200 0, 200 50", "103 50, 200 50, 200 100")
  expect stitched([drawn(3, square), drawn(2, lower), locked(1, upper)]) == [square, lower, upper]
}

test "a less trusted outline gets a locked corner that can't follow it to a better one" {
  (middle, worst) = ("104 100, 200 100, 200 200", "100 100, 200 0, 200 100")
  expect stitched([drawn(3, square), locked(2, middle), drawn(1, worst)])
    == [square, middle, "{worst}, 104 100"]
}

test "a better outline takes in a locked one's verified corner" {
  expect stitched([drawn(2, square), locked(1, "103 50 !, 200 0, 200 100")])[0]
    == "0 0, 100 0, 103 50, 100 100, 0 100"
}

test "a better corner is added to a worse edge that a snap has moved away" {
  west = "0 0, 96 0, 104 50, 96 100, 0 100"
  expect stitched([drawn(2, west), drawn(1, "100 0, 200 50, 100 100")])
    == [west, "96 0, 200 50, 96 100, 104 50"]
}

test "the steps of a better border are added in order" {
  steps = "105 30, 95 30, 96 60, 104 60"
  expect stitched([
    drawn(2, "100 0, {steps}, 100 100, 0 50"),
    drawn(1, "100 100, 200 50, 100 0"),
  ])[1] == "100 100, 200 50, 100 0, {steps}"
}

const north = "0 100, 200 100, 200 200, 0 200"

test "a worse corner doesn't pull a better one by landing first" {
  // It's nearer to the edge, and too far from the better corner to snap to that as it was drawn.
  (middle, worst) = ("0 0, 100 0, 100 97, 0 100", "100 0, 200 0, 200 100, 104 101")
  expect stitched([drawn(3, north), drawn(each(1, 2), middle), drawn(1, worst)])[1..]
    == ["0 0, 100 0, 100 100, 0 100", "100 0, 200 0, 200 100, 100 100"]
}

test "a better corner may land at the very point where a worse one is" {
  (middle, worst) = ("0 0, 100 0, 100 99, 0 100", "100 0, 200 0, 200 100, 100 100")
  expect stitched([drawn(3, north), drawn(2, middle), drawn(1, worst + each("", " !"))])[1..]
    == ["0 0, 100 0, 100 100, 0 100", worst]
}

test "a worse corner doesn't take a better one across a gap that was drawn too wide" {
  // The middle corner is 6 from the edge, until the edge's end snaps to the best outline.
  best = drawn(4, "200 96, 300 50, 300 150")
  (middle, worst) = ("0 0, 150 0, 150 94", "151 95, 200 0, 250 0")
  expect stitched([best, drawn(3, north), drawn(2, middle), drawn(1, worst)])[2] == middle
}

test "a corner stays on a seam that only takes up a part of its long edge" {
  (west, east) = ("0 -300, 100 -300, 101 96, 100 101, 0 100", "100 60, 200 60, 200 100, 100 100")
  expect stitched([drawn(3, north), drawn(2, west), drawn(1, east)])[2].ends_with("100 100, 101 96")
}

test "a corner that a locked seam can't take isn't taken to a third district instead" {
  (west, east) = ("0 0, 100 0, 101 96, 100 101, 0 100", "100 0, 200 0, 200 90, 100 100")
  expect stitched([drawn(3, north), drawn(2, west), locked(1, east)])[1]
    == "0 0, 100 0, 101 96, 100 100, 0 100"
}

test "a corner where two narrow districts meet isn't on a seam with the one beyond them" {
  top = each(56, 200)
  (lower, upper) = ("101 0, 104 0, 104 50, 101 50", "101 50, 104 50, 104 {top}, 101 {top}")
  west = drawn(1, "0 0, 101 0, 101 44, 100 50, 101 {top}, 0 {top}")
  east = "104 0, 200 0, 200 {top}, 104 {top}"
  result = stitched([drawn(3, east), drawn(2, lower), drawn(2, upper), west])
  expect result[3] == "0 0, 101 0, 101 44, 101 50, 101 {top}, 0 {top}"
}

test "a worse corner doesn't land on the edge whose end a better one is about to snap to" {
  best = drawn(3, "-300 -143, 3 0, 300 143, 0 400")
  (middle, worst) = ("0 2, -300 -143, -100 -400", "-1 -2, 100 -400, 300 143")
  atlas = stitch([best, drawn(2, middle), drawn(1, worst)], 4).atlas
  expect atlas.borders[1].sides[0].start == point(3, 0)
}
