import ./atlas { Refused }
import ./helpers { gap_line, point, ranked, ring_text, square }
import ./review
import ./stitch { Stitched }

// The shapes are in order of trust, and a gap is kept between the last two.
fn stitched(shapes: [Str], box: Str = "", tolerance: u8 = 5) -> Stitched {
  stitch.stitch(ranked(shapes), tolerance, Keeps([
    gap_line([shapes.size - 2, shapes.size - 1], box),
  ]))
}

fn Stitched.shapes(self) -> List<Text> { @atlas.borders.map(border => ring_text(border.points())) }

// The corners that are listed because a kept gap would close.
fn Stitched.held_back(self) -> List<Point> {
  review.review(self, @atlas.tolerance).unclosed
    .filter(each => each.refused?.why == :kept_gap)
    .map(each => each.contact.corner)
}

test "a snap outside the box doesn't bring an edge through it onto the other bank" {
  result = stitched([square, "102 20, 200 50, 103 80"], "90 40, 110 60")
  expect result.shapes()[1] == "100 20, 200 50, 103 80"
  expect review.review(result, 25).unclosed.map(each => (each.contact.corner, each.refused))
    == [(point(103, 80), Refused { border: 1, why: :kept_gap })]
}

test "a snap doesn't drag an edge over the other bank, though they'd only cross outside the box" {
  (west, east) = ("0 0, 97 0, 100 20, 100 80, 97 100, 0 100", "101 0, 200 50, 101 100")
  result = stitched([west, east], "90 45, 110 55")
  expect result.shapes()[1] == "97 0, 200 50, 101 100, 100 20"
  expect result.held_back().has(point(101, 100))
}

test "an island isn't swallowed whole" {
  shapes = ["50 200, 0 300, 100 300", "48 150 !, 52 150 !, 50 155 !", "0 0, 100 0, 50 140"]
  expect stitched(shapes, tolerance: 60).shapes()[2] == shapes[2]
}

test "a corner outside the box doesn't land on its edge" {
  result = stitched([square, "103 50, 200 0, 200 100"], "100 0, 100 100")
  expect result.shapes()[0] == square and result.held_back() == [point(103, 50)]
}

test "a corner in the box isn't joined to the other bank outside it, by way of a third outline" {
  shapes = ["100 100, 200 100, 200 200, 0 200", square, "103 98, 200 0, 200 90"]
  expect stitched(shapes, "102 90, 110 99").shapes()[2].starts_with("103 100, ")
}

test "a crossing that was drawn outside the box isn't dragged into it" {
  shapes = ["117 100, 200 200, 150 200", "0 -100, 100 -100, 100 200", "80 0, 200 0, 120 100"]
  expect stitched(shapes, "90 51, 110 90").shapes()[2] == shapes[2]
  expect stitched(shapes, "90 60, 110 90").shapes()[2] == "80 0, 200 0, 117 100"
}

test "a crossing that was drawn in the box may draw back, but doesn't advance" {
  (west, east) = ("0 -100, 100 -100, 100 200", "80 0, 200 0, 120 100")
  expect stitched(["123 100, 200 200, 150 200", west, east]).shapes()[2] == "80 0, 200 0, 123 100"
  expect stitched(["117 100, 200 200, 150 200", west, east]).shapes()[2] == east
}

test "a corner and a stretch that the two share still move to a third outline" {
  shapes = ["102 101, 200 200, 0 200", square, "100 0, 200 0, 200 50, 100 100"]
  expect stitched(shapes).shapes()[1..]
    == ["0 0, 100 0, 102 101, 0 100", "100 0, 200 0, 200 50, 102 101"]
}

test "a wedge that opens from a shared corner isn't closed from outside the box" {
  result = stitched([square, "100 0, 200 50, 103 100"], "90 0, 110 50")
  expect result.shapes() == [square, "100 0, 200 50, 103 100"]
  expect result.held_back().has(point(103, 100))
}

test "where the two were drawn touching, they're stitched as before" {
  (west, east) = ("0 0, 100 0, 100 50, 100 100, 0 100", "100 20, 200 50, 103 90, 100 80, 100 52")
  expect stitched([west, east]).shapes() == [
    "0 0, 100 0, 100 20, 100 50, 100 80, 100 100, 0 100",
    "100 20, 200 50, 103 90, 100 80, 100 50",
  ]
}

test "a corner that was drawn on the other's edge doesn't slide on to a corner that was apart" {
  expect stitched([square, "100 98, 200 0, 200 90"]).shapes()
    == ["0 0, 100 0, 100 98, 100 100, 0 100", "100 98, 200 0, 200 90"]
}

test "a stretch that was drawn touching is stitched, even if a third outline pulls an edge off it" {
  box = each("", "90 40, 110 60")
  shapes = ["{each(97, 103)} 202, 0 300, 200 300", "100 20, 200 50, 100 80", "0 0, 100 0, 100 200"]
  expect stitched(shapes, box).shapes() == stitch.stitch(ranked(shapes), 5).shapes()
}

test "a shared corner moves sideways, though one bank's edge then runs where the other's has swept" {
  shapes = ["102 0, 200 -90, 150 -90", "0 10, 100 0, 100 100", "100 0, 200 20, 100 100"]
  expect stitched(shapes).shapes()[1..] == ["0 10, 102 0, 100 100", "102 0, 200 20, 100 100"]
}

test "a stretch that's shared outside the box isn't dragged into it by its end" {
  shapes = ["103 47, 110 0, 200 0", square, "100 50, 200 50, 100 100"]
  expect stitched(shapes, "100 0, 110 50").atlas.owners_of(point(100, 50)).sorted() == [1, 2]
}
