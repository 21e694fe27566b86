// Tries the rules of NOTES.md on generated maps. The checks are written plainly from those rules,
// and call none of the program's geometry.
import random
import ./helpers { drawn, plain_outline, point }
import ./outline { Outline }
import ./review
import ./stitch
import ./testing/checks { stitch_and_check }
import ./testing/generators { crowd, jumble, patchwork, some_heights, tiles }
import ./testing/plain_geometry { counterclockwise_edges }

test "the rules hold for shapes that are thrown together" {
  for seed in 0..3000 {
    var rng = random.new(seed)
    _ = stitch_and_check(jumble(edit rng), rng.below(7))
  }
}

// Unlike the fixed seeds above, these change under `stet test --for`.
test "the rules hold for shapes that are thrown together from any seed" (seed: u64) {
  var rng = random.new(seed)
  for _ in 0..100 { _ = stitch_and_check(jumble(edit rng), rng.below(7)) }
}

test "the rules hold for shapes that lie along each other" (seed: u64) {
  var rng = random.new(seed)
  for _ in 0..50 { _ = stitch_and_check(crowd(edit rng), rng.below(5)) }
}

test "the rules hold for a map whose errors are often beyond the tolerance" {
  for seed in 0..20 {
    var rng = random.new(seed)
    _ = stitch_and_check(patchwork(edit rng, error: 4, extra_points: 12), 6)
  }
}

test "a map whose errors are within the tolerance closes up, and then stays as it is" {
  for seed in 0..40 {
    var rng = random.new(seed)
    outlines = patchwork(edit rng, error: 2, extra_points: 8)
    (stitched, findings) = stitch_and_check(outlines, 9)
    expect findings.finding_count() == 0

    // With no sliver left, each edge that has no twin is on the rim of the map.
    edges =
      Set.of(stitched.atlas.borders.flat_map(border => counterclockwise_edges(border.points())))
    for (a, b) in edges {
      is_on_rim =
        [a.x, a.y].any(n => n < 30 or n > 1170) and [b.x, b.y].any(n => n < 30 or n > 1170)
      expect edges.has((b, a)) or is_on_rim
    }

    again =
      stitched.atlas.borders.map(border => plain_outline(border.outline.trust, border.points()))
    expect stitch.stitch(again, 9).atlas.borders
      .all(border => border.points() == border.outline.points())
  }
}

// Two volunteers' copies of a corner are up to 4 apart each way, which is 5.7 in all.
test "a map whose errors are only just within the tolerance closes up too" {
  for seed in 0..40 {
    var rng = random.new(seed)
    (_, findings) = stitch_and_check(patchwork(edit rng, error: 2, extra_points: 12), 6)
    expect findings.finding_count() == 0
  }
}

// A straight border, and a less trusted one that has a corner every 100 units, each this far away.
fn two_along_seam(widths: [Int]) -> List<Outline> {
  seam = List.filled_by(widths.size, index => "{widths[index]} {100 * index}").join(", ")
  top = 100 * (widths.size - 1)
  [drawn(2, "0 -100, 0 {top + 100}, -500 0"), drawn(1, "{seam}, 500 {top}, 500 0")]
}

type Width = Int where 0 <= it <= 25
type Widths = List<Width> where 2 <= it.size <= 12

test "a seam closes just where it's within the tolerance, and each wider part is listed" (
  widths: Widths,
) {
  outlines = two_along_seam(widths.map(width => Int(width)))
  (stitched, findings) = stitch_and_check(outlines, 5)

  seam = List.filled_by(widths.size, index => outlines[1].corners[index].at)
  closed = seam.filter(at => at.x <= 5).map(at => point(0, at.y))
  expect stitched.atlas.borders[0].sides[0].added == closed
  expect stitched.atlas.borders[1].points()[..seam.size]
    == seam.map(at => if at.x <= 5 { point(0, at.y) } else { at })

  wide_parts = widths.split_where(width => width <= 5).filter(part => not part.is_empty())
  expect findings.wide_gaps.map(gap => (gap.widest.distance().round(), Int(gap.corner_count)))
    == wide_parts.map(part => (F64(part.max() else 0), part.size))
  expect findings.finding_count() == wide_parts.size
}

test "an enclosed gap is listed at any width" {
  for seed in 0..300 {
    // Every third corner closes, and so encloses a gap with the next two.
    var rng = random.new(seed)
    widths =
      List.filled_by(10, index => if index % 3 == 0 { rng.below(6) } else { rng.between(6, 400) })
    (_, findings) = stitch_and_check(two_along_seam(widths), 5)
    edges =
      findings.wide_gaps.map(gap => gap.widest.edge) + findings.holes.map(hole => hole.edges[0])
    expect Set.of(edges.map(edge => (edge.from.y + edge.to.y) / 600)) == Set.of([0, 1, 2])
  }
}

test "a straight seam closes completely, however close together its corners are" (seed: u64) {
  var rng = random.new(seed)
  for offset in -4..=4 {
    top = rng.between(6, 30)
    west = some_heights(edit rng, top).map(y => "0 {y}").join(", ")
    east = some_heights(edit rng, top).map(y => "{offset} {y}").join(", ")
    outlines = [drawn(2, "{west}, -100 {top}, -100 0"), drawn(1, "{east}, 100 {top}, 100 0")]
    (_, findings) = stitch_and_check(outlines, 5)
    expect findings.finding_count() == 0
    expect findings.stretches.map(each => (each.points[0], each.points[each.points.size - 1]))
      == [(point(0, 0), point(0, top))]
  }
}

test "an enclosed gap is listed with its area, or else at its full width" (seed: u64) {
  var rng = random.new(seed)
  inner =
    List.filled_by(rng.between(1, 5), _ => 6 + rng.below(if rng.chance(0.7) { 20 } else { 400 }))
  (_, findings) = stitch_and_check(two_along_seam([0] + inner + [0]), 5)
  expect findings.holes.map(hole => hole.twice_area()) == [i128(200 * inner.sum())]
    or findings.wide_gaps.any(gap => inner.max() == Int(gap.widest.corner.x))
}

test "a sound map with no bay in its rim has nothing to review at any reach" (seed: u64) {
  var rng = random.new(seed)
  stitched = stitch.stitch(tiles(edit rng, point(0, 0), point(200, 200), 4), 0)
  expect review.review(stitched, rng.below(400)).finding_count() == 0
}

test "a worse edge gets each better corner that was within the tolerance of it, in order" (
  seed: u64,
) {
  var rng = random.new(seed)
  for spacing in [1, 3, 6, 20, 200] {
    seam = some_heights(edit rng, 30).map(y => point(rng.between(-5, 5), spacing * y + 20))
    top = 30 * spacing + 40

    // The worse edge's ends may snap too, which also takes it away from where it was drawn.
    ends = [point(rng.between(-5, 5), 0), point(rng.between(-5, 5), top)]
    west = [ends[0]] + seam + [ends[1], point(-500, top), point(-500, 0)]
    var outlines = [
      plain_outline(rng.between(1, 2), west),
      drawn(1, "0 0, 500 0, 500 {top}, 0 {top}"),
    ]

    for edit outline in outlines {
      if rng.chance(0.5) { outline.corners.reverse() }
    }

    (_, findings) = stitch_and_check(outlines, 5)
    expect findings.stretches.map(each => each.points) == [west[..seam.size + 2]]
    expect findings.finding_count() == 0
  }
}
