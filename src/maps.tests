// Tries the rules of NOTES.md on generated maps. The checks are written plainly from those rules,
// and call none of the program's geometry.
import random
import ./geometry { Point }
import ./helpers { drawn, gap_line, plain_outline, point }
import ./keep { Keep }
import ./outline { Corner, Outline }
import ./review
import ./stitch
import ./testing/border_checks { is_verified_in }
import ./testing/checks { stitch_and_check }
import ./testing/generators { crowd, jumble, patchwork, some_heights, tiles, verify_some }
import ./testing/plain_geometry { counterclockwise_edges, edges_of }

test "the rules hold for shapes that are thrown together" {
  for seed in 0..3000 {
    var rng = random.new(seed)
    _ = stitch_and_check(jumble(edit rng), rng.below(7))
  }
}

// Unlike the fixed seeds above, these change under `stet test --for`.
test "the rules hold for shapes that are thrown together from any seed" (seed: u64) {
  var rng = random.new(seed)
  for _ in 0..100 { _ = stitch_and_check(jumble(edit rng), rng.below(7)) }
}

test "the rules hold for shapes that lie along each other" (seed: u64) {
  var rng = random.new(seed)
  for _ in 0..50 { _ = stitch_and_check(crowd(edit rng), rng.below(5)) }
}

test "the rules hold for a map whose errors are often beyond the tolerance" {
  for seed in 0..20 {
    var rng = random.new(seed)
    _ = stitch_and_check(patchwork(edit rng, error: 4, extra_points: 12), 6)
  }
}

test "a map whose errors are within the tolerance closes up, and then stays as it is" {
  for seed in 0..40 {
    var rng = random.new(seed)
    outlines = patchwork(edit rng, error: 2, extra_points: 8)
    (stitched, findings) = stitch_and_check(outlines, 9)
    expect findings.finding_count() == 0

    // With no sliver left, each edge that has no twin is on the rim of the map.
    edges =
      Set.of(stitched.atlas.borders.flat_map(border => counterclockwise_edges(border.points())))
    for (a, b) in edges {
      is_on_rim =
        [a.x, a.y].any(n => n < 30 or n > 1170) and [b.x, b.y].any(n => n < 30 or n > 1170)
      expect edges.has((b, a)) or is_on_rim
    }

    again =
      stitched.atlas.borders.map(border => plain_outline(border.outline.trust, border.points()))
    expect stitch.stitch(again, 9).atlas.borders
      .all(border => border.points() == border.outline.points())
  }
}

// Two volunteers' copies of a corner are up to 4 apart each way, which is 5.7 in all.
test "a map whose errors are only just within the tolerance closes up too" {
  for seed in 0..40 {
    var rng = random.new(seed)
    (_, findings) = stitch_and_check(patchwork(edit rng, error: 2, extra_points: 12), 6)
    expect findings.finding_count() == 0
  }
}

test "the rules hold for a map with many verified corners" {
  for seed in 0..20 {
    var rng = random.new(seed), outlines = patchwork(edit rng, error: 2, extra_points: 12)
    verify_some(edit outlines, edit rng, 0.3)
    _ = stitch_and_check(outlines, 6)
  }
}

test "a map closes up if its verified corners are clear of the junctions" {
  for seed in 0..40 {
    var rng = random.new(seed), outlines = patchwork(edit rng, error: 2, extra_points: 8)
    verify_some(edit outlines, edit rng, 0.2)
    for edit outline in outlines {
      for edit corner in outline.corners {
        if [corner.at.x, corner.at.y].all(n => (n + 25) % 400 <= 50) { corner.is_verified = false }
      }
    }

    (_, findings) = stitch_and_check(outlines, 9)
    expect findings.finding_count() == 0
  }
}

test "a seam takes in each verified corner, and its other corners lie on the better edge as drawn" (
  seed: u64,
) {
  var rng = random.new(seed)
  corners = some_heights(edit rng, 40)
    .map(y => Corner { at: point(rng.between(-5, 5), 10 * y), is_verified: rng.chance(0.5) })

  east = Outline { trust: 1, corners: corners + drawn(1, "500 500, 500 -100").corners }
  (stitched, findings) = stitch_and_check([drawn(2, "0 -100, 0 500, -500 0"), east], 5)
  seam = corners.map(corner => if corner.is_verified { corner.at } else { point(0, corner.at.y) })
  expect findings.stretches.map(each => each.points) == [seam]
  expect findings.finding_count() == 0
}

// A straight border, and a less trusted one that has a corner every 100 units, each this far away.
fn two_along_seam(widths: [Int]) -> List<Outline> {
  seam = List.filled_by(widths.size, index => "{widths[index]} {100 * index}").join(", ")
  top = 100 * (widths.size - 1)
  [drawn(2, "0 -100, 0 {top + 100}, -500 0"), drawn(1, "{seam}, 500 {top}, 500 0")]
}

type Width = Int where 0 <= it <= 25
type Widths = List<Width> where 2 <= it.size <= 12

test "a seam closes just where it's within the tolerance, and each wider part is listed" (
  widths: Widths,
) {
  outlines = two_along_seam(widths.map(width => Int(width)))
  (stitched, findings) = stitch_and_check(outlines, 5)

  seam = List.filled_by(widths.size, index => outlines[1].corners[index].at)
  closed = seam.filter(at => at.x <= 5).map(at => point(0, at.y))
  expect stitched.atlas.borders[0].sides[0].added == closed
  expect stitched.atlas.borders[1].points()[..seam.size]
    == seam.map(at => if at.x <= 5 { point(0, at.y) } else { at })

  wide_parts = widths.split_where(width => width <= 5).filter(part => not part.is_empty())
  expect findings.wide_gaps.map(gap => (gap.widest.distance().round(), Int(gap.corner_count)))
    == wide_parts.map(part => (F64(part.max() else 0), part.size))
  expect findings.finding_count() == wide_parts.size
}

test "an enclosed gap is listed at any width" {
  for seed in 0..300 {
    // Every third corner closes, and so encloses a gap with the next two.
    var rng = random.new(seed)
    widths =
      List.filled_by(10, index => if index % 3 == 0 { rng.below(6) } else { rng.between(6, 400) })
    (_, findings) = stitch_and_check(two_along_seam(widths), 5)
    edges =
      findings.wide_gaps.map(gap => gap.widest.edge) + findings.holes.map(hole => hole.edges[0])
    expect Set.of(edges.map(edge => (edge.from.y + edge.to.y) / 600)) == Set.of([0, 1, 2])
  }
}

test "a straight seam closes completely, however close together its corners are" (seed: u64) {
  var rng = random.new(seed)
  for offset in -4..=4 {
    top = rng.between(6, 30)
    west = some_heights(edit rng, top).map(y => "0 {y}").join(", ")
    east = some_heights(edit rng, top).map(y => "{offset} {y}").join(", ")
    outlines = [drawn(2, "{west}, -100 {top}, -100 0"), drawn(1, "{east}, 100 {top}, 100 0")]
    (_, findings) = stitch_and_check(outlines, 5)
    expect findings.finding_count() == 0
    expect findings.stretches.map(each => (each.points[0], each.points[each.points.size - 1]))
      == [(point(0, 0), point(0, top))]
  }
}

test "an enclosed gap is listed with its area, or else at its full width" (seed: u64) {
  var rng = random.new(seed)
  inner =
    List.filled_by(rng.between(1, 5), _ => 6 + rng.below(if rng.chance(0.7) { 20 } else { 400 }))
  (_, findings) = stitch_and_check(two_along_seam([0] + inner + [0]), 5)
  expect findings.holes.map(hole => hole.twice_area()) == [i128(200 * inner.sum())]
    or findings.wide_gaps.any(gap => inner.max() == Int(gap.widest.corner.x))
}

test "a sound map with no bay in its rim has nothing to review at any reach" (seed: u64) {
  var rng = random.new(seed)
  stitched = stitch.stitch(tiles(edit rng, point(0, 0), point(200, 200), 4), 0)
  expect review.review(stitched, rng.below(400)).finding_count() == 0
}

test "three districts close up at a junction, wherever a verified corner leaves room" {
  west = drawn(4, "0 -50, 100 -50, 100 150, 0 150")
  upper = drawn(2, "101 50, 200 50, 200 100, 100 100")
  lower = drawn(each(1..=3), "{each(97..=103)} {each(47..=53)} !, 100 0, 200 0, 200 50")
  (stitched, findings) = stitch_and_check([west, upper, lower], 5)

  // The two only fit if a worse corner on the best edge pulls the better one along it.
  marked = lower.corners[0].at
  if lower.trust < upper.trust and marked.x == 100 and marked.y > 50 {
    expect stitched.atlas.borders[1].sides[0].start == point(100, 50)
    expect findings.overlaps.map(each => (each.border, each.neighbor)) == [(1, 2)]
  } else {
    expect findings.finding_count() == 0
  }
}

test "a worse edge gets each better corner that was within the tolerance of it, in order" (
  seed: u64,
) {
  var rng = random.new(seed)
  for spacing in [1, 3, 6, 20, 200] {
    seam = some_heights(edit rng, 30).map(y => point(rng.between(-5, 5), spacing * y + 20))
    top = 30 * spacing + 40

    // The worse edge's ends may snap too, which also takes it away from where it was drawn.
    ends = [point(rng.between(-5, 5), 0), point(rng.between(-5, 5), top)]
    west = [ends[0]] + seam + [ends[1], point(-500, top), point(-500, 0)]
    var outlines = [
      plain_outline(rng.between(1, 2), west),
      drawn(1, "0 0, 500 0, 500 {top}, 0 {top}"),
    ]

    for edit outline in outlines {
      if rng.chance(0.5) { outline.corners.reverse() }
    }

    (_, findings) = stitch_and_check(outlines, 5)
    expect findings.stretches.map(each => each.points) == [west[..seam.size + 2]]
    expect findings.finding_count() == 0
  }
}

// The best outline has one long edge, which may slant. Below it, the others meet side by side, and
// each has its own idea of where their borders reach that edge. The worst one comes last.
fn junction(edit rng: random.Rng, tolerance: Int) -> List<Outline> {
  rise = if rng.chance(0.5) { 0 } else { rng.between(-150, 150) }
  tips = List.filled_by(3, _ => {
    off = if rng.chance(0.4) { 0 } else { rng.between(-tolerance, tolerance) }
    "{rng.between(-tolerance, tolerance)} {off}{if rng.chance(0.1) { " !" } else { "" }}"
  })

  var sides: List<Text> = ["-300 {-rise}, -300 -400, -100 -400", "100 -400, 300 -400, 300 {rise}"]
  if rng.chance(0.3) { sides.push("-100 -400, 100 -400") }
  rng.shuffle(edit sides)

  [drawn(4, "-300 {-rise}, 300 {rise}, 0 400")]
    + List.filled_by(sides.size, index => drawn(3 - index, "{tips[index]}, {sides[index]}"))
}

test "at a junction, a corner that moves goes where it would without the worse outlines" (
  seed: u64,
) {
  var rng = random.new(seed)
  for _ in 0..100 {
    tolerance = rng.between(1, 20)
    outlines = junction(edit rng, tolerance)

    // A kept pair is joined first where it touches. On a slant, keeping it would refuse some
    // points.
    worst = Size.of(outlines.size - 1) else panic("there are three or four")
    is_kept = outlines[0].corners[0].at.y == 0 and rng.chance(0.3)
    lines: List<Keep> = if is_kept { [gap_line([0, worst])] } else { [] }
    (stitched, _) = stitch_and_check(outlines, tolerance, lines)
    tip = stitched.atlas.borders[1].sides[0].start
    alone = stitch.stitch(outlines[..2], tolerance).atlas.borders[1].sides[0].start

    // In a crowd, an outline that shares the tip may refuse its point, and leave it the next one.
    leeway = if outlines.size == 4 { 1 } else { 0 }
    expect tip == outlines[1].corners[0].at
      or [tip.x - alone.x, tip.y - alone.y].all(off => off.abs() <= leeway)
  }
}

test "the best corner at a junction isn't kept off the edge, wherever that edge has a corner" (
  seed: u64,
) {
  var rng = random.new(seed)
  for _ in 0..100 {
    tolerance = rng.between(4, 20)
    var outlines = junction(edit rng, tolerance / 2)
    if outlines.size > 3 { continue }

    x = rng.between(-2 * tolerance, 2 * tolerance)
    at = point(x, x * outlines[0].corners[1].at.y / 300 + rng.between(-1, 1))
    outlines[0].corners.insert(1, Corner { at, is_verified: false })
    (stitched, _) = stitch_and_check(outlines, tolerance)
    alone = stitch.stitch(outlines[..2], tolerance).atlas.borders[1].sides[0].start

    // A point that was drawn shared with a verified corner can't move. Nor can a corner land on an
    // edge that two others were drawn sharing.
    (tip, now) = (outlines[1].corners[0].at, stitched.atlas.borders[1].sides[0].start)
    is_shut_out = outlines[2].corners[0].at == at and not stitched.atlas.borders[0].has(now)
    expect now == if is_verified_in(outlines, tip) or is_shut_out { tip } else { alone }
  }
}

// A point that's this far out from (0, 0) on a bearing, misplaced by up to `error` each way.
fn out_at(edit rng: random.Rng, degrees: Int, distance: Int, error: Int) -> Point {
  angle = F64(degrees).to_radians()
  x = (angle.cos() * F64(distance)).round().to_int() else panic("it's on the map")
  y = (angle.sin() * F64(distance)).round().to_int() else panic("it's on the map")
  point(x + rng.between(-error, error), y + rng.between(-error, error))
}

// Three or four districts meet near (0, 0), at any trusts, and one of three may have a straight
// edge there. Also returns the positions of two of them. The first has its first corner on their
// seam, within the tolerance of the junction.
fn junction_with_seam_corner(edit rng: random.Rng, tolerance: Int) -> (List<Outline>, Int, Int) {
  layouts: List<List<Int>> = [[0, 180, 270, 360], [0, 120, 240, 360], [0, 90, 180, 270, 360]]
  turn = if rng.chance(0.5) { 0 } else { rng.below(90) }
  seams = layouts[rng.below(3)].map(degrees => degrees + turn)
  count = seams.size - 1
  (own, is_on_first_seam) = (rng.between(1, count - 1), rng.chance(0.5))

  outlines = List.filled_by(count, index => {
    var sides = [seams[index], seams[index + 1]]
    if index == own and not is_on_first_seam { sides.reverse() }

    var points = List<Point>()
    if index == own {
      points.push(out_at(edit rng, sides[0], rng.between(7, tolerance), 1))
    }

    for degrees in [sides[0], (sides[0] + sides[1]) / 2, sides[1]] {
      points.push(out_at(edit rng, degrees, 300, 0))
    }

    if sides[1] - sides[0] != 180 { points.push(out_at(edit rng, 0, 0, 1)) }
    plain_outline(rng.below(4), points)
  })

  (outlines, own, if is_on_first_seam { own - 1 } else { (own + 1) % count })
}

test "a corner on a seam is stitched there first, however near a junction it is" (seed: u64) {
  var rng = random.new(seed)
  for _ in 0..100 {
    tolerance = rng.between(7, 30)
    (drawn_outlines, own, neighbor) = junction_with_seam_corner(edit rng, tolerance)
    var outlines = drawn_outlines
    outlines[own].corners[0].is_verified = rng.chance(0.3)
    is_locked = rng.chance(0.2)
    outlines[neighbor].is_locked = is_locked

    (stitched, findings) = stitch_and_check(outlines, tolerance)
    borders = stitched.atlas.borders
    corner = borders[own].sides[0].start

    // A locked neighbor can't get the point, but its own corner at the junction may be free.
    is_left = is_locked and corner == outlines[own].corners[0].at
    expect borders[neighbor].points().has(corner) != is_left
    if is_left or not is_locked {
      expect borders.count(border => border.points().has(corner)) == if is_left { 1 } else { 2 }
    }

    expect is_locked or findings.finding_count() == 0
  }
}

// Nine districts, each about 300 across, are traced with corners 25 to 70 apart and errors of up to
// 2 each way. A side's last corner may be much nearer than that to the junction.
fn traced_map(edit rng: random.Rng) -> List<Outline> {
  nodes = List.filled_by(
    16,
    n => point(n % 4 * 300 + rng.between(-20, 20), n / 4 * 300 + rng.between(-20, 20)),
  )
  List.filled_by(9, cell => {
    junctions = [0, 1, 5, 4][..].map(offset => nodes[cell / 3 * 4 + cell % 3 + offset])
    var points = List<Point>()
    for (from, to) in edges_of(junctions) {
      length = from.squared_distance(to).isqrt()
      var along = 0
      while along < length - 8 {
        x = from.x + (to.x - from.x) * along / length + rng.between(-2, 2)
        y = from.y + (to.y - from.y) * along / length + rng.between(-2, 2)
        points.push(point(x, y))
        along += rng.between(25, 70)
      }
    }

    plain_outline(rng.below(5), points)
  })
}

test "a traced map still closes up when the tolerance is raised" {
  tolerance = each(8, 20, 25, 30)
  for seed in 0..40 {
    var rng = random.new(seed)
    stitched = stitch.stitch(traced_map(edit rng), tolerance)
    expect review.review(stitched, 5 * tolerance).finding_count() == 0
  }
}

test "a narrow road is stitched on both sides, though its neighbors run along each other too" (
  seed: u64,
) {
  var rng = random.new(seed)
  for spacing in [3, 5, 10, 25] {
    top = 11 * spacing
    sides = [(0, 0), (1, 1), (3, 2), (4, 0)][..].map(
      ((x, y)) => List.filled_by(12, index => point(x, y + index * spacing))
    )
    var trusts = [1, 2, 3]
    rng.shuffle(edit trusts)
    outlines = [
      plain_outline(trusts[0], sides[0] + [point(-900, top), point(-900, 0)]),
      plain_outline(trusts[1], sides[1] + sides[2].reversed()),
      plain_outline(trusts[2], sides[3] + [point(900, top), point(900, 0)]),
    ]

    (_, findings) = stitch_and_check(outlines, 5)
    expect findings.finding_count() == 0
  }
}
