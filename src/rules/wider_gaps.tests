// A gap that was drawn wider than the tolerance stays open and is listed. It's only measured over
// open ground, and one that districts enclose is listed at any width.
import random
import server/scenarios { CommandResult, read_file, run_command, write_file }
import ../helpers { drawn, point, square }
import ../main { run_pair, with_tool, write_outline }
import ../outline { Outline }
import ../review
import ../stitch
import ../testing/checks { stitch_and_check }
import ../testing/generators { tiles }

test "a wide gap that another snap has narrowed is listed, and its file isn't changed"
    with scenarios {
  with_tool(() => {
    write_file("best", "trust: 3\n105 100\n200 200\n105 200\n")
    write_file("middle", "trust: 2\n0 0\n100 0\n100 100\n0 100\n")
    write_file("worst", "trust: 1\n108 80\n200 0\n200 80\n")
    result = run_command("-t 5 -w best middle worst")
    expect result.exit_code == 1
    expect result.stdout.contains(
      "refused: worst (108, 80) is 4.00 from the border of middle, but in middle the gap was drawn wider than the tolerance\n"
    )
    expect read_file("worst") == "trust: 1\n108 80\n200 0\n200 80\n"
  })
}

test "a wide gap that a snap has narrowed is listed at the shortest reach too" with scenarios {
  with_tool(() => {
    write_outline("north.txt", 4, "105 100, 200 200, 105 200")
    write_outline("west.txt", 3, square)
    write_outline("east.txt", 1, "108 80, 200 0, 200 80")
    expected = """
      Changes
        west.txt: move (100, 100) to (105, 100)

      For review
        refused: east.txt (108, 80) is 4.00 from the border of west.txt, but in west.txt the gap was drawn wider than the tolerance

      1 change, 0 shared stretches, 1 place to review.
      Nothing was saved. Add --write to change 1 file.

      """

    expect run_command("-t 5 -r 5 north.txt west.txt east.txt")
      == CommandResult { exit_code: 1, stdout: expected }
  })
}

// A straight border, and a less trusted one that has a corner every 100 units, each this far away.
fn two_along_seam(widths: [Int]) -> List<Outline> {
  seam = List.filled_by(widths.size, index => "{widths[index]} {100 * index}").join(", ")
  top = 100 * (widths.size - 1)
  [drawn(2, "0 -100, 0 {top + 100}, -500 0"), drawn(1, "{seam}, 500 {top}, 500 0")]
}

type Width = Int where 0 <= it <= 25
type Widths = List<Width> where 2 <= it.size <= 12

test "a seam closes just where it's within the tolerance, and each wider part is listed" (
  widths: Widths,
) {
  outlines = two_along_seam(widths.map(width => Int(width)))
  (stitched, findings) = stitch_and_check(outlines, 5)

  seam = List.filled_by(widths.size, index => outlines[1].corners[index].at)
  closed = seam.filter(at => at.x <= 5).map(at => point(0, at.y))
  expect stitched.atlas.borders[0].sides[0].added == closed
  expect stitched.atlas.borders[1].points()[..seam.size]
    == seam.map(at => if at.x <= 5 { point(0, at.y) } else { at })

  wide_parts = widths.split_where(width => width <= 5).filter(part => not part.is_empty())
  expect findings.wide_gaps.map(gap => (gap.widest.distance().round(), Int(gap.corner_count)))
    == wide_parts.map(part => (F64(part.max() else 0), part.size))
  expect findings.finding_count() == wide_parts.size
}

test "a gap isn't measured from a district's far side" with scenarios {
  with_tool(() => {
    write_outline("west.txt", 3, square)
    write_outline("camp.txt", 2, "108 40, 120 40, 120 60, 107 60")
    expected = """
      For review
        gap: camp.txt (108, 40) is 8.00 from the border of west.txt (the widest of 2 corners)

      0 changes, 0 shared stretches, 1 place to review.

      """

    expect run_command("-t 5 west.txt camp.txt") == CommandResult { exit_code: 1, stdout: expected }
  })
}

test "there's no gap along the end of a road that's stitched on both sides" with scenarios {
  with_tool(() => {
    write_outline("west.txt", 3, "0 0, 94 0, 100 0, 100 100, 0 100")
    write_outline("road.txt", 2, "100 0, 115 0, 115 100, 100 100")
    write_outline("east.txt", 1, "115 0, 220 0, 220 100, 115 100")
    expected = """
      Shared stretches
        west.txt and road.txt: 2 points from (100, 0) to (100, 100)
        road.txt and east.txt: 2 points from (115, 0) to (115, 100)

      0 changes, 2 shared stretches, 0 places to review.

      """

    expect run_command("-t 5 west.txt road.txt east.txt") == CommandResult { stdout: expected }
  })
}

test "the gaps on either side of a road are listed, and none across it" with scenarios {
  with_tool(() => {
    write_outline("west.txt", 3, "0 -100, 100 -100, 100 200, 0 200")
    write_outline("road.txt", 2, "107 10, 113 10, 113 90, 106 90")
    write_outline("east.txt", 1, "120 40, 200 40, 200 60, 121 60")
    expected = """
      For review
        gap: road.txt (107, 10) is 7.00 from the border of west.txt (the widest of 2 corners)
        gap: east.txt (121, 60) is 8.00 from the border of road.txt (the widest of 2 corners)

      0 changes, 0 shared stretches, 2 places to review.

      """

    expect run_command("-t 5 west.txt road.txt east.txt")
      == CommandResult { exit_code: 1, stdout: expected }
  })
}

test "a reach that spans a whole district finds no gap in a sound map" with scenarios {
  with_tool(() => {
    write_outline("west.txt", 3, square)
    write_outline("middle.txt", 2, "100 0, 200 0, 200 100, 100 100")
    write_outline("east.txt", 1, "200 0, 300 0, 300 100, 200 100")
    expected = """
      Shared stretches
        west.txt and middle.txt: 2 points from (100, 0) to (100, 100)
        middle.txt and east.txt: 2 points from (200, 0) to (200, 100)

      0 changes, 2 shared stretches, 0 places to review.

      """

    expect run_command("-t 5 -r 1000 west.txt middle.txt east.txt")
      == CommandResult { stdout: expected }
  })
}

test "a sound map with no bay in its rim has nothing to review at any reach" (seed: u64) {
  var rng = random.new(seed)
  stitched = stitch.stitch(tiles(edit rng, point(0, 0), point(200, 200), 4), 0)
  expect review.review(stitched, rng.below(400)).finding_count() == 0
}

test "an enclosed gap is listed even if it's wider than the reach" with scenarios {
  with_tool(() => {
    write_file("bay", "trust: 1\n100 0\n300 -50\n300 150\n100 100\n200 99\n200 0\n")
    result = run_command("-t 5 west bay")
    expect result.exit_code == 1
    expect result.stdout.contains("  gap: west, bay enclose an area of 9950 at (100, 0)\n")
  })
}

test "an enclosed gap's area may end in a half" with scenarios {
  with_tool(() => {
    expected = """
      For review
        gap: west.txt, east.txt enclose an area of 5100.5 at (100, 0)

      0 changes, 0 shared stretches, 1 place to review.

      """

    expect run_pair("0 0, 100 0, 100 101, 0 101", "100 0, 300 0, 300 101, 100 101, 201 50")
      == CommandResult { exit_code: 1, stdout: expected }
  })
}

test "an enclosed gap is listed at any width" {
  for seed in 0..300 {
    // Every third corner closes, and so encloses a gap with the next two.
    var rng = random.new(seed)
    widths =
      List.filled_by(10, index => if index % 3 == 0 { rng.below(6) } else { rng.between(6, 400) })
    (_, findings) = stitch_and_check(two_along_seam(widths), 5)
    edges =
      findings.wide_gaps.map(gap => gap.widest.edge) + findings.holes.map(hole => hole.edges[0])
    expect Set.of(edges.map(edge => (edge.from.y + edge.to.y) / 600)) == Set.of([0, 1, 2])
  }
}

test "an enclosed gap is listed with its area, or else at its full width" (seed: u64) {
  var rng = random.new(seed)
  inner =
    List.filled_by(rng.between(1, 5), _ => 6 + rng.below(if rng.chance(0.7) { 20 } else { 400 }))
  (_, findings) = stitch_and_check(two_along_seam([0] + inner + [0]), 5)
  expect findings.holes.map(hole => hole.twice_area()) == [i128(200 * inner.sum())]
    or findings.wide_gaps.any(gap => inner.max() == Int(gap.widest.corner.x))
}
