// A sliver within the tolerance is closed, and the less trusted outline gives way.
import random
import server/scenarios { CommandResult, run_command, write_file }
import ../helpers { drawn, plain_outline, point }
import ../main { run_pair, with_tool, write_outline }
import ../stitch
import ../testing/checks { stitch_and_check }
import ../testing/generators { patchwork, some_heights }
import ../testing/plain_geometry { counterclockwise_edges }

test "at equal trust, the file whose name sorts later gives way" with scenarios {
  with_tool(() => {
    write_file("a", "trust: 1\n0 0\n50 0\n0 50\n")
    write_file("b", "trust: 1\n52 0\n90 0\n90 50\n")
    expect run_command("-t 5 b a").stdout.starts_with("Changes\n  b: move (52, 0) to (50, 0)\n\n")
  })
}

test "outlines that reach the ends of the grid are stitched" with scenarios {
  with_tool(() => {
    far = 1_000_000_000
    expected = """
      Changes
        east.txt: move (3, -999999996) to (0, -1000000000)
        east.txt: move (5, 1000000000) to (0, 1000000000)

      Shared stretches
        west.txt and east.txt: 2 points from (0, -1000000000) to (0, 1000000000)

      2 changes, 1 shared stretch, 0 places to review.
      Nothing was saved. Add --write to change 1 file.

      """

    expect run_pair(
      "-{far} -{far}, 0 -{far}, 0 {far}, -{far} {far}",
      "3 -999999996, {far} -{far}, {far} {far}, 5 {far}",
    ) == CommandResult { stdout: expected }
  })
}

test "better corners on both sides of a worse edge are all added to it" with scenarios {
  with_tool(() => {
    straight = "100 0, 200 0, 200 1000, 100 1000"
    expected = """
      Changes
        east.txt: add (96, 600)
        east.txt: add (104, 400)

      Shared stretches
        west.txt and east.txt: 4 points from (100, 0) to (100, 1000)

      2 changes, 1 shared stretch, 0 places to review.
      Nothing was saved. Add --write to change 1 file.

      """

    expect run_pair("0 0, 100 0, 104 400, 96 600, 100 1000, 0 1000", straight)
      == CommandResult { stdout: expected }

    saved = """
      Changes
        east.txt: add (96, 800)
        east.txt: add (104, 600)
        east.txt: add (95, 400)
        east.txt: add (105, 200)

      Shared stretches
        west.txt and east.txt: 6 points from (100, 0) to (100, 1000)

      4 changes, 1 shared stretch, 0 places to review.
      Saved 1 file.

      """

    write_outline("west.txt", 3, "0 0, 100 0, 105 200, 95 400, 104 600, 96 800, 100 1000, 0 1000")
    expect run_command("-t 5 -w west.txt east.txt") == CommandResult { stdout: saved }
  })
}

test "a worse edge gets each better corner that was within the tolerance of it, in order" (
  seed: u64,
) {
  var rng = random.new(seed)
  for spacing in [1, 3, 6, 20, 200] {
    seam = some_heights(edit rng, 30).map(y => point(rng.between(-5, 5), spacing * y + 20))
    top = 30 * spacing + 40

    // The worse edge's ends may snap too, which also takes it away from where it was drawn.
    ends = [point(rng.between(-5, 5), 0), point(rng.between(-5, 5), top)]
    west = [ends[0]] + seam + [ends[1], point(-500, top), point(-500, 0)]
    var outlines = [
      plain_outline(rng.between(1, 2), west),
      drawn(1, "0 0, 500 0, 500 {top}, 0 {top}"),
    ]

    for edit outline in outlines {
      if rng.chance(0.5) { outline.corners.reverse() }
    }

    (_, findings) = stitch_and_check(outlines, 5)
    expect findings.stretches.map(each => each.points) == [west[..seam.size + 2]]
    expect findings.finding_count() == 0
  }
}

test "a straight seam closes completely, however close together its corners are" (seed: u64) {
  var rng = random.new(seed)
  for offset in -4..=4 {
    top = rng.between(6, 30)
    west = some_heights(edit rng, top).map(y => "0 {y}").join(", ")
    east = some_heights(edit rng, top).map(y => "{offset} {y}").join(", ")
    outlines = [drawn(2, "{west}, -100 {top}, -100 0"), drawn(1, "{east}, 100 {top}, 100 0")]
    (_, findings) = stitch_and_check(outlines, 5)
    expect findings.finding_count() == 0
    expect findings.stretches.map(each => (each.points[0], each.points[each.points.size - 1]))
      == [(point(0, 0), point(0, top))]
  }
}

test "a map whose errors are within the tolerance closes up, and then stays as it is" {
  for seed in 0..40 {
    var rng = random.new(seed)
    outlines = patchwork(edit rng, error: 2, extra_points: 8)
    (stitched, findings) = stitch_and_check(outlines, 9)
    expect findings.finding_count() == 0

    // With no sliver left, each edge that has no twin is on the rim of the map.
    edges =
      Set.of(stitched.atlas.borders.flat_map(border => counterclockwise_edges(border.points())))
    for (a, b) in edges {
      is_on_rim =
        [a.x, a.y].any(n => n < 30 or n > 1170) and [b.x, b.y].any(n => n < 30 or n > 1170)
      expect edges.has((b, a)) or is_on_rim
    }

    again =
      stitched.atlas.borders.map(border => plain_outline(border.outline.trust, border.points()))
    expect stitch.stitch(again, 9).atlas.borders
      .all(border => border.points() == border.outline.points())
  }
}

// Two volunteers' copies of a corner are up to 4 apart each way, which is 5.7 in all.
test "a map whose errors are only just within the tolerance closes up too" {
  for seed in 0..40 {
    var rng = random.new(seed)
    (_, findings) = stitch_and_check(patchwork(edit rng, error: 2, extra_points: 12), 6)
    expect findings.finding_count() == 0
  }
}
