// A verified corner never moves, so a better outline takes it in if the seam needs that.
import random
import server/scenarios { CommandResult, read_file, run_command }
import ../helpers { drawn, point, square }
import ../main { run_pair, with_tool }
import ../outline { Corner, Outline }
import ../testing/checks { stitch_and_check }
import ../testing/generators { patchwork, some_heights, verify_some }

test "the better outline takes in a verified corner, and the others snap to it as it was drawn"
    with scenarios {
  with_tool(() => {
    expected = """
      Changes
        west.txt: add (100, 20)
        west.txt: add (103, 50)
        east.txt: move (103, 0) to (100, 0)
        east.txt: move (102, 100) to (100, 100)
        east.txt: move (102, 20) to (100, 20)

      Shared stretches
        west.txt and east.txt: 4 points from (100, 0) to (100, 100)

      5 changes, 1 shared stretch, 0 places to review.
      Nothing was saved. Add --write to change 2 files.

      """

    expect run_pair(square, "103 0, 200 0, 200 100, 102 100, 103 50 verified, 102 20")
      == CommandResult { stdout: expected }

    // The mark stays in the file of the volunteer who surveyed the corner.
    expect run_command("-t 5 -w west.txt east.txt").exit_code == 0
    expect read_file("west.txt") == "trust: 3\n0 0\n100 0\n100 20\n103 50\n100 100\n0 100\n"
    expect run_command("-t 5 west.txt east.txt").stdout
      .ends_with("0 changes, 1 shared stretch, 0 places to review.\n")
  })
}

test "a better corner that's close to a verified one stays, and both are shared" with scenarios {
  with_tool(() => {
    expected = """
      Changes
        west.txt: add (97, 50)
        east.txt: move (103, 0) to (100, 0)
        east.txt: move (102, 100) to (100, 100)
        east.txt: add (100, 47)

      Shared stretches
        west.txt and east.txt: 4 points from (100, 0) to (100, 100)

      4 changes, 1 shared stretch, 0 places to review.
      Nothing was saved. Add --write to change 2 files.

      """

    expect run_pair(
      "0 0, 100 0, 100 47, 100 100, 0 100",
      "103 0, 200 0, 200 100, 102 100, 97 50 verified",
    ) == CommandResult { stdout: expected }
  })
}

test "the better edge isn't bent if the seam closes without the verified corner" with scenarios {
  with_tool(() => {
    expected = """
      Changes
        east.txt: move (102, 100) to (100, 100)
        east.txt: add (100, 0)

      Shared stretches
        west.txt and east.txt: 2 points from (100, 0) to (100, 100)

      2 changes, 1 shared stretch, 0 places to review.
      Nothing was saved. Add --write to change 1 file.

      """

    expect run_pair(square, "103 0 verified, 200 0, 200 100, 102 100")
      == CommandResult { stdout: expected }
  })
}

test "a verified corner beyond the tolerance is listed as a gap" with scenarios {
  with_tool(() => {
    expected = """
      Changes
        east.txt: move (103, 0) to (100, 0)
        east.txt: move (102, 100) to (100, 100)

      For review
        gap: east.txt (106, 50) is 6.00 from the border of west.txt

      2 changes, 0 shared stretches, 1 place to review.
      Nothing was saved. Add --write to change 1 file.

      """

    expect run_pair(square, "103 0, 200 0, 200 100, 102 100, 106 50 verified")
      == CommandResult { exit_code: 1, stdout: expected }
  })
}

test "a verified corner is refused if the better outline would cross itself" with scenarios {
  with_tool(() => {
    // A notch in the far side comes almost to the edge that would bend.
    notched = "0 0, 100 0, 100 100, 0 100, 0 30, 99 20, 0 10"
    result = run_pair(notched, "97 50 verified, 200 0, 200 100")
    expect result.exit_code == 1
      and result.stdout.starts_with(
        "For review\n  refused: east.txt (97, 50) is 3.00 from the border of west.txt, but in west.txt the outline would cross or touch itself\n"
      )
  })
}

test "a seam takes in each verified corner, and its other corners lie on the better edge as drawn" (
  seed: u64,
) {
  var rng = random.new(seed)
  corners = some_heights(edit rng, 40)
    .map(y => Corner { at: point(rng.between(-5, 5), 10 * y), is_verified: rng.chance(0.5) })

  east = Outline { trust: 1, corners: corners + drawn(1, "500 500, 500 -100").corners }
  (stitched, findings) = stitch_and_check([drawn(2, "0 -100, 0 500, -500 0"), east], 5)
  seam = corners.map(corner => if corner.is_verified { corner.at } else { point(0, corner.at.y) })
  expect findings.stretches.map(each => each.points) == [seam]
  expect findings.finding_count() == 0
}

test "the rules hold for a map with many verified corners" {
  for seed in 0..20 {
    var rng = random.new(seed), outlines = patchwork(edit rng, error: 2, extra_points: 12)
    verify_some(edit outlines, edit rng, 0.3)
    _ = stitch_and_check(outlines, 6)
  }
}

test "a map closes up if its verified corners are clear of the junctions" {
  for seed in 0..40 {
    var rng = random.new(seed), outlines = patchwork(edit rng, error: 2, extra_points: 8)
    verify_some(edit outlines, edit rng, 0.2)
    for edit outline in outlines {
      for edit corner in outline.corners {
        if [corner.at.x, corner.at.y].all(n => (n + 25) % 400 <= 50) { corner.is_verified = false }
      }
    }

    (_, findings) = stitch_and_check(outlines, 9)
    expect findings.finding_count() == 0
  }
}

test "three districts close up at a junction, wherever a verified corner leaves room" {
  west = drawn(4, "0 -50, 100 -50, 100 150, 0 150")
  upper = drawn(2, "101 50, 200 50, 200 100, 100 100")
  lower = drawn(each(1..=3), "{each(97..=103)} {each(47..=53)} !, 100 0, 200 0, 200 50")
  (stitched, findings) = stitch_and_check([west, upper, lower], 5)

  // The two only fit if a worse corner on the best edge pulls the better one along it.
  marked = lower.corners[0].at
  if lower.trust < upper.trust and marked.x == 100 and marked.y > 50 {
    expect stitched.atlas.borders[1].sides[0].start == point(100, 50)
    expect findings.overlaps.map(each => (each.border, each.neighbor)) == [(1, 2)]
  } else {
    expect findings.finding_count() == 0
  }
}
