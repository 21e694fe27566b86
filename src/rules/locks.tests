// An outline that --lock names never changes, and the others are fitted to it.
import random
import server/scenarios { CommandResult, main_host, read_file, run_command, write_file }
import ../helpers { equally_trusted, ring_text, square }
import ../keep { Keeps }
import ../main {
  bad_input, is_untouched, make_read_only, stitched_east, west, with_tool, write_outline,
}
import ../stitch
import ../testing/checks { stitch_and_check }
import ../testing/generators { jumble_or_crowd, lock_some, patchwork, some_lines, verify_some }

test "a locked file may be read-only, and its neighbor is fitted to it and saved" with scenarios {
  with_tool(() => {
    write_outline("west.txt", 3, "0 0, 100 0, 101 40, 100 100, 0 100")
    write_outline("east.txt", 1, "103 0, 200 0, 200 100, 102 99")
    main_host().run_function(() => make_read_only("west.txt"))
    expected = """
      Changes
        east.txt: move (103, 0) to (100, 0)
        east.txt: move (102, 99) to (100, 100)
        east.txt: add (101, 40)

      Shared stretches
        west.txt and east.txt: 3 points from (100, 0) to (100, 100)

      3 changes, 1 shared stretch, 0 places to review.
      Saved 1 file.

      """

    expect run_command("-t 5 -w --lock west.txt west.txt east.txt")
      == CommandResult { stdout: expected }
    expect read_file("west.txt") == "trust: 3\n0 0\n100 0\n101 40\n100 100\n0 100\n"
    expect read_file("east.txt") == "trust: 1\n100 0\n200 0\n200 100\n100 100\n101 40\n"
  })
}

test "a corner beside the middle of a locked edge stays, and the rest is saved" with scenarios {
  with_tool(() => {
    write_outline("west.txt", 3, square)
    write_outline("east.txt", 1, "103 0, 200 0, 200 100, 102 99, 102 40")
    expected = """
      Changes
        east.txt: move (103, 0) to (100, 0)
        east.txt: move (102, 99) to (100, 100)

      For review
        refused: east.txt (102, 40) is 2.00 from the border of west.txt, but in west.txt the outline is locked

      2 changes, 0 shared stretches, 1 place to review.
      Saved 1 file.

      """

    expect run_command("-t 5 -w -l west.txt west.txt east.txt")
      == CommandResult { exit_code: 1, stdout: expected }
    expect read_file("west.txt") == "trust: 3\n0 0\n100 0\n100 100\n0 100\n"
    expect read_file("east.txt") == "trust: 1\n100 0\n200 0\n200 100\n100 100\n102 40\n"
  })
}

test "whatever fails, a locked file doesn't get the point that it would have" with scenarios {
  with_tool(() => {
    simulate(() => { _ = run_command("-t 5 -w -l ./west west east") })

    result = run_command("-t 5 -w -l west west east")
    expect result.exit_code == 1
    expect result.stdout.contains(
      "refused: east (98, 40) is 2.00 from the border of west, but in west the outline is locked\n"
    )
    expect read_file("west") == west
    expect read_file("east") == stitched_east.replace("100 40", "98 40")
  })
}

test "at equal trust, a locked outline counts as if its name sorted first" with scenarios {
  with_tool(() => {
    write_outline("west.txt", 3, square)
    write_outline("east.txt", 3, "103 0, 200 0, 200 100, 102 99")
    expected = """
      Changes
        east.txt: move (103, 0) to (100, 0)
        east.txt: move (102, 99) to (100, 100)

      Shared stretches
        west.txt and east.txt: 2 points from (100, 0) to (100, 100)

      2 changes, 1 shared stretch, 0 places to review.
      Nothing was saved. Add --write to change 1 file.

      """

    expect run_command("-t 5 -l west.txt east.txt west.txt") == CommandResult { stdout: expected }
  })
}

test "a lock doesn't raise trust, and a corner that would have moved is refused" with scenarios {
  with_tool(() => {
    write_outline("west.txt", 3, square)
    write_outline("east.txt", 1, "103 50, 200 0, 200 100")
    expected = """
      For review
        refused: east.txt (103, 50) is 3.00 from the border of west.txt, but in east.txt the outline is locked

      0 changes, 0 shared stretches, 1 place to review.

      """

    expect run_command("-t 5 -w -l east.txt west.txt east.txt")
      == CommandResult { exit_code: 1, stdout: expected }
  })
}

test "several outlines may be locked, in any spelling and more than once" with scenarios {
  with_tool(() => {
    write_outline("map/west.txt", 3, square)
    write_outline("map/east.txt", 3, "200 0, 300 0, 300 100, 200 100")
    write_outline("map/camp.txt", 3, "103 0, 198 1, 197 100, 102 99")
    expected = """
      Changes
        map/camp.txt: move (103, 0) to (100, 0)
        map/camp.txt: move (198, 1) to (200, 0)
        map/camp.txt: move (197, 100) to (200, 100)
        map/camp.txt: move (102, 99) to (100, 100)

      Shared stretches
        map/east.txt and map/camp.txt: 2 points from (200, 100) to (200, 0)
        map/west.txt and map/camp.txt: 2 points from (100, 0) to (100, 100)

      4 changes, 2 shared stretches, 0 places to review.
      Nothing was saved. Add --write to change 1 file.

      """

    locks = "-l ./map/west.txt -l map/east.txt -l map/west.txt"
    expect run_command("-t 5 {locks} map/camp.txt map/west.txt map/east.txt")
      == CommandResult { stdout: expected }
  })
}

test "a lock that names no outline in the run is bad input, and nothing is saved" with scenarios {
  with_tool(() => {
    write_outline("north.txt", 5, "0 100, 200 100, 200 200, 0 200")
    write_file("copy/west", west)
    for name in ["north.txt", "missing", "copy/west", "copy"] {
      expect run_command("-t 5 -w -l west -l {name} west east")
        == bad_input("--lock: \"{name}\" isn't one of the outlines in this run")
    }

    expect is_untouched()
  })
}

test "the rules hold with locks, among shapes that are thrown together" (seed: u64) {
  var rng = random.new(seed)
  for _ in 0..50 {
    var outlines = jumble_or_crowd(edit rng)
    lock_some(edit outlines, edit rng)
    lines = if rng.chance(0.5) { some_lines(edit rng, outlines.size, 20) } else { [] }
    _ = stitch_and_check(outlines, rng.below(if rng.chance(0.8) { 7 } else { 30 }), lines)
  }
}

test "the rules hold with locks, in a map of nine districts" {
  for seed in 0..20 {
    var rng = random.new(seed), outlines = patchwork(edit rng, error: 2, extra_points: 4)
    verify_some(edit outlines, edit rng, 0.1)
    lock_some(edit outlines, edit rng)
    _ = stitch_and_check(outlines, 6)
  }
}

test "locking the outlines that need no change makes no difference to the others" (seed: u64) {
  var rng = random.new(seed)
  for _ in 0..50 {
    var outlines = jumble_or_crowd(edit rng)
    keeps = Keeps(if rng.chance(0.5) { some_lines(edit rng, outlines.size, 20) } else { [] })
    tolerance = rng.below(7)
    rings = stitch.stitch(outlines, tolerance, keeps).atlas.borders.map(border => border.points())
    for index, ring in rings {
      // A corner that two others share may have moved to the first, and back to meet the second.
      outlines[index].is_locked = ring == outlines[index].points()
        and outlines[index].corners.all(
          corner => corner.is_verified or rings.count(each => each.has(corner.at)) < 3
        )
    }

    borders = stitch.stitch(outlines, tolerance, keeps).atlas.borders
    expect borders.map(border => border.points()) == rings
  }
}

test "a corner that should give way isn't owed to an edge, whether or not it's locked" {
  // The first outline needs no change. The last gives way to both others, except at its verified
  // corner. So (11, 5) has to come to that, or else stay for review.
  var outlines =
    equally_trusted(["16 19, 17 12, 20 11", "14 2 !, 11 5, 13 5", "4 7, 10 11, 8 5 !, 12 15"])
  outlines[0].is_locked = each(false, true)
  outlines[1].is_locked = each(false, true)

  corner = if outlines[1].is_locked { "11 5" } else { "8 5" }
  expect stitch.stitch(outlines, 6).atlas.borders.map(border => ring_text(border.points()))
    == ["16 19, 17 12, 20 11", "14 2, {corner}, 13 5", "4 7, 10 11, 8 5, 13 5, 17 12, 16 19"]
}
