// A kept gap never closes, and keeping it hides nothing else.
import random
import server/scenarios { CommandResult, read_file, run_command, write_file }
import ../helpers { gap_line, inside_line, point, square }
import ../keep { Keeps }
import ../main { run_keeping, with_tool, write_outline }
import ../review
import ../stitch
import ../testing/checks { stitch_and_check }
import ../testing/generators { jumble_or_crowd, patchwork, some_lines, tiles, verify_some }

test "a narrow canal isn't stitched shut, even at a verified corner" with scenarios {
  with_tool(() => {
    write_outline("west.txt", 3, square)
    write_outline("east.txt", 1, "103 30, 200 30, 200 70, 104 70 verified")
    expected = """
      Kept
        line 1: gap: east.txt (104, 70) is 4.00 from the border of west.txt (the widest of 2 corners)

      0 changes, 0 shared stretches, 0 places to review, 1 kept.

      """

    write_file("places.keep", "gap west.txt east.txt  # canal\n")
    expect run_command("-t 5 -w --keep places.keep west.txt east.txt")
      == CommandResult { stdout: expected }
  })
}

test "a wider tolerance closes a mistake, and leaves the river" with scenarios {
  with_tool(() => {
    write_outline("map/west.txt", 3, square)
    write_outline("map/north.txt", 2, "20 112, 60 111, 60 200, 20 200")
    write_outline("map/east.txt", 1, "112 30, 200 30, 200 70, 111 70")
    write_file("map/places.keep", "# The river is real.\n\ngap east.txt west.txt\n")
    expected = """
      Changes
        map/west.txt: add (60, 100)
        map/west.txt: add (20, 100)
        map/north.txt: move (20, 112) to (20, 100)
        map/north.txt: move (60, 111) to (60, 100)

      Shared stretches
        map/west.txt and map/north.txt: 2 points from (60, 100) to (20, 100)

      Kept
        line 3: gap: map/east.txt (112, 30) is 12.00 from the border of map/west.txt (the widest of 2 corners)

      4 changes, 1 shared stretch, 0 places to review, 1 kept.
      Saved 2 files.

      """

    expect run_command("-t 15 -r 20 -w -k map/places.keep map/west.txt map/north.txt map/east.txt")
      == CommandResult { stdout: expected }
    expect read_file("map/west.txt") == "trust: 3\n0 0\n100 0\n100 100\n60 100\n20 100\n0 100\n"
    expect read_file("map/north.txt") == "trust: 2\n20 100\n60 100\n60 200\n20 200\n"
    expect read_file("map/east.txt") == "trust: 1\n112 30\n200 30\n200 70\n111 70\n"
  })
}

test "a seam is stitched on both sides of a pond" with scenarios {
  with_tool(() => {
    write_outline("west.txt", 3, square)
    write_outline("east.txt", 1, "103 0, 200 0, 200 100, 102 100, 102 70, 104 55, 103 45, 102 30")
    expected = """
      Changes
        west.txt: add (100, 30)
        west.txt: add (100, 70)
        east.txt: move (103, 0) to (100, 0)
        east.txt: move (102, 100) to (100, 100)
        east.txt: move (102, 70) to (100, 70)
        east.txt: move (102, 30) to (100, 30)

      Shared stretches
        west.txt and east.txt: 2 points from (100, 0) to (100, 30)
        west.txt and east.txt: 2 points from (100, 70) to (100, 100)

      Kept
        line 1: gap: east.txt (104, 55) is 4.00 from the border of west.txt (the widest of 2 corners)

      6 changes, 2 shared stretches, 0 places to review, 1 kept.
      Nothing was saved. Add --write to change 2 files.

      """

    expect run_keeping("gap west.txt east.txt in 110 60 95 40  # pond\n")
      == CommandResult { stdout: expected }
  })
}

test "two banks don't meet on a third outline, and the corner takes its next choice"
    with scenarios {
  with_tool(() => {
    write_outline("north.txt", 5, "0 100, 100 100, 200 100, 200 200, 0 200")
    write_outline("west.txt", 3, square)
    write_outline("east.txt", 1, "104 40, 200 40, 200 100, 103 98")
    expected = """
      Changes
        north.txt: add (103, 100)
        east.txt: move (103, 98) to (103, 100)

      Shared stretches
        north.txt and west.txt: 2 points from (0, 100) to (100, 100)
        north.txt and east.txt: 2 points from (103, 100) to (200, 100)

      Kept
        line 1: gap: east.txt (104, 40) is 4.00 from the border of west.txt

      2 changes, 2 shared stretches, 0 places to review, 1 kept.
      Nothing was saved. Add --write to change 2 files.

      """

    expect run_keeping("gap west.txt east.txt\n", "north.txt west.txt east.txt")
      == CommandResult { stdout: expected }
  })
}

test "a corner whose every choice would close a kept gap is refused" with scenarios {
  with_tool(() => {
    write_outline("west.txt", 3, square)
    write_outline("east.txt", 1, "102 20, 200 50, 103 80")
    expected = """
      Changes
        west.txt: add (100, 20)
        east.txt: move (102, 20) to (100, 20)

      Kept
        line 1: keeps nothing

      For review
        refused: east.txt (103, 80) is 3.00 from the border of west.txt, but in east.txt a kept gap would close

      2 changes, 0 shared stretches, 1 place to review, 0 kept.
      Nothing was saved. Add --write to change 2 files.

      """

    expect run_keeping("gap west.txt east.txt in 90 40 110 60\n", "-r 5 west.txt east.txt")
      == CommandResult { exit_code: 1, stdout: expected }

    result = run_keeping("gap west.txt east.txt in 90 40 110 60\n")
    expect result.exit_code == 1
      and result.stdout.contains(
        "For review\n  refused: east.txt (103, 80) is 3.00 from the border of west.txt, but in east.txt a kept gap would close\n"
      )
  })
}

test "corners outside the box or inside the other district are still for review" with scenarios {
  with_tool(() => {
    write_outline("west.txt", 3, "0 0, 100 0, 100 300, 0 300")
    write_outline("east.txt", 1, "112 40, 200 40, 200 260, 90 260, 109 160, 108 120, 111 80")
    expected = """
      Kept
        line 1: gap: east.txt (109, 160) is 9.00 from the border of west.txt (the widest of 2 corners)

      For review
        gap: east.txt (112, 40) is 12.00 from the border of west.txt (the widest of 3 corners)
        overlap: west.txt overlaps east.txt at its edge from (100, 0) to (100, 300)

      0 changes, 0 shared stretches, 2 places to review, 1 kept.

      """

    expect run_keeping("gap west.txt east.txt in 80 120 120 300\n")
      == CommandResult { exit_code: 1, stdout: expected }
  })
}

test "a river's mouth needs no line of its own, however narrow it is" with scenarios {
  (source, mouth, width) = each((110, 114, "13.99"), (102, 104, "4.00"))
  with_tool(() => {
    write_outline("north.txt", 5, "0 100, 200 100, 200 200, 0 200")
    write_outline("west.txt", 3, "0 0, 100 0, 100 98, 0 99")
    write_outline("east.txt", 1, "{source} 0, 200 0, 200 101, {mouth} 99")
    expected = """
      Changes
        north.txt: add (100, 100)
        north.txt: add ({mouth}, 100)
        west.txt: move (100, 98) to (100, 100)
        west.txt: move (0, 99) to (0, 100)
        east.txt: move (200, 101) to (200, 100)
        east.txt: move ({mouth}, 99) to ({mouth}, 100)

      Shared stretches
        north.txt and west.txt: 2 points from (0, 100) to (100, 100)
        north.txt and east.txt: 2 points from ({mouth}, 100) to (200, 100)

      Kept
        line 1: gap: west.txt (100, 100) is {width} from the border of east.txt (the widest of 3 corners)

      6 changes, 2 shared stretches, 0 places to review, 1 kept.
      Nothing was saved. Add --write to change 3 files.

      """

    expect run_keeping("gap west.txt east.txt\n", "north.txt west.txt east.txt")
      == CommandResult { stdout: expected }
  })
}

test "kept gaps stay open and hide nothing else, among shapes that are thrown together" (
  seed: u64,
) {
  var rng = random.new(seed)
  for _ in 0..50 {
    outlines = jumble_or_crowd(edit rng)
    tolerance = rng.below(if rng.chance(0.8) { 7 } else { 30 })
    _ = stitch_and_check(outlines, tolerance, some_lines(edit rng, outlines.size, 20))
  }
}

test "kept gaps stay open and hide nothing else, in a map of nine districts" {
  for seed in 0..20 {
    var rng = random.new(seed), outlines = patchwork(edit rng, error: 3, extra_points: 4)
    verify_some(edit outlines, edit rng, 0.1)
    _ = stitch_and_check(outlines, 9, some_lines(edit rng, outlines.size, 1200))
  }
}

test "an inside line changes no edit, and nor does a gap line whose box is far off" (seed: u64) {
  var rng = random.new(seed)
  for _ in 0..20 {
    outlines = jumble_or_crowd(edit rng)
    keeps = Keeps([inside_line(0, 1), inside_line(1, 0), gap_line([0, 1], "50 50, 60 60")])
    expect stitch.stitch(outlines, 4, keeps).atlas.borders.map(border => border.sides)
      == stitch.stitch(outlines, 4).atlas.borders.map(border => border.sides)
  }
}

test "a map whose districts were drawn to meet exactly is stitched as before, with every gap kept" (
  seed: u64,
) {
  var rng = random.new(seed)
  outlines = tiles(edit rng, point(0, 0), point(200, 200), 4)
  line =
    gap_line(List.filled_by(outlines.size, index => Size.of(index) else panic("it's a position")))
  (stitched, findings) = stitch_and_check(outlines, 0, [line])
  expect findings.finding_count() == 0
  expect findings.stretches == review.review(stitch.stitch(outlines, 0), 0).stretches
  expect review.review(stitch.stitch(outlines, rng.below(10), Keeps([line])), 10).finding_count()
    == 0
}
