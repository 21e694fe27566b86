// These tests run the real main on a simulated machine.
import file_details
import server/scenarios { CommandResult, read_file, run_command, write_file }
import ./helpers { square }

pub const west = """
  name: West Bank
  trust: 3
  0 0
  100 0 verified # bridge
  100 100
  0 100

  """

pub const east = """
  name: East Bank
  trust: 1
  103 0 # by the bridge
  200 0
  200 100
  102 99
  note: the ford floods
  98 40

  """

pub const seam_report = """
  Changes
    west: add (100, 40)
    east: move (103, 0) to (100, 0)
    east: move (102, 99) to (100, 100)
    east: move (98, 40) to (100, 40)

  Shared stretches
    west and east: 3 points from (100, 0) to (100, 100)

  4 changes, 1 shared stretch, 0 places to review.

  """

pub const stitched_west = west.replace("bridge\n", "bridge\n100 40\n")

pub const stitched_east =
  east.replace("103 0", "100 0").replace("102 99", "100 100").replace("98 40", "100 40")

pub fn is_untouched() -> Bool { read_file("west") == west and read_file("east") == east }

pub fn is_stitched() -> Bool {
  read_file("west") == stitched_west and read_file("east") == stitched_east
}

pub fn with_tool(scene: fn()) {
  scenarios.run(main, autostart: false, files: [("west", west), ("east", east)], scene)
}

test "the report doesn't depend on the order of the files" with scenarios {
  with_tool(() => {
    preview = CommandResult {
      stdout: seam_report + "Nothing was saved. Add --write to change 2 files.\n",
    }

    expect run_command("-t 5 west east") == preview
    expect run_command("east west --tolerance 5") == preview
    expect is_untouched()
  })
}

test "at equal trust, the file whose name sorts later gives way" with scenarios {
  with_tool(() => {
    write_file("a", "trust: 1\n0 0\n50 0\n0 50\n")
    write_file("b", "trust: 1\n52 0\n90 0\n90 50\n")
    expect run_command("-t 5 b a").stdout.starts_with("Changes\n  b: move (52, 0) to (50, 0)\n\n")
  })
}

test "what's left to review is listed, and the exit code is 1" with scenarios {
  with_tool(() => {
    write_file("north", "trust: 1\n0 110\n90 112\n50 200\n")
    write_file("south", "trust: 1\n40 -2\n50 -1\n60 -3\n")
    write_file("wide", "trust: 1\n-50 30\n40 50\n-50 70\n")
    expected = """
      Changes
        west: add (40, 0)
        west: add (50, 0)
        south: move (40, -2) to (40, 0)
        south: move (50, -1) to (50, 0)

      Shared stretches
        west and south: 2 points from (40, 0) to (50, 0)

      For review
        refused: south (60, -3) is 3.00 from the border of west, but in south the outline would collapse
        gap: north (90, 112) is 12.00 from the border of west (the widest of 4 corners)
        overlap: west overlaps wide at its edge from (0, 100) to (0, 0)

      4 changes, 1 shared stretch, 3 places to review.
      Nothing was saved. Add --write to change 2 files.

      """

    expect run_command("-t 5 west north south wide")
      == CommandResult { exit_code: 1, stdout: expected }
    expect run_command("-t 5 --review 9 west north").exit_code == 0
  })
}

test "an enclosed gap is listed even if it's wider than the reach" with scenarios {
  with_tool(() => {
    write_file("bay", "trust: 1\n100 0\n300 -50\n300 150\n100 100\n200 99\n200 0\n")
    result = run_command("-t 5 west bay")
    expect result.exit_code == 1
    expect result.stdout.contains("  gap: west, bay enclose an area of 9950 at (100, 0)\n")
  })
}

test "an enclosed gap's area may end in a half" with scenarios {
  with_tool(() => {
    expected = """
      For review
        gap: west.txt, east.txt enclose an area of 5100.5 at (100, 0)

      0 changes, 0 shared stretches, 1 place to review.

      """

    expect run_pair("0 0, 100 0, 100 101, 0 101", "100 0, 300 0, 300 101, 100 101, 201 50")
      == CommandResult { exit_code: 1, stdout: expected }
  })
}

test "a wide gap that another snap has narrowed is listed, and its file isn't changed"
    with scenarios {
  with_tool(() => {
    write_file("best", "trust: 3\n105 100\n200 200\n105 200\n")
    write_file("middle", "trust: 2\n0 0\n100 0\n100 100\n0 100\n")
    write_file("worst", "trust: 1\n108 80\n200 0\n200 80\n")
    result = run_command("-t 5 -w best middle worst")
    expect result.exit_code == 1
    expect result.stdout.contains(
      "refused: worst (108, 80) is 4.00 from the border of middle, but in middle the gap was drawn wider than the tolerance\n"
    )
    expect read_file("worst") == "trust: 1\n108 80\n200 0\n200 80\n"
  })
}

test "a wide gap that a snap has narrowed is listed at the shortest reach too" with scenarios {
  with_tool(() => {
    write_outline("north.txt", 4, "105 100, 200 200, 105 200")
    write_outline("west.txt", 3, square)
    write_outline("east.txt", 1, "108 80, 200 0, 200 80")
    expected = """
      Changes
        west.txt: move (100, 100) to (105, 100)

      For review
        refused: east.txt (108, 80) is 4.00 from the border of west.txt, but in west.txt the gap was drawn wider than the tolerance

      1 change, 0 shared stretches, 1 place to review.
      Nothing was saved. Add --write to change 1 file.

      """

    expect run_command("-t 5 -r 5 north.txt west.txt east.txt")
      == CommandResult { exit_code: 1, stdout: expected }
  })
}

test "outlines that reach the ends of the grid are stitched" with scenarios {
  with_tool(() => {
    far = 1_000_000_000
    expected = """
      Changes
        east.txt: move (3, -999999996) to (0, -1000000000)
        east.txt: move (5, 1000000000) to (0, 1000000000)

      Shared stretches
        west.txt and east.txt: 2 points from (0, -1000000000) to (0, 1000000000)

      2 changes, 1 shared stretch, 0 places to review.
      Nothing was saved. Add --write to change 1 file.

      """

    expect run_pair(
      "-{far} -{far}, 0 -{far}, 0 {far}, -{far} {far}",
      "3 -999999996, {far} -{far}, {far} {far}, 5 {far}",
    ) == CommandResult { stdout: expected }
  })
}

pub fn bad_input(message: Str) -> CommandResult {
  CommandResult { exit_code: 2, stderr: "stitch: {message}\n" }
}

test "bad input is named, and the exit code is 2" with scenarios {
  with_tool(() => {
    write_file("bow", "trust: 1\n0 0\n9 9\n9 0\n0 9\n")
    expect run_command("-t 5 west x") == bad_input("x: no such file or folder")
    expect run_command("-t 5 west bow")
      == bad_input("bow: the edges that start on lines 2 and 4 cross or touch")
    expect run_command("-t 5 west ./west") == bad_input("./west and west are the same outline")
  })
}

test "a wrong command line exits with 2" with scenarios {
  with_tool(() => {
    for words in ["west east", "-t 5 west", "-t -1 west east", "-t 5 -r 4 west east"] {
      result = run_command(words)
      expect result.exit_code == 2 and result.stdout == ""
    }
  })
}

pub fn make_read_only(path: Path) {
  file_details.chmod(path, 0o444) catch e { panic("{e}") }
}

test "a refusal, a gap or an overlap alone makes the exit code 1" with scenarios {
  corners = each("40 -2\n50 -1\n60 -3", "50 -9\n0 -90\n90 -90", "40 40\n60 40\n50 60")
  with_tool(() => {
    write_file("other", "trust: 1\n{corners}\n")
    result = run_command("-t 5 west other")
    expect result.exit_code == 1 and result.stdout.contains(", 1 place to review.\n")
  })
}

// Writes a file from corners that are given as "0 0, 10 0, 10 10 verified".
pub fn write_outline(path: Str, trust: Int, corners: Str) {
  write_file(path, "trust: {trust}\n{corners.replace(", ", "\n")}\n")
}

test "a gap isn't measured from a district's far side" with scenarios {
  with_tool(() => {
    write_outline("west.txt", 3, square)
    write_outline("camp.txt", 2, "108 40, 120 40, 120 60, 107 60")
    expected = """
      For review
        gap: camp.txt (108, 40) is 8.00 from the border of west.txt (the widest of 2 corners)

      0 changes, 0 shared stretches, 1 place to review.

      """

    expect run_command("-t 5 west.txt camp.txt") == CommandResult { exit_code: 1, stdout: expected }
  })
}

test "there's no gap along the end of a road that's stitched on both sides" with scenarios {
  with_tool(() => {
    write_outline("west.txt", 3, "0 0, 94 0, 100 0, 100 100, 0 100")
    write_outline("road.txt", 2, "100 0, 115 0, 115 100, 100 100")
    write_outline("east.txt", 1, "115 0, 220 0, 220 100, 115 100")
    expected = """
      Shared stretches
        west.txt and road.txt: 2 points from (100, 0) to (100, 100)
        road.txt and east.txt: 2 points from (115, 0) to (115, 100)

      0 changes, 2 shared stretches, 0 places to review.

      """

    expect run_command("-t 5 west.txt road.txt east.txt") == CommandResult { stdout: expected }
  })
}

test "a reach that spans a whole district finds no gap in a sound map" with scenarios {
  with_tool(() => {
    write_outline("west.txt", 3, square)
    write_outline("middle.txt", 2, "100 0, 200 0, 200 100, 100 100")
    write_outline("east.txt", 1, "200 0, 300 0, 300 100, 200 100")
    expected = """
      Shared stretches
        west.txt and middle.txt: 2 points from (100, 0) to (100, 100)
        middle.txt and east.txt: 2 points from (200, 0) to (200, 100)

      0 changes, 2 shared stretches, 0 places to review.

      """

    expect run_command("-t 5 -r 1000 west.txt middle.txt east.txt")
      == CommandResult { stdout: expected }
  })
}

test "the gaps on either side of a road are listed, and none across it" with scenarios {
  with_tool(() => {
    write_outline("west.txt", 3, "0 -100, 100 -100, 100 200, 0 200")
    write_outline("road.txt", 2, "107 10, 113 10, 113 90, 106 90")
    write_outline("east.txt", 1, "120 40, 200 40, 200 60, 121 60")
    expected = """
      For review
        gap: road.txt (107, 10) is 7.00 from the border of west.txt (the widest of 2 corners)
        gap: east.txt (121, 60) is 8.00 from the border of road.txt (the widest of 2 corners)

      0 changes, 0 shared stretches, 2 places to review.

      """

    expect run_command("-t 5 west.txt road.txt east.txt")
      == CommandResult { exit_code: 1, stdout: expected }
  })
}

// Runs the command on a better west.txt and a worse east.txt.
pub fn run_pair(better: Str, worse: Str) -> CommandResult {
  write_outline("west.txt", 3, better)
  write_outline("east.txt", 1, worse)
  run_command("-t 5 west.txt east.txt")
}

pub fn run_keeping(lines: Str, arguments: Str = "west.txt east.txt") -> CommandResult {
  write_file("places.keep", lines)
  run_command("-t 5 -k places.keep {arguments}")
}

test "any other option may still be repeated, and its last value counts" with scenarios {
  with_tool(() => {
    expect run_command("-t 1 -r 1 -w -t 5 -r 9 -w west east")
      == CommandResult { stdout: seam_report + "Saved 2 files.\n" }
  })
}

test "the help offers a repeat of --lock alone" with scenarios {
  with_tool(() => {
    help = run_command("--help")
    expect help.exit_code == 0 and help.stdout.contains("--keep FILE")
    expect help.stdout.lines().filter(line => line.contains("repeated"))
      == ["  -l, --lock FILE    an outline in the run that mustn't change (can be repeated)"]
  })
}

test "better corners on both sides of a worse edge are all added to it" with scenarios {
  with_tool(() => {
    straight = "100 0, 200 0, 200 1000, 100 1000"
    expected = """
      Changes
        east.txt: add (96, 600)
        east.txt: add (104, 400)

      Shared stretches
        west.txt and east.txt: 4 points from (100, 0) to (100, 1000)

      2 changes, 1 shared stretch, 0 places to review.
      Nothing was saved. Add --write to change 1 file.

      """

    expect run_pair("0 0, 100 0, 104 400, 96 600, 100 1000, 0 1000", straight)
      == CommandResult { stdout: expected }

    saved = """
      Changes
        east.txt: add (96, 800)
        east.txt: add (104, 600)
        east.txt: add (95, 400)
        east.txt: add (105, 200)

      Shared stretches
        west.txt and east.txt: 6 points from (100, 0) to (100, 1000)

      4 changes, 1 shared stretch, 0 places to review.
      Saved 1 file.

      """

    write_outline("west.txt", 3, "0 0, 100 0, 105 200, 95 400, 104 600, 96 800, 100 1000, 0 1000")
    expect run_command("-t 5 -w west.txt east.txt") == CommandResult { stdout: saved }
  })
}
