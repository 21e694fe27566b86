// Runs the real main on a simulated machine. The tests here are of its command line and exit codes,
// and those in rules/ use the same helpers.
import file_details
import server/scenarios { CommandResult, read_file, run_command, write_file }

pub const west = """
  name: West Bank
  trust: 3
  0 0
  100 0 verified # bridge
  100 100
  0 100

  """

pub const east = """
  name: East Bank
  trust: 1
  103 0 # by the bridge
  200 0
  200 100
  102 99
  note: the ford floods
  98 40

  """

pub const seam_report = """
  Changes
    west: add (100, 40)
    east: move (103, 0) to (100, 0)
    east: move (102, 99) to (100, 100)
    east: move (98, 40) to (100, 40)

  Shared stretches
    west and east: 3 points from (100, 0) to (100, 100)

  4 changes, 1 shared stretch, 0 places to review.

  """

pub const stitched_west = west.replace("bridge\n", "bridge\n100 40\n")

pub const stitched_east =
  east.replace("103 0", "100 0").replace("102 99", "100 100").replace("98 40", "100 40")

pub fn is_untouched() -> Bool { read_file("west") == west and read_file("east") == east }

pub fn is_stitched() -> Bool {
  read_file("west") == stitched_west and read_file("east") == stitched_east
}

pub fn with_tool(scene: fn()) {
  scenarios.run(main, autostart: false, files: [("west", west), ("east", east)], scene)
}

// Writes a file from corners that are given as "0 0, 10 0, 10 10 verified".
pub fn write_outline(path: Str, trust: Int, corners: Str) {
  write_file(path, "trust: {trust}\n{corners.replace(", ", "\n")}\n")
}

pub fn make_read_only(path: Path) {
  file_details.chmod(path, 0o444) catch e { panic("{e}") }
}

// Runs the command on a better west.txt and a worse east.txt.
pub fn run_pair(better: Str, worse: Str) -> CommandResult {
  write_outline("west.txt", 3, better)
  write_outline("east.txt", 1, worse)
  run_command("-t 5 west.txt east.txt")
}

pub fn run_keeping(lines: Str, arguments: Str = "west.txt east.txt") -> CommandResult {
  write_file("places.keep", lines)
  run_command("-t 5 -k places.keep {arguments}")
}

pub fn bad_input(message: Str) -> CommandResult {
  CommandResult { exit_code: 2, stderr: "stitch: {message}\n" }
}

test "the report doesn't depend on the order of the files" with scenarios {
  with_tool(() => {
    preview = CommandResult {
      stdout: seam_report + "Nothing was saved. Add --write to change 2 files.\n",
    }

    expect run_command("-t 5 west east") == preview
    expect run_command("east west --tolerance 5") == preview
    expect is_untouched()
  })
}

test "what's left to review is listed, and the exit code is 1" with scenarios {
  with_tool(() => {
    write_file("north", "trust: 1\n0 110\n90 112\n50 200\n")
    write_file("south", "trust: 1\n40 -2\n50 -1\n60 -3\n")
    write_file("wide", "trust: 1\n-50 30\n40 50\n-50 70\n")
    expected = """
      Changes
        west: add (40, 0)
        west: add (50, 0)
        south: move (40, -2) to (40, 0)
        south: move (50, -1) to (50, 0)

      Shared stretches
        west and south: 2 points from (40, 0) to (50, 0)

      For review
        refused: south (60, -3) is 3.00 from the border of west, but in south the outline would collapse
        gap: north (90, 112) is 12.00 from the border of west (the widest of 4 corners)
        overlap: west overlaps wide at its edge from (0, 100) to (0, 0)

      4 changes, 1 shared stretch, 3 places to review.
      Nothing was saved. Add --write to change 2 files.

      """

    expect run_command("-t 5 west north south wide")
      == CommandResult { exit_code: 1, stdout: expected }
    expect run_command("-t 5 --review 9 west north").exit_code == 0
  })
}

test "a refusal, a gap or an overlap alone makes the exit code 1" with scenarios {
  corners = each("40 -2\n50 -1\n60 -3", "50 -9\n0 -90\n90 -90", "40 40\n60 40\n50 60")
  with_tool(() => {
    write_file("other", "trust: 1\n{corners}\n")
    result = run_command("-t 5 west other")
    expect result.exit_code == 1 and result.stdout.contains(", 1 place to review.\n")
  })
}

test "bad input is named, and the exit code is 2" with scenarios {
  with_tool(() => {
    write_file("bow", "trust: 1\n0 0\n9 9\n9 0\n0 9\n")
    expect run_command("-t 5 west x") == bad_input("x: no such file or folder")
    expect run_command("-t 5 west bow")
      == bad_input("bow: the edges that start on lines 2 and 4 cross or touch")
    expect run_command("-t 5 west ./west") == bad_input("./west and west are the same outline")
  })
}

test "a wrong command line exits with 2" with scenarios {
  with_tool(() => {
    for words in ["west east", "-t 5 west", "-t -1 west east", "-t 5 -r 4 west east"] {
      result = run_command(words)
      expect result.exit_code == 2 and result.stdout == ""
    }
  })
}

test "any other option may still be repeated, and its last value counts" with scenarios {
  with_tool(() => {
    expect run_command("-t 1 -r 1 -w -t 5 -r 9 -w west east")
      == CommandResult { stdout: seam_report + "Saved 2 files.\n" }
  })
}

test "the help offers a repeat of --lock alone" with scenarios {
  with_tool(() => {
    help = run_command("--help")
    expect help.exit_code == 0 and help.stdout.contains("--keep FILE")
    expect help.stdout.lines().filter(line => line.contains("repeated"))
      == ["  -l, --lock FILE    an outline in the run that mustn't change (can be repeated)"]
  })
}
