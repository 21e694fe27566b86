// What --write saves, what stops it, and what's left if it fails or meets another run.
import sim
import server/scenarios {
  CommandResult, main_host, read_file, run_command, start_command, write_file,
}
import ../helpers { square }
import ../main {
  east, is_stitched, is_untouched, make_read_only, seam_report, stitched_east, stitched_west, west,
  with_tool, write_outline,
}

test "--write saves the stitched files, and a second run has nothing to change" with scenarios {
  with_tool(() => {
    expect run_command("-t 5 --write west east")
      == CommandResult { stdout: seam_report + "Saved 2 files.\n" }
    expect is_stitched()
    expect run_command("-t 5 --write west east").stdout
      .ends_with("0 changes, 1 shared stretch, 0 places to review.\n")
    expect is_stitched()
  })
}

test "--write saves every file that changes" with scenarios {
  with_tool(() => {
    write_file("south", "trust: 0\n0 -3\n-90 -50\n-50 -90\n")
    expect run_command("-t 5 -w west east south").stdout.ends_with("Saved 3 files.\n")
    expect is_stitched() and read_file("south") == "trust: 0\n0 0\n-90 -50\n-50 -90\n"
  })
}

test "a saved file keeps its layout and line endings, and then fits exactly" with scenarios {
  with_tool(() => {
    start = "name: West Bank\r\ntrust: 3\r\n  0, 0\r\n  100, 0 verified # bridge\r\n"
    rest = "note: the ford floods\r\n  100, 100\r\n  0, 100\r\n"
    write_file("west.txt", start + rest)
    write_file("east.txt", "trust: 1\n103 +0 # well\n98 40\n102 99\n200 100\n200 0")
    saved = """
      Changes
        west.txt: add (100, 40)
        east.txt: move (103, 0) to (100, 0)
        east.txt: move (98, 40) to (100, 40)
        east.txt: move (102, 99) to (100, 100)

      Shared stretches
        west.txt and east.txt: 3 points from (100, 0) to (100, 100)

      4 changes, 1 shared stretch, 0 places to review.
      Saved 2 files.

      """

    expect run_command("-t 5 -w west.txt east.txt") == CommandResult { stdout: saved }
    expect read_file("west.txt") == "{start}  100, 40\r\n{rest}"
    expect read_file("east.txt") == "trust: 1\n100 +0 # well\n100 40\n100 100\n200 100\n200 0"

    fitted = """
      Shared stretches
        west.txt and east.txt: 3 points from (100, 0) to (100, 100)

      0 changes, 1 shared stretch, 0 places to review.

      """

    expect run_command("-t 0 east.txt west.txt") == CommandResult { stdout: fitted }
  })
}

test "a refusal only affects its own point, and the rest is saved" with scenarios {
  with_tool(() => {
    write_outline("west.txt", 3, square)
    write_outline("south.txt", 1, "40 -2, 50 -1, 60 -3")
    expected = """
      Changes
        west.txt: add (40, 0)
        west.txt: add (50, 0)
        south.txt: move (40, -2) to (40, 0)
        south.txt: move (50, -1) to (50, 0)

      Shared stretches
        west.txt and south.txt: 2 points from (40, 0) to (50, 0)

      For review
        refused: south.txt (60, -3) is 3.00 from the border of west.txt, but in south.txt the outline would collapse

      4 changes, 1 shared stretch, 1 place to review.
      Saved 2 files.

      """

    expect run_command("-t 5 -w west.txt south.txt")
      == CommandResult { exit_code: 1, stdout: expected }
    expect read_file("south.txt") == "trust: 1\n40 0\n50 0\n60 -3\n"
  })
}

test "one bad file keeps all of them from being saved" with scenarios {
  with_tool(() => {
    write_file("bad", "trust: 1\n")
    expect run_command("-t 5 -w west east bad").exit_code == 2
    expect is_untouched()
  })
}

test "one read-only file keeps all of them from being saved" with scenarios {
  with_tool(() => {
    main_host().run_function(() => make_read_only("east"))
    expect run_command("-t 5 -w west east") == CommandResult {
      exit_code: 3,
      stderr: "stitch: east: access is denied; nothing was saved\n",
    }

    expect is_untouched()
  })
}

test "whatever fails, each file is old or new, and another run finishes the work" with scenarios {
  with_tool(() => {
    simulate(() => {
      result = run_command("-t 5 -w west east")
      if result.exit_code == 0 { expect is_stitched() }
      if result.stderr.contains("nothing was saved") { expect is_untouched() }
    })

    expect read_file("west") == west or read_file("west") == stitched_west
    expect read_file("east") == east or read_file("east") == stitched_east
    expect run_command("-t 5 -w west east").exit_code == 0
    expect is_stitched()
  })
}

// The fake disk also holds files that no longer have a name, under keys that start with a NUL.
fn files_on_disk() -> Map<Text, List<u8>> {
  var files = main_host().edit_disk(disk => copy disk.files)
  files.retain((name, _) => not name.starts_with("\0"))
  files
}

// As `ulimit -f` does.
fn limit_file_size(bytes: Int) {
  main_host().edit_disk(disk => { disk.max_file_size = bytes })
}

test "a save that fails partway is undone, so another run leaves a kept gap open" with scenarios {
  with_tool(() => {
    note = "note: {"0".repeat(3000)}\n"
    write_outline("north.txt", 3, "0 100, 104 100, 106 102, 200 100, 200 200, 0 200")
    write_outline("west.txt", 2, "0 0, 100 0, 100 99, 0 100")
    write_file("east.txt", "trust: 1\n104 0\n200 0\n200 100\n104 102\n{note}")
    write_file("canal.keep", "gap west.txt east.txt\n")
    (command, drawn) = ("-t 5 -w -k canal.keep north.txt west.txt east.txt", files_on_disk())

    limit_file_size(1024)
    failed = run_command(command)
    expect failed.exit_code == 3 and failed.stderr.ends_with("; nothing was saved\n")
    expect files_on_disk() == drawn

    limit_file_size(4096)
    expect run_command(command).exit_code == 0
    expect read_file("west.txt") == "trust: 2\n0 0\n100 0\n104 100\n0 100\n"
    expect read_file("east.txt") == "trust: 1\n104 0\n200 0\n200 100\n106 102\n{note}"
  })
}

const save_three = "-t 5 -w west east south"

const south = "trust: 0\n0 -3\n-90 -50\n-50 -90\n"

// Returns the files of `save_three` that aren't as they were drawn.
fn changed_files() -> List<Str> {
  [("west", west), ("east", east), ("south", south)]
    .filter(((name, drawn)) => read_file(name) != drawn)
    .map(((name, _)) => name)
}

// A run either saves the whole map, or leaves it all as it was, or names the files that it changed.
fn expect_true_account(result: CommandResult) {
  expect not result.stderr.contains("again")
  if result.exit_code == 0 {
    expect is_stitched() and read_file("south") == south.replace("0 -3", "0 0")
  } else if result.exit_code == 2 or result.stderr.ends_with("; nothing was saved\n") {
    expect changed_files().is_empty()
  } else {
    (_, some(names)) =
      result.stderr.trim().cut_text(" that changed: ") else panic("{result.stderr}")
    expect result.exit_code == 3 and changed_files().all(name => names.split_text(", ").has(name))
  }
}

test "whichever call to the disk fails, the map is saved whole or not at all" with scenarios {
  call = each(0..=150)
  with_tool(() => {
    write_file("south", south)
    drawn = files_on_disk()
    main_host().edit_disk(disk => { disk.failing_calls = [call] })
    result = run_command(save_three)
    expect_true_account(result)
    expect result.exit_code == 0 or files_on_disk() == drawn
    expect not result.stderr.contains("that changed")

    // So no call was left out.
    if call == 150 {
      expect main_host().edit_disk(disk => disk.failing_calls.size) == 1
    }
  })
}

test "if the disk fails twice, the message still gives a true account" with scenarios {
  (first, second) = (each(0..25), each(0..12))
  with_tool(() => {
    write_file("south", south)
    main_host().edit_disk(disk => { disk.failing_changes = [first, second] })
    result = run_command(save_three)
    expect_true_account(result)
    if first == 24 { expect result.exit_code == 0 }
  })
}

test "a file that can't be put back is named, and the others still are put back" with scenarios {
  with_tool(() => {
    // East's new text is a byte shorter than its old one, and only the new one fits.
    note = "#".repeat(99)
    write_file("east", "trust: 1\n103 -1\n200 0\n200 100\n100 100\n100 40\n{note}")
    write_file("south", south + note + note)
    saved = "trust: 1\n100 0\n200 0\n200 100\n100 100\n100 40\n{note}"
    limit_file_size(saved.size)
    expect run_command(save_three) == CommandResult {
      exit_code: 3,
      stderr: "stitch: south: it's too large; couldn't put back the files that changed: east\n",
    }

    expect read_file("west") == west and read_file("east") == saved
  })
}

test "an edit during a save stays, and the files that were saved are put back" with scenarios {
  operation = each(1..=150)
  with_tool(() => {
    write_file("south", south)
    (result, paused) = sim.pause_at_file_operation(
      operation,
      1m,
      () => run_command(save_three),
      _ => write_file("south", south + "note: new\n"),
    )

    if operation == 150 { expect paused is none }  // So no operation was left out.
    if result.exit_code != 0 {
      expect result.stderr.ends_with("; nothing was saved\n")
      expect is_untouched() and read_file("south") == south + "note: new\n"
    }
  })
}

test "two runs at once leave the files stitched" with scenarios {
  with_tool(() => {
    simulate(only: [], () => {
      runs = [start_command("-t 5 -w west east"), start_command("-t 5 -w east west")]
      codes = [runs[0].wait_for_exit(1m), runs[1].wait_for_exit(1m)]
      expect codes.has(0) and codes.all(code => code == 0 or code == 3)
    })

    expect is_stitched()
  })
}

test "a run that starts during another's save doesn't make that one undo its part" with scenarios {
  operation = each(1..=150)
  with_tool(() => {
    write_file("south", south)
    (first, second) = sim.pause_at_file_operation(
      operation,
      1s,  // The second run waits out the pause, and a long one would time the first one out.
      () => run_command(save_three),
      _ => run_command(save_three),
    )

    if operation == 150 { expect second is none }
    expect first.exit_code == 0 or second?.exit_code == 0
    expect changed_files().size == 3 and is_stitched()
  })
}

test "a disk that has no flock is still saved to" with scenarios {
  with_tool(() => {
    main_host().edit_disk(disk => { disk.has_flock = false })
    expect run_command("-t 5 -w west east").exit_code == 0 and is_stitched()
  })
}
