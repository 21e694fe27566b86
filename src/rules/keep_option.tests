// How the keep file is given and read.
import server/scenarios { CommandResult, read_file, run_command, write_file }
import ../helpers { square }
import ../main {
  bad_input, is_stitched, is_untouched, run_keeping, seam_report, with_tool, write_outline,
}

test "a bad line is named with its number, and nothing is saved" with scenarios {
  with_tool(() => {
    write_file("north", "trust: 1\n0 110\n90 112\n50 200\n")
    for (line, problem) in [
      ("gap west eats", `"eats" isn't one of the outlines in this run`),
      ("inside north west", `"north" isn't one of the outlines in this run`),
      (`gap west ""`, `"" isn't one of the outlines in this run`),
      ("gap west east ./west", `"./west" is named twice`),
      ("inside east east", `"east" is named twice`),
      ("gap west east in 1 2 3", "`in` takes four whole numbers, X1 Y1 X2 Y2"),
    ] {
      expect run_keeping("# Rivers\n\n{line}\n", "-w west east")
        == bad_input("places.keep: line 3: {problem}")
    }

    expect run_command("-t 5 -w -k x west east") == bad_input("x: no such file or folder")
    expect is_untouched()
  })
}

test "an empty keep file only adds to the totals" with scenarios {
  with_tool(() => {
    expect run_keeping("", "-w west east") == CommandResult {
      stdout: seam_report.replace("review.", "review, 0 kept.") + "Saved 2 files.\n",
    }
  })
}

test "a line that keeps nothing is shown, and the keep file isn't written" with scenarios {
  with_tool(() => {
    lines = "\u{feff}gap west east in 500 500 600 600\r\n\r\ninside east west"
    result = run_keeping(lines, "-w west east")
    expect result.exit_code == 0 and is_stitched() and read_file("places.keep") == lines
    expect result.stdout.contains(
      "\n\nKept\n  line 1: keeps nothing\n  line 3: keeps nothing\n\n4 "
    )
  })
}

fn write_canal_and_camp() {
  write_outline("west.txt", 2, square)
  write_outline("east.txt", 1, "104 0, 200 0, 200 100, 104 100")
  write_outline("camp.txt", 1, "40 40, 60 40, 50 60")
  write_file("canal.keep", "gap west.txt east.txt\n")
  write_file("camps.keep", "inside camp.txt west.txt\n")
  write_file("both.keep", "gap west.txt east.txt\ninside camp.txt west.txt\n")
}

fn is_canal_open() -> Bool {
  read_file("east.txt") == "trust: 1\n104 0\n200 0\n200 100\n104 100\n"
}

test "a second keep file is refused, and one file with both lines keeps both" with scenarios {
  with_tool(() => {
    write_canal_and_camp()
    refused = run_command("-t 5 -w -k canal.keep -k camps.keep west.txt east.txt camp.txt")
    expect refused.exit_code == 2 and refused.stdout == "" and refused.stderr.contains("--keep")

    expected = """
      Kept
        line 1: gap: west.txt (100, 0) is 4.00 from the border of east.txt (the widest of 4 corners)
        line 2: overlap: camp.txt overlaps west.txt at its edge from (40, 40) to (60, 40)

      0 changes, 0 shared stretches, 0 places to review, 2 kept.

      """

    expect run_command("-t 5 -w -k both.keep west.txt east.txt camp.txt")
      == CommandResult { stdout: expected }
    expect is_canal_open()
  })
}

test "however keep files are given, a run obeys the only one or saves nothing" with scenarios {
  (option, other) = (each("-k ", "-k", "--keep ", "--keep="), each("-k ", "-wk", "--keep="))
  others = each("", "canal.keep", "camps.keep", "camps.keep both.keep")
  with_tool(() => {
    write_canal_and_camp()
    more = others.words().map(name => "{other}{name}").join(" ")
    for words in ["{option}canal.keep west.txt {more}", "{more} west.txt {option}canal.keep"] {
      result = run_command("-t 5 -w {words} east.txt")
      expect is_canal_open()
      if others == "" {
        expect result.exit_code == 0
      } else {
        expect result.exit_code == 2 and result.stdout == "" and result.stderr.contains("--keep")
      }
    }
  })
}
