// The command: reads the outlines, stitches them, saves them if it's asked to, and reports.
import cli
import io
import system
import ./atlas { respects_trust }
import ./disk/districts
import ./disk/keep_reader { read_keeps }
import ./disk/saving
import ./failure { Failure }
import ./geometry { Distance, max_distance }
import ./keep { Keeps }
import ./outline { follows_edges, keeps_corners, keeps_shape }
import ./report
import ./review
import ./revision
import ./stitch

// Closes the slivers between neighboring outlines, and lists the wider gaps.
data Options {
  files: Files,
  tolerance: Distance,    // how far a corner may move, in grid units
  review: Distance?,      // list gaps up to this wide (default: 5 times the tolerance)
  keep: KeepFiles,        // a list of the rivers, lakes and enclaves to leave as they are
  locks: List<cli.File>,  // an outline in the run that mustn't change
  write: Bool,            // save the changes in the files, and don't only list them
} where (review else tolerance) >= tolerance, "--review is less than --tolerance"

type Files = List<cli.File> where it.size >= 2, "needs at least two outlines"

// For an option that isn't a list, the parser would drop all but the last.
type KeepFiles = List<cli.File> where it.size <= 1, "may only be given once"

Options is cli.Cli {
  files as "FILE",
  tolerance as "-t --tolerance N",
  review as "-r --review N",
  keep as "-k --keep FILE",
  locks as "-l --lock FILE",
  write as "-w --write"
}

// No gap is wider than max_distance, so a greater reach would find nothing more.
fn Options.reach(self) -> Distance { @review else min(5 * @tolerance, max_distance) }

// Returns true if there's something to review.
fn run(options: Options) -> Bool {
  // No file changes without --write.
  claim if not options.write { saving.save never called }
  claim never uses files except [files.read, saving.save]

  // The files are revised from outlines that keep the rules, at the tolerance that was asked for.
  claim before revision.revise(originals, borders) {
    borders.size == originals.size and respects_trust(borders) and every index, border in borders {
      drawn = originals[index].file.outline
      keeps_corners(drawn, border.sides, options.tolerance)
        and follows_edges(drawn, border.sides, options.tolerance)
        and keeps_shape(drawn, border.sides)
    }
  }

  inputs = districts.read_all(options.files, options.locks)
  keeps = if options.keep[..] is [file] { read_keeps(file, inputs) } else { Keeps([]) }
  stitched = stitch.stitch(inputs.map(district => district.file.outline), options.tolerance, keeps)
  findings = review.review(stitched, options.reach())
  revisions = revision.revise(inputs, stitched.atlas.borders)
  if options.write { saving.save(inputs, revisions) }

  names = inputs.map(district => district.name)
  text = report.describe(names, stitched.atlas, findings, counts_kept: not options.keep.is_empty())
    + report.describe_saving(revisions.size, options.write)

  io.write_stdout(text) catch e {
    fail Failure.write_failed("the report is incomplete: {e.text()}")
  }

  findings.finding_count() > 0
}

fn report_error(exit_code: u8, message: Str) -> u8 {
  io.report(exit_code, "stitch: {system.unquoted_line(message)}")
}

// The parser says of every list that it can be repeated, which isn't so of --keep.
fn print_help(lines: [LogLine]) {
  for line in lines.map(each => "{each}") {
    is_keep = line.contains("--keep FILE")
    Console.print(if is_keep { line.trim_suffix(" (can be repeated)") } else { line })
  }
}

fn main() -> u8 {
  options = cli.read<Options>("stitch", prints_help: false) catch e {
    if e.reason is not :help { return cli.report(e) }

    print_help(e.help)
    return 0
  }

  needs_review = run(options) catch failure {
    return match failure {
      :bad_input(message) => report_error(2, message)
      :write_failed(message) => report_error(3, message)
    }
  }

  if needs_review { 1 } else { 0 }
}
