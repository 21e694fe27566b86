// The command: reads the outlines, stitches them and prints the report.
import cli
import io
import printf
import system
import ./geometry { Distance, max_distance }
import ./outline_file { OutlineFile }
import ./report
import ./review
import ./stitch

// Closes the slivers between neighboring outlines, and lists the wider gaps.
data Options {
  files: Files,
  tolerance: Distance,  // how far a corner may move, in grid units
  review: Distance?,    // list gaps up to this wide (default: 5 times the tolerance)
} where (review else tolerance) >= tolerance, "--review is less than --tolerance"

type Files = List<cli.File> where it.size >= 2, "needs at least two outlines"

Options is cli.Cli {
  files as "FILE", tolerance as "-t --tolerance N", review as "-r --review N"
}

// Each failure holds the message for the user.
type Failure = bad_input(Text) | write_failed(Text)

type District { name: Text, path: Path, bytes: List<u8>, file: OutlineFile }

fn read_district(file: cli.File) -> District {
  name = printf.replace_control_chars(file.text())
  bytes = io.read(file.path()) catch e { fail Failure.bad_input("{e.unquoted()}") }
  parsed = outline_file.parse(bytes) catch e { fail Failure.bad_input("{name}: {e.text()}") }
  District { name, path: file.path(), bytes, file: parsed }
}

// Returns the most trusted first. Names break ties, so the order of the arguments doesn't matter.
fn read_districts(files: [cli.File]) -> List<District> {
  var districts = files.map(file => read_district(file))
  districts.sort_with(
    (a, b) => (b.file.outline.trust, a.name[..]) < (a.file.outline.trust, b.name[..])
  )

  for index, district in districts {
    for earlier in districts[..index] {
      if earlier.bytes == district.bytes {
        fail Failure.bad_input("{earlier.name} and {district.name} are the same outline")
      }
    }
  }

  districts
}

// No gap is wider than max_distance, so a greater reach would find nothing more.
fn Options.reach(self) -> Distance { @review else min(5 * @tolerance, max_distance) }

// Returns true if there's something to review.
fn run(options: Options) -> Bool {
  districts = read_districts(options.files)
  stitched = stitch.stitch(districts.map(district => district.file.outline), options.tolerance)
  findings = review.review(stitched, options.reach())
  text = report.describe(districts.map(district => district.name), stitched.atlas.borders, findings)
  io.write_stdout(text) catch e {
    fail Failure.write_failed("the report is incomplete: {e.text()}")
  }

  findings.finding_count() > 0
}

fn report_error(exit_code: u8, message: Str) -> u8 {
  io.report(exit_code, "stitch: {system.unquoted_line(message)}")
}

fn main() -> u8 {
  options = cli.read<Options>("stitch") catch e { return cli.report(e) }
  needs_review = run(options) catch failure {
    return match failure {
      :bad_input(message) => report_error(2, message)
      :write_failed(message) => report_error(3, message)
    }
  }

  if needs_review { 1 } else { 0 }
}
