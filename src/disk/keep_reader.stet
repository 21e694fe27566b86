// Reads the keep file, and looks up the districts that each of its lines names.
import cli
import io
import ./districts { District }
import ./naming { find_named, real_path }
import ../failure { Failure }
import ../keep { Keep, Keeps }
import ../keep_file
import ../outline_file { byte_order_mark }

pub fn read_keeps(file: cli.File, districts: [District]) -> Keeps {
  bytes = io.read(file.path()) catch e { fail Failure.bad_input("{e.unquoted()}") }
  var by_path = Map<Text, Size>()
  for index, district in districts {
    if real_path(district.path) is some(real) { by_path[real] = index }
  }

  var keeps = List<Keep>()
  for index, line in (bytes.strip_prefix(byte_order_mark) else bytes).split('\n').list() {
    place = "{file.text()}: line {index + 1}"
    parsed = keep_file.parse_line(line) catch problem {
      fail Failure.bad_input("{place}: {problem.message}")
    }

    written = parsed else continue
    borders = find_named(written.names, file.setting().parent_folder(), by_path, place)
    keeps.push(Keep { line_number: index + 1, kind: written.kind, borders, box: written.box })
  }

  Keeps(keeps)
}
