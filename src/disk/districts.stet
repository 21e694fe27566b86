// Reads the districts' files.
import cli
import io
import printf
import ./naming { find_locked }
import ../failure { Failure }
import ../outline_file { OutlineFile }

pub type District {
  pub readonly name: Text,
  pub readonly file: OutlineFile,
  pub readonly path: Path,
  pub readonly bytes: List<u8>,
}
  claim @file.source() == @bytes

fn read_one(file: cli.File) -> District {
  name = printf.replace_control_chars(file.text())
  bytes = io.read(file.path()) catch e { fail Failure.bad_input("{e.unquoted()}") }
  parsed = outline_file.parse(bytes) catch e { fail Failure.bad_input("{name}: {e.text()}") }
  District { name, path: file.path(), bytes, file: parsed }
}

// Returns the most trusted first. Locks and then names break ties, so the order of the arguments
// doesn't matter.
pub fn read_all(files: [cli.File], locks: [cli.File]) -> List<District> {
  var districts = files.map(file => read_one(file))
  for index in find_locked(files, locks) { districts[index].file.lock() }

  districts.sort_with((a, b) => {
    (first, second) = (a.file.outline, b.file.outline)
    (second.trust, second.is_locked, a.name[..]) < (first.trust, first.is_locked, b.name[..])
  })

  for index, district in districts {
    for earlier in districts[..index] {
      if earlier.bytes == district.bytes {
        fail Failure.bad_input("{earlier.name} and {district.name} are the same outline")
      }
    }
  }

  districts
}
