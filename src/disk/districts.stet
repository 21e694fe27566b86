// Reads the districts' files and the keep file.
import cli
import io
import printf
import system
import ../failure { Failure }
import ../keep { Keep, Keeps }
import ../keep_file
import ../outline_file { OutlineFile, byte_order_mark }

pub type District {
  pub readonly name: Text,
  pub readonly file: OutlineFile,
  pub readonly path: Path,
  pub readonly bytes: List<u8>,
}
  claim @file.source() == @bytes

fn read_one(file: cli.File) -> District {
  name = printf.replace_control_chars(file.text())
  bytes = io.read(file.path()) catch e { fail Failure.bad_input("{e.unquoted()}") }
  parsed = outline_file.parse(bytes) catch e { fail Failure.bad_input("{name}: {e.text()}") }
  District { name, path: file.path(), bytes, file: parsed }
}

// A pipe may have no real path, and is then known only by its spelling.
fn identity_of(file: cli.File) -> Text { real_path(file.path()) else file.text() }

// Returns the position among the files of each one that a lock names.
fn find_locked(files: [cli.File], locks: [cli.File]) -> List<Size> {
  if locks.is_empty() { return [] }

  identities = files.map(file => identity_of(file))
  locks.map(lock => {
    identities.find(identity_of(lock))
      else fail Failure.bad_input("--lock: \"{lock.text()}\" isn't one of the outlines in this run")
  })
}

// Returns the most trusted first. Locks and then names break ties, so the order of the arguments
// doesn't matter.
pub fn read_all(files: [cli.File], locks: [cli.File]) -> List<District> {
  var districts = files.map(file => read_one(file))
  for index in find_locked(files, locks) { districts[index].file.lock() }

  districts.sort_with((a, b) => {
    (first, second) = (a.file.outline, b.file.outline)
    (second.trust, second.is_locked, a.name[..]) < (first.trust, first.is_locked, b.name[..])
  })

  for index, district in districts {
    for earlier in districts[..index] {
      if earlier.bytes == district.bytes {
        fail Failure.bad_input("{earlier.name} and {district.name} are the same outline")
      }
    }
  }

  districts
}

// Returns none if the path leads nowhere, as a pipe's may, or to a file that isn't in the run.
fn real_path(path: Path) -> Text? {
  io.real_path(path) catch _ { return none }
}

// Returns the position of each district that a line of the keep file names. `place` is that line's.
fn find_named(names: [Text], folder: Str, by_path: Map<Text, Size>, place: Str) -> Set<Size> {
  var found = Set<Size>()
  for name in names {
    // This path is never opened, and the limits deny it unless it leads to one of the arguments.
    // Check can't trace it and warns, but that's no reason to let the program read more.
    path = system.any_path(if name.starts_with("/") { name } else { "{folder}/{name}" })
    district = (if real_path(path) is some(real) { by_path.get(real) } else { none })
      else fail Failure.bad_input("{place}: \"{name}\" isn't one of the outlines in this run")
    if not found.add(district) { fail Failure.bad_input("{place}: \"{name}\" is named twice") }
  }

  found
}

pub fn read_keeps(file: cli.File, districts: [District]) -> Keeps {
  bytes = io.read(file.path()) catch e { fail Failure.bad_input("{e.unquoted()}") }
  var by_path = Map<Text, Size>()
  for index, district in districts {
    if real_path(district.path) is some(real) { by_path[real] = index }
  }

  var keeps = List<Keep>()
  for index, line in (bytes.strip_prefix(byte_order_mark) else bytes).split('\n').list() {
    place = "{file.text()}: line {index + 1}"
    parsed = keep_file.parse_line(line) catch problem {
      fail Failure.bad_input("{place}: {problem.message}")
    }

    entry = parsed else continue
    borders = find_named(entry.names, file.setting().parent_folder(), by_path, place)
    keeps.push(Keep { line_number: index + 1, kind: entry.kind, borders, box: entry.box })
  }

  Keeps(keeps)
}
