// Reads the districts' files and the keep file, and saves the districts again. No other module uses
// files.
import cli
import file_changes { Snapshot }
import io
import printf
import system
import ./border { Border }
import ./geometry { twice_area }
import ./keep { Keep, Keeps }
import ./keep_file
import ./outline { Outline, Side, ring_of }
import ./outline_file { OutlineFile, byte_order_mark }
import ./rings

// Each failure holds the message for the user.
pub type Failure = bad_input(Text) | write_failed(Text)

pub type District {
  pub readonly name: Text,
  pub readonly file: OutlineFile,
  path: Path,
  bytes: List<u8>,
}
  claim @file.source() == @bytes

// A district's file as it's going to be.
pub type Revision { district: read District, bytes: List<u8> }
  claim not @district.file.outline.is_locked

fn read_one(file: cli.File) -> District {
  name = printf.replace_control_chars(file.text())
  bytes = io.read(file.path()) catch e { fail Failure.bad_input("{e.unquoted()}") }
  parsed = outline_file.parse(bytes) catch e { fail Failure.bad_input("{name}: {e.text()}") }
  District { name, path: file.path(), bytes, file: parsed }
}

// A pipe may have no real path, and is then known only by its spelling.
fn identity_of(file: cli.File) -> Text { real_path(file.path()) else file.text() }

// Returns the position among the files of each one that a lock names.
fn find_locked(files: [cli.File], locks: [cli.File]) -> List<Size> {
  if locks.is_empty() { return [] }

  identities = files.map(file => identity_of(file))
  locks.map(lock => {
    identities.find(identity_of(lock))
      else fail Failure.bad_input("--lock: \"{lock.text()}\" isn't one of the outlines in this run")
  })
}

// Returns the most trusted first. Locks and then names break ties, so the order of the arguments
// doesn't matter.
pub fn read_all(files: [cli.File], locks: [cli.File]) -> List<District> {
  var districts = files.map(file => read_one(file))
  for index in find_locked(files, locks) { districts[index].file.lock() }

  districts.sort_with((a, b) => {
    (first, second) = (a.file.outline, b.file.outline)
    (second.trust, second.is_locked, a.name[..]) < (first.trust, first.is_locked, b.name[..])
  })

  for index, district in districts {
    for earlier in districts[..index] {
      if earlier.bytes == district.bytes {
        fail Failure.bad_input("{earlier.name} and {district.name} are the same outline")
      }
    }
  }

  districts
}

// Returns none if the path leads nowhere, as a pipe's may, or to a file that isn't in the run.
fn real_path(path: Path) -> Text? {
  io.real_path(path) catch _ { return none }
}

// Returns the position of each district that a line of the keep file names. `place` is that line's.
fn find_named(names: [Text], folder: Str, by_path: Map<Text, Size>, place: Str) -> Set<Size> {
  var found = Set<Size>()
  for name in names {
    // This path is never opened, and the limits deny it unless it leads to one of the arguments.
    // Check can't trace it and warns, but that's no reason to let the program read more.
    path = system.any_path(if name.starts_with("/") { name } else { "{folder}/{name}" })
    district = (if real_path(path) is some(real) { by_path.get(real) } else { none })
      else fail Failure.bad_input("{place}: \"{name}\" isn't one of the outlines in this run")
    if not found.add(district) { fail Failure.bad_input("{place}: \"{name}\" is named twice") }
  }

  found
}

pub fn read_keeps(file: cli.File, districts: [District]) -> Keeps {
  bytes = io.read(file.path()) catch e { fail Failure.bad_input("{e.unquoted()}") }
  var by_path = Map<Text, Size>()
  for index, district in districts {
    if real_path(district.path) is some(real) { by_path[real] = index }
  }

  var keeps = List<Keep>()
  for index, line in (bytes.strip_prefix(byte_order_mark) else bytes).split('\n').list() {
    place = "{file.text()}: line {index + 1}"
    parsed = keep_file.parse_line(line) catch problem {
      fail Failure.bad_input("{place}: {problem.message}")
    }

    entry = parsed else continue
    borders = find_named(entry.names, file.setting().parent_folder(), by_path, place)
    keeps.push(Keep { line_number: index + 1, kind: entry.kind, borders, box: entry.box })
  }

  Keeps(keeps)
}

// Whether a new text reads back as the drawn outline with these sides, with its trust and marks.
// That also tests it for crossings once more, and that it hasn't turned inside out.
fn reads_back(bytes: [u8], drawn: Outline, sides: [Side]) -> Bool {
  claim if result { rings.is_simple(ring_of(sides)) }

  reread = outline_file.parse(bytes) catch _ { return false }
  reread.outline == drawn.with_sides(sides)
    and twice_area(reread.outline.points()).sign() == twice_area(drawn.points()).sign()
}

// It's the district's own text with just this border's coordinates put in, and it was read back.
pub spec fn Revision.is_of(self, district: District, border: Border) -> Bool {
  identical(@district, district)
    and border.outline == district.file.outline
    and @bytes == district.file.source_with(border.sides)
    and reads_back(@bytes, border.outline, border.sides)
}

// Returns the files that change, given each district's stitched border.
pub fn revise(districts: [District], borders: [Border]) -> List<Revision> {
  proved require borders.size == districts.size
  proved require every index, border in borders { border.outline == districts[index].file.outline }
  claim every revision in result {
    any index, border in borders { revision.is_of(districts[index], border) }
  }

  claim every index, district in districts {
    district.file.source_with(borders[index].sides) == district.bytes
      or any revision in result { revision.is_of(district, borders[index]) }
  }

  var revisions = List<Revision>()
  for index, district in districts {
    invariant every earlier in 0..index {
      districts[earlier].file.source_with(borders[earlier].sides) == districts[earlier].bytes
        or any revision in revisions { revision.is_of(districts[earlier], borders[earlier]) }
    }

    sides = borders[index].sides
    bytes = district.file.rewrite(sides)
    if not reads_back(bytes, district.file.outline, sides) {
      panic("a file doesn't hold its stitched outline")
    }

    proof if district.file.outline.is_locked {
      outline_file.unchanged_file_is_kept(district.file, sides)
    }

    if bytes != district.bytes { revisions.push(Revision { district, bytes }) }
  }

  revisions
}

// A disk that has no locks is used without them.
fn wait_for_turn(file: io.File, is_shared: Bool) {
  file.lock(shared: is_shared) catch io.Error { reason: :unsupported, .. } {}
}

// Waits for any run that's saving one of these files, since that may yet put them back. Later runs
// wait in turn until the result is dropped. It's the last file to be saved, because a file's
// replacement doesn't hold them up.
fn take_turn(districts: [District], revisions: [Revision]) -> io.File? {
  for district in districts {
    if io.stat(district.path) is some(stat) and stat.kind != :file {
      fail io.error(district.path, :not_file)
    }

    wait_for_turn(io.open(district.path), is_shared: true)
  }

  file = io.open_to_write((try revisions.last()).district.path, create: false)
  wait_for_turn(file, is_shared: false)
  file
}

// Finds the usual reasons that a save would fail while no file has been touched yet. A neighbor
// that someone has edited counts too, since the others were fitted to it.
fn prepare_to_save(districts: [District], revisions: [Revision]) {
  for district in districts {
    if io.read(district.path) != district.bytes { fail io.error(district.path, :changed) }

    // A run that was cut short may have replaced this file without making that durable.
    io.sync_parent(district.path)
  }

  for revision in revisions { _ = io.open_to_write(revision.district.path, create: false) }
}

spec fn is_unlocked(path: Path, revisions: [Revision]) -> Bool {
  any revision in revisions {
    identical(path, revision.district.path) and not revision.district.file.outline.is_locked
  }
}

// Returns false if the file can't be read.
fn is_seen_to_hold(path: Path, bytes: [u8]) -> Bool {
  (io.read(path) == bytes) catch _ { false }
}

// Gives each file its old bytes again, unless it has been edited since. Returns the names of those
// that don't have them.
fn put_back(revisions: [Revision]) -> List<Text> {
  var changed = List<Text>()
  for revision in revisions {
    District { name, path, bytes, .. } = revision.district
    Snapshot { bytes: revision.bytes }.replace_if_unchanged(path, bytes) catch _ {
      if not is_seen_to_hold(path, bytes) { changed.push(name) }
    }
  }

  changed
}

fn save_failure(cause: io.Error, changed: [Text]) -> Failure {
  if changed.is_empty() {
    return :write_failed("{cause.unquoted()}; nothing was saved")
  }

  names = changed.join(", ")
  :write_failed("{cause.unquoted()}; couldn't put back the files that changed: {names}")
}

// Each file is replaced whole. If one can't be, the others are put back, since a later run would
// take their new points for drawn ones.
pub fn save(districts: [District], revisions: [Revision]) {
  // A file only gets its own revision, and only while it still holds what was read from it. Or it
  // gets back what was read, while it still holds that revision.
  claim before file_changes.Snapshot.replace_if_unchanged(seen, target, written) {
    any revision in revisions {
      identical(target, revision.district.path)
        and ((seen.bytes == revision.district.bytes and written == revision.bytes)
          or (seen.bytes == revision.bytes and written == revision.district.bytes))
    }
  }

  // Only the path of an outline that isn't locked is replaced, or even opened to write.
  claim before file_changes.Snapshot.replace_if_unchanged(_, target, _) {
    is_unlocked(target, revisions)
  }

  claim before io.open_to_write(target, _, _) { is_unlocked(target, revisions) }

  // A save that succeeds has skipped no revision, and has put none back.
  claim if succeeds {
    file_changes.Snapshot.replace_if_unchanged.calls.size == revisions.size
      and put_back never called
  }

  // Nothing else writes a file, or creates one.
  claim before io.open_to_write(_, may_create, _) { not may_create }
  claim never uses files except [
    files.read,
    io.File.lock,
    io.open_to_write,
    io.sync_parent,
    file_changes.Snapshot.replace_if_unchanged,
  ]

  _turn = take_turn(districts, revisions) catch e { fail save_failure(e, []) }
  prepare_to_save(districts, revisions) catch e { fail save_failure(e, []) }

  for saved, revision in revisions {
    District { path, bytes, .. } = revision.district
    Snapshot { bytes }.replace_if_unchanged(path, revision.bytes) catch e {
      // Unless someone else has changed it, this file may have been replaced too, as when only the
      // sync fails.
      touched = if e.reason is :changed { saved } else { saved + 1 }
      fail save_failure(e, put_back(revisions[..touched]))
    }
  }
}
