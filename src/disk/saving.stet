// Saves the revised files, and puts them back if that fails. No other module changes a file. Runs
// keep out of each other's way by `flock`, which has nothing to do with an outline's `--lock`.
import file_changes { Snapshot }
import io
import ./districts { District }
import ../failure { Failure }
import ../revision { Revision }

// A disk that has no `flock` is used without it.
fn flock(file: io.File, is_shared: Bool) {
  file.lock(shared: is_shared) catch io.Error { reason: :unsupported, .. } {}
}

// Waits for any run that's saving one of these files, since that may yet put them back. Later runs
// wait in turn until the result is dropped. It's the last file to be saved, because a file's
// replacement doesn't hold them up.
fn wait_for_other_saves(districts: [District], revisions: [Revision]) -> io.File? {
  for district in districts {
    if io.stat(district.path) is some(stat) and stat.kind != :file {
      fail io.error(district.path, :not_file)
    }

    flock(io.open(district.path), is_shared: true)
  }

  file = io.open_to_write((try revisions.last()).district.path, create: false)
  flock(file, is_shared: false)
  file
}

// Finds the usual reasons that a save would fail while no file has been touched yet. A neighbor
// that someone has edited counts too, since the others were fitted to it.
fn prepare_to_save(districts: [District], revisions: [Revision]) {
  for district in districts {
    if io.read(district.path) != district.bytes { fail io.error(district.path, :changed) }

    // A run that was cut short may have replaced this file without making that durable.
    io.sync_parent(district.path)
  }

  for revision in revisions { _ = io.open_to_write(revision.district.path, create: false) }
}

// The path belongs to a revised outline that `--lock` doesn't name.
spec fn is_unlocked_outline(path: Path, revisions: [Revision]) -> Bool {
  any revision in revisions {
    identical(path, revision.district.path) and not revision.district.file.outline.is_locked
  }
}

// Returns false if the file can't be read.
fn is_seen_to_hold(path: Path, bytes: [u8]) -> Bool {
  (io.read(path) == bytes) catch _ { false }
}

// Gives each file its old bytes again, unless it has been edited since. Returns the names of those
// that don't have them.
fn put_back(revisions: [Revision]) -> List<Text> {
  var changed = List<Text>()
  for revision in revisions {
    District { name, path, bytes, .. } = revision.district
    Snapshot { bytes: revision.bytes }.replace_if_unchanged(path, bytes) catch _ {
      if not is_seen_to_hold(path, bytes) { changed.push(name) }
    }
  }

  changed
}

fn save_failure(cause: io.Error, changed: [Text]) -> Failure {
  if changed.is_empty() {
    return :write_failed("{cause.unquoted()}; nothing was saved")
  }

  names = changed.join(", ")
  :write_failed("{cause.unquoted()}; couldn't put back the files that changed: {names}")
}

// Each file is replaced whole. If one can't be, the others are put back, since a later run would
// take their new points for drawn ones.
pub fn save(districts: [District], revisions: [Revision]) {
  // A file only gets its own revision, and only while it still holds what was read from it. Or it
  // gets back what was read, while it still holds that revision.
  claim before file_changes.Snapshot.replace_if_unchanged(seen, target, written) {
    any revision in revisions {
      identical(target, revision.district.path)
        and ((seen.bytes == revision.district.bytes and written == revision.bytes)
          or (seen.bytes == revision.bytes and written == revision.district.bytes))
    }
  }

  // Only the path of an outline that isn't locked is replaced, or even opened to write.
  claim before file_changes.Snapshot.replace_if_unchanged(_, target, _) {
    is_unlocked_outline(target, revisions)
  }

  claim before io.open_to_write(target, _, _) { is_unlocked_outline(target, revisions) }

  // A save that succeeds has skipped no revision, and has put none back.
  claim if succeeds {
    file_changes.Snapshot.replace_if_unchanged.calls.size == revisions.size
      and put_back never called
  }

  // Nothing else writes a file, or creates one.
  claim before io.open_to_write(_, may_create, _) { not may_create }
  claim never uses files except [
    files.read,
    io.File.lock,
    io.open_to_write,
    io.sync_parent,
    file_changes.Snapshot.replace_if_unchanged,
  ]

  _flocked = wait_for_other_saves(districts, revisions) catch e { fail save_failure(e, []) }
  prepare_to_save(districts, revisions) catch e { fail save_failure(e, []) }

  for saved, revision in revisions {
    District { path, bytes, .. } = revision.district
    Snapshot { bytes }.replace_if_unchanged(path, revision.bytes) catch e {
      // Unless someone else has changed it, this file may have been replaced too, as when only the
      // sync fails.
      touched = if e.reason is :changed { saved } else { saved + 1 }
      fail save_failure(e, put_back(revisions[..touched]))
    }
  }
}
