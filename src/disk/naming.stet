// Finds the outlines that `--lock` and the keep file name. Names match by where they lead.
import cli
import io
import system
import ../failure { Failure }

// Returns none if the path leads nowhere, as a pipe's may, or to a file that isn't in the run.
pub fn real_path(path: Path) -> Text? {
  io.real_path(path) catch _ { return none }
}

// A pipe may have no real path, and is then known only by its spelling.
fn identity_of(file: cli.File) -> Text { real_path(file.path()) else file.text() }

// Returns the position among the files of each one that `--lock` names.
pub fn find_locked(files: [cli.File], locks: [cli.File]) -> List<Size> {
  if locks.is_empty() { return [] }

  identities = files.map(file => identity_of(file))
  locks.map(lock => {
    identities.find(identity_of(lock))
      else fail Failure.bad_input("--lock: \"{lock.text()}\" isn't one of the outlines in this run")
  })
}

// Returns the position of each district that a line of the keep file names. `place` is that line's.
pub fn find_named(names: [Text], folder: Str, by_path: Map<Text, Size>, place: Str) -> Set<Size> {
  var found = Set<Size>()
  for name in names {
    // This path is never opened, and the limits deny it unless it leads to one of the arguments.
    // Check can't trace it and warns, but that's no reason to let the program read more.
    path = system.any_path(if name.starts_with("/") { name } else { "{folder}/{name}" })
    district = (if real_path(path) is some(real) { by_path.get(real) } else { none })
      else fail Failure.bad_input("{place}: \"{name}\" isn't one of the outlines in this run")
    if not found.add(district) { fail Failure.bad_input("{place}: \"{name}\" is named twice") }
  }

  found
}
