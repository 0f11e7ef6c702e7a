// The files that a command refuses to write over: its inputs, and the user's own.
import io

// An input that the run could replace or remove.
pub data AtRisk { file: Text }

// A file that has a result's name, but that no run seems to have written.
pub data Foreign { file: Text }

pub fn is_within(file: Path, place: Path) -> Bool {
  // A pipe holds nothing to lose, and one from a shell has no path that could be compared.
  if io.stat(file)?.kind == :pipe { return false }

  // Neither has to exist, but this fails if a folder goes just while its path is being followed.
  // That folder is missing from the start of the second try, so its name is compared as written.
  io.is_within(file, place) catch io.Error { reason: :missing, .. } { io.is_within(file, place) }
}
