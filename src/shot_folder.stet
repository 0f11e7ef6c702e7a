// A shot's results: shot-000001.pgm and so on, or .ppm for color, and shot.txt.
//
// shot.txt says `unfinished` before any picture changes, and gets the report last. It's never
// removed, so a run's pictures always have it beside them.
import file_trees
import io
import ./folder { Foreign, lock_path, start_of }
import ./picture { Color }
import ./report
import ./shot { Focusing, Shot }
import ./source { Unreadable }

const unfinished = "unfinished\n"

fn report_path(out: Path) -> Path { "{out}/shot.txt" }

fn picture_path(out: Path, index: Size, color: Color) -> Path {
  "{out}/shot-{(index + 1).zero_pad(6)}.{color.extension}"
}

fn is_picture_name(name: Str) -> Bool {
  (digits, some(extension)) =
    (name.strip_prefix("shot-") else return false).cut('.') else return false
  digits.size == 6
    and digits.bytes.all(byte => byte.is_digit())
    and Color.all.any(color => extension == color.extension)
}

// A run that's killed may leave the hidden file that was to become a picture.
fn is_draft_name(name: Str) -> Bool {
  file_trees.is_unfinished(name) and is_picture_name(name.trim_prefix(".").first_bytes(15))
}

// The files that a run removes.
fn old_pictures(out: Path) -> List<Path> {
  names = io.list_names(out) catch io.Error { reason: :missing | :not_folder, .. } { return [] }
  var pictures = List<Path>()
  for name in names {
    path: Path = "{out}/{name}"
    if (is_picture_name(name) or is_draft_name(name)) and io.stat(path)?.kind != :folder {
      pictures.push(path)
    }
  }

  pictures
}

// Returns the first input that saving a shot to the folder could replace or remove.
pub fn input_at_risk(out: Path, inputs: [Path]) -> Text? {
  results = Set.of((old_pictures(out) + [report_path(out)]).filter_map(path => real_path(path)))
  inputs.first_where(input => real_path(input) is some(real) and results.has(real))?.display()
}

// A pipe from a shell has none.
fn real_path(path: Path) -> Text? {
  io.real_path(path) catch io.Error { reason: :missing | :not_folder, .. } { return none }
}

pub data AtRisk { file: Text }

fn fail_if_foreign(out: Path) {
  found = io.stat_no_follow(report_path(out)) else {
    stray = io.list_names(out).first_where(name => is_picture_name(name)) else return
    fail Foreign { file: "{out.display()}/{stray}" }
  }

  // Saving through a link would change some other file.
  start = if found.kind is :file { start_of(report_path(out)) } else { "" }
  if not start.starts_with(unfinished) and report.spacing_in(start) is none {
    fail Foreign { file: report_path(out).display() }
  }
}

// The last write failed, and so did taking back any report that it left.
pub data StillMarked { cause: io.Error }

// It prints the summary too, since a shot that can't do that has to be left unfinished.
pub fn save(out: Path, shot: Shot, inputs: [Path]) -> Focusing {
  io.make_folders(out)
  _lock = io.lock(lock_path(out))
  stale = {
    if input_at_risk(out, inputs) is some(file) { fail AtRisk { file } }
    fail_if_foreign(out)
    old_pictures(out)
  } catch io.Error(error) {
    fail Unreadable { error }
  }

  focusing = shot.focus()
  io.save(report_path(out), unfinished)
  for path in stale { io.remove(path, durable: false) }
  save_pictures(out, shot, focusing)

  // A save that fails may still have replaced the file.
  {
    io.save(report_path(out), report.shot_full(shot, focusing))
    io.write_stdout(report.shot_summary(shot, focusing))
  } catch e {
    io.save(report_path(out), unfinished) catch _ { fail StillMarked { cause: e } }
    fail e
  }

  focusing
}

// Syncing each small picture by itself would take far longer than making it.
fn save_pictures(out: Path, shot: Shot, focusing: Focusing) {
  paths = List.filled_by(shot.frames.size, i => picture_path(out, i, shot.plan.field.shape.color))
  for index, path in paths {
    io.save(path, shot.picture(index, focusing.focuses[index]).file, durable: false)
  }

  io.sync_all(paths)
  io.sync(out)
}
