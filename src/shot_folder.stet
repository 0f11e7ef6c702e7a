// A shot's results: shot-000001.pgm and so on, or .ppm for color, and shot.txt.
//
// shot.txt says `unfinished` before any picture changes, and gets the report last. It's never
// removed, so a run's pictures always have it beside them.
import file_trees
import io
import ./folder { Foreign, is_locked, lock_path, start_of }
import ./picture { Color }
import ./report
import ./shot { Focusing, Shot }
import ./source { Unreadable }

const unfinished = "unfinished\n"

fn report_path(out: Path) -> Path { "{out}/shot.txt" }

fn picture_path(out: Path, index: Size, color: Color) -> Path {
  "{out}/shot-{(index + 1).zero_pad(6)}.{color.extension}"
}

fn is_picture_name(name: Str) -> Bool {
  (digits, some(extension)) =
    (name.strip_prefix("shot-") else return false).cut('.') else return false
  digits.size == 6
    and digits.bytes.all(byte => byte.is_digit())
    and Color.all.any(color => extension == color.extension)
}

// A run that's killed may leave the hidden file that was to become a picture.
fn is_draft_name(name: Str) -> Bool {
  file_trees.is_unfinished(name) and is_picture_name(name.trim_prefix(".").first_bytes(15))
}

// The files that a run removes.
fn old_pictures(out: Path) -> List<Path> {
  names = io.list_names(out) catch io.Error { reason: :missing | :not_folder, .. } { return [] }
  var pictures = List<Path>()
  for name in names {
    path: Path = "{out}/{name}"
    if (is_picture_name(name) or is_draft_name(name)) and io.stat(path)?.kind != :folder {
      pictures.push(path)
    }
  }

  pictures
}

// Returns the first input that saving a shot to the folder could replace or remove.
pub fn input_at_risk(out: Path, inputs: [Path]) -> Text? {
  results = Set.of((old_pictures(out) + [report_path(out)]).filter_map(path => real_path(path)))
  inputs.first_where(input => real_path(input) is some(real) and results.has(real))?.display()
}

// A pipe from a shell has none.
fn real_path(path: Path) -> Text? {
  io.real_path(path) catch io.Error { reason: :missing | :not_folder, .. } { return none }
}

pub data AtRisk { file: Text }

fn fail_if_foreign(out: Path) {
  found = io.stat_no_follow(report_path(out)) else {
    stray = io.list_names(out).first_where(name => is_picture_name(name)) else return
    fail Foreign { file: "{out.display()}/{stray}" }
  }

  // Saving through a link would change some other file.
  start = if found.kind is :file { start_of(report_path(out)) } else { "" }
  if not start.starts_with(unfinished) and report.spacing_in(start) is none {
    fail Foreign { file: report_path(out).display() }
  }
}

// The last write failed, and so did taking back any report that it left.
pub data StillMarked { cause: io.Error }

// It prints the summary too, since a shot that can't do that has to be left unfinished.
pub fn save(out: Path, shot: Shot, inputs: [Path]) -> Focusing {
  // Nothing in the folder changes until it's locked, and found to hold no input or foreign file.
  claim before input_at_risk(_, _) { is_locked(out) }
  claim before fail_if_foreign(_) { is_locked(out) }
  claim before io.save(_, _, _) {
    input_at_risk(out, inputs) returned none and fail_if_foreign(out) returned _
  }

  claim never uses files except [
    files.read,
    io.make_folders,
    io.lock,
    io.remove,
    io.save,
    io.sync,
    io.sync_all,
  ]

  // No picture changes until the shot is marked as unfinished for good.
  claim before io.remove(_, _) { is_marked(out) }
  claim before save_pictures(_, _, _) { is_marked(out) }

  // The pictures are of this shot, at the focuses that were chosen for it.
  claim before Shot.focus(focused) { identical(focused, shot) }
  claim before save_pictures(place, saved, focusing) {
    place == out
      and identical(saved, shot)
      and any Shot.focus returned chosen { chosen == focusing }
  }

  // The report comes last.
  claim before report.shot_full(_, focusing) { save_pictures(focusing: focusing) returned _ }

  io.make_folders(out)
  _lock = io.lock(lock_path(out))
  stale = {
    if input_at_risk(out, inputs) is some(file) { fail AtRisk { file } }
    fail_if_foreign(out)
    old_pictures(out)
  } catch io.Error(error) {
    fail Unreadable { error }
  }

  focusing = shot.focus()
  io.save(report_path(out), unfinished)
  for path in stale { io.remove(path, durable: false) }
  save_pictures(out, shot, focusing)

  // A save that fails may still have replaced the file.
  {
    io.save(report_path(out), report.shot_full(shot, focusing))
    io.write_stdout(report.shot_summary(shot, focusing))
  } catch e {
    io.save(report_path(out), unfinished) catch _ { fail StillMarked { cause: e } }
    fail e
  }

  focusing
}

spec fn is_marked(out: Path) -> Bool {
  any io.save(path, bytes, durable) returned _ {
    path == report_path(out) and bytes == unfinished.bytes and durable
  }
}

// Syncing each small picture by itself would take far longer than making it.
fn save_pictures(out: Path, shot: Shot, focusing: Focusing) {
  // Each frame's picture is made at that frame's focus, and is saved under that frame's number.
  claim before Shot.picture(pictured, index, focus) {
    identical(pictured, shot)
      and index == io.save.calls.size
      and focusing.focuses.get(index) == focus
  }

  claim before io.save(path, bytes, _) {
    path == picture_path(out, io.save.calls.size, shot.plan.field.shape.color)
      and last Shot.picture returned made
      and bytes == made.file
  }

  claim if succeeds { io.save.calls.size == shot.frames.size }
  claim if succeeds {
    after io.save(_, _, _) returned _ { io.sync_all returned _ and io.sync(out) returned _ }
  }

  paths = List.filled_by(shot.frames.size, i => picture_path(out, i, shot.plan.field.shape.color))
  for index, path in paths {
    io.save(path, shot.picture(index, focusing.focuses[index]).file, durable: false)
  }

  io.sync_all(paths)
  io.sync(out)
}
