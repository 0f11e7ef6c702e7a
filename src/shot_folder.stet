// A shot's results, in a folder that shots of other names may share.
//
// NAME.txt says `unfinished` before any picture changes, and gets the report last. It's never
// removed, so a run's pictures always have it beside them.
import io
import ./folder { Foreign, is_locked, lock_path, start_of }
import ./picture { Color }
import ./report
import ./shot { Focusing, Shot }
import ./shot_name { ShotName, is_draft_of, is_picture_of, picture_file, report_file, respelled }
import ./source { Unreadable }

const unfinished = "unfinished\n"

fn path_of(out: Path, file: Str) -> Path { "{out}/{file}" }

fn report_path(out: Path, name: ShotName) -> Path { path_of(out, report_file(name)) }

fn picture_path(out: Path, name: ShotName, index: Size, color: Color) -> Path {
  path_of(out, picture_file(name, index, color))
}

// The files that a run removes.
fn old_pictures(out: Path, name: ShotName) -> List<Path> {
  claim if succeeds {
    every path in result { is_old_picture(out, name, path) }
  }

  files = io.list_names(out) catch io.Error { reason: :missing | :not_folder, .. } { return [] }
  var pictures = List<Path>()
  for file in files {
    path = path_of(out, file)
    if (is_picture_of(name, file) or is_draft_of(name, file)) and io.stat(path)?.kind != :folder {
      pictures.push(path)
    }
  }

  pictures
}

spec fn is_old_picture(out: Path, name: ShotName, path: Path) -> Bool {
  any file: Text {
    path == path_of(out, file) and (is_picture_of(name, file) or is_draft_of(name, file))
  }
}

// Returns the first input that saving a shot to the folder could replace or remove.
pub fn input_at_risk(out: Path, name: ShotName, inputs: [Path]) -> Text? {
  paths = old_pictures(out, name) + [report_path(out, name)]
  results = Set.of(paths.filter_map(path => real_path(path)))
  inputs.first_where(input => real_path(input) is some(real) and results.has(real))?.display()
}

// A pipe from a shell has none.
fn real_path(path: Path) -> Text? {
  io.real_path(path) catch io.Error { reason: :missing | :not_folder, .. } { return none }
}

pub data AtRisk { file: Text }

fn fail_if_foreign(out: Path, name: ShotName) {
  found = io.stat_no_follow(report_path(out, name)) else {
    stray = io.list_names(out).first_where(file => is_picture_of(name, file)) else return
    fail Foreign { file: "{out.display()}/{stray}" }
  }

  // Saving through a link would change some other file.
  start = if found.kind is :file { start_of(report_path(out, name)) } else { "" }
  if not start.starts_with(unfinished) and report.spacing_in(start) is none {
    fail Foreign { file: report_path(out, name).display() }
  }
}

// The disk ignores case, and so can't keep this apart from the shot's own files.
pub data Clash { file: Text }

fn fail_if_clashing(out: Path, name: ShotName) {
  files = Set.of(io.list_names(out))
  for file in files {
    own = respelled(name, file) else continue
    if not files.has(own) and io.exists("{out}/{own}") {
      fail Clash { file: "{out.display()}/{file}" }
    }
  }

  // A refocus that was cut short has no report.txt, and Report.txt would pass for one.
  if name.equals_no_case_ascii("report") and io.is_same_file("{out}/views", "{out}/VIEWS") {
    fail Clash { file: "{out.display()}/views" }
  }
}

// The last write failed, and so did taking back any report that it left.
pub data StillMarked { cause: io.Error }

// It prints the summary too, since a shot that can't do that has to be left unfinished.
pub fn save(out: Path, name: ShotName, shot: Shot, inputs: [Path]) -> Focusing {
  // Nothing in the folder changes until it's locked, and found to hold no input or foreign file.
  claim before input_at_risk(_, _, _) { is_locked(out) }
  claim before fail_if_clashing(_, _) { is_locked(out) }
  claim before fail_if_foreign(_, _) { is_locked(out) }
  claim before io.save(_, _, _) {
    input_at_risk(out, name, inputs) returned none
      and fail_if_clashing(out, name) returned _
      and fail_if_foreign(out, name) returned _
  }

  claim never uses files except [
    files.read,
    io.make_folders,
    io.lock,
    io.remove,
    io.save,
    io.sync,
    io.sync_all,
  ]

  // Only this name's files are removed or saved.
  claim before io.remove(path, _) { is_old_picture(out, name, path) }
  claim before io.save(path, _, _) {
    path == report_path(out, name) or any index: Size {
      path == picture_path(out, name, index, shot.plan.field.shape.color)
    }
  }

  // No picture changes until the shot is marked as unfinished for good.
  claim before io.remove(_, _) { is_marked(out, name) }
  claim before save_pictures(_, _, _, _) { is_marked(out, name) }

  // The pictures are of this shot, at the focuses that were chosen for it.
  claim before Shot.focus(focused) { identical(focused, shot) }
  claim before save_pictures(place, named, saved, focusing) {
    place == out
      and named == name
      and identical(saved, shot)
      and any Shot.focus returned chosen { chosen == focusing }
  }

  // The report comes last.
  claim before report.shot_full(_, focusing) { save_pictures(focusing: focusing) returned _ }

  io.make_folders(out)
  _lock = io.lock(lock_path(out))
  stale = {
    if input_at_risk(out, name, inputs) is some(file) { fail AtRisk { file } }
    fail_if_clashing(out, name)
    fail_if_foreign(out, name)
    old_pictures(out, name)
  } catch io.Error(error) {
    fail Unreadable { error }
  }

  focusing = shot.focus()
  io.save(report_path(out, name), unfinished)
  for path in stale { io.remove(path, durable: false) }
  save_pictures(out, name, shot, focusing)

  // A save that fails may still have replaced the file.
  {
    io.save(report_path(out, name), report.shot_full(shot, focusing))
    io.write_stdout(report.shot_summary(shot, focusing))
  } catch e {
    io.save(report_path(out, name), unfinished) catch _ { fail StillMarked { cause: e } }
    fail e
  }

  focusing
}

spec fn is_marked(out: Path, name: ShotName) -> Bool {
  any io.save(path, bytes, durable) returned _ {
    path == report_path(out, name) and bytes == unfinished.bytes and durable
  }
}

// Syncing each small picture by itself would take far longer than making it.
fn save_pictures(out: Path, name: ShotName, shot: Shot, focusing: Focusing) {
  // Each frame's picture is made at that frame's focus, and is saved under that frame's number.
  claim before Shot.picture(pictured, index, focus) {
    identical(pictured, shot)
      and index == io.save.calls.size
      and focusing.focuses.get(index) == focus
  }

  claim before io.save(path, bytes, _) {
    path == picture_path(out, name, io.save.calls.size, shot.plan.field.shape.color)
      and last Shot.picture returned made
      and bytes == made.file
  }

  claim if succeeds { io.save.calls.size == shot.frames.size }
  claim if succeeds {
    after io.save(_, _, _) returned _ { io.sync_all returned _ and io.sync(out) returned _ }
  }

  color = shot.plan.field.shape.color
  paths = List.filled_by(shot.frames.size, i => picture_path(out, name, i, color))
  for index, path in paths {
    io.save(path, shot.picture(index, focusing.focuses[index]).file, durable: false)
  }

  io.sync_all(paths)
  io.sync(out)
}
