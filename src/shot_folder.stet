// A shot's results, in a folder that shots of other names may share.
//
// NAME.txt says `unfinished` before any picture changes, and gets the report last. It's never
// removed, so a run's pictures always have it beside them.
import io
import ./open_folder { OpenFolder }
import ./report
import ./shot { Focusing, Shot }
import ./shot_name { ShotName, is_draft_of, is_picture_of, picture_file, report_file, respelled }
import ./source { Unreadable }
import ./spared { AtRisk, Foreign }

const unfinished = "unfinished\n"

fn is_picture_or_draft(name: ShotName, file: Str) -> Bool {
  is_picture_of(name, file) or is_draft_of(name, file)
}

// The files that a run removes.
fn old_pictures(out: OpenFolder, name: ShotName) -> List<Text> {
  claim if succeeds {
    every file in result { is_picture_of(name, file) or is_draft_of(name, file) }
  }

  var pictures = List<Text>()
  for file in out.files.list_names() {
    if is_picture_or_draft(name, file) and out.stat(file)?.kind != :folder { pictures.push(file) }
  }

  pictures
}

// Returns the first input that saving a shot to the folder could replace or remove.
pub fn input_at_risk(out: Path, name: ShotName, inputs: [Path]) -> Text? {
  listed = io.list_names(out) catch io.Error { reason: :missing | :not_folder, .. } { return none }
  files = listed.filter(file => is_picture_or_draft(name, file)) + [report_file(name)]
  results = Set.of(files.filter_map(file => real_path("{out}/{file}")))
  inputs.first_where(input => real_path(input) is some(real) and results.has(real))?.display()
}

// A pipe from a shell has none.
fn real_path(path: Path) -> Text? {
  io.real_path(path) catch io.Error { reason: :missing | :not_folder, .. } { return none }
}

fn fail_if_foreign(out: OpenFolder, name: ShotName) {
  found = out.files.stat(report_file(name)) else {
    stray = out.files.list_names().first_where(file => is_picture_of(name, file)) else return
    fail Foreign { file: out.name_of(stray) }
  }

  // Saving through a link would change some other file.
  start = if found.kind is :file { out.start_of(report_file(name)) } else { "" }
  if not start.starts_with(unfinished) and report.spacing_in(start) is none {
    fail Foreign { file: out.name_of(report_file(name)) }
  }
}

// The disk ignores case, and so can't keep this apart from the shot's own files.
pub data Clash { name: ShotName, file: Text }

fn fail_if_clashing(out: OpenFolder, name: ShotName) {
  files = Set.of(out.files.list_names())
  for file in files {
    own = respelled(name, file) else continue
    if not files.has(own) and out.files.exists(own) { fail Clash { name, file: out.name_of(file) } }
  }
}

// The last write failed, and so did taking back any report that it left.
pub data StillMarked { file: Text, cause: io.Error }

// It prints the summary too, since a shot that can't do that has to be left unfinished.
pub fn save(out: OpenFolder, name: ShotName, shot: Shot, inputs: [Path]) -> Focusing {
  // Nothing in the folder changes until it's locked, and found to hold no input or foreign file.
  claim before input_at_risk(_, _, _) { out.is_locked() }
  claim before fail_if_clashing(checked, _) { identical(checked, out) and out.is_locked() }
  claim before fail_if_foreign(checked, _) { identical(checked, out) and out.is_locked() }
  claim before io.Folder.save(_, _, _, _, _) {
    input_at_risk(out.path, name, inputs) returned none
      and fail_if_clashing(name: name) returned _
      and fail_if_foreign(name: name) returned _
  }

  // Nothing is changed by its path, which may lead to another folder by then.
  claim never uses files except [
    files.read,
    io.Folder.lock,
    io.Folder.remove,
    io.Folder.save,
    io.Folder.sync,
    io.Folder.sync_all,
  ]

  // Only this name's files are removed or saved, and only in this folder.
  claim before io.Folder.remove(place, file, _) {
    identical(place, out.files) and (is_picture_of(name, file) or is_draft_of(name, file))
  }

  claim before io.Folder.save(place, file, _, _, _) {
    identical(place, out.files)
      and (file == report_file(name) or any index: Size {
        file == picture_file(name, index, shot.plan.field.shape.color)
      })
  }

  // No picture changes until the shot is marked as unfinished for good.
  claim before io.Folder.remove(_, _, _) { is_marked(name) }
  claim before save_pictures(_, _, _, _) { is_marked(name) }

  // The pictures are of this shot, at the focuses that were chosen for it.
  claim before Shot.focus(focused) { identical(focused, shot) }
  claim before save_pictures(place, named, saved, focusing) {
    identical(place, out.files)
      and named == name
      and identical(saved, shot)
      and any Shot.focus returned chosen { chosen == focusing }
  }

  // The report comes last.
  claim before report.shot_full(_, focusing) { save_pictures(focusing: focusing) returned _ }

  _lock = out.files.lock()
  stale = {
    if input_at_risk(out.path, name, inputs) is some(file) { fail AtRisk { file } }
    out.fail_if_moved()  // That was asked of its path.
    fail_if_clashing(out, name)
    fail_if_foreign(out, name)
    old_pictures(out, name)
  } catch io.Error(error) {
    fail Unreadable { error }
  }

  focusing = shot.focus()
  out.files.save(report_file(name), unfinished)
  for file in stale { out.files.remove(file, durable: false) }
  save_pictures(out.files, name, shot, focusing)

  // A save that fails may still have replaced the file.
  {
    out.files.save(report_file(name), report.shot_full(shot, focusing))
    io.write_stdout(report.shot_summary(shot, focusing))
  } catch e {
    out.files.save(report_file(name), unfinished) catch _ {
      fail StillMarked { file: report_file(name), cause: e }
    }

    fail e
  }

  focusing
}

spec fn is_marked(name: ShotName) -> Bool {
  any io.Folder.save(_, file, bytes, _, durable) returned _ {
    file == report_file(name) and bytes == unfinished.bytes and durable
  }
}

// Syncing each small picture by itself would take far longer than making it.
fn save_pictures(out: io.Folder, name: ShotName, shot: Shot, focusing: Focusing) {
  // Each frame's picture is made at that frame's focus, and is saved under that frame's number.
  claim before Shot.picture(pictured, index, focus) {
    identical(pictured, shot)
      and index == io.Folder.save.calls.size
      and focusing.focuses.get(index) == focus
  }

  claim before io.Folder.save(_, file, bytes, _, _) {
    file == picture_file(name, io.Folder.save.calls.size, shot.plan.field.shape.color)
      and last Shot.picture returned made
      and bytes == made.file
  }

  claim if succeeds { io.Folder.save.calls.size == shot.frames.size }
  claim if succeeds {
    after io.Folder.save(_, _, _, _, _) returned _ {
      io.Folder.sync_all returned _
        and any io.Folder.sync(synced, below) returned _ { below == "" and identical(synced, out) }
    }
  }

  color = shot.plan.field.shape.color
  files = List.filled_by(shot.frames.size, i => picture_file(name, i, color))
  for index, file in files {
    out.save(file, shot.picture(index, focusing.focuses[index]).file, durable: false)
  }

  out.sync_all(files)
  out.sync()
}
