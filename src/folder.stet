// The folder of results: views/view-ROW-COLUMN.pgm, refocused.pgm and report.txt, or .ppm for
// color.
//
// The report is removed before anything else changes, and is saved last. So a folder that has one
// holds the whole of one run. The views folder is made before that, so a run's picture always has
// one or the other beside it.
import cores
import io
import queue
import tasks
import unix { Process }
import ./light_field { LightField, View }
import ./open_folder { OpenFolder }
import ./picture { Color, Damaged, Side }
import ./report
import ./source { Source, Unreadable }
import ./unpick { Plan, Unpicked, develop }
import ./weave { Views }

const views_name = "views"
const report_name = "report.txt"

fn refocused_name(color: Color) -> Text { "refocused.{color.extension}" }

fn view_name(view: View, color: Color) -> Text {
  "view-{view.row.zero_pad(2)}-{view.column.zero_pad(2)}.{color.extension}"
}

fn is_view_name(name: Str) -> Bool {
  ["view", row, rest] = name.split('-').list() else return false
  view = View {
    row: Size.of(row.to_int() else return false) else return false,
    column: Size.of(rest.cut('.').0.to_int() else return false) else return false,
  }

  Color.all.any(color => name == view_name(view, color))
}

// Whether saving to the folder could replace or remove this file.
pub fn would_replace(folder: Path, file: Path) -> Bool {
  is_within(file, "{folder}/views")
    or is_within(file, "{folder}/report.txt")
    or Color.all.any(color => is_within(file, "{folder}/refocused.{color.extension}"))
}

pub fn is_within(file: Path, place: Path) -> Bool {
  // A pipe holds nothing to lose, and one from a shell has no path that could be compared.
  if io.stat(file)?.kind == :pipe { return false }

  // Neither has to exist, but this fails if a folder goes just while its path is being followed.
  io.is_within(file, place) catch io.Error { reason: :missing, .. } { io.is_within(file, place) }
}

// An input that the run could replace or remove.
pub data AtRisk { file: Text }

// A file that has a result's name, but that no run seems to have written.
pub data Foreign { file: Text }

fn fail_if_foreign(out: OpenFolder) {
  if out.files.exists(report_name) {
    if report.spacing_in(start_of(out, report_name)) is not none { return }
    fail Foreign { file: out.name_of(report_name) }
  }

  if out.stat(views_name)?.kind == :folder { return }
  for color in Color.all {
    picture = refocused_name(color)
    if out.files.exists(picture) { fail Foreign { file: out.name_of(picture) } }
  }
}

// A run's spacing line is far shorter than this.
const report_start_bytes = 4096

// The user's own file may be huge, or not be text, or be a pipe that would never end.
pub fn start_of(out: OpenFolder, name: Str) -> Text {
  if out.stat(name)?.kind != :file { return "" }
  var start = [u8(0); report_start_bytes]
  size = out.files.open(out.follow(name)).read_at(0, edit start)
  start[..size].utf8_lossy()
}

// The disk takes longer than all the rest. So the views are written first, and it works on them
// while the focus is searched for.
pub fn save(out: OpenFolder, plan: Plan, inputs: [Path]) -> Unpicked {
  // Nothing is changed by its path, which may lead to another folder by then.
  claim never uses files except [
    files.read,
    io.Folder.lock,
    io.Folder.make_folders,
    io.Folder.remove,
    io.Folder.create_new,
    io.Folder.save,
    io.Folder.sync,
    io.File.write_at,
    io.File.sync,
  ]

  // Nothing in the folder changes until it's locked, and found to hold no input or foreign file.
  claim before would_replace(_, _) { out.is_locked() }
  claim before fail_if_foreign(checked) { identical(checked, out) and out.is_locked() }
  claim before io.Folder.make_folders(place, _, _, _) {
    identical(place, out.files)
      and (every input in inputs { would_replace(out.path, input) returned false })
      and fail_if_foreign returned _
  }

  // Nothing is removed until there's a views folder, which shows the next run whose picture this
  // is.
  claim before io.Folder.remove(place, _, _) {
    (identical(place, out.files) or is_views_of(out, place))
      and fail_if_foreign returned _
      and make_views returned _
  }

  // No result changes until the folder is locked, and its old report is gone for good.
  claim before io.Folder.remove(_, name, durable) {
    out.is_locked() and ((name == report_name and durable) or has_no_report(out))
  }

  claim before write_views(place, _, _) {
    is_views_of(out, place) and out.is_locked() and has_no_report(out)
  }

  claim before io.Folder.save(place, _, _, _, _) {
    identical(place, out.files) and out.is_locked() and has_no_report(out)
  }

  // Neither the picture nor the report is saved unless all the views were written, and the frame
  // was still the same once the picture had been made.
  claim before io.Folder.save(_, _, _, _, _) {
    write_views returned _
      and develop returned _
      and Source.fail_if_changed(plan.field.raw) returned _
  }

  claim before Source.fail_if_changed(_) { write_views returned _ and develop returned _ }

  // The views, the picture and the report all come from this plan.
  claim before write_views(_, field, _) { identical(field, plan.field) }
  claim before develop(developed) { identical(developed, plan) }
  claim before io.Folder.save(_, name, bytes, _, _) {
    any develop returned done {
      (name == refocused_name(plan.field.shape.color) and bytes == done.refocused.file)
        or (name == report_name and any report.full(reported) returned text {
          identical(reported, done) and bytes == text.bytes
        })
    }
  }

  // The report comes last, once no sync has failed and the picture is saved.
  claim before report.full(_) {
    any io.Folder.sync(place, below) returned _ { below == "" and is_views_of(out, place) }
  }

  claim before report.full(_) {
    io.Folder.save(path: refocused_name(plan.field.shape.color)) returned _
      and io.File.sync never failed
  }

  _lock = out.files.lock()
  {
    for input in inputs {
      if would_replace(out.path, input) { fail AtRisk { file: input.display() } }
    }

    out.fail_if_moved()  // That was asked of its path.
    fail_if_foreign(out)
  } catch io.Error(error) {
    fail Unreadable { error }
  }

  views = make_views(out)
  out.files.remove(report_name)

  // An earlier run may have had more views, or another color.
  old_views = views.files.list_names().filter(name => is_view_name(name))
  _ = cores.map(old_views, name => views.files.remove(name, durable: false))
  for color in Color.all { out.files.remove(refocused_name(color)) }

  // A view is open while it's written, while it waits in the queue and while it's synced.
  at_once = max(max_open_views() / 3, 1)
  (done, _) = with Unsynced = queue.Queue<io.File>.new(at_once) {
    tasks.all(
      () => {
        write_views(views.files, plan.field, min(at_once, max_group_views))
        queue.close(unsynced)
        developed = develop(plan)
        plan.field.raw.fail_if_changed()
        out.files.save(refocused_name(plan.field.shape.color), developed.refocused.file)
        developed
      },
      () => tasks.map_index(min(min(at_once, max_syncs), plan.exposures.size), _ => {
        while queue.pop(unsynced) is :ok(file) { file.sync() }
      }),
    )
  }

  views.files.sync()
  if not out.is_moved() { views.fail_if_moved() }  // The report mustn't vouch for other views.
  out.files.save(report_name, report.full(done))
  done
}

fn make_views(out: OpenFolder) -> OpenFolder {
  claim if succeeds { io.Folder.make_folders(durable: true) returned _ }

  out.files.make_folders(out.follow(views_name))
  out.subfolder(views_name)
}

spec fn is_views_of(out: OpenFolder, place: io.Folder) -> Bool {
  any OpenFolder.subfolder(parent, name) returned views {
    identical(parent, out) and name == views_name and identical(views.files, place)
  }
}

spec fn has_no_report(out: OpenFolder) -> Bool {
  any io.Folder.remove(place, name, _) returned _ {
    identical(place, out.files) and name == report_name
  }
}

const max_syncs = 32
const max_group_views = 32

// A core separates this much of each view in a group at a time.
const piece_bytes = 64 * 1024

shared port Unsynced = queue.Queue<io.File> { handle }

fn unsynced(take request: queue.Request<io.File>) -> queue.Response<io.File> {
  Unsynced.handle(request)
}

fn write_views(views: io.Folder, field: LightField, group_views: Side) {
  size = field.shape.file_size()
  starts = List.filled_by(size.ceil_div(piece_bytes), i => i * piece_bytes)
  for group in field.spacing.groups(group_views) {
    files = group.views().map(view => {
      views.create_new(view_name(view, field.shape.color), replacing: none)
    })

    _ = cores.map(starts, start => {
      field.split(
        group,
        start,
        min(start + piece_bytes, size),
        (i, bytes) => files[i].write_at(start, bytes),
      )
    })

    for file in take files {
      if not queue.put(unsynced, file) { fail views.error("", :canceled) }
    }

    _ = tasks.sleep(0s)  // This lets their syncs start.
  }
}

// The folder can be read, but doesn't hold the views of one finished run.
pub data Unusable { message: Text }

// A camera may have more views than a program can have open files.
fn max_open_views() -> Size {
  :ok(limit, _) = Process.resource_limit(:files) else return 0
  max(min(limit, 16_384) / 2 - 4 * cores.count() - 16, 0)
}

// A later run removes a view before it writes one of that name, so an open view keeps its pixels
// after the lock is gone.
pub fn open_views(from: OpenFolder) -> Views {
  _lock = from.files.lock(shared: true)
  from.fail_if_moved()
  text = from.files.read_text(from.follow(report_name)) catch io.Error { reason: :missing, .. } {
    fail Unusable { message: "it has no report.txt, so no run has finished there" }
  }

  spacing = report.spacing_in(text) else fail Unusable { message: "its report.txt has no spacing" }

  // The spacing isn't trusted to size anything, since the report may have been edited.
  place = from.subfolder(views_name)
  names = Set.of(place.files.list_names())
  color = if names.has(view_name(View { row: 0, column: 0 }, :rgb)) {
    Color.rgb
  } else {
    Color.gray
  }

  max_open = max_open_views()
  var views = List<Source>()
  for row in 0..spacing.y {
    for column in 0..spacing.x {
      name = view_name(View { row, column }, color)
      if not names.has(name) { fail Unusable { message: "{name} is missing" } }
      file = place.files.open(place.follow(name))
      view = (if views.size < max_open {
        source.of_file(file)
      } else {
        source.load(file)
      }) catch Damaged(damage) {
        fail Unusable { message: "{name}: {damage.message}" }
      }

      if views.first() is some(first) and view.shape != first.shape {
        fail Unusable { message: "{name} differs from the first view in size, color or depth" }
      }

      views.push(view)
    }
  }

  shape = views[0].shape
  if Side.of(shape.width * spacing.x) is none or Side.of(shape.height * spacing.y) is none {
    fail Unusable { message: "its views are too large to have come from one frame" }
  }

  Views { sources: views, spacing }
}
