// The folder of results: views/view-ROW-COLUMN.pgm, refocused.pgm and report.txt, or .ppm for
// color.
//
// The report is removed before anything else changes, and is saved last. So a folder that has one
// holds the whole of one run. The views folder is made before that, so a run's picture always has
// one or the other beside it.
import cores
import io
import queue
import tasks
import unix { Process }
import ./light_field { LightField, View }
import ./picture { Color, Damaged, Side }
import ./report
import ./source { Source, Unreadable }
import ./unpick { Plan, Unpicked, develop }
import ./weave { Views }

pub fn lock_path(folder: Path) -> Path { "{folder}/" }

fn views_path(folder: Path) -> Path { "{folder}/views" }

fn report_path(folder: Path) -> Path { "{folder}/report.txt" }

fn refocused_path(folder: Path, color: Color) -> Path { "{folder}/refocused.{color.extension}" }

fn view_name(view: View, color: Color) -> Text {
  "view-{view.row.zero_pad(2)}-{view.column.zero_pad(2)}.{color.extension}"
}

fn is_view_name(name: Str) -> Bool {
  ["view", row, rest] = name.split('-').list() else return false
  view = View {
    row: Size.of(row.to_int() else return false) else return false,
    column: Size.of(rest.cut('.').0.to_int() else return false) else return false,
  }

  Color.all.any(color => name == view_name(view, color))
}

// Whether saving to the folder could replace or remove this file.
pub fn would_replace(folder: Path, file: Path) -> Bool {
  // A pipe holds nothing to lose, and one from a shell has no path that could be compared.
  if io.stat(file)?.kind == :pipe { return false }

  io.is_within(file, views_path(folder))
    or io.is_within(file, report_path(folder))
    or Color.all.any(color => io.is_within(file, refocused_path(folder, color)))
}

// A file that has a result's name, but that no run seems to have written.
pub data Foreign { file: Text }

fn fail_if_foreign(folder: Path) {
  if io.exists(report_path(folder)) {
    if report.spacing_in(start_of(report_path(folder))) is not none { return }
    fail Foreign { file: report_path(folder).display() }
  }

  if io.stat(views_path(folder))?.kind == :folder { return }
  for color in Color.all {
    picture = refocused_path(folder, color)
    if io.exists(picture) { fail Foreign { file: picture.display() } }
  }
}

// A run's spacing line is far shorter than this.
const report_start_bytes = 4096

// The user's own file may be huge, or not be text, or be a pipe that would never end.
pub fn start_of(path: Path) -> Text {
  if io.stat(path)?.kind != :file { return "" }
  var start = [u8(0); report_start_bytes]
  size = io.open(path).read_at(0, edit start)
  start[..size].utf8_lossy()
}

// The disk takes longer than all the rest. So the views are written first, and it works on them
// while the focus is searched for.
pub fn save(folder: Path, plan: Plan) -> Unpicked {
  // Nothing in the folder changes until it's locked, and has been found to hold no foreign file.
  claim before fail_if_foreign(_) { is_locked(folder) }
  claim before io.make_folders(path, _) { path == folder or fail_if_foreign(folder) returned _ }

  // Nothing is removed until there's a views folder, which shows the next run whose picture this
  // is.
  claim before io.remove(_, _) {
    fail_if_foreign(folder) returned _
      and io.make_folders(views_path(folder), durable: true) returned _
  }

  // No result changes until the folder is locked, and its old report is gone for good.
  claim before io.remove(path, durable) {
    is_locked(folder) and ((path == report_path(folder) and durable) or has_no_report(folder))
  }

  claim before write_views(_, _, _) { is_locked(folder) and has_no_report(folder) }
  claim before io.save(_, _, _) { is_locked(folder) and has_no_report(folder) }

  // Neither the picture nor the report is saved unless all the views were written, and the frame
  // was still the same once the picture had been made.
  claim before io.save(_, _, _) {
    write_views returned _
      and develop returned _
      and Source.fail_if_changed(plan.field.raw) returned _
  }

  claim before Source.fail_if_changed(_) { write_views returned _ and develop returned _ }

  // The views, the picture and the report all come from this plan.
  claim before write_views(_, field, _) { identical(field, plan.field) }
  claim before develop(developed) { identical(developed, plan) }
  claim before io.save(path, bytes, _) {
    any develop returned done {
      (path == refocused_path(folder, plan.field.shape.color) and bytes == done.refocused.file)
        or (path == report_path(folder) and any report.full(reported) returned text {
          identical(reported, done) and bytes == text.bytes
        })
    }
  }

  // The report comes last, once no sync has failed and the picture is saved.
  claim before report.full(_) {
    io.sync(views_path(folder)) returned _
      and io.save(refocused_path(folder, plan.field.shape.color)) returned _
      and io.File.sync never failed
  }

  io.make_folders(folder)
  _lock = io.lock(lock_path(folder))
  fail_if_foreign(folder) catch io.Error(error) { fail Unreadable { error } }

  views = views_path(folder)
  io.make_folders(views)
  io.remove(report_path(folder))

  // An earlier run may have had more views, or another color.
  old_views = io.list_names(views).filter(name => is_view_name(name))
  _ = cores.map(old_views, name => io.remove("{views}/{name}", durable: false))
  for color in Color.all { io.remove(refocused_path(folder, color)) }

  // A view is open while it's written, while it waits in the queue and while it's synced.
  at_once = max(max_open_views() / 3, 1)
  (done, _) = with Unsynced = queue.Queue<io.File>.new(at_once) {
    tasks.all(
      () => {
        write_views(views, plan.field, min(at_once, max_group_views))
        queue.close(unsynced)
        developed = develop(plan)
        plan.field.raw.fail_if_changed()
        io.save(refocused_path(folder, plan.field.shape.color), developed.refocused.file)
        developed
      },
      () => tasks.map_index(min(min(at_once, max_syncs), plan.exposures.size), _ => {
        while queue.pop(unsynced) is :ok(file) { file.sync() }
      }),
    )
  }

  io.sync(views)
  io.save(report_path(folder), report.full(done))
  done
}

pub spec fn is_locked(folder: Path) -> Bool { io.lock(lock_path(folder), shared: false) returned _ }

spec fn has_no_report(folder: Path) -> Bool { io.remove(report_path(folder)) returned _ }

const max_syncs = 32
const max_group_views = 32

// A core separates this much of each view in a group at a time.
const piece_bytes = 64 * 1024

shared port Unsynced = queue.Queue<io.File> { handle }

fn unsynced(take request: queue.Request<io.File>) -> queue.Response<io.File> {
  Unsynced.handle(request)
}

fn write_views(views: Path, field: LightField, group_views: Side) {
  size = field.shape.file_size()
  starts = List.filled_by(size.ceil_div(piece_bytes), i => i * piece_bytes)
  for group in field.spacing.groups(group_views) {
    files = group.views().map(view => {
      io.create_new("{views}/{view_name(view, field.shape.color)}", replacing: none)
    })

    _ = cores.map(starts, start => {
      field.split(
        group,
        start,
        min(start + piece_bytes, size),
        (i, bytes) => files[i].write_at(start, bytes),
      )
    })

    for file in take files {
      if not queue.put(unsynced, file) { fail io.error(views, :canceled) }
    }

    _ = tasks.sleep(0s)  // This lets their syncs start.
  }
}

// The folder can be read, but doesn't hold the views of one finished run.
pub data Unusable { message: Text }

// A camera may have more views than a program can have open files.
fn max_open_views() -> Size {
  :ok(limit, _) = Process.resource_limit(:files) else return 0
  max(min(limit, 16_384) / 2 - 4 * cores.count() - 16, 0)
}

// A later run removes a view before it writes one of that name, so an open view keeps its pixels
// after the lock is gone.
pub fn open_views(folder: Path) -> Views {
  _lock = io.lock(lock_path(folder), shared: true)
  text = io.read_text(report_path(folder)) catch io.Error { reason: :missing, .. } {
    fail Unusable { message: "it has no report.txt, so no run has finished there" }
  }

  spacing = report.spacing_in(text) else fail Unusable { message: "its report.txt has no spacing" }

  // The spacing isn't trusted to size anything, since the report may have been edited.
  names = Set.of(io.list_names(views_path(folder)))
  color = if names.has(view_name(View { row: 0, column: 0 }, :rgb)) {
    Color.rgb
  } else {
    Color.gray
  }

  max_open = max_open_views()
  var views = List<Source>()
  for row in 0..spacing.y {
    for column in 0..spacing.x {
      name = view_name(View { row, column }, color)
      if not names.has(name) { fail Unusable { message: "{name} is missing" } }
      path: Path = "{views_path(folder)}/{name}"
      view = (if views.size < max_open {
        source.open(path)
      } else {
        source.load(path)
      }) catch Damaged(damage) {
        fail Unusable { message: "{name}: {damage.message}" }
      }

      if views.first() is some(first) and view.shape != first.shape {
        fail Unusable { message: "{name} differs from the first view in size, color or depth" }
      }

      views.push(view)
    }
  }

  shape = views[0].shape
  if Side.of(shape.width * spacing.x) is none or Side.of(shape.height * spacing.y) is none {
    fail Unusable { message: "its views are too large to have come from one frame" }
  }

  Views { sources: views, spacing }
}
