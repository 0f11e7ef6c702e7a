// The folder of results: views/view-ROW-COLUMN.pgm, refocused.pgm and report.txt, or .ppm for
// color.
//
// The report is removed before anything else changes, and is saved last. So a folder that has one
// holds the whole of one run.
import cores
import io
import unix { Process }
import ./light_field { Spacing, View }
import ./picture { Color, Damaged, Side }
import ./report
import ./source { Source }
import ./unpick { Unpicked }
import ./weave { Views }

fn views_path(folder: Path) -> Path { "{folder}/views" }

fn report_path(folder: Path) -> Path { "{folder}/report.txt" }

fn refocused_path(folder: Path, color: Color) -> Path { "{folder}/refocused.{color.extension}" }

fn view_name(view: View, color: Color) -> Text {
  "view-{view.row.zero_pad(2)}-{view.column.zero_pad(2)}.{color.extension}"
}

fn is_view_name(name: Str) -> Bool {
  ["view", row, rest] = name.split('-').list() else return false
  view = View {
    row: Size.of(row.to_int() else return false) else return false,
    column: Size.of(rest.cut('.').0.to_int() else return false) else return false,
  }

  Color.all.any(color => name == view_name(view, color))
}

// Whether saving to the folder could replace or remove this file.
pub fn would_replace(folder: Path, file: Path) -> Bool {
  io.is_within(file, views_path(folder))
    or io.is_within(file, report_path(folder))
    or Color.all.any(color => io.is_within(file, refocused_path(folder, color)))
}

pub fn save(folder: Path, done: Unpicked) {
  views = views_path(folder)
  io.make_folders(views)
  _lock = io.lock("{folder}/")
  io.remove(report_path(folder))

  // An earlier run may have had more views, or another color.
  for name in io.list_names(views) {
    if is_view_name(name) { io.remove("{views}/{name}", durable: false) }
  }

  for color in Color.all { io.remove(refocused_path(folder, color)) }

  color = done.field.shape.color
  _ = cores.map(done.field.spacing.groups(32), group => {
    done.field.split(group, 0, done.field.shape.file_size(), (i, bytes) => {
      io.save("{views}/{view_name(group.views()[i], color)}", bytes)
    })
  })

  done.field.raw.fail_if_changed()
  io.save(refocused_path(folder, color), done.refocused.file)
  io.save(report_path(folder), report.full(done))
}

// The folder can be read, but doesn't hold the views of one finished run.
pub data Unusable { message: Text }

// A camera may have more views than a program can have open files.
fn max_open_views() -> Size {
  :ok(limit, _) = Process.resource_limit(:files) else return 0
  max(min(limit, 16_384) / 2 - 4 * cores.count() - 16, 0)
}

// A later run removes a view before it writes one of that name, so an open view keeps its pixels
// after the lock is gone.
pub fn open_views(folder: Path) -> Views {
  _lock = io.lock("{folder}/", shared: true)
  text = io.read_text(report_path(folder)) catch io.Error { reason: :missing, .. } {
    fail Unusable { message: "it has no report.txt, so no run has finished there" }
  }

  spacing = report.spacing_in(text) else fail Unusable { message: "its report.txt has no spacing" }

  // The spacing isn't trusted to size anything, since the report may have been edited.
  names = Set.of(io.list_names(views_path(folder)))
  color = if names.has(view_name(View { row: 0, column: 0 }, :rgb)) {
    Color.rgb
  } else {
    Color.gray
  }

  max_open = max_open_views()
  var views = List<Source>()
  for row in 0..spacing.y {
    for column in 0..spacing.x {
      name = view_name(View { row, column }, color)
      if not names.has(name) { fail Unusable { message: "{name} is missing" } }
      path: Path = "{views_path(folder)}/{name}"
      view = (if views.size < max_open {
        source.open(path)
      } else {
        source.load(path)
      }) catch Damaged(damage) {
        fail Unusable { message: "{name}: {damage.message}" }
      }

      if views.first() is some(first) and view.shape != first.shape {
        fail Unusable { message: "{name} differs from the first view in size, color or depth" }
      }

      views.push(view)
    }
  }

  shape = views[0].shape
  if Side.of(shape.width * spacing.x) is none or Side.of(shape.height * spacing.y) is none {
    fail Unusable { message: "its views are too large to have come from one frame" }
  }

  Views { sources: views, spacing }
}
