// The folder of results: views/view-ROW-COLUMN.pgm, refocused.pgm and report.txt, or .ppm for
// color.
//
// The report is removed before anything else changes, and is saved last. So a folder that has one
// holds the whole of one run.
import cores
import io
import ./light_field { View }
import ./picture { Color }
import ./report
import ./unpick { Unpicked }

fn views_path(folder: Path) -> Path { "{folder}/views" }

fn report_path(folder: Path) -> Path { "{folder}/report.txt" }

fn refocused_path(folder: Path, color: Color) -> Path { "{folder}/refocused.{color.extension}" }

fn view_name(view: View, color: Color) -> Text {
  "view-{view.row.zero_pad(2)}-{view.column.zero_pad(2)}.{color.extension}"
}

fn is_view_name(name: Str) -> Bool {
  ["view", row, rest] = name.split('-').list() else return false
  view = View {
    row: Size.of(row.to_int() else return false) else return false,
    column: Size.of(rest.cut('.').0.to_int() else return false) else return false,
  }

  Color.all.any(color => name == view_name(view, color))
}

// Whether saving to the folder could replace or remove this file.
pub fn claims(folder: Path, file: Path) -> Bool {
  io.is_within(file, views_path(folder))
    or io.is_within(file, report_path(folder))
    or Color.all.any(color => io.is_within(file, refocused_path(folder, color)))
}

pub fn save(folder: Path, done: Unpicked) {
  views = views_path(folder)
  io.make_folders(views)
  _lock = io.lock("{folder}/")
  io.remove(report_path(folder))

  // An earlier run may have had more views, or another color.
  for name in io.list_names(views) {
    if is_view_name(name) { io.remove("{views}/{name}", durable: false) }
  }

  for color in Color.all { io.remove(refocused_path(folder, color)) }

  color = done.field.shape.color
  _ = cores.map(done.field.spacing.views(), view => {
    io.save("{views}/{view_name(view, color)}", done.field.picture_of(view).file)
  })

  io.save(refocused_path(folder, color), done.refocused.file)
  io.save(report_path(folder), report.full(done))
}
