// The folder of results: views/view-ROW-COLUMN.pgm, refocused.pgm and report.txt, or .ppm for
// color. refocus_folder.stet saves those, and weave_folder.stet reads them.
import cores
import unix { Process }
import ./light_field { View }
import ./picture { Color }
import ./spared { is_within }

pub const views_name = "views"
pub const report_name = "report.txt"

// A path can't be filled in from those two. It would count the name as data, and be denied if
// that's a link that leaves the folder. With a Literal, check can't trace it to the limits.
fn views_path(folder: Path) -> Path { "{folder}/views" }
fn report_path(folder: Path) -> Path { "{folder}/report.txt" }

expect views_path("out").display() == "out/{views_name}"
expect report_path("out").display() == "out/{report_name}"

pub fn refocused_name(color: Color) -> Text { "refocused.{color.extension}" }

pub fn view_name(view: View, color: Color) -> Text {
  "view-{view.row.zero_pad(2)}-{view.column.zero_pad(2)}.{color.extension}"
}

pub fn is_view_name(name: Str) -> Bool {
  ["view", row, rest] = name.split('-').list() else return false
  view = View {
    row: Size.of(row.to_int() else return false) else return false,
    column: Size.of(rest.cut('.').0.to_int() else return false) else return false,
  }

  Color.all.any(color => name == view_name(view, color))
}

// Whether saving to the folder could replace or remove this file.
pub fn would_replace(folder: Path, file: Path) -> Bool {
  is_within(file, views_path(folder))
    or is_within(file, report_path(folder))
    or Color.all.any(color => is_within(file, "{folder}/{refocused_name(color)}"))
}

// A camera may have more views than a program can have open files.
pub fn max_open_views() -> Size {
  :ok(limit, _) = Process.resource_limit(:files) else return 0
  max(min(limit, 16_384) / 2 - 4 * cores.count() - 16, 0)
}
