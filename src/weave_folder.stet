// Opens the views in a folder that refocus has saved, so that they can be woven.
import io
import ./folder { max_open_views, report_name, view_name, views_name }
import ./light_field { View }
import ./open_folder { OpenFolder }
import ./picture { Color, Damaged, Side }
import ./report
import ./source { Source }
import ./weave { Views }

// The folder can be read, but doesn't hold the views of one finished run.
pub data Unusable { message: Text }

// A later run removes a view before it writes one of that name, so an open view keeps its pixels
// after the lock is gone.
pub fn open_views(from: OpenFolder) -> Views {
  _lock = from.files.lock(shared: true)
  from.fail_if_moved()
  text = from.files.read_text(from.follow(report_name)) catch io.Error { reason: :missing, .. } {
    fail Unusable { message: "it has no report.txt, so no run has finished there" }
  }

  spacing = report.spacing_in(text) else fail Unusable { message: "its report.txt has no spacing" }

  // The spacing isn't trusted to size anything, since the report may have been edited.
  place = from.subfolder(views_name)
  names = Set.of(place.files.list_names())
  color = if names.has(view_name(View { row: 0, column: 0 }, :rgb)) {
    Color.rgb
  } else {
    Color.gray
  }

  max_open = max_open_views()
  var views = List<Source>()
  for row in 0..spacing.y {
    for column in 0..spacing.x {
      name = view_name(View { row, column }, color)
      if not names.has(name) { fail Unusable { message: "{name} is missing" } }
      file = place.files.open(place.follow(name))
      view = (if views.size < max_open {
        source.of_file(file)
      } else {
        source.load(file)
      }) catch Damaged(damage) {
        fail Unusable { message: "{name}: {damage.message}" }
      }

      if views.first() is some(first) and view.shape != first.shape {
        fail Unusable { message: "{name} differs from the first view in size, color or depth" }
      }

      views.push(view)
    }
  }

  shape = views[0].shape
  if Side.of(shape.width * spacing.x) is none or Side.of(shape.height * spacing.y) is none {
    fail Unusable { message: "its views are too large to have come from one frame" }
  }

  Views { sources: views, spacing }
}
