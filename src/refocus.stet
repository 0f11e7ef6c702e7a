// Refocuses by shifting each view in proportion to its place in the cluster, and adding them up.
// The sum is scaled so that the white wall would come out as it does in the brightest view.
//
// Shifts are rounded to whole pixels. Interpolating would blur a view at most settings of the focus
// but not at the others, and the search for the sharpest would then favor those others.
import cores
import ./blender { Blender }
import ./exposure { Aperture }
import ./light_field { LightField }
import ./picture { Picture, Side }

// How many pixels apart a thing in focus would be, in two views that are a whole cluster apart. At
// 0 the views aren't shifted. One step moves even the outermost view by less than half a pixel.
pub type Focus = Int where -max_focus <= it <= max_focus

pub const max_focus = 65_535

// Each core blends this many rows at a time.
const band_height = 16

pub fn refocus(field: LightField, aperture: Aperture, focus: Focus) -> Picture {
  shape = field.shape
  tops = List.filled_by(shape.height.ceil_div(band_height), i => i * band_height)
  bands = cores.map(tops, top => {
    var blender = Blender(field, aperture, [focus], 0, shape.width)
    var line = blender.new_line(), samples = List<u16>()
    for y in top..min(top + band_height, shape.height) {
      blender.move_to(field, y)
      blender.blend(y, 0, edit line)
      samples.extend(line[..shape.row_samples()])
    }

    samples
  })

  picture.from_rows(
    shape,
    (y, edit row) => row.copy_from(bands[y / band_height].chunk(y % band_height, row.size)),
  )
}

// focus * (place - middle) / spacing, to the nearest pixel. A half always goes up, so that views
// that are evenly spaced stay so.
pub fn shift(focus: Focus, place: Size, spacing: Side) -> Int {
  (focus * (2 * place + 1 - spacing) + spacing).floor_div(2 * spacing)
}
