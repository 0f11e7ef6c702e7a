// Refocuses by shifting each view in proportion to its place in the cluster, and adding them up.
// The sum is scaled so that the white wall would come out as it does in the brightest view.
//
// Shifts are rounded to whole pixels. Interpolating would blur a view at most settings of the focus
// but not at the others, and the search for the sharpest would then favor those others.
import cores
import ./blender { Blender }
import ./exposure { Aperture }
import ./light_field { LightField, View }
import ./picture { MaxValue, Picture, Side }

// How many pixels apart a thing in focus would be, in two views that are a whole cluster apart. At
// 0 the views aren't shifted. One step moves even the outermost view by less than half a pixel.
pub type Focus = Int where -max_focus <= it <= max_focus

pub const max_focus = 65_535

// One sample of the picture at this focus, if `frame` is the raw file. It reads no view but the
// aperture's, and each of those once.
pub spec fn refocused_sample(
  field: LightField,
  frame: [u8],
  aperture: Aperture,
  focus: Int,
  x: Int,
  y: Int,
  channel: Int,
) -> Int {
  opaque

  claim 0 <= result <= field.shape.max_value

  scaled(
    total_of(field, frame, aperture.views, focus, x, y, channel),
    aperture.weight,
    field.shape.max_value,
  )
}

pub spec fn total_of(
  field: LightField,
  frame: [u8],
  views: [View],
  focus: Int,
  x: Int,
  y: Int,
  channel: Int,
) -> Int {
  claim 0 <= result <= 65_535 * views.size

  views.sum(view => {
    across = x + exact_shift(focus, view.column, field.spacing.x)
    down = y + exact_shift(focus, view.row, field.spacing.y)
    field.sample(frame, view.row, view.column, across, down, channel)
  })
}

pub spec fn scaled(total: Int, weight: F64, max_value: MaxValue) -> Int {
  require 0 <= total <= 1 << 48

  (F64(total) / weight + 0.5).to_int_clamped(0, max_value)
}

pub spec fn exact_shift(focus: Int, place: Int, spacing: Side) -> Int {
  opaque

  // It's within half a pixel of focus * (place - middle) / spacing.
  claim -spacing < 2 * spacing * result - focus * (2 * place - (spacing - 1)) <= spacing

  (focus * (2 * place + 1 - spacing) + spacing).floor_div(2 * spacing)
}

// Each core blends this many rows at a time.
const band_height = 16

pub fn refocus(field: LightField, aperture: Aperture, focus: Focus) -> Picture {
  shape = field.shape
  tops = List.filled_by(shape.height.ceil_div(band_height), i => i * band_height)
  bands = cores.map(tops, top => {
    var blender = Blender(field, aperture, [focus], 0, shape.width)
    var line = blender.new_line(), samples = List<u16>()
    for y in top..min(top + band_height, shape.height) {
      blender.move_to(field, y)
      blender.blend(0, edit line)
      samples.extend(line[..shape.row_samples()])
    }

    samples
  })

  picture.from_rows(
    shape,
    (y, edit row) => row.copy_from(bands[y / band_height].chunk(y % band_height, row.size)),
  )
}

// focus * (place - middle) / spacing, to the nearest pixel. A half always goes up, so that views
// that are evenly spaced stay so.
pub fn shift(focus: Focus, place: Size, spacing: Side) -> Int {
  claim result == exact_shift(focus, place, spacing)

  (focus * (2 * place + 1 - spacing) + spacing).floor_div(2 * spacing)
}
