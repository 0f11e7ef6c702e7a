// Refocuses by shifting each view in proportion to its place in the cluster, and adding them up.
// The sum is scaled so that the white wall would come out as it does in the brightest view.
//
// Shifts are rounded to whole pixels. Interpolating would blur a view at most settings of the focus
// but not at the others, and the search for the sharpest would then favor those others.
import ./exposure { Aperture }
import ./light_field { LightField }
import ./picture { MaxValue, Picture, Side }

// How many pixels apart a thing in focus would be, in two views that are a whole cluster apart. At
// 0 the views aren't shifted. One step moves even the outermost view by less than half a pixel.
pub type Focus = Int where -max_focus <= it <= max_focus

pub const max_focus = 65_535

pub fn refocus(field: LightField, aperture: Aperture, focus: Focus) -> Picture {
  picture.from_lines(
    field.shape,
    (y, channel, edit line) => blend_line(field, aperture, focus, 0, y, channel, edit line),
  )
}

// focus * (place - middle) / spacing, to the nearest pixel. A half always goes up, so that views
// that are evenly spaced stay so.
fn shift(focus: Focus, place: Size, spacing: Side) -> Int {
  (focus * (2 * place + 1 - spacing) + spacing).floor_div(2 * spacing)
}

// The most views whose samples are sure to add up within an i32.
const batch_size = 1 << 15

// Fills `line` with one channel of row y of the refocused picture, from column `left` on.
pub fn blend_line(
  field: LightField,
  aperture: Aperture,
  focus: Focus,
  left: Size,
  y: Size,
  channel: Size,
  edit line: [u16],
) {
  // Floats hold these totals exactly, and unlike integers they can be divided in vectors.
  var totals = List.filled(line.size, 0.0), sums = List.filled(line.size, i32(0))
  for batch in aperture.views.chunks(batch_size) {
    for view in batch {
      source_y = (y + shift(focus, view.row, field.spacing.y)).clamp(0, field.shape.height - 1)
      source_x = left + shift(focus, view.column, field.spacing.x)
      add_shifted(edit sums, field.line(view, source_y, channel), source_x)
    }

    carry(edit sums, edit totals)
  }

  scale(totals, aperture.weight, field.shape.max_value, edit line)
}

// Adds `source[start + i]` to each `sums[i]`. Beyond its ends, the source repeats its end samples.
simd fn add_shifted(edit sums: [i32], source: [u16], start: Int) {
  require not source.is_empty()

  first = (-start).clamp(0, sums.size)
  end = (source.size - start).clamp(first, sums.size)
  for i in 0..first { sums[i] +%= i32(source[0]) }
  for i in first..end { sums[i] +%= i32(source[start + i]) }
  for i in end..sums.size { sums[i] +%= i32(source[source.size - 1]) }
}

simd fn carry(edit sums: [i32], edit totals: [F64]) {
  require sums.size == totals.size

  for i in 0..sums.size {
    totals[i] += F64(sums[i])
    sums[i] = 0
  }
}

// Rounds to the nearest value, and a half up. A highlight that overloads even the dim views clips.
simd fn scale(totals: [F64], weight: F64, max_value: MaxValue, edit line: [u16]) {
  require totals.size == line.size

  for i in 0..line.size {
    line[i] = u16((totals[i] / weight + 0.5).to_int_clamped(0, max_value))
  }
}
