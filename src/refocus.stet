// Refocuses by shifting each view in proportion to its place in the cluster, and adding them up.
// What the sum has above the black level is scaled so that the white wall would come out as it does
// in the brightest view.
//
// Shifts are rounded to whole pixels. Interpolating would blur a view at most settings of the focus
// but not at the others, and the search for the sharpest would then favor those others.
import cores
import ./blender { Blender }
import ./exposure { Aperture, BlackLevel, Weight }
import ./light_field { LightField, View }
import ./picture { MaxValue, Picture, Side }

// How many pixels apart a thing in focus would be, in two views that are a whole cluster apart. At
// 0 the views aren't shifted. One step moves even the outermost view by less than half a pixel.
pub type Focus = Int where -max_focus <= it <= max_focus

pub const max_focus = 65_535

// One sample of the picture at this focus, if `frame` is the raw file. It reads no view but the
// aperture's, and each of those once.
pub spec fn refocused_sample(
  field: LightField,
  frame: [u8],
  aperture: Aperture,
  focus: Int,
  x: Int,
  y: Int,
  channel: Int,
) -> Int {
  opaque

  claim 0 <= result <= field.shape.max_value

  scaled(
    total_of(field, frame, aperture.views, focus, x, y, channel)
      - aperture.black_level * aperture.views.size,
    aperture.weight,
    aperture.black_level,
    field.shape.max_value,
  )
}

pub spec fn total_of(
  field: LightField,
  frame: [u8],
  views: [View],
  focus: Int,
  x: Int,
  y: Int,
  channel: Int,
) -> Int {
  claim 0 <= result <= 65_535 * views.size

  views.sum(view => {
    across = x + exact_shift(focus, view.column, field.spacing.x)
    down = y + exact_shift(focus, view.row, field.spacing.y)
    field.sample(frame, view.row, view.column, across, down, channel)
  })
}

// `light` is the views' total above the black level, and is negative where noise takes it below.
pub spec fn scaled(
  light: Int,
  weight: Weight,
  black_level: BlackLevel,
  max_value: MaxValue,
) -> Int {
  (unclipped(light, weight) + black_level).clamp(0, max_value)
}

pub spec fn unclipped(light: Int, weight: Weight) -> Int {
  // It's within a half of light * brightest / total, and above it if that's just halfway.
  claim -weight.total < 2 * (result * weight.total - light * weight.brightest) <= weight.total

  (2 * light * weight.brightest + weight.total).floor_div(2 * weight.total)
}

pub spec fn exact_shift(focus: Int, place: Int, spacing: Side) -> Int {
  opaque

  // It's within half a pixel of focus * (place - middle) / spacing.
  claim -spacing < 2 * spacing * result - focus * (2 * place - (spacing - 1)) <= spacing

  (focus * (2 * place + 1 - spacing) + spacing).floor_div(2 * spacing)
}

pub spec fn is_refocused(
  image: Picture,
  field: LightField,
  frame: [u8],
  aperture: Aperture,
  focus: Int,
) -> Bool {
  channels = field.shape.color.channels
  image.shape == field.shape
    and image.file.starts_with(field.shape.header())
    and image.file.size == field.shape.header().size + field.shape.row_bytes() * field.shape.height
    and every y in 0..field.shape.height {
      every i in 0..field.shape.width * channels {
        image.sample(y, i)
          == refocused_sample(field, frame, aperture, focus, i / channels, y, i % channels)
      }
    }
}

// Each core blends this many rows at a time.
const band_height = 16

pub fn refocus(field: LightField, aperture: Aperture, focus: Focus) -> Picture {
  claim every frame: List<u8> {
    if succeeds and field.raw.holds(frame) { is_refocused(result, field, frame, aperture, focus) }
  }

  shape = field.shape
  tops = List<Size>.filled_by(shape.height.ceil_div(band_height), i => i * band_height)
  bands = cores.map(tops, top => refocus_band(field, aperture, focus, top))
  prove every frame: List<u8> {
    if field.raw.holds(frame) {
      every i in 0..tops.size { is_band(bands[i], field, frame, aperture, focus, tops[i]) }
    }
  }

  prove every frame: List<u8> {
    every y in 0..shape.height {
      if field.raw.holds(frame) {
        bands[y / band_height].get(y % band_height) is some(row)
          and is_row(row, field, frame, aperture, focus, y)
      }
    }
  }

  picture.from_rows(shape, y => bands[y / band_height][y % band_height])
}

fn refocus_band(field: LightField, aperture: Aperture, focus: Focus, top: Size) -> List<List<u16>> {
  claim every frame: List<u8> {
    if succeeds and field.raw.holds(frame) { is_band(result, field, frame, aperture, focus, top) }
  }

  shape = field.shape
  var blender = Blender(field, aperture, [focus], 0, shape.width)
  var line = blender.new_line(), rows = List<List<u16>>()
  spec strip = blender.strip
  for y in top..min(top + band_height, shape.height) {
    invariant identical(blender.strip, strip) and rows.size == y - top
    invariant every frame: List<u8> {
      if field.raw.holds(frame) {
        blender.has_lines(frame)
          and every i, row in rows { is_row(row, field, frame, aperture, focus, top + i) }
      }
    }

    blender.move_to(field, y)
    blender.blend(0, edit line)
    rows.push(line[..shape.row_samples()])
  }

  rows
}

spec fn is_band(
  rows: [List<u16>],
  field: LightField,
  frame: [u8],
  aperture: Aperture,
  focus: Int,
  top: Int,
) -> Bool {
  opaque

  rows.size == (field.shape.height - top).clamp(0, band_height)
    and every i, row in rows { is_row(row, field, frame, aperture, focus, top + i) }
}

spec fn is_row(
  row: [u16],
  field: LightField,
  frame: [u8],
  aperture: Aperture,
  focus: Int,
  y: Int,
) -> Bool {
  channels = field.shape.color.channels
  row.size == field.shape.width * channels and every i, sample in row {
    sample == refocused_sample(field, frame, aperture, focus, i / channels, y, i % channels)
  }
}

// focus * (place - middle) / spacing, to the nearest pixel. A half always goes up, so that views
// that are evenly spaced stay so.
pub fn shift(focus: Focus, place: Size, spacing: Side) -> Int {
  claim result == exact_shift(focus, place, spacing)

  (focus * (2 * place + 1 - spacing) + spacing).floor_div(2 * spacing)
}

// Whether each of this view's samples is `gain` more in the `other` frame.
pub spec fn is_brighter_by(
  field: LightField,
  frame: [u8],
  other: [u8],
  view: View,
  gain: Int,
) -> Bool {
  (across, down) = (field.grid.x, field.grid.y)
  every x in 0..across.count {
    every y in 0..down.count {
      every channel in 0..field.shape.color.channels {
        (left, top) = (across.offset + x * across.spacing, down.offset + y * down.spacing)
        field.raw.sample(other, left + view.column, top + view.row, channel)
          == field.raw.sample(frame, left + view.column, top + view.row, channel) + gain
      }
    }
  }
}

// Two frames that differ only outside the aperture's views give the same picture.
pub proof fn picture_ignores_other_views(
  field: LightField,
  frame: [u8],
  other: [u8],
  aperture: Aperture,
  focus: Int,
  x: Int,
  y: Int,
  channel: Int,
) {
  require every view in aperture.views { is_brighter_by(field, frame, other, view, 0) }
  require 0 <= channel < field.shape.color.channels
  claim refocused_sample(field, other, aperture, focus, x, y, channel)
    == refocused_sample(field, frame, aperture, focus, x, y, channel)

  total_gains(
    field,
    frame,
    other,
    aperture.views,
    View { row: 0, column: 0 },
    0,
    focus,
    x,
    y,
    channel,
  )
}

// A black level that's in every sample, and is given, is just added to the picture, unless it
// clips.
pub proof fn picture_keeps_black_level(
  field: LightField,
  frame: [u8],
  lifted: [u8],
  aperture: Aperture,
  level: BlackLevel,
  focus: Int,
  x: Int,
  y: Int,
  channel: Int,
) {
  spec given = Aperture { ..aperture, black_level: level }

  require aperture.black_level == 0, 0 <= channel < field.shape.color.channels
  require every view in aperture.views { is_brighter_by(field, frame, lifted, view, level) }
  require 0
    <= unclipped(total_of(field, frame, aperture.views, focus, x, y, channel), aperture.weight)
    <= field.shape.max_value - level

  claim refocused_sample(field, lifted, given, focus, x, y, channel)
    == refocused_sample(field, frame, aperture, focus, x, y, channel) + level

  total_lifts(field, frame, lifted, aperture.views, level, focus, x, y, channel)
}

proof fn total_lifts(
  field: LightField,
  frame: [u8],
  lifted: [u8],
  views: [View],
  level: Int,
  focus: Int,
  x: Int,
  y: Int,
  channel: Int,
) {
  require every view in views { is_brighter_by(field, frame, lifted, view, level) }
  require 0 <= channel < field.shape.color.channels
  claim total_of(field, lifted, views, focus, x, y, channel)
    == total_of(field, frame, views, focus, x, y, channel) + level * views.size

  last = views.last() else return
  total_lifts(field, frame, lifted, views[..views.size - 1], level, focus, x, y, channel)
  total_gains(field, frame, lifted, [last], last, level, focus, x, y, channel)
}

// Light that's added to one view reaches every sample's total, once for each time that the view is
// listed. So no bright view is dropped, even at an edge or at a far focus.
pub proof fn total_gains(
  field: LightField,
  frame: [u8],
  other: [u8],
  views: [View],
  lit: View,
  gain: Int,
  focus: Int,
  x: Int,
  y: Int,
  channel: Int,
) {
  require every view in views {
    is_brighter_by(field, frame, other, view, if view == lit { gain } else { 0 })
  }

  require 0 <= channel < field.shape.color.channels
  claim total_of(field, other, views, focus, x, y, channel)
    == total_of(field, frame, views, focus, x, y, channel) + gain * views.count_of(lit)

  if views.size == 0 { return }
  last = views[views.size - 1]
  total_gains(field, frame, other, views[..views.size - 1], lit, gain, focus, x, y, channel)
  across = x + exact_shift(focus, last.column, field.spacing.x)
  down = y + exact_shift(focus, last.row, field.spacing.y)
  unfold field.sample(frame, last.row, last.column, across, down, channel)
  unfold field.sample(other, last.row, last.column, across, down, channel)
}
