// Shifts the bright views and adds them up, at several settings of the focus.
//
// A Blender works down a strip of the picture. It keeps just the lines of each view that the
// current row needs at some focus, so they stay in the core's cache and are read from the frame
// only once.
part proofs/blender

import ./exposure { Aperture, BlackLevel }
import ./light_field { LightField, Stretch, View }
import ./mixer { block_samples, is_all_zeros, mix, sum_at }
import ./picture { Shape, Side }
import ./refocus { Focus, exact_shift, refocused_sample, scaled, shift, total_of }
import ./scaler { Scaler, Total }

// The bright views of one row of the cluster, whose lines come from one row of the frame.
data ViewRow {
  row: Size,
  first_column: Size,
  columns: Side,  // up to the last bright one
  first_view: Size,
  views: Side,
  shifts: List<Int>,  // down, at each focus
  least_shift: Int,

  // It has a ring of this many slots in `start..end`. A slot has a line for each of the columns.
  slots: Side,
  start: Size,
  end: Size,
}

// Every line has the same columns of its view, which repeats its edge pixels beyond its edges.
// A sample takes two bytes here, with the high one first, whatever it takes in the frame.
data Span { left: Int, width: Side, bytes: Size }

// What a Blender was made for.
pub spec data Strip {
  field: LightField,
  aperture: Aperture,
  focuses: List<Focus>,
  left: Size,
  width: Side,
}

pub type Blender {
  pub readonly strip: ProofOnly<Strip>,
  pub readonly y: Size? = none,  // the row that it has been moved to
  shape: Shape,                  // of each view
  scaler: Scaler,
  black_level: BlackLevel,
  rows: List<ViewRow>,
  span: Span,
  lines: List<u8>,

  // At each focus, where each view's shifted strip would start in a slot that had every column.
  places: List<List<Size>>,

  // Scratch space, which is kept so that nothing is allocated for each row.
  frame_bytes: List<u8> = [],
  starts: List<Size>,
  sums: List<i32>,
  totals: List<Total>,
}
  claim @shape == @strip.field.shape and @scaler.weight == @strip.aperture.weight
  claim @black_level == @strip.aperture.black_level
  claim are_rows(@strip, @rows, @span.bytes, @strip.aperture.views.size, @lines.size)
  claim are_places(@strip, @span, @places)
  claim @starts.size == @strip.aperture.views.size and is_all_zeros(@totals)
  claim @sums.size >= @strip.width * @shape.color.channels

// The strip has `width` columns from `left` on.
pub fn Blender.new(
  field: LightField,
  aperture: Aperture,
  focuses: [Focus],
  left: Size,
  width: Side,
) -> Blender {
  require not focuses.is_empty(), not aperture.views.is_empty()
  claim identical(result.strip, Strip { field, aperture, focuses, left, width })
    and result.y is none

  spec strip = Strip { field, aperture, focuses, left, width }

  // A longer shift than this would find the same edge pixels.
  shifts = focuses.map(focus => aperture.views.map(view => {
    shift(focus, view.column, field.spacing.x).clamp(1 - left - width, field.shape.width - 1 - left)
  }))

  least = lowest(shifts.map(at_focus => lowest(at_focus)))
  spread = highest(shifts.map(at_focus => highest(at_focus))) - least
  pixel_bytes = 2 * field.shape.color.channels
  samples = (width * field.shape.color.channels).round_up(block_samples)
  span = Span {
    left: left + least,
    width: width + spread,
    bytes: 2 * samples + spread * pixel_bytes,
  }

  places = shifts.map(at_focus => List<Size>.filled_by(at_focus.size, i => {
    aperture.views[i].column * span.bytes + (at_focus[i] - least) * pixel_bytes
  }))

  prove every f in 0..focuses.size {
    every i in 0..aperture.views.size {
      shifts[f][i] == strip.across(f, i) and least <= shifts[f][i] <= least + spread
    }
  }

  prove are_places(strip, span, places)

  var rows = List<ViewRow>(), first: Size = 0, size: Size = 0
  while first < aperture.views.size {
    invariant are_rows(strip, rows, span.bytes, first, size)

    row = ViewRow(field, aperture.views, first, focuses, size, span.bytes)
    (first, size) = (first + row.views, row.end)
    rows.push(row)
  }

  Blender {
    strip: proof_only(strip),
    shape: field.shape,
    scaler: Scaler(aperture.weight),
    black_level: aperture.black_level,
    rows,
    span,
    lines: List.filled(size, u8(0)),
    places,
    starts: List.filled(aperture.views.size, 0),
    sums: List.filled(samples, i32(0)),
    totals: List.filled(samples, 0),
  }
}

// Takes the views from `first_view` on that are in the same row.
fn ViewRow.new(
  field: LightField,
  views: [View],
  first_view: Size,
  focuses: [Focus],
  start: Size,
  line_bytes: Size,
) -> ViewRow {
  claim result.first_view == first_view and result.start == start
  claim result.is_for(field, views, focuses, line_bytes)

  (row, rest) = (views[first_view].row, views[first_view..])
  columns =
    rest[..rest.find_where(view => view.row != row) else rest.size].map(view => Int(view.column))
  (first_column, count) = (lowest(columns), highest(columns) - lowest(columns) + 1)
  shifts = focuses.map(focus => shift(focus, row, field.spacing.y))
  slots = min(highest(shifts) - lowest(shifts) + 1, field.shape.height)

  ViewRow {
    row,
    first_column,
    columns: count,
    first_view,
    views: columns.size,
    least_shift: lowest(shifts),
    shifts,
    slots,
    start,
    end: start + slots * count * line_bytes,
  }
}

fn lowest(numbers: [Int]) -> Int {
  claim every number in numbers { result <= number }

  numbers.min() else panic("there's a view and a focus")
}

fn highest(numbers: [Int]) -> Int {
  claim every number in numbers { number <= result }

  numbers.max() else panic("there's a view and a focus")
}

// Returns room for a row of the strip, and for the rest of its last block.
pub fn Blender.new_line(self) -> List<u16> { List.filled(@sums.size, u16(0)) }

// Whether it has the lines of this frame that its row needs.
pub spec fn Blender.has_lines(self, frame: [u8]) -> Bool {
  y = @y else return true
  every row in @rows { row.is_loaded(@strip.field, frame, @span, y, @lines) }
}

// Loads what row y needs at every focus. Rows have to be taken from the top down.
pub fn Blender.move_to(edit self, field: LightField, y: Size) {
  require (@y else 0) <= y
  proved require identical(field, @strip.field)
  claim identical(@strip, old @strip)
  claim if succeeds { @y == y }
  claim every frame: List<u8> {
    if succeeds and field.raw.holds(frame) and (old self).has_lines(frame) { @has_lines(frame) }
  }

  for done, row in @rows {
    invariant every frame: List<u8> {
      if field.raw.holds(frame) and (old self).has_lines(frame) {
        every i, other in @rows {
          if i < done {
            other.is_loaded(field, frame, @span, y, @lines)
          } else if @y is some(last) {
            other.is_loaded(field, frame, @span, last, @lines)
          }
        }
      }
    }

    row.load(field, @span, @y, y, edit @frame_bytes, edit @lines[row.start..row.end])
  }

  @y = y
}

// Row y of the strip needs these views' lines from `top` up to `bottom`.
fn ViewRow.top(self, y: Size, height: Side) -> Size { (y + @least_shift).clamp(0, height - 1) }

fn ViewRow.bottom(self, y: Size, height: Side) -> Size { min(@top(y, height) + @slots, height) }

// Loads the lines that row y needs, and that the ring doesn't have from row `last`.
inline fn ViewRow.load(
  self,
  field: LightField,
  span: Span,
  last: Size?,
  y: Size,
  edit scratch: List<u8>,
  edit ring: [u8],
) {
  proved require span.fits(field), (last else 0) <= y, ring.size == @slots * @columns * span.bytes
  claim every frame: List<u8> {
    if succeeds
        and field.raw.holds(frame)
        and (last is not some(earlier) or @has_ring(field, frame, span, earlier, old ring)) {
      @has_ring(field, frame, span, y, ring)
    }
  }

  height = field.shape.height
  top = @top(y, height)
  first = if last is some(earlier) { max(top, @bottom(earlier, height)) } else { top }
  for source_y in first..@bottom(y, height) {
    invariant every frame: List<u8> {
      if field.raw.holds(frame)
          and (last is not some(earlier) or @has_ring(field, frame, span, earlier, old ring)) {
        every loaded in top..source_y {
          @has_slot(field, frame, span, loaded, @slot_in(ring, span, loaded))
        }
      }
    }

    spec before = ring
    @load_slot(
      field,
      span,
      source_y,
      edit scratch,
      edit ring.chunk(source_y % @slots, @columns * span.bytes),
    )
    prove every loaded in top..source_y {
      @slot_in(ring, span, loaded) == @slot_in(before, span, loaded)
    } by {
      keeps_other_slot(self, span, before, ring, loaded, source_y)
    }
  }
}

inline fn ViewRow.load_slot(
  self,
  field: LightField,
  span: Span,
  y: Size,
  edit scratch: List<u8>,
  edit slot: [u8],
) {
  proved require span.fits(field), slot.size == @columns * span.bytes
  claim every frame: List<u8> {
    if succeeds and field.raw.holds(frame) { @has_slot(field, frame, span, y, slot) }
  }

  pixel_bytes = 2 * field.shape.color.channels
  left = max(span.left, 0)
  width = min(span.left + span.width, field.shape.width) - left
  (start, end) = ((left - span.left) * pixel_bytes, (left - span.left + width) * pixel_bytes)
  stretch = Stretch { row: @row, first_column: @first_column, columns: @columns, left, width }
  field.read_deep_lines(stretch, y, edit scratch, edit slot[start..], span.bytes)
  spec inside = slot
  prove 0 <= start < end <= span.width * pixel_bytes by { cases field.shape.color }
  prove every frame: List<u8> {
    every column in 0..@columns {
      if field.raw.holds(frame) {
        field.is_deep_line(
          frame,
          @row,
          @first_column + column,
          left,
          y,
          line_in(inside, field, span, column)[start..end],
        )
      }
    }
  } by {
    mul_monotonic(column + 1, @columns, span.bytes)
    prove line_in(inside, field, span, column)[start..end]
      == inside[start..][
        column * span.bytes..column * span.bytes + width * 2 * field.shape.color.channels
      ]
  }

  if width == span.width { return }
  for column in 0..@columns {
    invariant slot[column * span.bytes..] == inside[column * span.bytes..]
    invariant every done in 0..column {
      has_edges(
        line_in(inside, field, span, done),
        line_in(slot, field, span, done),
        start,
        end,
        pixel_bytes,
      )
    }

    spec before = slot
    line = column * span.bytes
    repeat_edges(edit slot[line..line + span.width * pixel_bytes], start, end, pixel_bytes)
    prove every done in 0..column {
      line_in(slot, field, span, done) == line_in(before, field, span, done)
    } by {
      mul_monotonic(done + 1, column, span.bytes)
    }
  }

  prove every frame: List<u8> {
    every column in 0..@columns {
      if field.raw.holds(frame) {
        field.is_deep_line(
          frame,
          @row,
          @first_column + column,
          span.left,
          y,
          line_in(slot, field, span, column),
        )
      }
    }
  } by {
    if field.raw.holds(frame) {
      edges_repeat(
        field,
        frame,
        @row,
        @first_column + column,
        span,
        y,
        line_in(inside, field, span, column),
        line_in(slot, field, span, column),
      )
    }
  }
}

fn repeat_edges(edit line: [u8], start: Size, end: Size, pixel_bytes: Side) {
  proved require pixel_bytes == 2 or pixel_bytes == 6, start < end <= line.size
  proved require every at in [start, end, line.size] { in_pixel(at, pixel_bytes) == 0 }
  claim has_edges(old line, line, start, end, pixel_bytes)

  for channel in 0..pixel_bytes by 2 {
    invariant has_some_edges(old line, line, start, end, pixel_bytes, channel, 0)

    (first, last) = (line.load_le16(start + channel), line.load_le16(end - pixel_bytes + channel))
    prove first == (old line).load_le16(start + channel)
      and last == (old line).load_le16(end - pixel_bytes + channel)
    for at in channel..start by pixel_bytes {
      invariant in_pixel(at, pixel_bytes) == channel
      invariant has_some_edges(old line, line, start, end, pixel_bytes, channel, at)

      line.store_le16(at, first)
    }

    for at in end + channel..line.size by pixel_bytes {
      invariant in_pixel(at, pixel_bytes) == channel
      invariant has_some_edges(old line, line, start, end, pixel_bytes, channel, at)

      line.store_le16(at, last)
    }
  }
}

// Fills `line` with the row that it has been moved to, at the focus with this index.
pub simd fn Blender.blend(edit self, focus_index: Size, edit line: [u16]) {
  require focus_index < @places.size
  spec field = old @strip.field
  spec aperture = old @strip.aperture
  spec focuses = old @strip.focuses
  spec left = old @strip.left
  spec width = old @strip.width
  spec channels = field.shape.color.channels
  claim identical(@strip, old @strip) and @y == old @y and line.size >= width * channels
  claim every frame: List<u8> {
    if (old self).has_lines(frame) {
      @has_lines(frame) and @y is some(y) and every i in 0..width * channels {
        line[i] == refocused_sample(
          field,
          frame,
          aperture,
          focuses[focus_index],
          left + i / channels,
          y,
          i % channels,
        )
      }
    }
  }

  y = @y else panic("it has been moved to a row")
  for done, row in @rows {
    invariant every frame: List<u8> {
      every view in 0..views_before(@rows, done) {
        if (old self).has_lines(frame) {
          is_start(@strip, frame, @lines, focus_index, y, view, @starts[view])
        }
      }
    }

    source_y = (y + row.shifts[focus_index]).clamp(0, @shape.height - 1)
    slot = row.start + (source_y % row.slots * row.columns - row.first_column) * @span.bytes
    (first, end) = (row.first_view, row.first_view + row.views)
    edit starts = @starts[first..end]
    for i, place in @places[focus_index][first..end] { starts[i] = slot + place }
    prove every frame: List<u8> {
      every view in first..end {
        if (old self).has_lines(frame) {
          is_start(@strip, frame, @lines, focus_index, y, view, @starts[view])
        }
      }
    } by {
      if (old self).has_lines(frame) {
        finds_start(@strip, frame, @span, @places, row, @lines, focus_index, y, view, @starts[view])
      }
    }
  }

  mix(@lines, @starts, @scaler, @black_level, @shape.max_value, edit @sums, edit @totals, edit line)
  prove every frame: List<u8> {
    every i in 0..width * channels {
      if (old self).has_lines(frame) {
        line[i] == refocused_sample(
          field,
          frame,
          aperture,
          focuses[focus_index],
          left + i / channels,
          y,
          i % channels,
        )
      }
    }
  } by {
    if (old self).has_lines(frame) { adds_up(@strip, frame, @lines, @starts, focus_index, y, i) }
  }
}
