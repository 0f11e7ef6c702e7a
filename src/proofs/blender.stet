// Why the blender's lines add up to the refocused picture.
part of blender

// How far a view is shifted across at a focus, but no farther than finds the same edge pixels.
spec fn Strip.across(self, focus: Int, view: Int) -> Int {
  require 0 <= focus < @focuses.size, 0 <= view < @aperture.views.size

  exact_shift(@focuses[focus], @aperture.views[view].column, @field.spacing.x)
    .clamp(1 - @left - @width, @field.shape.width - 1 - @left)
}

// Its lines have room for its columns, and some of those are inside the views.
spec fn Span.fits(self, field: LightField) -> Bool {
  @left < field.shape.width
    and @left + @width > 0
    and @width * 2 * field.shape.color.channels <= @bytes
}

spec fn are_places(strip: Strip, span: Span, places: [List<Size>]) -> Bool {
  span.fits(strip.field) and places.size == strip.focuses.size and every focus, at_focus in places {
    at_focus.size == strip.aperture.views.size and every view, place in at_focus {
      skipped = strip.left + strip.across(focus, view) - span.left
      0 <= skipped <= span.width - strip.width
        and place
          == strip.aperture.views[view].column * span.bytes
            + skipped * 2 * strip.field.shape.color.channels
    }
  }
}

spec fn ViewRow.is_for(
  self,
  field: LightField,
  views: [View],
  focuses: [Focus],
  line_bytes: Int,
) -> Bool {
  @first_view + @views <= views.size
    and (every i in @first_view..@first_view + @views {
      views[i].row == @row and @first_column <= views[i].column < @first_column + @columns
    })
    and @shifts.size == focuses.size
    and (every i, down in @shifts {
      down == exact_shift(focuses[i], @row, field.spacing.y)
        and @least_shift <= down
        and (@slots == field.shape.height or down < @least_shift + @slots)
    })
    and @start <= @end
    and @end == @start + @slots * @columns * line_bytes
}

spec fn views_before(rows: [ViewRow], count: Int) -> Int {
  require 0 <= count <= rows.size

  if count == 0 { 0 } else { rows[count - 1].first_view + rows[count - 1].views }
}

// The rows have the first `views` views between them, and their rings lie apart in `size` bytes.
spec fn are_rows(strip: Strip, rows: [ViewRow], line_bytes: Int, views: Int, size: Int) -> Bool {
  views == views_before(rows, rows.size)
    and views <= strip.aperture.views.size
    and every i, row in rows {
      row.is_for(strip.field, strip.aperture.views, strip.focuses, line_bytes)
        and row.first_view == views_before(rows, i)
        and row.end <= size
        and every earlier in 0..i { rows[earlier].end <= row.start }
    }
}

// The `size` bytes from `at` on, or none if they aren't all there.
spec fn bytes_at(bytes: [u8], at: Int, size: Int) -> [u8] {
  if 0 <= at <= at + size <= bytes.size { bytes[at..at + size] } else { [] }
}

spec fn line_in(slot: [u8], field: LightField, span: Span, column: Int) -> [u8] {
  bytes_at(slot, column * span.bytes, span.width * 2 * field.shape.color.channels)
}

spec fn ViewRow.slot_in(self, ring: [u8], span: Span, y: Int) -> [u8] {
  bytes_at(ring, y % @slots * (@columns * span.bytes), @columns * span.bytes)
}

spec fn ViewRow.has_slot(
  self,
  field: LightField,
  frame: [u8],
  span: Span,
  y: Int,
  slot: [u8],
) -> Bool {
  every column in 0..@columns {
    field.is_deep_line(
      frame,
      @row,
      @first_column + column,
      span.left,
      y,
      line_in(slot, field, span, column),
    )
  }
}

// Whether the ring has the lines that row y of the strip needs.
spec fn ViewRow.has_ring(
  self,
  field: LightField,
  frame: [u8],
  span: Span,
  y: Int,
  ring: [u8],
) -> Bool {
  top = (y + @least_shift).clamp(0, field.shape.height - 1)
  every loaded in top..min(top + @slots, field.shape.height) {
    @has_slot(field, frame, span, loaded, @slot_in(ring, span, loaded))
  }
}

spec fn ViewRow.is_loaded(
  self,
  field: LightField,
  frame: [u8],
  span: Span,
  y: Int,
  lines: [u8],
) -> Bool {
  @start <= @end <= lines.size and @has_ring(field, frame, span, y, lines[@start..@end])
}

// Loading a line doesn't disturb one that's less than a whole ring above it.
proof fn keeps_other_slot(row: ViewRow, span: Span, before: [u8], ring: [u8], other: Int, y: Int) {
  spec size = row.columns * span.bytes
  spec at = y % row.slots * size

  require 0 <= other < y < other + row.slots,
    before.size == ring.size,
    0 <= at <= at + size <= ring.size
  require ring[..at] == before[..at], ring[at + size..] == before[at + size..]

  claim row.slot_in(ring, span, other) == row.slot_in(before, span, other)
}

// This is `at % pixel_bytes`, with divisors that the prover can work with.
spec fn in_pixel(at: Int, pixel_bytes: Int) -> Int {
  if pixel_bytes == 2 { at % 2 } else { at % 6 }
}

// Where the byte that belongs at `at` is, if only the pixels in `start..end` were read.
spec fn nearest_read(at: Int, start: Int, end: Int, pixel_bytes: Int) -> Int {
  byte = in_pixel(at, pixel_bytes)
  if at < start { start + byte } else if at >= end { end - pixel_bytes + byte } else { at }
}

spec fn has_edges(read: [u8], line: [u8], start: Int, end: Int, pixel_bytes: Int) -> Bool {
  line.size == read.size
    and every at, byte in line { read.get(nearest_read(at, start, end, pixel_bytes)) == byte }
}

// The same, for the channels before `channel`, and for that one before `done`.
spec fn has_some_edges(
  read: [u8],
  line: [u8],
  start: Int,
  end: Int,
  pixel_bytes: Int,
  channel: Int,
  done: Int,
) -> Bool {
  every at, byte in line {
    place = in_pixel(at, pixel_bytes)
    if start <= at < end or place < channel or (place < channel + 2 and at < done) {
      read.get(nearest_read(at, start, end, pixel_bytes)) == byte
    }
  }
}

proof fn edges_repeat(
  field: LightField,
  frame: [u8],
  row: Int,
  column: Int,
  span: Span,
  y: Int,
  read: [u8],
  line: [u8],
) {
  spec channels = field.shape.color.channels
  spec left = max(span.left, 0)
  spec (start, end) = (
    (left - span.left) * 2 * channels,
    (min(span.left + span.width, field.shape.width) - span.left) * 2 * channels,
  )

  require span.fits(field), read.size == span.width * 2 * channels, 0 <= start <= end <= read.size
  require field.is_deep_line(frame, row, column, left, y, read[start..end])
  require has_edges(read, line, start, end, 2 * channels)

  claim field.is_deep_line(frame, row, column, span.left, y, line)

  prove every i in 0..line.size / 2 {
    line.load_be16(2 * i)
      == field.sample(frame, row, column, span.left + i / channels, y, i % channels)
  } by {
    x = (span.left + i / channels).clamp(0, field.shape.width - 1)
    k = (x - left) * channels + i % channels
    prove 0 <= 2 * k < end - start - 1 and k / channels == x - left and k % channels == i % channels
  }
}

// Whether this view's shifted row of the strip is at `start`.
spec fn is_start(
  strip: Strip,
  frame: [u8],
  lines: [u8],
  focus: Int,
  y: Int,
  view: Int,
  start: Int,
) -> Bool {
  Strip { field, aperture, focuses, left, width } = strip
  channels = field.shape.color.channels
  aperture.views.get(view) is some(seen)
    and focuses.get(focus) is some(setting)
    and every i in 0..width * channels {
      256 * Int(lines.get(start + 2 * i) else 0) + (lines.get(start + 2 * i + 1) else 0)
        == field.sample(
          frame,
          seen.row,
          seen.column,
          left + i / channels + exact_shift(setting, seen.column, field.spacing.x),
          y + exact_shift(setting, seen.row, field.spacing.y),
          i % channels,
        )
    }
}

proof fn finds_start(
  strip: Strip,
  frame: [u8],
  span: Span,
  places: [List<Size>],
  row: ViewRow,
  lines: [u8],
  focus: Int,
  y: Int,
  view: Int,
  start: Int,
) {
  spec (field, aperture, focuses) = (strip.field, strip.aperture, strip.focuses)
  spec (left, width) = (strip.left, strip.width)
  spec source_y = (y + row.shifts[focus]).clamp(0, field.shape.height - 1)

  require are_places(strip, span, places), row.is_for(field, aperture.views, focuses, span.bytes)
  require row.is_loaded(field, frame, span, y, lines)
  require 0 <= focus < focuses.size, row.first_view <= view < row.first_view + row.views
  require start
    == row.start
      + (source_y % row.slots * row.columns - row.first_column) * span.bytes
      + places[focus][view]

  claim is_start(strip, frame, lines, focus, y, view, start)

  channels = field.shape.color.channels
  column = aperture.views[view].column
  skipped = left + strip.across(focus, view) - span.left
  slot = row.slot_in(lines[row.start..row.end], span, source_y)
  line = line_in(slot, field, span, column - row.first_column)
  prove row.has_slot(field, frame, span, source_y, slot)
  mul_monotonic(column - row.first_column + 1, row.columns, span.bytes)
  prove every i in 0..width * channels {
    256 * Int(lines.get(start + 2 * i) else 0) + (lines.get(start + 2 * i + 1) else 0)
      == field.sample(
        frame,
        row.row,
        column,
        left + i / channels + exact_shift(focuses[focus], column, field.spacing.x),
        y + row.shifts[focus],
        i % channels,
      )
  } by {
    k = skipped * channels + i
    prove 0 <= k < span.width * channels
      and k / channels == skipped + i / channels
      and k % channels == i % channels
      and 0 <= i / channels < width

    prove line.load_be16(2 * k)
      == field.sample(frame, row.row, column, span.left + k / channels, source_y, k % channels)
  }
}

proof fn adds_up(
  strip: Strip,
  frame: [u8],
  lines: [u8],
  starts: [Size],
  focus: Int,
  y: Int,
  i: Int,
) {
  spec (field, aperture, focuses) = (strip.field, strip.aperture, strip.focuses)
  spec (left, width) = (strip.left, strip.width)
  spec channels = field.shape.color.channels

  require starts.size == aperture.views.size, 0 <= focus < focuses.size, 0 <= i < width * channels
  require every view, start in starts { is_start(strip, frame, lines, focus, y, view, start) }

  claim scaled(
    sum_at(lines, starts, 2 * i) - aperture.black_level * starts.size,
    aperture.weight,
    aperture.black_level,
    field.shape.max_value,
  )
    == refocused_sample(
      field,
      frame,
      aperture,
      focuses[focus],
      left + i / channels,
      y,
      i % channels,
    )

  prove every n in 0..starts.size + 1 {
    sum_at(lines, starts[..n], 2 * i) == total_of(
      field,
      frame,
      aperture.views[..n],
      focuses[focus],
      left + i / channels,
      y,
      i % channels,
    )
  }

  unfold refocused_sample(
    field,
    frame,
    aperture,
    focuses[focus],
    left + i / channels,
    y,
    i % channels,
  )
}
