// Shifts the bright views and adds them up, at several settings of the focus.
//
// A Blender works down a strip of the picture. It keeps just the lines of each view that the
// current row needs at some focus, so they stay in the core's cache and are read from the frame
// only once.
part proofs/blender

import cpu/simd512
import ./exposure { Aperture }
import ./light_field { LightField, Stretch }
import ./picture { MaxValue, Shape, Side }
import ./refocus { Focus, scaled, shift }

// The bright views of one row of the cluster, whose lines come from one row of the frame.
data ViewRow {
  row: Size,
  first_column: Size,
  columns: Side,  // up to the last bright one
  views: Side,
  shifts: List<Int>,  // down, at each focus
  least_shift: Int,

  // It has a ring of this many slots from `start` on. A slot has a line for each of the columns.
  slots: Side,
  start: Size,
  next_y: Size = 0,  // the first row of the views that hasn't been loaded or skipped
}

pub type Blender {
  shape: Shape,  // of each view
  weight: F64,
  rows: List<ViewRow>,

  // Every line has the same columns of its view, which repeats its edge pixels beyond its edges.
  // A sample takes two bytes here, with the high one first, whatever it takes in the frame.
  lines: List<u8>,
  line_left: Int,
  line_width: Side,
  line_bytes: Size,

  // At each focus, where each view's shifted strip starts in a slot.
  places: List<List<Size>>,

  // Scratch space, which is kept so that nothing is allocated for each row.
  frame_bytes: List<u8> = [],
  starts: List<Size>,
  sums: List<i32>,
  totals: List<F64>,
}

// Samples are added a block at a time, which is as many as AVX2's registers have room for.
const lanes = 32
const block_vectors = 3
pub const block_samples = lanes * block_vectors

// The most views whose bytes are sure to add up within a u16.
const batch_size = 256

// The strip has `width` columns from `left` on.
pub fn Blender.new(
  field: LightField,
  aperture: Aperture,
  focuses: [Focus],
  left: Size,
  width: Side,
) -> Blender {
  require not focuses.is_empty(), not aperture.views.is_empty()

  // A longer shift than this would find the same edge pixels.
  shifts = focuses.map(focus => aperture.views.map(view => {
    shift(focus, view.column, field.spacing.x).clamp(1 - left - width, field.shape.width - 1 - left)
  }))

  least = lowest(shifts.map(at_focus => lowest(at_focus)))
  spread = highest(shifts.map(at_focus => highest(at_focus))) - least
  pixel_bytes = 2 * field.shape.color.channels
  samples = (width * field.shape.color.channels).round_up(block_samples)
  line_bytes = 2 * samples + spread * pixel_bytes

  var rows = List<ViewRow>(), size: Size = 0, line_starts = List<Size>()
  for views in aperture.views.chunks_by(view => view.row) {
    columns = views.map(view => Int(view.column))
    down = focuses.map(focus => shift(focus, views[0].row, field.spacing.y))
    row = ViewRow {
      row: views[0].row,
      first_column: lowest(columns),
      columns: highest(columns) - lowest(columns) + 1,
      views: views.size,
      shifts: down,
      least_shift: lowest(down),
      slots: min(highest(down) - lowest(down) + 1, field.shape.height),
      start: size,
    }

    for column in columns { line_starts.push((column - row.first_column) * line_bytes) }
    size += row.slots * row.columns * line_bytes
    rows.push(row)
  }

  Blender {
    shape: field.shape,
    weight: aperture.weight,
    rows,
    lines: List.filled(size, u8(0)),
    line_left: left + least,
    line_width: width + spread,
    line_bytes,
    places: shifts.map(at_focus => {
      List<Size>.filled_by(at_focus.size, i => line_starts[i] + (at_focus[i] - least) * pixel_bytes)
    }),
    starts: List.filled(aperture.views.size, 0),
    sums: List.filled(samples, i32(0)),
    totals: List.filled(samples, 0.0),
  }
}

fn lowest(numbers: [Int]) -> Int { numbers.min() else panic("there's a view and a focus") }

fn highest(numbers: [Int]) -> Int { numbers.max() else panic("there's a view and a focus") }

// Returns room for a row of the strip, and for the rest of its last block.
pub fn Blender.new_line(self) -> List<u16> { List.filled(@sums.size, u16(0)) }

// Loads what row y needs at every focus. Rows have to be taken from the top down.
pub fn Blender.move_to(edit self, field: LightField, y: Size) {
  pixel_bytes = 2 * @shape.color.channels
  left = max(@line_left, 0)
  width = min(@line_left + @line_width, @shape.width) - left
  (start, end) = ((left - @line_left) * pixel_bytes, (left - @line_left + width) * pixel_bytes)
  for edit row in @rows {
    top = (y + row.least_shift).clamp(0, @shape.height - 1)
    bottom = min(top + row.slots, @shape.height)
    stretch = Stretch {
      row: row.row,
      first_column: row.first_column,
      columns: row.columns,
      left,
      width,
    }

    for source_y in max(top, row.next_y)..bottom {
      slot = row.slot_start(source_y, @line_bytes)
      field.read_deep_lines(
        stretch,
        source_y,
        edit @frame_bytes,
        edit @lines[slot + start..],
        @line_bytes,
      )
      if width == @line_width { continue }
      for column in 0..row.columns {
        line = slot + column * @line_bytes
        repeat_edges(edit @lines[line..line + @line_width * pixel_bytes], start, end, pixel_bytes)
      }
    }

    row.next_y = bottom
  }
}

fn ViewRow.slot_start(self, y: Size, line_bytes: Size) -> Size {
  @start + y % @slots * @columns * line_bytes
}

fn repeat_edges(edit line: [u8], start: Size, end: Size, pixel_bytes: Side) {
  for channel in 0..pixel_bytes by 2 {
    (first, last) = (line.load_le16(start + channel), line.load_le16(end - pixel_bytes + channel))
    for at in channel..start by pixel_bytes { line.store_le16(at, first) }
    for at in end + channel..line.size by pixel_bytes { line.store_le16(at, last) }
  }
}

// Fills `line` with the strip's row y, which it has been moved to, at the focus with this index.
pub simd fn Blender.blend(edit self, y: Size, focus_index: Size, edit line: [u16]) {
  var first: Size = 0
  for row in @rows {
    slot = row.slot_start((y + row.shifts[focus_index]).clamp(0, @shape.height - 1), @line_bytes)
    edit starts = @starts[first..first + row.views]
    for i, place in @places[focus_index][first..first + row.views] { starts[i] = slot + place }
    first += row.views
  }

  mix(@lines, @starts, @weight, @shape.max_value, edit @sums, edit @totals, edit line)
}

// Sets `line` to the scaled sum of the lines at `starts`. `totals` is all zeros before and after.
inline fn mix(
  lines: [u8],
  starts: [Size],
  weight: F64,
  max_value: MaxValue,
  edit sums: [i32],
  edit totals: [F64],
  edit line: [u16],
) {
  require 0 < starts.size <= 1 << 32, sums.size % block_samples == 0
  require totals.size == sums.size, line.size == sums.size
  claim if is_all_zeros(old totals) {
    is_all_zeros(totals) and every i in 0..line.size {
      line[i] == scaled(sum_at(lines, starts, 2 * i), weight, max_value)
    }
  }

  // Floats hold these totals exactly, and unlike integers they can be divided in vectors.
  spec var carried = 0
  for batch in 0..starts.size by batch_size {
    invariant carried == max(batch - batch_size, 0)
    invariant if is_all_zeros(old totals) { has_totals(lines, starts[..carried], totals) }
    invariant batch == 0
      or every i in 0..sums.size { sums[i] == sum_at(lines, starts[carried..batch], 2 * i) }

    spec before = totals
    if batch > 0 {
      carry(sums, edit totals)
      prove every i in 0..totals.size {
        if is_all_zeros(old totals) {
          identical(totals[i], F64(sum_at(lines, starts[..batch], 2 * i)))
        }
      } by {
        adds_exactly(lines, starts[..batch], carried, 2 * i)
      }
    }

    spec carried = batch
    add_lines(lines, starts[batch..min(batch + batch_size, starts.size)], edit sums)
  }

  prove every i in 0..totals.size {
    if is_all_zeros(old totals) {
      identical(totals[i] + F64(sums[i]), F64(sum_at(lines, starts, 2 * i)))
    }
  } by {
    adds_exactly(lines, starts, carried, 2 * i)
  }

  scale(totals, sums, weight, max_value, edit line)
  if starts.size > batch_size { totals.fill(0.0) }
}

// Sets `sums` to the sum of the lines at `starts`.
//
// Widening each sample would take most of the time, so they're added in 16-bit lanes, with their
// bytes left in the wrong order. A lane of `mixed` gets high + 256 * low, and is meant to wrap. The
// low bytes are also added by themselves, and taking those out of it leaves the high bytes' sum.
simd fn add_lines(lines: [u8], starts: [Size], edit sums: [i32]) {
  require starts.size <= batch_size

  // Nothing is lost where a lane wraps.
  claim every i in 0..sums.size / block_samples * block_samples {
    sums[i] == sum_at(lines, starts, 2 * i)
  }

  simd512.enable()
  for block in 0..sums.size / block_samples {
    invariant every i in 0..block * block_samples { sums[i] == sum_at(lines, starts, 2 * i) }

    var mixed = [[u16(0); lanes]; block_vectors], lows = [[u16(0); lanes]; block_vectors]
    rest = lines[2 * block * block_samples..]
    for added, start in starts {
      invariant every i in 0..block_vectors {
        every k in 0..lanes {
          is_lane(
            lines,
            starts[..added],
            2 * (block * block_samples + i * lanes + k),
            mixed[i][k],
            lows[i][k],
          )
        }
      }

      spec (mixed_before, lows_before) = (mixed, lows)
      add_block(rest[start..start + 2 * block_samples], edit mixed, edit lows)
      prove every i in 0..block_vectors {
        every k in 0..lanes {
          is_lane(
            lines,
            starts[..added + 1],
            2 * (block * block_samples + i * lanes + k),
            mixed[i][k],
            lows[i][k],
          )
        }
      } by {
        one_more_in_lane(
          lines,
          starts,
          added,
          2 * (block * block_samples + i * lanes + k),
          mixed_before[i][k],
          lows_before[i][k],
        )
      }
    }

    edit target = sums.chunk(block, block_samples)
    for i in 0..block_vectors {
      for k in 0..lanes {
        highs = mixed[i][k] -% (lows[i][k] <<% 8)
        target[i * lanes + k] = 256 * i32(highs) + i32(lows[i][k])
      }
    }
  }
}

type Block = [[u16; lanes]; block_vectors]

inline fn add_block(bytes: [u8], edit mixed: Block, edit lows: Block) {
  claim every i in 0..block_vectors {
    every k in 0..lanes {
      at = 2 * (i * lanes + k)
      at + 1 < bytes.size
        and mixed[i][k] == ((old mixed)[i][k] + Int(bytes[at]) + 256 * Int(bytes[at + 1])) % 65_536
        and lows[i][k] == ((old lows)[i][k] + Int(bytes[at + 1])) % 65_536
    }
  }

  for i in 0..block_vectors {
    var swapped = [u16(0); lanes]
    for k in 0..lanes { swapped[k] = bytes.load_le16(2 * (i * lanes + k)) }
    for k in 0..lanes {
      mixed[i][k] +%= swapped[k]
      lows[i][k] +%= swapped[k] >> 8
    }
  }
}

simd fn carry(sums: [i32], edit totals: [F64]) {
  require sums.size == totals.size
  claim every i in 0..sums.size { identical(totals[i], (old totals)[i] + F64(sums[i])) }

  for i in 0..sums.size { totals[i] += F64(sums[i]) }
}

// Rounds to the nearest value, and a half up. A highlight that overloads even the dim views clips.
simd fn scale(totals: [F64], sums: [i32], weight: F64, max_value: MaxValue, edit line: [u16]) {
  require totals.size == line.size, sums.size == line.size
  claim every i in 0..line.size {
    line[i] == ((totals[i] + F64(sums[i])) / weight + 0.5).to_int_clamped(0, max_value)
  }

  simd512.enable()
  for i in 0..line.size {
    line[i] = u16(((totals[i] + F64(sums[i])) / weight + 0.5).to_int_clamped(0, max_value))
  }
}
