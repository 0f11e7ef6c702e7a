// Puts the views back together, into the frame's complete clusters.
part proofs/weave

import ./light_field { LightField, Spacing }
import ./picture { Shape, Side }
import ./source { Source }
import ./transpose { Layout, swapped, transpose }

// The views are listed row by row.
pub data Views { sources: List<Source>, spacing: Spacing }
  where sources.size == spacing.x * spacing.y
    and every source in sources { source.shape == sources[0].shape }

fn Views.woven_shape(self) -> Shape {
  view = @sources[0].shape
  Shape { ..view, width: view.width * @spacing.x, height: view.height * @spacing.y }
}

pub fn Views.woven_size(self) -> Size { @woven_shape().file_size() }

// Whether every read so far has agreed with these files, one for each view.
pub spec fn Views.hold(self, files: [List<u8>]) -> Bool {
  files.size == @sources.size and every i in 0..files.size { @sources[i].holds(files[i]) }
}

// One byte of the woven picture's pixel at x, y.
pub spec fn Views.byte(self, files: [List<u8>], x: Int, y: Int, byte: Int) -> u8 {
  view = y % @spacing.y * @spacing.x + x % @spacing.x
  source = @sources.get(view) else return 0
  source.byte(files.get(view) else [], x / @spacing.x, y / @spacing.y, byte)
}

// The byte at `at` in row y of the woven picture.
pub spec fn Views.row_byte(self, files: [List<u8>], y: Int, at: Int) -> u8 {
  pixel_bytes = @sources[0].shape.pixel_bytes()
  @byte(files, at / pixel_bytes, y, at % pixel_bytes)
}

// The byte at `at` in the woven picture's file.
pub spec fn Views.file_byte(self, files: [List<u8>], at: Int) -> u8 {
  header = @woven_shape().header().bytes
  (past, row_bytes) = (at - header.size, @sources[0].shape.row_bytes() * @spacing.x)
  header.get(at) else @row_byte(files, past / row_bytes, past % row_bytes)
}

// Fills `piece` with the bytes that the woven picture's file has from `start` on.
pub fn Views.weave(self, start: Size, edit piece: [u8]) {
  claim every files: List<List<u8>> {
    if succeeds and @hold(files) {
      every k in 0..piece.size { piece[k] == @file_byte(files, start + k) }
    }
  }

  claim if fails { Source.read_at failed _ }

  view = @sources[0].shape
  header = @woven_shape().header()
  copy_overlap(header, -start, edit piece)

  row_bytes = view.row_bytes() * @spacing.x
  first = start - header.size
  var lines = List.filled(row_bytes, u8(0)), row = List.filled(row_bytes, u8(0))
  for y in max(first, 0) / row_bytes..max(first + piece.size, 0).ceil_div(row_bytes) {
    invariant every files: List<List<u8>> {
      if @hold(files) {
        every k in 0..piece.size {
          if k < y * row_bytes - first { piece[k] == @file_byte(files, start + k) }
        }
      }
    }

    @read_lines(y, edit lines)
    prove every k in 0..piece.size {
      if 0 <= first + k - y * row_bytes < row_bytes {
        (first + k) / row_bytes == y and (first + k) % row_bytes == first + k - y * row_bytes
      }
    }

    at = y * row_bytes - first
    if 0 <= at <= piece.size - row_bytes {
      @interleave(lines, edit piece[at..at + row_bytes])
    } else {
      @interleave(lines, edit row)
      copy_overlap(row, at, edit piece)
    }
  }
}

// Reads a line of each view that has pixels in row y of the woven picture.
fn Views.read_lines(self, y: Size, edit lines: [u8]) {
  spec line_bytes = @sources[0].shape.row_bytes()
  proved require lines.size == line_bytes * @spacing.x
  claim every files: List<List<u8>> {
    if succeeds and @hold(files) { @has_lines(files, y, lines, @spacing.x) }
  }

  for column, source in @sources.chunk(y % @spacing.y, @spacing.x) {
    invariant every files: List<List<u8>> {
      if @hold(files) { @has_lines(files, y, lines, column) }
    }

    source.read(0, y / @spacing.y, edit lines.chunk(column, source.shape.row_bytes()))
  }
}

fn Views.interleave(self, lines: [u8], edit row: [u8]) {
  proved require row.size == @sources[0].shape.row_bytes() * @spacing.x, lines.size == row.size
  claim every files: List<List<u8>> {
    every y: Size {
      if @has_lines(files, y, lines, @spacing.x) {
        every at in 0..row.size { row[at] == @row_byte(files, y, at) }
      }
    }
  }

  view = @sources[0].shape
  layout = Layout {
    pixel_bytes: view.pixel_bytes(),
    rows: @spacing.x,
    columns: view.width,
    source_stride: view.row_bytes(),
    target_stride: @spacing.x * view.pixel_bytes(),
  }

  transpose(lines, layout, edit row)

  prove every files: List<List<u8>> {
    every y: Size {
      every at in 0..row.size {
        if @has_lines(files, y, lines, @spacing.x) {
          swapped(lines, layout, at) == @row_byte(files, y, at)
        }
      }
    }
  } by {
    swapped_is_woven(self, files, y, lines, layout, at)
  }
}

// Copies `bytes` to `piece[at..]`, except for those that fall outside the piece.
fn copy_overlap(bytes: [u8], at: Int, edit piece: [u8]) {
  (start, end) = (max(at, 0), min(at + bytes.size, piece.size))
  if start < end { piece[start..end].copy_from(bytes[start - at..end - at]) }
}

// Weaving the files that `LightField.split` wrote gives every pixel of the complete clusters.
// - That `open_views` finds the spacing and each view's header again is only tested.
pub proof fn weaving_restores(
  field: LightField,
  frame: [u8],
  views: Views,
  files: [List<u8>],
  x: Int,
  y: Int,
  byte: Int,
) {
  require views.spacing == field.spacing, files.size == views.sources.size
  require every source in views.sources {
    source.shape == field.shape and source.header_size == field.shape.header().size
  }

  require every i, file in files {
    file.size == field.shape.header().size + field.shape.row_bytes() * field.shape.height
      and every at in 0..file.size {
        file[at] == field.file_byte(frame, i / field.spacing.x, i % field.spacing.x, at)
      }
  }

  require 0 <= x < field.spacing.x * field.shape.width,
    0 <= y < field.spacing.y * field.shape.height
  require 0 <= byte < field.shape.pixel_bytes()

  claim if views.woven_shape() returns woven {
    woven.width == field.grid.x.spacing * field.grid.x.count
      and woven.height == field.grid.y.spacing * field.grid.y.count
      and woven.color == field.raw.shape.color
      and woven.max_value == field.raw.shape.max_value
  }

  claim views.byte(files, x, y, byte)
    == field.raw.byte(frame, field.grid.x.offset + x, field.grid.y.offset + y, byte)

  (across, down) = (field.spacing.x, field.spacing.y)
  (pixel_bytes, row_bytes) = (field.shape.pixel_bytes(), field.shape.row_bytes())
  quotient_bound(x, across, field.shape.width)
  quotient_bound(y, down, field.shape.height)
  place_in_table(y % down, x % across, down, across)
  place_in_table(x / across, byte, field.shape.width, pixel_bytes)
  place_in_table(y / down, x / across * pixel_bytes + byte, field.shape.height, row_bytes)
  at = field.shape.header().size + y / down * row_bytes + x / across * pixel_bytes + byte
  prove files[y % down * across + x % across][at]
    == field.file_byte(frame, y % down, x % across, at)
  prove field.file_byte(frame, y % down, x % across, at)
    == field.byte(frame, y % down, x % across, x / across, y / down, byte)
}
