// Separates a raw frame into its views, a few lines at a time.
part proofs/light_field

import ./grid { Grid }
import ./picture { PixelBytes, Shape, Side }
import ./source { Source }
import ./transpose { Layout, swapped, transpose }

// A view is made of the pixel at this place in every cluster.
pub data View { row: Size, column: Size }

// The size of a cluster, which is also how many views there are in each direction.
pub data Spacing { x: Side, y: Side }

pub type LightField {
  pub readonly raw: Source,
  pub readonly grid: Grid,
  pub readonly spacing: Spacing,
  pub readonly shape: Shape,  // of each view
}
  claim @spacing.x == @grid.x.spacing and @spacing.y == @grid.y.spacing
  claim @shape == Shape { ..@raw.shape, width: @grid.x.count, height: @grid.y.count }

pub fn LightField.new(take raw: Source, grid: Grid) -> LightField {
  shape = Shape { ..raw.shape, width: grid.x.count, height: grid.y.count }
  LightField { raw, grid, spacing: Spacing { x: grid.x.spacing, y: grid.y.spacing }, shape }
}

// One byte of the pixel at x, y in the view of this row and column, if `frame` is the raw file.
pub spec fn LightField.byte(
  self,
  frame: [u8],
  row: Int,
  column: Int,
  x: Int,
  y: Int,
  byte: Int,
) -> u8 {
  (across, down) = (@grid.x, @grid.y)
  @raw.byte(
    frame,
    across.offset + x * across.spacing + column,
    down.offset + y * down.spacing + row,
    byte,
  )
}

// The byte at `at` in line y of that view.
pub spec fn LightField.line_byte(self, frame: [u8], row: Int, column: Int, y: Int, at: Int) -> u8 {
  @byte(frame, row, column, at / @shape.pixel_bytes(), y, at % @shape.pixel_bytes())
}

// The byte at `at` in that view's file.
pub spec fn LightField.file_byte(self, frame: [u8], row: Int, column: Int, at: Int) -> u8 {
  header = @shape.header().bytes
  past = at - header.size
  header.get(at)
    else @line_byte(frame, row, column, past / @shape.row_bytes(), past % @shape.row_bytes())
}

// `width` pixels from `left` on, in each of some views that are side by side in a cluster's `row`.
pub data Stretch { row: Size, first_column: Size, columns: Side, left: Size, width: Side }

spec fn LightField.has_stretch(
  self,
  frame: [u8],
  stretch: Stretch,
  y: Int,
  lines: [u8],
  stride: Int,
) -> Bool {
  require stride > 0

  every at in 0..lines.size {
    if at / stride < stretch.columns and at % stride < stretch.width * @shape.pixel_bytes() {
      lines[at] == @line_byte(
        frame,
        stretch.row,
        stretch.first_column + at / stride,
        y,
        stretch.left * @shape.pixel_bytes() + at % stride,
      )
    }
  }
}

// Nothing has changed but the first `size` bytes of `count` lines.
pub spec fn keeps_rest(before: [u8], lines: [u8], count: Int, size: Int, stride: Int) -> Bool {
  require stride > 0, before.size == lines.size

  every at in 0..lines.size {
    (at / stride < count and at % stride < size) or lines[at] == before[at]
  }
}

// Puts row y of the stretch in `lines`, where the views' lines start `stride` bytes apart.
pub fn LightField.read_lines(
  self,
  stretch: Stretch,
  y: Size,
  edit scratch: List<u8>,
  edit lines: [u8],
  stride: Size,
) {
  require stride >= stretch.width * @shape.pixel_bytes()
  claim if succeeds {
    keeps_rest(old lines, lines, stretch.columns, stretch.width * @shape.pixel_bytes(), stride)
  }

  claim every frame: List<u8> {
    if succeeds and @raw.holds(frame) { @has_stretch(frame, stretch, y, lines, stride) }
  }

  size = stretch.width * @spacing.x * @shape.pixel_bytes()
  scratch.grow_to(size, 0)
  @read_clusters(stretch, y, edit scratch[..size])
  @deinterleave(stretch, scratch, @shape.pixel_bytes(), edit lines, stride)
}

// One sample of the pixel at x, y in a view, which repeats its edge pixels beyond its edges.
pub spec fn LightField.sample(
  self,
  frame: [u8],
  row: Int,
  column: Int,
  x: Int,
  y: Int,
  channel: Int,
) -> Int {
  opaque

  claim 0 <= result <= 65_535

  (across, down) = (@grid.x, @grid.y)
  @raw.sample(
    frame,
    across.offset + x.clamp(0, across.count - 1) * across.spacing + column,
    down.offset + y.clamp(0, down.count - 1) * down.spacing + row,
    channel,
  )
}

// Whether `line` has a view's samples from pixel `left` of line y on, each with its high byte
// first.
pub spec fn LightField.is_deep_line(
  self,
  frame: [u8],
  row: Int,
  column: Int,
  left: Int,
  y: Int,
  line: [u8],
) -> Bool {
  channels = @shape.color.channels
  every i in 0..line.size / 2 {
    line.load_be16(2 * i) == @sample(frame, row, column, left + i / channels, y, i % channels)
  }
}

// The same as `read_lines`, but each sample takes two bytes even if it takes one in the frame.
pub fn LightField.read_deep_lines(
  self,
  stretch: Stretch,
  y: Size,
  edit scratch: List<u8>,
  edit lines: [u8],
  stride: Size,
) {
  spec line_bytes = stretch.width * 2 * @shape.color.channels
  require y < @shape.height, stretch.left + stretch.width <= @shape.width
  require stride >= stretch.width * 2 * @shape.color.channels
  require (stretch.columns - 1) * stride + stretch.width * 2 * @shape.color.channels <= lines.size
  claim every frame: List<u8> {
    every i in 0..stretch.columns {
      if succeeds and @raw.holds(frame) {
        @is_deep_line(
          frame,
          stretch.row,
          stretch.first_column + i,
          stretch.left,
          y,
          lines[i * stride..i * stride + line_bytes],
        )
      }
    }
  } by {
    if succeeds and @raw.holds(frame) { is_each_line(self, frame, stretch, y, lines, stride, i) }
  }

  if @shape.is_deep() {
    return @read_lines(stretch, y, edit scratch, edit lines, stride)
  }

  size = stretch.width * @spacing.x * @shape.pixel_bytes()
  scratch.grow_to(3 * size, 0)
  @read_clusters(stretch, y, edit scratch[..size])
  widen(scratch[..size], edit scratch[size..])
  @deinterleave(stretch, scratch[size..], 2 * @shape.color.channels, edit lines, stride)
  prove every frame: List<u8> {
    if @raw.holds(frame) { @has_widened(frame, stretch, y, lines, stride) }
  } by {
    if @raw.holds(frame) {
      is_widened(self, frame, stretch, y, scratch[..size], scratch[size..], lines, stride)
    }
  }
}

fn LightField.read_clusters(self, stretch: Stretch, y: Size, edit clusters: [u8]) {
  require stretch.row < @spacing.y, stretch.first_column + stretch.columns <= @spacing.x
  require y < @shape.height, stretch.left + stretch.width <= @shape.width

  x = @grid.x.offset + stretch.left * @spacing.x
  @raw.read(x, @grid.y.offset + y * @spacing.y + stretch.row, edit clusters)
}

fn LightField.deinterleave(
  self,
  stretch: Stretch,
  clusters: [u8],
  pixel_bytes: PixelBytes,
  edit lines: [u8],
  stride: Size,
) {
  layout = @layout_of(stretch, pixel_bytes, stride)
  transpose(clusters[stretch.first_column * pixel_bytes..], layout, edit lines)
}

fn LightField.layout_of(self, stretch: Stretch, pixel_bytes: PixelBytes, stride: Size) -> Layout {
  Layout {
    pixel_bytes,
    rows: stretch.width,
    columns: stretch.columns,
    source_stride: @spacing.x * pixel_bytes,
    target_stride: stride,
  }
}

simd fn widen(bytes: [u8], edit deep: [u8]) {
  require 2 * bytes.size <= deep.size
  claim every at in 0..2 * bytes.size {
    deep[at] == if at % 2 == 0 { 0 } else { bytes[at / 2] }
  }

  for i in 0..bytes.size { deep.store_be16(2 * i, bytes[i]) }
}

// Views that are side by side in a cluster's `row`, and so are cheap to separate together.
pub data Group { row: Size, first_column: Size, columns: Side }

pub fn Group.views(self) -> List<View> {
  List.filled_by(@columns, i => View { row: @row, column: @first_column + i })
}

pub fn Spacing.groups(self, max_views: Side) -> List<Group> {
  var groups = List<Group>()
  for row in 0..@y {
    for first_column in 0..@x by max_views {
      groups.push(Group { row, first_column, columns: min(max_views, @x - first_column) })
    }
  }

  groups
}

// Passes `write` each view's index in the group, and the bytes that its file has in `start..end`.
pub fn LightField.split<E>(
  self,
  group: Group,
  start: Size,
  end: Size,
  write: fn(Size, [u8]) fails E,
) {
  // Each view is written once, and gets just its own pixel of each cluster.
  claim before write_piece(i, bytes, _) {
    i == write_piece.calls.size and bytes.size == end - start and every frame: List<u8> {
      if @raw.holds(frame) {
        every k in 0..bytes.size {
          bytes[k] == @file_byte(frame, group.row, group.first_column + i, start + k)
        }
      }
    }
  }

  claim if succeeds { write_piece.calls.size == group.columns }

  header = @shape.header()
  row_bytes = @shape.row_bytes()
  top = max(start - header.size, 0) / row_bytes
  bottom = max(end - header.size, 0).ceil_div(row_bytes)

  // Each view gets its file here, without the rows above `top` or from `bottom` on.
  stride = header.size + (bottom - top) * row_bytes
  var files = List.filled(group.columns * stride, u8(0)), scratch = List<u8>()
  Group { row, first_column, columns } = group
  stretch = Stretch { row, first_column, columns, left: 0, width: @shape.width }
  for y in top..bottom {
    invariant every frame: List<u8> {
      if @raw.holds(frame) {
        @has_lines(frame, group, top, (y - top) * row_bytes, files, stride)
      }
    }

    spec before = files
    @read_lines(stretch, y, edit scratch, edit files[header.size + (y - top) * row_bytes..], stride)
    prove every frame: List<u8> {
      if @raw.holds(frame) {
        @has_lines(frame, group, top, (y + 1 - top) * row_bytes, files, stride)
      }
    } by {
      if @raw.holds(frame) {
        one_more_line(self, frame, group, stretch, top, y, bottom, before, files, stride)
      }
    }
  }

  spec lines = files
  for i in 0..columns {
    invariant files.size == lines.size and files[i * stride..] == lines[i * stride..]

    edit file = files.chunk(i, stride)
    file[..header.size].copy_from(header)
    write_piece(i, file[start - top * row_bytes..end - top * row_bytes], write)
  }
}

// A claim can't name the calls of a parameter.
fn write_piece<E>(index: Size, bytes: [u8], write: fn(Size, [u8]) fails E) { write(index, bytes) }
