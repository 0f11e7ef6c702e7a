// Separates a raw frame into its views, a few lines at a time.
import ./grid { Grid }
import ./picture { PixelBytes, Shape, Side }
import ./source { Source }
import ./transpose { Layout, transpose }

// A view is made of the pixel at this place in every cluster.
pub data View { row: Size, column: Size }

// The size of a cluster, which is also how many views there are in each direction.
pub data Spacing { x: Side, y: Side }

// Lists the views row by row.
pub fn Spacing.views(self) -> List<View> {
  List.filled_by(@x * @y, i => View { row: i / @x, column: i % @x })
}

pub type LightField {
  pub readonly raw: Source,
  pub readonly grid: Grid,
  pub readonly spacing: Spacing,
  pub readonly shape: Shape,  // of each view
}

pub fn LightField.new(take raw: Source, grid: Grid) -> LightField {
  shape = Shape { ..raw.shape, width: grid.x.count, height: grid.y.count }
  LightField { raw, grid, spacing: Spacing { x: grid.x.spacing, y: grid.y.spacing }, shape }
}

// `width` pixels from `left` on, in each of some views that are side by side in a cluster's `row`.
pub data Stretch { row: Size, first_column: Size, columns: Side, left: Size, width: Side }

// Puts row y of the stretch in `lines`, where the views' lines start `stride` bytes apart.
pub fn LightField.read_lines(
  self,
  stretch: Stretch,
  y: Size,
  edit scratch: List<u8>,
  edit lines: [u8],
  stride: Size,
) {
  size = stretch.width * @spacing.x * @shape.pixel_bytes()
  scratch.grow_to(size, 0)
  @read_clusters(stretch, y, edit scratch[..size])
  @deinterleave(stretch, scratch, @shape.pixel_bytes(), edit lines, stride)
}

// The same, but each sample takes two bytes even if it takes one in the frame.
pub fn LightField.read_deep_lines(
  self,
  stretch: Stretch,
  y: Size,
  edit scratch: List<u8>,
  edit lines: [u8],
  stride: Size,
) {
  if @shape.is_deep() {
    return @read_lines(stretch, y, edit scratch, edit lines, stride)
  }

  size = stretch.width * @spacing.x * @shape.pixel_bytes()
  scratch.grow_to(3 * size, 0)
  @read_clusters(stretch, y, edit scratch[..size])
  widen(scratch[..size], edit scratch[size..])
  @deinterleave(stretch, scratch[size..], 2 * @shape.color.channels, edit lines, stride)
}

fn LightField.read_clusters(self, stretch: Stretch, y: Size, edit clusters: [u8]) {
  require stretch.row < @spacing.y, stretch.first_column + stretch.columns <= @spacing.x
  require y < @shape.height, stretch.left + stretch.width <= @shape.width

  x = @grid.x.offset + stretch.left * @spacing.x
  @raw.read(x, @grid.y.offset + y * @spacing.y + stretch.row, edit clusters)
}

fn LightField.deinterleave(
  self,
  stretch: Stretch,
  clusters: [u8],
  pixel_bytes: PixelBytes,
  edit lines: [u8],
  stride: Size,
) {
  layout = Layout {
    pixel_bytes,
    rows: stretch.width,
    columns: stretch.columns,
    source_stride: @spacing.x * pixel_bytes,
    target_stride: stride,
  }

  transpose(clusters[stretch.first_column * pixel_bytes..], layout, edit lines)
}

simd fn widen(bytes: [u8], edit deep: [u8]) {
  require 2 * bytes.size <= deep.size

  for i in 0..bytes.size { deep.store_be16(2 * i, bytes[i]) }
}

// Views that are side by side in a cluster's `row`, and so are cheap to separate together.
pub data Group { row: Size, first_column: Size, columns: Side }

pub fn Group.views(self) -> List<View> {
  List.filled_by(@columns, i => View { row: @row, column: @first_column + i })
}

pub fn Spacing.groups(self, max_views: Side) -> List<Group> {
  var groups = List<Group>()
  for row in 0..@y {
    for first_column in 0..@x by max_views {
      groups.push(Group { row, first_column, columns: min(max_views, @x - first_column) })
    }
  }

  groups
}

// Passes `write` each view's index in the group, and the bytes that its file has in `start..end`.
pub fn LightField.split<E>(
  self,
  group: Group,
  start: Size,
  end: Size,
  write: fn(Size, [u8]) fails E,
) {
  header = @shape.header()
  row_bytes = @shape.row_bytes()
  top = max(start - header.size, 0) / row_bytes
  bottom = max(end - header.size, 0).ceil_div(row_bytes)

  // Each view gets its file here, without the rows above `top` or from `bottom` on.
  stride = header.size + (bottom - top) * row_bytes
  var files = List.filled(group.columns * stride, u8(0)), scratch = List<u8>()
  Group { row, first_column, columns } = group
  stretch = Stretch { row, first_column, columns, left: 0, width: @shape.width }
  for y in top..bottom {
    @read_lines(stretch, y, edit scratch, edit files[header.size + (y - top) * row_bytes..], stride)
  }

  for i in 0..columns {
    edit file = files.chunk(i, stride)
    file[..header.size].copy_from(header)
    write(i, file[start - top * row_bytes..end - top * row_bytes])
  }
}
