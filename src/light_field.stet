// Separates a raw frame into its views, and weaves them back together.
import ./deinterleave { deinterleave, padding }
import ./grid { Grid }
import ./picture { Picture, Shape, Side }

// A view is made of the pixel at this place in every cluster.
pub data View { row: Size, column: Size }

// The size of a cluster, which is also how many views there are in each direction.
pub data Spacing { x: Side, y: Side }

// Lists the views row by row.
pub fn Spacing.views(self) -> List<View> {
  List.filled_by(@x * @y, i => View { row: i / @x, column: i % @x })
}

// Each row of the frame is deinterleaved by itself, and stays in its place among the rows. So the
// samples are ordered by y, then the view's row, the view's column, the channel, and last by x.
pub type LightField {
  pub readonly spacing: Spacing,
  pub readonly shape: Shape,  // of each view
  samples: List<u16>,
}

pub fn split(raw: Picture, grid: Grid) -> LightField {
  ways = grid.x.spacing * raw.shape.color.channels
  row_size = ways * grid.x.count
  var samples = List.filled(row_size * grid.y.spacing * grid.y.count, u16(0))
  samples.parallel_chunks(row_size, (start, edit planes) => {
    var row = List.filled(row_size + padding, u16(0))
    raw.read_row(grid.x.offset, grid.y.offset + start / row_size, edit row[..row_size])
    deinterleave(row, u32(ways), u32(grid.x.count), edit planes)
  })

  LightField {
    spacing: Spacing { x: grid.x.spacing, y: grid.y.spacing },
    shape: Shape { ..raw.shape, width: grid.x.count, height: grid.y.count },
    samples,
  }
}

// One channel of one row of a view.
pub fn LightField.line(self, view: View, y: Size, channel: Size) -> [u16] {
  require view.row < @spacing.y, view.column < @spacing.x
  require y < @shape.height, channel < @shape.color.channels

  place = (y * @spacing.y + view.row) * @spacing.x + view.column
  start = (place * @shape.color.channels + channel) * @shape.width
  @samples[start..start + @shape.width]
}

pub fn LightField.picture_of(self, view: View) -> Picture {
  picture.from_lines(@shape, (y, channel, edit line) => line.copy_from(@line(view, y, channel)))
}
