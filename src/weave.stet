// Puts the views back together, into the frame's complete clusters.
import ./light_field { Spacing }
import ./picture { Shape, Side }
import ./source { Source }
import ./transpose { Layout, transpose }

// The views are in the order of `spacing.views()`, and all have the same shape.
pub data Views { sources: List<Source>, spacing: Spacing }

fn Views.woven_shape(self) -> Shape {
  view = @sources[0].shape
  Shape { ..view, width: view.width * @spacing.x, height: view.height * @spacing.y }
}

pub fn Views.woven_size(self) -> Size { @woven_shape().file_size() }

// Fills `piece` with the bytes that the woven picture's file has from `start` on.
pub fn Views.weave(self, start: Size, edit piece: [u8]) {
  view = @sources[0].shape
  header = @woven_shape().header()
  copy_overlap(header, -start, edit piece)

  row_bytes = view.row_bytes() * @spacing.x
  layout = Layout {
    pixel_bytes: view.pixel_bytes(),
    rows: @spacing.x,
    columns: view.width,
    source_stride: view.row_bytes(),
    target_stride: @spacing.x * view.pixel_bytes(),
  }

  first = start - header.size
  var lines = List.filled(row_bytes, u8(0)), row = List.filled(row_bytes, u8(0))
  for y in max(first, 0) / row_bytes..max(first + piece.size, 0).ceil_div(row_bytes) {
    for column, source in @sources.chunk(y % @spacing.y, @spacing.x) {
      source.read(0, y / @spacing.y, edit lines.chunk(column, view.row_bytes()))
    }

    at = y * row_bytes - first
    if 0 <= at <= piece.size - row_bytes {
      transpose(lines, layout, edit piece[at..])
    } else {
      transpose(lines, layout, edit row)
      copy_overlap(row, at, edit piece)
    }
  }
}

// Copies `bytes` to `piece[at..]`, except for those that fall outside the piece.
fn copy_overlap(bytes: [u8], at: Int, edit piece: [u8]) {
  (start, end) = (max(at, 0), min(at + bytes.size, piece.size))
  if start < end { piece[start..end].copy_from(bytes[start - at..end - at]) }
}
