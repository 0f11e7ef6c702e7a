// Why the tiles add up to the whole table.
part of transpose

// The target's first `column` rows are finished, and so are the first `bytes` of its next `side`.
// Whatever is outside the table is as it was at `first`.
spec fn is_done_before(
  source: [u8],
  layout: Layout,
  first: [u8],
  target: [u8],
  column: Int,
  side: Int,
  bytes: Int,
) -> Bool {
  require layout.target_stride > 0, first.size == target.size

  every at in 0..target.size {
    (line, in_line) = (at / layout.target_stride, at % layout.target_stride)
    if not layout.covers(at) {
      target[at] == first[at]
    } else if line < column or (line < column + side and in_line < bytes) {
      target[at] == swapped(source, layout, at)
    }
  }
}

// From `before` to `target`, the tile at this row and column was moved, and nothing else changed.
spec fn has_tile(
  source: [u8],
  layout: Layout,
  before: [u8],
  target: [u8],
  row: Int,
  column: Int,
  side: Int,
) -> Bool {
  require before.size == target.size

  Layout { pixel_bytes, source_stride, target_stride, .. } = layout
  from = row * source_stride + column * pixel_bytes
  to = column * target_stride + row * pixel_bytes
  (every i in 0..side {
    every k in 0..side * pixel_bytes {
      target.get(to + i * target_stride + k)
        == source.get(from + k / pixel_bytes * source_stride + i * pixel_bytes + k % pixel_bytes)
    }
  })
    and every at in 0..target.size {
      target[at] == before[at]
        or any i in 0..side { 0 <= at - to - i * target_stride < side * pixel_bytes }
    }
}

proof fn one_more_tile(
  source: [u8],
  layout: Layout,
  first: [u8],
  before: [u8],
  target: [u8],
  row: Int,
  column: Int,
  side: Int,
) {
  require layout.target_stride >= layout.rows * layout.pixel_bytes, side > 0
  require 0 <= row <= layout.rows - side, 0 <= column <= layout.columns - side
  require first.size == before.size, before.size == target.size
  require is_done_before(source, layout, first, before, column, side, row * layout.pixel_bytes)
  require has_tile(source, layout, before, target, row, column, side)
  claim is_done_before(
    source,
    layout,
    first,
    target,
    column,
    side,
    (row + side) * layout.pixel_bytes,
  )

  Layout { pixel_bytes, target_stride, .. } = layout
  to = column * target_stride + row * pixel_bytes
  prove every at in 0..target.size {
    if column <= at / target_stride < column + side
        and row * pixel_bytes <= at % target_stride < (row + side) * pixel_bytes {
      target[at] == swapped(source, layout, at)
    }
  } by {
    (i, k) = (at / target_stride - column, at % target_stride - row * pixel_bytes)
    tile_has_byte(source, layout, before, target, row, column, side, i, k)
  }

  prove every at in 0..target.size {
    every i in 0..side {
      if 0 <= at - to - i * target_stride < side * pixel_bytes {
        at / target_stride == column + i
          and row * pixel_bytes <= at % target_stride < (row + side) * pixel_bytes
      }
    }
  }
}

proof fn tile_has_byte(
  source: [u8],
  layout: Layout,
  before: [u8],
  target: [u8],
  row: Int,
  column: Int,
  side: Int,
  i: Int,
  k: Int,
) {
  require before.size == target.size, has_tile(source, layout, before, target, row, column, side)
  require 0 <= i < side, 0 <= k < side * layout.pixel_bytes
  claim target.get(
    column * layout.target_stride + row * layout.pixel_bytes + i * layout.target_stride + k
  )
    == source.get(
      row * layout.source_stride
        + column * layout.pixel_bytes
        + k / layout.pixel_bytes * layout.source_stride
        + i * layout.pixel_bytes
        + k % layout.pixel_bytes
    )
}
