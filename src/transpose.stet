// Swaps the rows and the columns of a table of pixels, with SIMD.
//
// That deinterleaves a row of a frame, which is a table with a row for each cluster, into a row for
// each view. Swapping again weaves them back. A cluster's size is only known at run time, so no
// fixed shuffle will do, and the table is cut into square tiles that are transposed in vectors.
part proofs/transpose

import ./picture { PixelBytes, Side }

// A stride is the number of bytes from the start of one row to the start of the next.
pub data Layout {
  pixel_bytes: PixelBytes,
  rows: Side,  // of the source
  columns: Side,
  source_stride: Size,
  target_stride: Size,
}

// Whether this byte of the target is in the table, and not between its rows or after them.
pub spec fn Layout.covers(self, at: Int) -> Bool {
  require @target_stride > 0

  at / @target_stride < @columns and at % @target_stride < @rows * @pixel_bytes
}

// The byte of the source that belongs at this place in the target.
pub spec fn swapped(source: [u8], layout: Layout, at: Int) -> u8 {
  require layout.target_stride > 0

  (column, in_row) = (at / layout.target_stride, at % layout.target_stride)
  (row, byte) = (in_row / layout.pixel_bytes, in_row % layout.pixel_bytes)
  source.get(row * layout.source_stride + column * layout.pixel_bytes + byte) else 0
}

pub fn transpose(source: [u8], layout: Layout, edit target: [u8]) {
  require layout.target_stride >= layout.rows * layout.pixel_bytes
  tested claim same as one_at_a_time

  // Every pixel lands in its place, and whatever is between the target's rows is left alone.
  claim every at in 0..target.size {
    target[at] == if layout.covers(at) { swapped(source, layout, at) } else { (old target)[at] }
  }

  side = min(layout.rows, layout.columns)
  match layout.pixel_bytes {
    1 if side >= 8 => in_tiles<1, 8>(source, layout, edit target)
    1 if side >= 2 => in_tiles<1, 2>(source, layout, edit target)
    2 if side >= 8 => in_tiles<2, 8>(source, layout, edit target)
    2 if side >= 2 => in_tiles<2, 2>(source, layout, edit target)
    3 if side >= 4 => in_tiles<3, 4>(source, layout, edit target)
    3 if side >= 2 => in_tiles<3, 2>(source, layout, edit target)
    6 if side >= 2 => in_tiles<6, 2>(source, layout, edit target)
    else => one_at_a_time(source, layout, edit target)
  }
}

fn one_at_a_time(source: [u8], layout: Layout, edit target: [u8]) {
  require layout.target_stride >= layout.rows * layout.pixel_bytes
  claim is_done_before(source, layout, old target, target, layout.columns, 0, 0)

  Layout { pixel_bytes, rows, columns, source_stride, target_stride } = layout
  for column in 0..columns {
    for row in 0..rows {
      for byte in 0..pixel_bytes {
        target[column * target_stride + row * pixel_bytes + byte] =
          source[row * source_stride + column * pixel_bytes + byte]
      }
    }
  }
}

// Holds one row of a tile.
type Vector = [u8; 16]

// The last tile in each direction overlaps the one before it, so nothing is left for scalar code.
simd fn in_tiles<pixel_bytes, side>(source: [u8], layout: Layout, edit target: [u8]) {
  require layout.rows >= side, layout.columns >= side
  proved require layout.pixel_bytes == pixel_bytes
  proved require layout.target_stride >= layout.rows * pixel_bytes
  claim is_done_before(source, layout, old target, target, layout.columns, 0, 0)

  Layout { rows, columns, source_stride, target_stride, .. } = layout
  last_row = rows - side
  for next in 0..columns by side {
    column = min(next, columns - side)
    from = source[column * pixel_bytes..]
    edit to = target[column * target_stride..]
    var at: Size = 0
    for row in 0..last_row by side {
      invariant at == row * source_stride

      // A tile that overlaps an earlier one only writes the same bytes again.
      invariant is_done_before(source, layout, old target, target, column, side, row * pixel_bytes)

      spec before = target
      move_tile<pixel_bytes, side>(
        from,
        at,
        source_stride,
        edit to,
        row * pixel_bytes,
        target_stride,
      )
      proof one_more_tile(source, layout, old target, before, target, row, column, side)
      at += side * source_stride
    }

    at = last_row * source_stride
    spec before = target
    move_tile<pixel_bytes, side>(
      from,
      at,
      source_stride,
      edit to,
      last_row * pixel_bytes,
      target_stride,
    )
    proof one_more_tile(source, layout, old target, before, target, last_row, column, side)
  }
}

inline fn move_tile<pixel_bytes, side>(
  source: [u8],
  from: Size,
  source_stride: Size,
  edit target: [u8],
  to: Size,
  target_stride: Size,
) {
  proved require target_stride >= side * pixel_bytes
  claim every i in 0..side {
    every k in 0..side * pixel_bytes {
      target.get(to + i * target_stride + k)
        == source.get(from + k / pixel_bytes * source_stride + i * pixel_bytes + k % pixel_bytes)
    }
  }

  claim every at in 0..target.size {
    target[at] == (old target)[at]
      or any i in 0..side { 0 <= at - to - i * target_stride < side * pixel_bytes }
  }

  var tile = [[u8(0); 16]; side]
  for i in 0..side {
    start = from + i * source_stride
    row = source[start..start + side * pixel_bytes]
    for k in 0..side * pixel_bytes { tile[i][k] = row[k] }
  }

  tile = zip<pixel_bytes, side>(tile)
  if side >= 4 { tile = zip<pixel_bytes, side>(tile) }
  if side >= 8 { tile = zip<pixel_bytes, side>(tile) }

  for i in 0..side {
    start = to + i * target_stride
    edit row = target[start..start + side * pixel_bytes]
    for k in 0..side * pixel_bytes { row[k] = tile[i][k] }
  }
}

// A perfect shuffle of the tile's pixels. It takes n of them to transpose a tile of side 2^n.
inline fn zip<pixel_bytes, side>(tile: [Vector; side]) -> [Vector; side] {
  var zipped = [[u8(0); 16]; side]
  for i in 0..side / 2 {
    zipped[2 * i] = unpack<pixel_bytes>(tile[i], tile[i + side / 2], 0)
    zipped[2 * i + 1] = unpack<pixel_bytes>(tile[i], tile[i + side / 2], side / 2)
  }

  zipped
}

// Alternates the pixels of a and b from `first` on, as punpcklwd and punpckhwd do.
inline fn unpack<pixel_bytes>(a: Vector, b: Vector, first: Int) -> Vector {
  var mixed = [u8(0); 16]
  for k in 0..16 {
    lane = ((first + k / pixel_bytes / 2) * pixel_bytes + k % pixel_bytes) % 16
    mixed[k] = if k / pixel_bytes % 2 == 0 { a[lane] } else { b[lane] }
  }

  mixed
}
