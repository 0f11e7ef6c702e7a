fn transposed(source: Str, layout: Layout) -> List<u8> {
  var target = List.filled(layout.columns * layout.target_stride, u8('.'))
  transpose(source, layout, edit target)
  target
}

expect transposed("a1b1c1 a2b2c2", Layout {
  pixel_bytes: 2,
  rows: 2,
  columns: 3,
  source_stride: 7,
  target_stride: 5,
}) == "a1a2.b1b2.c1c2.".bytes

test "every pixel lands in its place, on each side of a tile's edges" {
  pixel_bytes = each(1, 2, 3, 6)
  for rows in [1, 2, 3, 4, 5, 7, 8, 9, 16, 17] {
    for columns in [1, 2, 3, 4, 5, 7, 8, 9, 14, 17] {
      (source_stride, target_stride) = (columns * pixel_bytes, rows * pixel_bytes + 1)
      source = List.filled_by(rows * source_stride, i => u8(i % 251))
      var target = List.filled(columns * target_stride, u8(255))
      layout = Layout { pixel_bytes, rows, columns, source_stride, target_stride }
      transpose(source, layout, edit target)
      expect target == List.filled_by(target.size, i => {
        (column, at) = (i / target_stride, i % target_stride)
        from = at / pixel_bytes * source_stride + column * pixel_bytes + at % pixel_bytes
        if at == target_stride - 1 { u8(255) } else { source[from] }
      })
    }
  }
}
