// Why transposing a line of each view gives a row of the woven picture.
part of weave

proof fn place_in_table(row: Int, column: Int, height: Int, width: Int) {
  require 0 <= row < height, 0 <= column < width
  claim 0 <= row * width + column < height * width
  claim (row * width + column) / width == row and (row * width + column) % width == column
}

// `lines` has the line of each of the first `count` views that are in row y of the woven picture.
spec fn Views.has_lines(self, files: [List<u8>], y: Int, lines: [u8], count: Int) -> Bool {
  line_bytes = @sources[0].shape.row_bytes()
  first = y % @spacing.y * @spacing.x
  every at in 0..lines.size {
    if at / line_bytes < count {
      @sources.get(first + at / line_bytes) is some(source)
        and files.get(first + at / line_bytes) is some(file)
        and lines[at] == source.byte(file, 0, y / @spacing.y, at % line_bytes)
    }
  }
}

proof fn swapped_is_woven(
  views: Views,
  files: [List<u8>],
  y: Int,
  lines: [u8],
  layout: Layout,
  at: Int,
) {
  spec view = views.sources[0].shape

  require layout.pixel_bytes == view.pixel_bytes(), layout.source_stride == view.row_bytes()
  require layout.target_stride == views.spacing.x * view.pixel_bytes()
  require lines.size == view.row_bytes() * views.spacing.x, 0 <= at < lines.size
  require views.has_lines(files, y, lines, views.spacing.x)

  claim swapped(lines, layout, at) == views.row_byte(files, y, at)

  (across, pixel_bytes) = (views.spacing.x, view.pixel_bytes())
  (x, in_cluster) = (at / layout.target_stride, at % layout.target_stride)
  (column, byte) = (in_cluster / pixel_bytes, in_cluster % pixel_bytes)
  quotient_bound(at, layout.target_stride, view.width)
  quotient_bound(in_cluster, pixel_bytes, across)
  division_is_unique(at, pixel_bytes, x * across + column, byte)
  index_splits(x, column, across)
  place_in_table(x, byte, view.width, pixel_bytes)
  place_in_table(column, x * pixel_bytes + byte, across, view.row_bytes())
  prove swapped(lines, layout, at) == lines[column * view.row_bytes() + x * pixel_bytes + byte]
}
