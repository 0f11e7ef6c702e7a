// Why lines that are read one at a time make up the views' files.
part of light_field

// `files` has each view's first `size` bytes from line `top` on, after room for its header.
spec fn LightField.has_lines(
  self,
  frame: [u8],
  group: Group,
  top: Int,
  size: Int,
  files: [u8],
  stride: Int,
) -> Bool {
  every i in 0..group.columns {
    every k in 0..size {
      files.get(i * stride + @shape.header().size + k) == @line_byte(
        frame,
        group.row,
        group.first_column + i,
        top + k / @shape.row_bytes(),
        k % @shape.row_bytes(),
      )
    }
  }
}

proof fn one_more_line(
  field: LightField,
  frame: [u8],
  group: Group,
  stretch: Stretch,
  top: Int,
  y: Int,
  bottom: Int,
  before: [u8],
  files: [u8],
  stride: Int,
) {
  spec header = field.shape.header().size
  spec row_bytes = field.shape.row_bytes()
  spec done = (y - top) * row_bytes

  require top <= y < bottom, stride == header + (bottom - top) * row_bytes, stride > 0
  require stretch == Stretch {
    row: group.row,
    first_column: group.first_column,
    columns: group.columns,
    left: 0,
    width: field.shape.width,
  }

  require before.size == group.columns * stride,
    files.size == before.size,
    0 <= header + done <= files.size
  require field.has_lines(frame, group, top, done, before, stride)
  require files[..header + done] == before[..header + done]
  require keeps_rest(
    before[header + done..],
    files[header + done..],
    group.columns,
    row_bytes,
    stride,
  )
  require field.has_stretch(frame, stretch, y, files[header + done..], stride)

  claim field.has_lines(frame, group, top, (y + 1 - top) * row_bytes, files, stride)

  mul_monotonic(y + 1 - top, bottom - top, row_bytes)
  prove every i in 0..group.columns {
    every k in 0..done + row_bytes {
      files.get(i * stride + header + k) == field.line_byte(
        frame,
        group.row,
        group.first_column + i,
        top + k / row_bytes,
        k % row_bytes,
      )
    }
  } by {
    mul_monotonic(i + 1, group.columns, stride)
    mul_nonnegative(i, stride)
    at = i * stride + k - done
    if k >= done {
      division_is_unique(at, stride, i, k - done)
    } else {
      if i > 0 { division_is_unique(at, stride, i - 1, stride + k - done) }
    }
  }
}

// The same as `has_stretch`, with a zero before each byte.
spec fn LightField.has_widened(
  self,
  frame: [u8],
  stretch: Stretch,
  y: Int,
  lines: [u8],
  stride: Int,
) -> Bool {
  require stride > 0

  every at in 0..lines.size {
    if at / stride < stretch.columns and at % stride < stretch.width * 2 * @shape.color.channels {
      lines[at]
        == if at % stride % 2 == 0 {
          0
        } else {
          @line_byte(
            frame,
            stretch.row,
            stretch.first_column + at / stride,
            y,
            stretch.left * @shape.color.channels + at % stride / 2,
          )
        }
    }
  }
}

proof fn is_each_line(
  field: LightField,
  frame: [u8],
  stretch: Stretch,
  y: Int,
  lines: [u8],
  stride: Int,
  i: Int,
) {
  spec channels = field.shape.color.channels
  spec line_bytes = stretch.width * 2 * channels

  require 0 <= y < field.shape.height, stretch.left + stretch.width <= field.shape.width
  require 0 <= i < stretch.columns,
    stride >= line_bytes,
    stride > 0,
    0 <= i * stride <= lines.size - line_bytes
  require if field.shape.is_deep() {
    field.has_stretch(frame, stretch, y, lines, stride)
  } else {
    field.has_widened(frame, stretch, y, lines, stride)
  }

  claim field.is_deep_line(
    frame,
    stretch.row,
    stretch.first_column + i,
    stretch.left,
    y,
    lines[i * stride..i * stride + line_bytes],
  )

  prove every k in 0..stretch.width * channels {
    256 * Int(lines[i * stride + 2 * k]) + lines[i * stride + 2 * k + 1] == field.sample(
      frame,
      stretch.row,
      stretch.first_column + i,
      stretch.left + k / channels,
      y,
      k % channels,
    )
  }
}

proof fn is_widened(
  field: LightField,
  frame: [u8],
  stretch: Stretch,
  y: Int,
  clusters: [u8],
  deep: [u8],
  lines: [u8],
  stride: Size,
) {
  spec channels = field.shape.color.channels
  spec across = field.spacing.x
  spec layout = field.layout_of(stretch, 2 * channels, stride)

  require not field.shape.is_deep(), stride > 0, stretch.first_column + stretch.columns <= across
  require clusters.size == stretch.width * across * channels, deep.size >= 2 * clusters.size
  require stretch.first_column * 2 * channels <= deep.size
  require every i in 0..clusters.size {
    clusters[i] == field.raw.byte(
      frame,
      field.grid.x.offset + stretch.left * across,
      field.grid.y.offset + y * field.spacing.y + stretch.row,
      i,
    )
  }

  require every at in 0..2 * clusters.size {
    deep[at] == if at % 2 == 0 { 0 } else { clusters[at / 2] }
  }

  require every at in 0..lines.size {
    if layout.covers(at) {
      lines[at] == swapped(deep[stretch.first_column * 2 * channels..], layout, at)
    }
  }

  claim field.has_widened(frame, stretch, y, lines, stride)

  prove every at in 0..lines.size {
    if layout.covers(at) {
      lines[at]
        == if at % stride % 2 == 0 {
          0
        } else {
          field.line_byte(
            frame,
            stretch.row,
            stretch.first_column + at / stride,
            y,
            stretch.left * channels + at % stride / 2,
          )
        }
    }
  } by {
    (column, x, byte) = (
      stretch.first_column + at / stride,
      at % stride / (2 * channels),
      at % stride % (2 * channels),
    )
    pixel = x * across + column
    prove 0 <= pixel * channels + byte / 2 < clusters.size
    prove lines[at] == deep[2 * pixel * channels + byte]
  }
}
