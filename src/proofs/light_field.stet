// Why lines that are read one at a time make up the views' files.
part of light_field

// `files` has each view's first `size` bytes from line `top` on, after room for its header.
spec fn LightField.has_lines(
  self,
  frame: [u8],
  group: Group,
  top: Int,
  size: Int,
  files: [u8],
  stride: Int,
) -> Bool {
  every i in 0..group.columns {
    every k in 0..size {
      files.get(i * stride + @shape.header().size + k) == @line_byte(
        frame,
        group.row,
        group.first_column + i,
        top + k / @shape.row_bytes(),
        k % @shape.row_bytes(),
      )
    }
  }
}

proof fn one_more_line(
  field: LightField,
  frame: [u8],
  group: Group,
  stretch: Stretch,
  top: Int,
  y: Int,
  bottom: Int,
  before: [u8],
  files: [u8],
  stride: Int,
) {
  spec header = field.shape.header().size
  spec row_bytes = field.shape.row_bytes()
  spec done = (y - top) * row_bytes

  require top <= y < bottom, stride == header + (bottom - top) * row_bytes, stride > 0
  require stretch == Stretch {
    row: group.row,
    first_column: group.first_column,
    columns: group.columns,
    left: 0,
    width: field.shape.width,
  }

  require before.size == group.columns * stride,
    files.size == before.size,
    0 <= header + done <= files.size
  require field.has_lines(frame, group, top, done, before, stride)
  require files[..header + done] == before[..header + done]
  require keeps_rest(
    before[header + done..],
    files[header + done..],
    group.columns,
    row_bytes,
    stride,
  )
  require field.has_stretch(frame, stretch, y, files[header + done..], stride)

  claim field.has_lines(frame, group, top, (y + 1 - top) * row_bytes, files, stride)

  mul_monotonic(y + 1 - top, bottom - top, row_bytes)
  prove every i in 0..group.columns {
    every k in 0..done + row_bytes {
      files.get(i * stride + header + k) == field.line_byte(
        frame,
        group.row,
        group.first_column + i,
        top + k / row_bytes,
        k % row_bytes,
      )
    }
  } by {
    mul_monotonic(i + 1, group.columns, stride)
    mul_nonnegative(i, stride)
    at = i * stride + k - done
    if k >= done {
      division_is_unique(at, stride, i, k - done)
      division_is_unique(k, row_bytes, y - top, k - done)
      prove files[header + done..][at]
        == field.line_byte(frame, group.row, group.first_column + i, y, k - done)
    } else {
      if i > 0 {
        division_is_unique(at, stride, i - 1, stride + k - done)
        prove files[header + done..][at] == before[header + done..][at]
      }

      prove files.get(i * stride + header + k) == before.get(i * stride + header + k)
    }
  }
}
