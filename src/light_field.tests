import ./grid { Axis }
import ./picture { Color, Picture }
import ./samples { Depth, decode, gray, noise, paint, picture_of, sample_at, split, views_of }
import ./source
import ./weave { Views }

// Up to 40 clusters across is enough for two whole SIMD tiles and a part of a third.
type Across { spacing: Int, count: Int, before: u8, after: u8 }
  where 1 <= spacing <= 10 and 1 <= count <= 40

type Down { spacing: Int, count: Int, before: u8, after: u8 }
  where 1 <= spacing <= 4 and 1 <= count <= 3

// A frame of noise, with a part of a cluster on each side of the complete ones.
fn frame(x: Across, y: Down, color: Color, depth: Depth, seed: u64) -> (Picture, Grid) {
  grid = Grid {
    x: Axis { spacing: x.spacing, offset: Int(x.before) % x.spacing, count: x.count },
    y: Axis { spacing: y.spacing, offset: Int(y.before) % y.spacing, count: y.count },
  }

  width = grid.x.offset + x.spacing * x.count + Int(x.after) % x.spacing
  height = grid.y.offset + y.spacing * y.count + Int(y.after) % y.spacing
  (noise(Shape { width, height, color, max_value: depth.max_value }, seed), grid)
}

test "the views of a frame, worked by hand" {
  axis = Axis { spacing: 2, offset: 1, count: 2 }
  field = split(paint(gray(6, 5), (x, y, _) => 10 * y + x), Grid { x: axis, y: axis })
  expect picture_of(field, View { row: 0, column: 1 }).file
    == concat(["P5\n2 2\n255\n", [12, 14, 32, 34]])
}

test "a view has the same place of every cluster" (
  across: Across,
  down: Down,
  color: Color,
  depth: Depth,
  seed: u64,
) {
  (raw, grid) = frame(across, down, color, depth, seed)
  field = split(raw, grid)
  shape = Shape { ..raw.shape, width: across.count, height: down.count }
  for view in views_of(field) {
    left = grid.x.offset + view.column
    top = grid.y.offset + view.row
    expect picture_of(field, view) == paint(
      shape,
      (x, y, c) => sample_at(raw, left + x * across.spacing, top + y * down.spacing, c),
    )
  }
}

test "weaving the views restores every pixel of the complete clusters" (
  across: Across,
  down: Down,
  color: Color,
  depth: Depth,
  seed: u64,
  piece_size: u8,
) {
  (raw, grid) = frame(across, down, color, depth, seed)
  field = split(raw, grid)
  sources = views_of(field).map(view => source.of_bytes(picture_of(field, view).file))
  views = Views { sources, spacing: field.spacing }

  // The pieces end anywhere, in the header or in a row.
  step = Int(piece_size) + 5
  var woven = List.filled(views.woven_size(), u8(0))
  for start in 0..woven.size by step {
    views.weave(start, edit woven[start..min(start + step, woven.size)])
  }

  width = across.spacing * across.count
  height = down.spacing * down.count
  expect decode(woven) == paint(
    Shape { ..raw.shape, width, height },
    (x, y, c) => sample_at(raw, grid.x.offset + x, grid.y.offset + y, c),
  )
}

test "a view's file is the same in any groups and pieces" (
  across: Across,
  down: Down,
  color: Color,
  depth: Depth,
  sizes: [u8; 2],
) {
  (raw, grid) = frame(across, down, color, depth, 1)
  field = split(raw, grid)
  (size, step) = (field.shape.file_size(), Int(sizes[0]) + 5)
  var files = List<List<u8>>()
  for group in field.spacing.groups(1 + Int(sizes[1]) % 10) {
    first = files.size
    files.grow_by(group.columns, [])
    for start in 0..size by step {
      field.split(
        group,
        start,
        min(start + step, size),
        (i, bytes) => files[first + i].extend(bytes),
      )
    }
  }

  expect files == views_of(field).map(view => picture_of(field, view).file)
}
