import ./grid { Axis, Grid }
import ./light_field { View }
import ./picture { Color, Shape }
import ./samples { Depth, evenly_lit, gray, noise, paint, sample_at, split, views_of }

// A slow version, which reads the raw frame itself.
fn plain_refocus(raw: Picture, grid: Grid, views: [View], focus: Int) -> Picture {
  paint(Shape { ..raw.shape, width: grid.x.count, height: grid.y.count }, (x, y, channel) => {
    sum = views.sum(view => {
      sample_at(
        raw,
        seen_at(grid.x, x, view.column, focus),
        seen_at(grid.y, y, view.row, focus),
        channel,
      )
    })

    (2 * sum + views.size) / (2 * views.size)
  })
}

fn seen_at(axis: Axis, cluster: Int, place: Int, focus: Int) -> Int {
  moved = F64(focus) * (F64(place) - F64(axis.spacing - 1) / 2.0) / F64(axis.spacing)
  nearest = (F64(cluster) + moved + 0.5).floor().to_int_clamped(0, axis.count - 1)
  axis.offset + nearest * axis.spacing + place
}

type Spacing = Int where 1 <= it <= 4
type Width = Int where 1 <= it <= 36

fn whole_grid(spacing_x: Int, spacing_y: Int, width: Int, height: Int) -> Grid {
  Grid {
    x: Axis { spacing: spacing_x, offset: 0, count: width },
    y: Axis { spacing: spacing_y, offset: 0, count: height },
  }
}

test "refocusing matches a plain version" (
  across: Spacing,
  down: Spacing,
  width: Width,
  focus: Focus,
  left_out: u16,
  color: Color,
  depth: Depth,
) {
  shape = Shape { width: across * width, height: down * 4, color, max_value: depth.max_value }
  raw = noise(shape, left_out)
  grid = whole_grid(across, down, width, 4)
  field = split(raw, grid)
  views = views_of(field).filter(view => (left_out >> (4 * view.row + view.column)) & 1 == 0)
  if views.is_empty() { return }
  expect refocus(field, evenly_lit(views), focus) == plain_refocus(raw, grid, views, focus)
}

test "a point is sharp at its own focus, and spread out at another" {
  // The point is one pixel farther right in each of the three views.
  raw = paint(gray(15, 1), (x, _, _) => if x / 3 == 1 + x % 3 { 90 } else { 0 })
  field = split(raw, whole_grid(3, 1, 5, 1))
  all_views = evenly_lit(views_of(field))
  expect refocus(field, all_views, 3).file.last_items(5) == [0, 0, 90, 0, 0]
  expect refocus(field, all_views, 0).file.last_items(5) == [0, 30, 30, 30, 0]
  expect refocus(field, all_views, -3).file.last_items(5) == [30, 0, 30, 0, 30]
}

test "the brightest samples of very many views don't overflow" {
  shape = Shape { width: 2, height: 1, color: :gray, max_value: 65_535 }
  white = paint(shape, (_, _, _) => 65_535)
  views = List.filled((1 << 16) + 3, View { row: 0, column: 0 })
  expect refocus(split(white, whole_grid(1, 1, 2, 1)), evenly_lit(views), 1) == white
}

test "dim views don't darken the picture, and a highlight clips at the largest value" {
  shape = Shape { width: 4, height: 1, color: :gray, max_value: 200 }
  raw = paint(shape, (x, _, _) => [100, 50, 200, 200][x])
  field = split(raw, whole_grid(2, 1, 2, 1))
  expect refocus(
    field,
    Aperture { views: views_of(field), weight: Weight { total: 3, brightest: 2 }, black_level: 0 },
    0,
  ).file.last_items(2) == [100, 200]
}

test "black stays at its level, a half goes up on both sides of it, and both ends clip" {
  shape = Shape { width: 12, height: 1, color: :gray, max_value: 200 }
  samples = [50, 50, 50, 53, 50, 47, 50, 46, 0, 0, 200, 200]
  field = split(paint(shape, (x, _, _) => samples[x]), whole_grid(2, 1, 6, 1))
  views = views_of(field)
  expect refocus(
    field,
    Aperture { views, weight: Weight { total: 2, brightest: 1 }, black_level: 50 },
    0,
  ).file.last_items(6) == [50, 52, 49, 48, 0, 200]
  expect refocus(
    field,
    Aperture { views, weight: Weight { total: 3, brightest: 2 }, black_level: 50 },
    0,
  ).file.last_items(6) == [50, 52, 48, 47, 0, 200]
}

test "the black level is taken off each of very many views" {
  shape = Shape { width: 2, height: 1, color: :gray, max_value: 65_535 }
  raw = paint(shape, (x, _, _) => 65_535 * x)
  views = List.filled((1 << 16) + 3, View { row: 0, column: 0 })
  aperture = Aperture { ..evenly_lit(views), black_level: each(1, 65_535) }
  expect refocus(split(raw, whole_grid(1, 1, 2, 1)), aperture, 0) == raw
}

type SmallLight = Int where 1 <= it <= 120

test "every sample is the nearest to its exact value, with halves up, whatever the light" (
  most: SmallLight,
  black_level: u16,
) {
  // Small lights give many halves, and huge ones that are one more give many near misses.
  (size, more) = each((1, 0), (1 << 43, 0), (1 << 43, 1))
  (count, step) = each((1, 1), (7, 5), (9, 675), (300, 1))
  shape = Shape { width: 96, height: 1, color: :gray, max_value: 65_535 }
  raw = paint(shape, (x, _, _) => (black_level + (x - 20) * step).clamp(0, 65_535))
  field = split(raw, whole_grid(1, 1, 96, 1))
  views = List.filled(count, View { row: 0, column: 0 })
  for sum in max(most, most * count / 2)..most * count / 2 + 130 by 3 {
    (total, brightest) = (sum * size + more, most * size)
    made = refocus(field, Aperture { views, weight: Weight { total, brightest }, black_level }, 0)
    expect made == paint(shape, (x, _, _) => {
      light = i128(count) * (sample_at(raw, x, 0, 0) - black_level)
      Int(((2 * light * brightest + total).floor_div(2 * total) + black_level).clamp(0, 65_535))
    })
  }
}
