import ./picture { Color, MaxValue, Picture, Shape }
import ./samples { Depth, noise, paint, sample_at, source_of }

pub fn take_for(white: Source, grid: Grid) -> Survey { take_in(white, all_of(white), grid) }

fn plain_survey(white: Picture, grid: Grid) -> Survey {
  Shape { width, height, color, max_value } = white.shape
  var survey = Survey {
    top: List.filled(width, 0),
    bottom: List.filled(width, 0),
    left: List.filled(height, 0),
    right: List.filled(height, 0),
    by_phase: List.filled(2 * grid.y.spacing, List.filled(2 * grid.x.spacing, 0)),
    light: List.filled(grid.x.spacing * grid.y.spacing, 0),
    clipped: 0,
  }

  for y in 0..height {
    for x in 0..width {
      pixel = List.filled_by(color.channels, channel => sample_at(white, x, y, channel))
      light = pixel.sum()
      if x < width / 2 { survey.left[y] += light } else { survey.right[y] += light }
      if y < height / 2 { survey.top[x] += light } else { survey.bottom[x] += light }

      (across, down) = (x - grid.x.offset, y - grid.y.offset)
      if down < 0 { continue }
      is_in_whole_block = x / (2 * grid.x.spacing) < width / (2 * grid.x.spacing)
      if is_in_whole_block and down / (2 * grid.y.spacing) < grid.y.count / 2 {
        survey.by_phase[down % (2 * grid.y.spacing)][x % (2 * grid.x.spacing)] += light
      }

      if across >= 0
          and across / grid.x.spacing < grid.x.count
          and down / grid.y.spacing < grid.y.count {
        survey.light[down % grid.y.spacing * grid.x.spacing + across % grid.x.spacing] += light
        survey.clipped += pixel.count(sample => sample == max_value)
      }
    }
  }

  survey
}

// Returns an axis, and a side that it fits.
fn any_axis(numbers: [u8; 4]) -> (Axis, Side) {
  spacing = 1 + Int(numbers[0]) % 6
  axis = Axis { spacing, offset: Int(numbers[1]) % spacing, count: 1 + Int(numbers[2]) % 7 }
  (axis, axis.end() + Int(numbers[3]) % spacing)
}

test "the survey matches a plain version, for any grid" (
  across: [u8; 4],
  down: [u8; 4],
  color: Color,
  depth: Depth,
  seed: u64,
) {
  ((x, width), (y, height)) = (any_axis(across), any_axis(down))
  white = noise(Shape { width, height, color, max_value: depth.max_value }, seed)
  expect take_for(source_of(white), Grid { x, y }) == plain_survey(white, Grid { x, y })
}

test "clipped samples are counted in just the complete clusters, whatever the largest value" (
  across: [u8; 4],
  down: [u8; 4],
  color: Color,
  max_value: MaxValue,
  seed: u64,
) {
  ((x, width), (y, height)) = (any_axis(across), any_axis(down))
  below = noise(Shape { width, height, color, max_value: min(max_value, 2) }, seed)
  white =
    paint(Shape { ..below.shape, max_value }, (i, k, c) => max_value - sample_at(below, i, k, c))
  expect take_for(source_of(white), Grid { x, y }) == plain_survey(white, Grid { x, y })
}

test "the brightest samples add up in a very long row, and in many runs" {
  (width, height) = each((2 * (stretch_size / 3 + 9), 1), (1, 4 * max_run_rows + 7))
  white = paint(Shape { width, height, color: :rgb, max_value: 65_535 }, (_, _, _) => 65_535)
  grid = Grid {
    x: Axis { spacing: 1, offset: 0, count: width },
    y: Axis { spacing: 1, offset: 0, count: height },
  }

  expect take_for(source_of(white), grid) == plain_survey(white, grid)
}

test "a patch's sums are of just its own pixels, even if it takes several runs" (
  color: Color,
  depth: Depth,
  seed: u64,
) {
  white = noise(Shape { width: 8, height: 300, color, max_value: depth.max_value }, seed)
  (left, top, width, height) = each((0, 0, 8, 300), (2, 7, 5, max_run_rows + 1), (7, 299, 1, 1))
  var plain = PatchSums { rows: List.filled(height, 0), columns: List.filled(width, 0) }
  for y in 0..height {
    for x in 0..width {
      light = List.filled_by(color.channels, c => sample_at(white, left + x, top + y, c)).sum()
      plain.rows[y] += light
      plain.columns[x] += light
    }
  }

  expect sum_patch(source_of(white), Patch { left, top, width, height }) == plain
}

test "a patch's survey is that of a picture of just its pixels" (
  across: [u8; 4],
  down: [u8; 4],
  corner: [u8; 2],
  color: Color,
  depth: Depth,
  seed: u64,
) {
  ((x, width), (y, height)) = (any_axis(across), any_axis(down))
  (left, top) = (Int(corner[0]) % 5, Int(corner[1]) % 5)
  white =
    noise(Shape { width: width + 4, height: height + 4, color, max_value: depth.max_value }, seed)
  cropped = paint(
    Shape { ..white.shape, width, height },
    (i, k, c) => sample_at(white, left + i, top + k, c),
  )
  expect take_in(source_of(white), Patch { left, top, width, height }, Grid { x, y })
    == plain_survey(cropped, Grid { x, y })
}
