// Finds where the clusters are, from the picture of a white wall.
//
// Each lens makes a bright spot there, so the sums of the picture's columns rise and fall once in
// each cluster, and so do the sums of its rows. The two directions are worked out separately.
import ./border { lit_part }
import ./cluster { centering_offset, count_spots, fold, is_faint, level_fold }
import ./crooked { fail_unless_square }
import ./periods { differences, find_period, is_displaced, longest_period }
import ./picture { Side }
import ./source { Source, Unreadable }
import ./stripes {
  Stripes, Striping, blurred_if_needed, blurred_period, changes_of, stripes_in, unstriped,
}
import ./survey { Patch, Survey, added, all_of, is_light_of }

// Along one direction, there are `count` complete clusters, and the first starts at `offset`.
pub data Axis { spacing: Side, offset: Size, count: Side } where offset < spacing

pub fn Axis.end(self) -> Size { @offset + @spacing * @count }

// For an axis that was found from `start` on, returns that of the whole side.
fn Axis.extended(self, start: Size, side: Side) -> Axis {
  offset = (start + @offset) % @spacing
  Axis { spacing: @spacing, offset, count: (side - offset) / @spacing }
}

// Whether it has every complete cluster of a picture's side, and nothing past that side's end.
pub spec fn Axis.fills(self, side: Int) -> Bool {
  0 <= side - (@offset + @spacing * @count) < @spacing
}

pub data Grid { x: Axis, y: Axis }

// `light` has each view's sum over the complete clusters, row by row. `clipped` counts their
// samples that equal the header's largest value.
pub data Calibration { grid: Grid, light: List<Int>, clipped: Int }

pub table NoGrid   | message: Str {
  no_pattern       | "it shows no regular grid of bright spots"
  not_whole_pixels | "its spots aren't a whole number of pixels apart"
  staggered        | "its spots are staggered, as in a honeycomb"
  rotated          | "its rows of spots don't follow the rows of pixels"
}

// Some of the sums depend on the grid, which depends on the others. So they're all taken for a
// guess, and the picture is only read again if that was wrong. The guess never affects the answer.
pub fn calibrate(white: Source) -> Calibration fails NoGrid | Unreadable {
  claim if succeeds {
    result.grid.x.fills(white.shape.width) and result.grid.y.fills(white.shape.height)
  }

  // The light is measured on the grid that was found, and never on the guess.
  claim every file: List<u8> {
    if succeeds and white.holds(file) { is_light_of(result.light, white, file, result.grid) }
  }

  guessed = guess(white)
  var sums = survey.take_for(white, guessed)
  (columns, rows) = (added(sums.top, sums.bottom), added(sums.left, sums.right))

  // A border can leave too few clusters to go by, so the whole picture is tried too.
  if (grid_inside_border(white, columns, rows) catch NoGrid(_) { none }) is some(grid) {
    if grid != guessed { sums = survey.take_for(white, grid) }
    return Calibration { grid, light: sums.light, clipped: sums.clipped }
  }

  striped = Striping(columns, rows)
  grid = find_axes(columns, rows, all_of(white), striped)
  if grid != guessed { sums = survey.take_for(white, grid) }
  fail_unless_square(white, all_of(white), grid, sums, striped)
  Calibration { grid, light: sums.light, clipped: sums.clipped }
}

// Finds the grid of what a dark border leaves, and extends that under it. It's none if there's no
// border.
fn grid_inside_border(white: Source, all_columns: [Int], all_rows: [Int]) -> Grid? {
  across = lit_part(all_columns, part => blurred_period(part, all_rows.size))
  down = lit_part(all_rows, part => blurred_period(part, all_columns.size))
  (columns, rows) = (all_columns[across.start..across.end], all_rows[down.start..down.end])
  lit = Patch { left: across.start, top: down.start, width: columns.size, height: rows.size }
  if lit == all_of(white) { return none }

  striped = Striping(columns, rows)
  grid = find_axes(columns, rows, lit, striped)
  fail_unless_square(white, lit, grid, survey.take_in(white, lit, grid), striped)
  Grid {
    x: grid.x.extended(lit.left, white.shape.width),
    y: grid.y.extended(lit.top, white.shape.height),
  }
}

fn find_axes(columns: [Int], rows: [Int], patch: Patch, striped: Striping) -> Grid {
  y = find_axis(rows, patch.top, striped.y, patch.width)
  Grid { x: find_axis(columns, patch.left, striped.x, patch.height), y }
}

const patch_side = 256

// Extends the grid of a patch in the middle of the picture.
fn guess(white: Source) -> Grid {
  (width, height) = (min(white.shape.width, patch_side), min(white.shape.height, patch_side))
  (left, top) = ((white.shape.width - width) / 2, (white.shape.height - height) / 2)
  sums = survey.sum_patch(white, Patch { left, top, width, height })
  Grid {
    x: guess_axis(sums.columns, left, white.shape.width),
    y: guess_axis(sums.rows, top, white.shape.height),
  }
}

fn guess_axis(patch_sums: [Int], patch_start: Size, side: Side) -> Axis {
  axis = find_axis(
    patch_sums,
    patch_start,
    stripes_in(patch_sums, patch_side),
    patch_side,
  ) catch _ {
    return Axis { spacing: 1, offset: 0, count: side }
  }

  axis.extended(patch_start, side)
}

// The sums begin `start` lines into the picture, and the offset counts from there.
fn find_axis(sums: [Int], start: Size, striped: Stripes?, other_side: Side) -> Axis fails NoGrid {
  claim if succeeds { result.fills(sums.size) }

  longest = longest_period(sums, other_side)
  spacing = find_period(changes_of(sums, striped), longest) else fail :no_pattern
  even = unstriped(sums, striped)
  if is_faint(fold(even, spacing)) { fail :no_pattern }

  // Lenses that are 7.5 pixels apart repeat every 15, but with two spots in each period. Those that
  // are 7.01 apart nearly repeat every 7, but creep out of their clusters.
  cluster = level_fold(even, spacing)
  outline = blurred_if_needed(cluster + [cluster[0]], striped)[..spacing]
  if count_spots(outline) > 1 { fail :not_whole_pixels }
  changes = differences(even)
  half = changes.size / 2 / spacing * spacing
  if is_displaced(changes[..half], changes[half..], spacing) { fail :not_whole_pixels }

  offset = centering_offset(cluster, start)
  Axis { spacing, offset, count: (sums.size - offset) / spacing }
}
