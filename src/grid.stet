// Finds where the clusters are, from the picture of a white wall.
//
// Each lens makes a bright spot there, so the sums of the picture's columns rise and fall once in
// each cluster, and so do the sums of its rows. The two directions are worked out separately.
//
// This module joins the steps. survey.stet takes the sums, and border.stet and stripes.stet take a
// sensor's flaws out of them. periods.stet finds the spacing, cluster.stet finds the offset, and
// crooked.stet refuses lenses that aren't in straight rows and columns.
import ./border { lit_patch }
import ./cluster { centering_offset, count_spots, fold, is_faint, level_fold }
import ./crooked { fail_unless_square }
import ./periods { differences, find_period, is_displaced, longest_period }
import ./picture { Side }
import ./source { Source, Unreadable }
import ./stripes { Stripes, Striping, blurred_if_needed, changes_of, stripes_in, unstriped }
import ./survey { Patch, PatchSums, Survey, all_of, is_light_of }

// Along one direction, there are `count` complete clusters, and the first starts at `offset`.
pub data Axis { spacing: Side, offset: Size, count: Side } where offset < spacing

pub fn Axis.end(self) -> Size { @offset + @spacing * @count }

// For an axis that was found from `start` on, returns that of the whole side.
fn Axis.extended(self, start: Size, side: Side) -> Axis {
  offset = (start + @offset) % @spacing
  Axis { spacing: @spacing, offset, count: (side - offset) / @spacing }
}

// Whether it has every complete cluster of a picture's side, and nothing past that side's end.
pub spec fn Axis.fills(self, side: Int) -> Bool {
  0 <= side - (@offset + @spacing * @count) < @spacing
}

pub data Grid { x: Axis, y: Axis }

// `light` has each view's sum over the complete clusters, row by row. `clipped` counts their
// samples that equal the header's largest value.
pub data Calibration { grid: Grid, light: List<Int>, clipped: Int }

pub table NoGrid   | message: Str {
  no_pattern       | "it shows no regular grid of bright spots"
  not_whole_pixels | "its spots aren't a whole number of pixels apart"
  staggered        | "its spots are staggered, as in a honeycomb"
  rotated          | "its rows of spots don't follow the rows of pixels"
}

// Some of the sums depend on the grid, which depends on the others. So they're all taken for a
// guess, and the picture is only read again if that was wrong. The guess never affects the answer.
pub fn calibrate(white: Source) -> Calibration fails NoGrid | Unreadable {
  claim if succeeds {
    result.grid.x.fills(white.shape.width) and result.grid.y.fills(white.shape.height)
  }

  // The light is measured on the grid that was found, and never on the guess.
  claim every file: List<u8> {
    if succeeds and white.holds(file) { is_light_of(result.light, white, file, result.grid) }
  }

  whole = all_of(white)
  first = Reading(white, whole, guess(white))
  totals = first.sums.totals()

  // A border can leave too few clusters to go by, so the whole picture is tried too.
  lit = lit_patch(totals)
  if lit != whole and (find_in(white, lit, totals, first) catch NoGrid(_) { none }) is some(inner) {
    return first.retaken(white, whole, inner.extended_grid(white)).calibration()
  }

  find_in(white, whole, totals, first).calibration()
}

// The sums of a patch, and the grid that they were taken for, which counts from the patch's corner.
data Reading { patch: Patch, grid: Grid, sums: Frozen<Survey> }

fn Reading.new(white: Source, patch: Patch, grid: Grid) -> Reading {
  Reading { patch, grid, sums: Frozen.of(survey.take_in(white, patch, grid)) }
}

// The picture is only read again if the patch or the grid is another.
fn Reading.retaken(self, white: Source, patch: Patch, grid: Grid) -> Reading {
  if patch == @patch and grid == @grid { self } else { Reading(white, patch, grid) }
}

// The grid of the whole picture, which goes on under any border.
fn Reading.extended_grid(self, white: Source) -> Grid {
  Grid {
    x: @grid.x.extended(@patch.left, white.shape.width),
    y: @grid.y.extended(@patch.top, white.shape.height),
  }
}

fn Reading.calibration(self) -> Calibration {
  Calibration { grid: @grid, light: @sums.light, clipped: @sums.clipped }
}

// Finds the grid of a patch, and checks it against that patch's sums. `totals` and `first` are of
// the whole picture.
fn find_in(white: Source, patch: Patch, totals: PatchSums, first: Reading) -> Reading {
  columns = totals.columns[patch.left..patch.left + patch.width]
  rows = totals.rows[patch.top..patch.top + patch.height]
  striped = Striping(columns, rows)

  // The order only decides which reason the user is given if both are refused, which is y's.
  y = find_axis(rows, patch.top, striped.y, patch.width)
  x = find_axis(columns, patch.left, striped.x, patch.height)

  found = first.retaken(white, patch, Grid { x, y })
  fail_unless_square(white, patch, found.grid, found.sums, striped)
  found
}

// The sums begin `start` lines into the picture, and the offset counts from there.
fn find_axis(sums: [Int], start: Size, striped: Stripes?, other_side: Side) -> Axis fails NoGrid {
  claim if succeeds { result.fills(sums.size) }

  longest = longest_period(sums, other_side)
  spacing = find_period(changes_of(sums, striped), longest) else fail :no_pattern
  even = unstriped(sums, striped)
  if is_faint(fold(even, spacing)) { fail :no_pattern }

  // Lenses that are 7.5 pixels apart repeat every 15, but with two spots in each period. Those that
  // are 7.01 apart nearly repeat every 7, but creep out of their clusters.
  cluster = level_fold(even, spacing)
  outline = blurred_if_needed(cluster + [cluster[0]], striped)[..spacing]
  if count_spots(outline) > 1 { fail :not_whole_pixels }
  changes = differences(even)
  half = changes.size / 2 / spacing * spacing
  if is_displaced(changes[..half], changes[half..], spacing) { fail :not_whole_pixels }

  offset = centering_offset(cluster, start)
  Axis { spacing, offset, count: (sums.size - offset) / spacing }
}

const patch_side = 256

// Extends the grid of a patch in the middle of the picture.
fn guess(white: Source) -> Grid {
  (width, height) = (min(white.shape.width, patch_side), min(white.shape.height, patch_side))
  (left, top) = ((white.shape.width - width) / 2, (white.shape.height - height) / 2)
  sums = survey.sum_patch(white, Patch { left, top, width, height })
  Grid {
    x: guess_axis(sums.columns, left, white.shape.width),
    y: guess_axis(sums.rows, top, white.shape.height),
  }
}

fn guess_axis(patch_sums: [Int], patch_start: Size, side: Side) -> Axis {
  axis = find_axis(
    patch_sums,
    patch_start,
    stripes_in(patch_sums, patch_side),
    patch_side,
  ) catch _ {
    return Axis { spacing: 1, offset: 0, count: side }
  }

  axis.extended(patch_start, side)
}
