// Finds where the clusters are, from the picture of a white wall.
//
// Each lens makes a bright spot there, so the sums of the picture's columns rise and fall once in
// each cluster, and so do the sums of its rows. The two directions are worked out separately.
import ./border { lit_part }
import ./cluster { centering_offset, count_spots, fold, is_faint, level_fold }
import ./periods { differences, find_period, fit, is_displaced, longest_period, min_fit }
import ./picture { Side }
import ./source { Source, Unreadable }
import ./stripes {
  Stripes, Striping, blurred_if_needed, blurred_period, changes_of, stripes_in, unstriped,
}
import ./survey { Patch, Survey, all_of, is_light_of }

// Along one direction, there are `count` complete clusters, and the first starts at `offset`.
pub data Axis { spacing: Side, offset: Size, count: Side } where offset < spacing

pub fn Axis.end(self) -> Size { @offset + @spacing * @count }

fn Axis.middle_start(self) -> Size { @offset + @count / 2 * @spacing }

// For an axis that was found from `start` on, returns that of the whole side.
fn Axis.extended(self, start: Size, side: Side) -> Axis {
  offset = (start + @offset) % @spacing
  Axis { spacing: @spacing, offset, count: (side - offset) / @spacing }
}

// Whether it has every complete cluster of a picture's side, and nothing past that side's end.
pub spec fn Axis.fills(self, side: Int) -> Bool {
  0 <= side - (@offset + @spacing * @count) < @spacing
}

pub data Grid { x: Axis, y: Axis }

// `light` has each view's sum over the complete clusters, row by row. `clipped` counts their
// samples that equal the header's largest value.
pub data Calibration { grid: Grid, light: List<Int>, clipped: Int }

pub table NoGrid   | message: Str {
  no_pattern       | "it shows no regular grid of bright spots"
  not_whole_pixels | "its spots aren't a whole number of pixels apart"
  staggered        | "its spots are staggered, as in a honeycomb"
  rotated          | "its rows of spots don't follow the rows of pixels"
}

// Dust and noise make a square grid's clusters unlike too, but by less than this share of their
// pattern.
const max_stagger = 0.25

// The more often the sums repeat for each lens, the fainter they are. None over this has been seen
// to pass for a grid.
const max_multiple = 16

// The share of one spot's pattern that shows in its sums is over this, unless the spot is under a
// twentieth as wide as its cluster.
const min_shown = 0.1

// Dark corners can make the spots twice as clear in the middle as in the whole picture. A drift
// that the halves miss makes them at least five times as clear.
const max_smear = 3.0

// Some of the sums depend on the grid, which depends on the others. So they're all taken for a
// guess, and the picture is only read again if that was wrong. The guess never affects the answer.
pub fn calibrate(white: Source) -> Calibration fails NoGrid | Unreadable {
  claim if succeeds {
    result.grid.x.fills(white.shape.width) and result.grid.y.fills(white.shape.height)
  }

  // The light is measured on the grid that was found, and never on the guess.
  claim every file: List<u8> {
    if succeeds and white.holds(file) { is_light_of(result.light, white, file, result.grid) }
  }

  guessed = guess(white)
  var sums = survey.take_for(white, guessed)
  (columns, rows) = (added(sums.top, sums.bottom), added(sums.left, sums.right))

  // A border can leave too few clusters to go by, so the whole picture is tried too.
  if (grid_inside_border(white, columns, rows) catch NoGrid(_) { none }) is some(grid) {
    if grid != guessed { sums = survey.take_for(white, grid) }
    return Calibration { grid, light: sums.light, clipped: sums.clipped }
  }

  striped = Striping(columns, rows)
  grid = find_axes(columns, rows, all_of(white), striped)
  if grid != guessed { sums = survey.take_for(white, grid) }
  fail_unless_square(white, all_of(white), grid, sums, striped)
  Calibration { grid, light: sums.light, clipped: sums.clipped }
}

// Finds the grid of what a dark border leaves, and extends that under it. It's none if there's no
// border.
fn grid_inside_border(white: Source, all_columns: [Int], all_rows: [Int]) -> Grid? {
  across = lit_part(all_columns, part => blurred_period(part, all_rows.size))
  down = lit_part(all_rows, part => blurred_period(part, all_columns.size))
  (columns, rows) = (all_columns[across.start..across.end], all_rows[down.start..down.end])
  lit = Patch { left: across.start, top: down.start, width: columns.size, height: rows.size }
  if lit == all_of(white) { return none }

  striped = Striping(columns, rows)
  grid = find_axes(columns, rows, lit, striped)
  fail_unless_square(white, lit, grid, survey.take_in(white, lit, grid), striped)
  Grid {
    x: grid.x.extended(lit.left, white.shape.width),
    y: grid.y.extended(lit.top, white.shape.height),
  }
}

fn find_axes(columns: [Int], rows: [Int], patch: Patch, striped: Striping) -> Grid {
  y = find_axis(rows, patch.top, striped.y, patch.width)
  Grid { x: find_axis(columns, patch.left, striped.x, patch.height), y }
}

// Sums that repeat in both directions may still come from lenses that are staggered or rotated.
fn fail_unless_square(white: Source, patch: Patch, grid: Grid, sums: Survey, striped: Striping) {
  Grid { x, y } = grid

  // The sums along the middle line of clusters, in each direction.
  middle_row = Patch { ..patch, top: patch.top + y.middle_start(), height: y.spacing }
  middle_column = Patch { ..patch, left: patch.left + x.middle_start(), width: x.spacing }
  across = survey.sum_patch(white, middle_row).columns
  down = survey.sum_patch(white, middle_column).rows

  if is_staggered(striped.unstriped_rows(sums.by_phase, y.offset), x, y)
      or has_longer_period(across, striped.x, x.spacing)
      or has_longer_period(down, striped.y, y.spacing) {
    fail NoGrid.staggered
  }

  if is_rotated(sums.top, sums.bottom, across, striped.x, y.count, x.spacing)
      or is_rotated(sums.left, sums.right, down, striped.y, x.count, y.spacing)
      or has_many_spots(sums.light, x, y) {
    fail NoGrid.rotated
  }
}

fn added(first: [Int], second: [Int]) -> List<Int> {
  List.filled_by(first.size, i => first[i] + second[i])
}

const patch_side = 256

// Extends the grid of a patch in the middle of the picture.
fn guess(white: Source) -> Grid {
  (width, height) = (min(white.shape.width, patch_side), min(white.shape.height, patch_side))
  (left, top) = ((white.shape.width - width) / 2, (white.shape.height - height) / 2)
  sums = survey.sum_patch(white, Patch { left, top, width, height })
  Grid {
    x: guess_axis(sums.columns, left, white.shape.width),
    y: guess_axis(sums.rows, top, white.shape.height),
  }
}

fn guess_axis(patch_sums: [Int], patch_start: Size, side: Side) -> Axis {
  axis = find_axis(
    patch_sums,
    patch_start,
    stripes_in(patch_sums, patch_side),
    patch_side,
  ) catch _ {
    return Axis { spacing: 1, offset: 0, count: side }
  }

  axis.extended(patch_start, side)
}

// In a honeycomb each line of lenses fills the gaps of the one before. Whichever spacing its sums
// give, the four clusters of a block are then unlike each other. Each pixel of a cluster is split
// into what the four have in common, and how they differ across, down and like a chessboard.
fn is_staggered(by_phase: [List<Int>], x: Axis, y: Axis) -> Bool {
  var common = List<F64>(), across = List<F64>(), down = List<F64>(), chessboard = 0.0
  for row in 0..y.spacing {
    (upper, lower) = (by_phase[row], by_phase[row + y.spacing])
    for i in 0..x.spacing {
      (a, b, c, d) = (upper[i], upper[i + x.spacing], lower[i], lower[i + x.spacing])
      common.push(F64(a + b + c + d))
      across.push(F64(a - b + c - d))
      down.push(F64(a + b - c - d))
      chessboard += F64(a - b - c + d).powi(2)
    }
  }

  // Variations leave out the black level, and the fading from one cluster to the next.
  variation(across) + variation(down) + chessboard > max_stagger * variation(common)
}

// The sum of the squared distances from the mean.
fn variation(values: [F64]) -> F64 {
  mean = values.sum() / F64(values.size)
  values.sum(value => (value - mean).powi(2))
}

// Lines of lenses that are out of step can add up to sums that repeat several times for each lens.
// One line by itself then repeats far better with a multiple of that period.
fn has_longer_period(line: [Int], striped: Stripes?, period: Side) -> Bool {
  // Or they add up to nothing but the sensor's stripes.
  if period == 2 and stripes_in(line, 1) is not none { return true }

  changes = changes_of(line, striped)
  needed = max(fit(changes, period), 0.0) + min_fit
  for multiple in 2..=min(line.size / 2 / period, max_multiple) {
    if fit(changes, multiple * period) > needed { return true }
  }

  false
}

// The sums of the picture's two halves show a slight turn, but they agree again once the spots have
// drifted by a whole cluster in each. By then they're smeared, though one `line` is still clear.
fn is_rotated(
  first: [Int],
  second: [Int],
  line: [Int],
  striped: Stripes?,
  lines: Side,
  period: Side,
) -> Bool {
  (one, other) = (unstriped(first, striped), unstriped(second, striped))
  is_displaced(differences(one), differences(other), period)
    or is_smeared(added(one, other), unstriped(line, striped), lines, period)
}

// Whether the spots are far clearer in one line of lenses than in the sums of all the `lines`.
fn is_smeared(whole: [Int], line: [Int], lines: Side, period: Side) -> Bool {
  // A line that's in shadow holds only noise, which mustn't count for more because it's dark.
  gain = min(F64(whole.sum()) / F64(max(line.sum(), 1)), F64(lines))
  gain * strength(line, period) > max_smear * strength(whole, period)
}

// How much the sums rise and fall within a period.
fn strength(sums: [Int], period: Side) -> F64 {
  variation(fold(sums, period).map(sum => F64(sum))).sqrt()
}

// The sums of small lenses that are turned a long way can ripple with a period of many lenses. The
// sums of a cluster's rows and columns then show almost none of what's in it.
fn has_many_spots(light: [Int], x: Axis, y: Axis) -> Bool {
  rows = List.filled_by(y.spacing, row => F64(light.chunk(row, x.spacing).sum()))
  columns = fold(light, x.spacing).map(sum => F64(sum))
  shown = variation(rows) / F64(x.spacing) + variation(columns) / F64(y.spacing)
  shown < min_shown * variation(light.map(sum => F64(sum)))
}

// The sums begin `start` lines into the picture, and the offset counts from there.
fn find_axis(sums: [Int], start: Size, striped: Stripes?, other_side: Side) -> Axis fails NoGrid {
  claim if succeeds { result.fills(sums.size) }

  longest = longest_period(sums, other_side)
  spacing = find_period(changes_of(sums, striped), longest) else fail :no_pattern
  even = unstriped(sums, striped)
  if is_faint(fold(even, spacing)) { fail :no_pattern }

  // Lenses that are 7.5 pixels apart repeat every 15, but with two spots in each period. Those that
  // are 7.01 apart nearly repeat every 7, but creep out of their clusters.
  cluster = level_fold(even, spacing)
  outline = blurred_if_needed(cluster + [cluster[0]], striped)[..spacing]
  if count_spots(outline) > 1 { fail :not_whole_pixels }
  changes = differences(even)
  half = changes.size / 2 / spacing * spacing
  if is_displaced(changes[..half], changes[half..], spacing) { fail :not_whole_pixels }

  offset = centering_offset(cluster, start)
  Axis { spacing, offset, count: (sums.size - offset) / spacing }
}
