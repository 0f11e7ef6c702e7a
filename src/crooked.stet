// Sums that repeat in both directions may still come from lenses that are staggered or rotated.
// This refuses those.
import ./cluster { fold }
import ./grid { Axis, Grid, NoGrid }
import ./periods { differences, fit, is_displaced, min_fit }
import ./picture { Side }
import ./source { Source }
import ./stripes { Stripes, Striping, changes_of, stripes_in, unstriped }
import ./survey { Patch, Survey, added }

// `grid` counts from the patch's corner, and `sums` were taken for it in that patch.
pub fn fail_unless_square(
  white: Source,
  patch: Patch,
  grid: Grid,
  sums: Survey,
  striped: Striping,
) {
  Grid { x, y } = grid

  // The sums along the middle line of clusters, in each direction.
  middle_row = Patch { ..patch, top: patch.top + middle_start(y), height: y.spacing }
  middle_column = Patch { ..patch, left: patch.left + middle_start(x), width: x.spacing }
  across = survey.sum_patch(white, middle_row).columns
  down = survey.sum_patch(white, middle_column).rows

  if is_staggered(striped.unstriped_rows(sums.by_phase, y.offset), x, y)
      or is_just_stripes(across, x.spacing)
      or is_just_stripes(down, y.spacing)
      or has_longer_period(across, striped.x, x.spacing)
      or has_longer_period(down, striped.y, y.spacing) {
    fail NoGrid.staggered
  }

  if is_rotated(sums.top, sums.bottom, across, striped.x, y.count, x.spacing)
      or is_rotated(sums.left, sums.right, down, striped.y, x.count, y.spacing)
      or has_many_spots(sums.light, x, y) {
    fail NoGrid.rotated
  }
}

fn middle_start(axis: Axis) -> Size { axis.offset + axis.count / 2 * axis.spacing }

// Dust and noise make a square grid's clusters unlike too, but by less than this share of their
// pattern.
const max_stagger = 0.25

// In a honeycomb each line of lenses fills the gaps of the one before. Whichever spacing its sums
// give, the four clusters of a block are then unlike each other. Each pixel of a cluster is split
// into what the four have in common, and how they differ across, down and like a chessboard.
fn is_staggered(by_phase: [List<Int>], x: Axis, y: Axis) -> Bool {
  var common = List<F64>(), across = List<F64>(), down = List<F64>(), chessboard = 0.0
  for row in 0..y.spacing {
    (upper, lower) = (by_phase[row], by_phase[row + y.spacing])
    for i in 0..x.spacing {
      (a, b, c, d) = (upper[i], upper[i + x.spacing], lower[i], lower[i + x.spacing])
      common.push(F64(a + b + c + d))
      across.push(F64(a - b + c - d))
      down.push(F64(a + b - c - d))
      chessboard += F64(a - b - c + d).powi(2)
    }
  }

  // Variations leave out the black level, and the fading from one cluster to the next.
  variation(across) + variation(down) + chessboard > max_stagger * variation(common)
}

// Lines of lenses that are out of step can cancel in the sums. That leaves the sensor's stripes,
// which pass for a 2-pixel grid. One line by itself still has its lenses, under those stripes.
fn is_just_stripes(line: [Int], period: Side) -> Bool {
  // With no other side to go by, just periods that any picture may have are tried.
  period == 2 and stripes_in(line, other_side: 1) is not none
}

// The more often the sums repeat for each lens, the fainter they are. None over this has been seen
// to pass for a grid.
const max_multiple = 16

// Lines of lenses that are out of step can add up to sums that repeat several times for each lens.
// One line by itself then repeats far better with a multiple of that period.
fn has_longer_period(line: [Int], striped: Stripes?, period: Side) -> Bool {
  changes = changes_of(line, striped)
  needed = max(fit(changes, period), 0.0) + min_fit
  for multiple in 2..=min(line.size / 2 / period, max_multiple) {
    if fit(changes, multiple * period) > needed { return true }
  }

  false
}

// The sums of the picture's two halves show a slight turn, but they agree again once the spots have
// drifted by a whole cluster in each. By then they're smeared, though one `line` is still clear.
fn is_rotated(
  first: [Int],
  second: [Int],
  line: [Int],
  striped: Stripes?,
  lines: Side,
  period: Side,
) -> Bool {
  (one, other) = (unstriped(first, striped), unstriped(second, striped))
  is_displaced(differences(one), differences(other), period)
    or is_smeared(added(one, other), unstriped(line, striped), lines, period)
}

// Dark corners can make the spots twice as clear in the middle as in the whole picture. A drift
// that the halves miss makes them at least five times as clear.
const max_smear = 3.0

// Whether the spots are far clearer in one line of lenses than in the sums of all the `lines`.
fn is_smeared(whole: [Int], line: [Int], lines: Side, period: Side) -> Bool {
  // A line that's in shadow holds only noise, which mustn't count for more because it's dark.
  gain = min(F64(whole.sum()) / F64(max(line.sum(), 1)), F64(lines))
  gain * strength(line, period) > max_smear * strength(whole, period)
}

// How much the sums rise and fall within a period.
fn strength(sums: [Int], period: Side) -> F64 {
  variation(fold(sums, period).map(sum => F64(sum))).sqrt()
}

// The share of one spot's pattern that shows in its sums is over this, unless the spot is under a
// twentieth as wide as its cluster.
const min_shown = 0.1

// The sums of small lenses that are turned a long way can ripple with a period of many lenses. The
// sums of a cluster's rows and columns then show almost none of what's in it.
fn has_many_spots(light: [Int], x: Axis, y: Axis) -> Bool {
  rows = List.filled_by(y.spacing, row => F64(light.chunk(row, x.spacing).sum()))
  columns = fold(light, x.spacing).map(sum => F64(sum))
  shown = variation(rows) / F64(x.spacing) + variation(columns) / F64(y.spacing)
  shown < min_shown * variation(light.map(sum => F64(sum)))
}

// The sum of the squared distances from the mean.
fn variation(values: [F64]) -> F64 {
  mean = values.sum() / F64(values.size)
  values.sum(value => (value - mean).powi(2))
}
