// Takes the sums of the white picture: those of all of it in one reading, and those of a patch.
part proofs/survey

import cores
import cpu/simd512
import ./grid { Axis, Grid }
import ./picture { Side, count_clipped }
import ./source { Source }

// Only `by_phase`, `light` and `clipped` depend on the grid that it was taken for.
pub data Survey {
  top: List<Int>,  // each column's sum over the top half of the picture
  bottom: List<Int>,
  left: List<Int>,  // each row's sum over the left half
  right: List<Int>,

  // For each row of a block of 2 by 2 clusters, its sums over all such blocks. Across, the blocks
  // start at the picture's edge.
  by_phase: List<List<Int>>,

  // Each view's sum over the complete clusters, row by row.
  light: List<Int>,

  // How many of the complete clusters' samples equal the header's largest value.
  clipped: Int,
}

pub fn Survey.totals(self) -> PatchSums {
  PatchSums { rows: added(@left, @right), columns: added(@top, @bottom) }
}

// Joins the sums of two halves.
pub fn added(first: [Int], second: [Int]) -> List<Int> {
  List.filled_by(first.size, i => first[i] + second[i])
}

// A run's rows are few enough that a column's sum fits in a u32.
const max_run_rows = 256
type RunRows = Int where 1 <= it <= max_run_rows

// `count` rows that start at `first` and are `step` apart.
data Run { first: Size, step: Size, count: RunRows }

// Each row's sums over its left and right halves, each column's sum, and a count of clipped
// samples.
data RunSums { rows: List<(Int, Int)>, columns: List<u32>, clipped: Int }

// The view at this row and column of the clusters, in the white picture whose file is `file`.
pub spec data WhiteView { white: Source, file: List<u8>, grid: Grid, row: Int, column: Int }

// The sum of its samples over the complete clusters.
pub spec fn WhiteView.light(self) -> Int {
  range_list(0, @grid.y.count)
    .sum(down => @light_in_row(@grid.y.offset + down * @grid.y.spacing + @row))
}

// The same, less the black level for each of those samples, or 0 if that's negative.
pub spec fn WhiteView.light_above(self, black_level: Int) -> Int {
  samples = @grid.x.count * @grid.y.count * if @white.shape.color is :gray { 1 } else { 3 }
  max(@light() - black_level * samples, 0)
}

spec fn WhiteView.light_in_row(self, y: Int) -> Int {
  range_list(0, @grid.x.count).sum(
    across => pixel_light(@white, @file, @grid.x.offset + across * @grid.x.spacing + @column, y)
  )
}

spec fn pixel_light(white: Source, file: [u8], x: Int, y: Int) -> Int {
  first = white.sample(file, x, y, 0)
  if white.shape.color is :gray {
    first
  } else {
    first + white.sample(file, x, y, 1) + white.sample(file, x, y, 2)
  }
}

// Whether `light` has each view's light, row by row.
pub spec fn is_light_of(light: [Int], white: Source, file: [u8], grid: Grid) -> Bool {
  light.size == grid.x.spacing * grid.y.spacing
    and every i, sum in light { sum == view_at(white, file, grid, i).light() }
}

pub spec fn view_at(white: Source, file: [u8], grid: Grid, index: Int) -> WhiteView {
  WhiteView { white, file, grid, row: index / grid.x.spacing, column: index % grid.x.spacing }
}

// A rectangle of the picture.
pub data Patch { left: Size, top: Size, width: Side, height: Side }

pub fn all_of(white: Source) -> Patch {
  Patch { left: 0, top: 0, width: white.shape.width, height: white.shape.height }
}

// Treats the patch as a picture of its own, so the grid counts from its corner.
pub fn take_in(white: Source, patch: Patch, grid: Grid) -> Survey {
  require grid.x.end() <= patch.width, grid.y.end() <= patch.height
  spec is_whole = patch == all_of(white)
  claim if succeeds {
    result.left.size == patch.height and result.top.size == patch.width
  }

  claim every file: List<u8> {
    if succeeds and is_whole and white.holds(file) { is_light_of(result.light, white, file, grid) }
  }

  empty = Survey {
    top: List.filled(patch.width, 0),
    bottom: List.filled(patch.width, 0),
    left: List.filled(patch.height, 0),
    right: List.filled(patch.height, 0),
    by_phase: List.filled(2 * grid.y.spacing, List.filled(2 * grid.x.spacing, 0)),
    light: List.filled(grid.x.spacing * grid.y.spacing, 0),
    clipped: 0,
  }

  runs = runs_of(patch.height, grid.y)
  whole = cores.fold(
    runs,
    :in_order,
    empty,
    run => {
      moved = Run { ..run, first: patch.top + run.first }
      (run, sum_run(white, patch.left, patch.width, moved, clusters: grid.x))
    },
    (edit survey, take summed) => survey.add(grid, summed.0, summed.1),
  )

  prove every file: List<u8> {
    if is_whole and white.holds(file) {
      every i in 0..whole.light.size {
        whole.light[i] == runs.sum(run => view_at(white, file, grid, i).share(run))
      }
    }
  }

  prove every file: List<u8> {
    every i in 0..whole.light.size {
      runs.sum(run => view_at(white, file, grid, i).share(run))
        == view_at(white, file, grid, i).light()
    }
  } by {
    shares_add_up(view_at(white, file, grid, i), runs, patch.height)
  }

  whole
}

fn pairs_end(axis: Axis) -> Size { axis.offset + axis.count / 2 * 2 * axis.spacing }

// Groups the rows so that all of a run's count toward the same sums.
fn runs_of(height: Side, axis: Axis) -> List<Run> {
  require axis.end() <= height
  claim every run in result { run.is_uncut(axis) }

  // Each row is in just one run.
  claim every view: WhiteView { view.in_runs(result) == view.in_rows(0, height) }

  step = 2 * axis.spacing
  cuts = [0, axis.offset, height / 2, pairs_end(axis), axis.end(), height].sorted()
  var runs = List<Run>()
  prove every cut in cuts { 0 <= cut <= height }
  for i in 1..cuts.size {
    invariant every view: WhiteView { view.in_runs(runs) == view.in_rows(0, cuts[i - 1]) }

    prove not (cuts[i - 1] < axis.offset < cuts[i]) and not (cuts[i - 1] < axis.end() < cuts[i])
    for top in cuts[i - 1]..cuts[i] by step * max_run_rows {
      invariant every view: WhiteView { view.in_runs(runs) == view.in_rows(0, min(top, cuts[i])) }

      spec end = min(top + step * max_run_rows, cuts[i])
      for first in top..min(top + step, cuts[i]) {
        invariant every view: WhiteView {
          view.in_runs(runs) == view.in_rows(0, top) + view.in_phases(top, end, step, first - top)
        }

        run = Run { first, step, count: min((cuts[i] - first).ceil_div(step), max_run_rows) }
        prove first + (run.count - 1) * step < end <= first + run.count * step
        prove every view: WhiteView {
          view.in_phases(top, end, step, first + 1 - top)
            == view.in_phases(top, end, step, first - top) + view.in_run(run)
        } by {
          one_more_phase(view, top, end, run)
        }

        runs.push(run)
      }

      prove every view: WhiteView { view.in_runs(runs) == view.in_rows(0, end) } by {
        all_phases(view, top, end, step, min(top + step, cuts[i]) - top)
      }
    }
  }

  runs
}

fn Survey.add(edit self, grid: Grid, run: Run, sums: RunSums) {
  claim @left.size == old @left.size
    and @top.size == old @top.size
    and @light.size == old @light.size
  claim every i in 0..@light.size {
    @light[i]
      == (old @light)[i]
        + if run.has_view_row(grid.y, i / grid.x.spacing) {
          period_sum(sums.columns, grid.x.offset + i % grid.x.spacing, grid.x.spacing, grid.x.count)
        } else {
          0
        }
  }

  Grid { x, y } = grid
  for i, (left, right) in sums.rows {
    @left[run.first + i * run.step] = left
    @right[run.first + i * run.step] = right
  }

  edit half = if run.first < @left.size / 2 { @top } else { @bottom }
  add_periods(sums.columns, edit half)

  phase = (run.first - y.offset).floor_mod(2 * y.spacing)
  if y.offset <= run.first < pairs_end(y) { add_periods(sums.columns, edit @by_phase[phase]) }
  if y.offset <= run.first < y.end() {
    add_periods(sums.columns[x.offset..x.end()], edit @light.chunk(phase % y.spacing, x.spacing))
    @clipped += sums.clipped
  }
}

// Adds each whole period of `sums` to `totals`, which is one period long.
fn add_periods(sums: [u32], edit totals: [Int]) {
  claim every i in 0..totals.size {
    totals[i] == (old totals)[i] + period_sum(sums, i, totals.size, sums.size / totals.size)
  }

  for repeat in 0..sums.size / totals.size {
    invariant every i in 0..totals.size {
      totals[i] == (old totals)[i] + period_sum(sums, i, totals.size, repeat)
    }

    for i, sum in sums.chunk(repeat, totals.size) { totals[i] += sum }
  }
}

pub data PatchSums { rows: List<Int>, columns: List<Int> }

// Adds up the rows and the columns of a patch.
pub fn sum_patch(white: Source, patch: Patch) -> PatchSums {
  Patch { left, top, width, height } = patch
  var totals = PatchSums { rows: [], columns: List.filled(width, 0) }
  for first in top..top + height by max_run_rows {
    run = Run { first, step: 1, count: min(top + height - first, max_run_rows) }
    sums = sum_run(white, left, width, run)
    for halves in sums.rows { totals.rows.push(halves.0 + halves.1) }
    add_periods(sums.columns, edit totals.columns)
  }

  totals
}

// Adds up the rows and the columns of a run, in `width` columns from `left` on. It counts the
// clipped samples of any `clusters` along those.
fn sum_run(white: Source, left: Size, width: Side, run: Run, clusters: Axis? = none) -> RunSums {
  claim if succeeds {
    result.rows.size == run.count and result.columns.size == width
  }

  claim every file: List<u8> {
    if succeeds and white.holds(file) {
      every x, sum in result.columns { sum == column_light(white, file, left + x, run) }
    }
  }

  spec channels = white.shape.color.channels
  var bytes = List.filled(width * white.shape.pixel_bytes(), u8(0))
  var sums = List.filled(width * white.shape.color.channels, u32(0)), rows = List<(Int, Int)>()
  var clipped = 0
  middle = width / 2 * white.shape.color.channels
  for i in 0..run.count {
    invariant rows.size == i
      and sums.size == width * channels
      and bytes.size == width * white.shape.pixel_bytes()
    invariant every sum in sums { sum <= 65_535 * i }
    invariant every file: List<u8> {
      if white.holds(file) {
        every k, sum in sums {
          sum == samples_down(white, file, left + k / channels, k % channels, run, i)
        }
      }
    }

    white.read(left, run.first + i * run.step, edit bytes)
    prove every file: List<u8> {
      every k in 0..sums.size {
        if white.holds(file) {
          sample_in(bytes, 1 + Int(white.shape.is_deep()), k)
            == white.sample(file, left + k / channels, run.first + i * run.step, k % channels)
        }
      }
    } by {
      cases white.shape.color, white.shape.is_deep()
    }

    rows.push(
      if white.shape.is_deep() {
        add_halves<2>(bytes, middle, edit sums)
      } else {
        add_halves<1>(bytes, middle, edit sums)
      }
    )

    if clusters is some(across) {
      pixel_bytes = white.shape.pixel_bytes()
      clipped += count_clipped(
        bytes[across.offset * pixel_bytes..across.end() * pixel_bytes],
        white.shape,
      )
    }
  }

  prove every file: List<u8> {
    every x in 0..width {
      column_light(white, file, left + x, run)
        == samples_down(white, file, left + x, 0, run, run.count)
          + if white.shape.color is :gray {
            0
          } else {
            samples_down(white, file, left + x, 1, run, run.count)
              + samples_down(white, file, left + x, 2, run, run.count)
          }
    }
  }

  RunSums {
    rows,
    columns: if white.shape.color is :rgb { join_channels(sums) } else { sums },
    clipped,
  }
}

// Adds each sample to its place in `sums`, and returns the totals before and from `middle`.
fn add_halves<sample_bytes>(bytes: [u8], middle: Size, edit sums: [u32]) -> (Int, Int) {
  require bytes.size == sample_bytes * sums.size, middle <= sums.size
  claim every i in 0..sums.size {
    if (old sums)[i] <= 65_535 * max_run_rows {
      sums[i] == (old sums)[i] + sample_in(bytes, sample_bytes, i)
    }
  }

  left = add_row<sample_bytes>(bytes[..sample_bytes * middle], edit sums[..middle])
  right = add_row<sample_bytes>(bytes[sample_bytes * middle..], edit sums[middle..])
  (left, right)
}

// The most samples that are sure to add up within a u32.
const stretch_size = 1 << 16

// Adds each sample to its place in `sums`, and returns their total. Nothing here wraps, and a
// guard would stop the vectorizing.
simd fn add_row<sample_bytes>(bytes: [u8], edit sums: [u32]) -> Int {
  require bytes.size == sample_bytes * sums.size
  claim every i in 0..sums.size {
    if (old sums)[i] <= 65_535 * max_run_rows {
      sums[i] == (old sums)[i] + sample_in(bytes, sample_bytes, i)
    }
  }

  claim result == range_list(0, sums.size).sum(i => sample_in(bytes, sample_bytes, i))

  simd512.enable()
  var total = 0
  for start in 0..sums.size by stretch_size {
    invariant total == range_list(0, start).sum(k => sample_in(bytes, sample_bytes, k))
    invariant is_added(bytes, sample_bytes, old sums, sums, start)

    var stretch: u32 = 0
    for i in start..min(start + stretch_size, sums.size) {
      invariant total + stretch == range_list(0, i).sum(k => sample_in(bytes, sample_bytes, k))
      invariant stretch <= 65_535 * (i - start)

      sample = if sample_bytes == 2 { u32(bytes.load_be16(2 * i)) } else { u32(bytes[i]) }
      sums[i] +%= sample
      stretch +%= sample
    }

    total += stretch
  }

  total
}

fn join_channels(sums: [u32]) -> List<u32> {
  List.filled_by(sums.size / 3, x => sums[3 * x] + sums[3 * x + 1] + sums[3 * x + 2])
}

// A black level that's in every sample, and is given, changes no view's light.
pub proof fn light_ignores_black_level(view: WhiteView, lifted: [u8], level: Int) {
  spec (white, across, down) = (view.white, view.grid.x, view.grid.y)
  spec changed = WhiteView { ..view, file: lifted }

  require 0 <= view.row < down.spacing, 0 <= view.column < across.spacing
  require every x in 0..across.end() {
    every y in 0..down.end() {
      every channel in 0..white.shape.color.channels {
        white.sample(lifted, x, y, channel) == white.sample(view.file, x, y, channel) + level
      }
    }
  }

  claim changed.light_above(level) == view.light_above(0)

  gain = level * if white.shape.color is :gray { 1 } else { 3 }
  prove every k in 0..down.count {
    y = down.offset + k * down.spacing + view.row
    changed.light_in_row(y) == view.light_in_row(y) + gain * across.count
  } by {
    y = down.offset + k * down.spacing + view.row
    prove every i in 0..across.count {
      x = across.offset + i * across.spacing + view.column
      pixel_light(white, lifted, x, y) == pixel_light(white, view.file, x, y) + gain
    }
  }

  prove changed.light() == view.light() + gain * across.count * down.count
}
