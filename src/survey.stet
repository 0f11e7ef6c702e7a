// Takes all the sums of the white picture that are needed, in one reading of it.
import cores
import cpu/simd512
import ./grid { Axis, Grid }
import ./picture { Side }
import ./source { Source }

// Only `by_phase` and `light` depend on the grid that it was taken for.
pub data Survey {
  rows: List<Int>,
  top: List<Int>,  // each column's sum over the top half of the picture
  bottom: List<Int>,

  // For each row of a block of 2 by 2 clusters, its sums over all such blocks. Across, the blocks
  // start at the picture's edge.
  by_phase: List<List<Int>>,

  // Each view's sum over the complete clusters, row by row.
  light: List<Int>,
}

// A run's rows are few enough that a column's sum fits in a u32.
const max_run_rows = 256
type RunRows = Int where 1 <= it <= max_run_rows

// `count` rows that start at `first` and are `step` apart.
pub data Run { first: Size, step: Size, count: RunRows }

pub data RunSums { rows: List<Int>, columns: List<u32> }

pub fn take_for(white: Source, grid: Grid) -> Survey {
  empty = Survey {
    rows: List.filled(white.shape.height, 0),
    top: List.filled(white.shape.width, 0),
    bottom: List.filled(white.shape.width, 0),
    by_phase: List.filled(2 * grid.y.spacing, List.filled(2 * grid.x.spacing, 0)),
    light: List.filled(grid.x.spacing * grid.y.spacing, 0),
  }

  cores.fold(
    runs_of(white.shape.height, grid.y),
    :any_order,
    empty,
    run => (run, sum_run(white, 0, white.shape.width, run)),
    (edit survey, take summed) => survey.add(grid, summed.0, summed.1),
  )
}

fn pairs_end(axis: Axis) -> Size { axis.offset + axis.count / 2 * 2 * axis.spacing }

// Groups the rows so that all of a run's count toward the same sums.
fn runs_of(height: Side, axis: Axis) -> List<Run> {
  step = 2 * axis.spacing
  cuts = [0, axis.offset, height / 2, pairs_end(axis), axis.end(), height].sorted()
  var runs = List<Run>()
  for i in 1..cuts.size {
    for top in cuts[i - 1]..cuts[i] by step * max_run_rows {
      for first in top..min(top + step, cuts[i]) {
        runs.push(Run { first, step, count: min((cuts[i] - first).ceil_div(step), max_run_rows) })
      }
    }
  }

  runs
}

fn Survey.add(edit self, grid: Grid, run: Run, sums: RunSums) {
  Grid { x, y } = grid
  for i, sum in sums.rows { @rows[run.first + i * run.step] = sum }
  edit half = if run.first < @rows.size / 2 { @top } else { @bottom }
  add_periods(sums.columns, edit half)

  phase = (run.first - y.offset).floor_mod(2 * y.spacing)
  if y.offset <= run.first < pairs_end(y) { add_periods(sums.columns, edit @by_phase[phase]) }
  if y.offset <= run.first < y.end() {
    add_periods(sums.columns[x.offset..x.end()], edit @light.chunk(phase % y.spacing, x.spacing))
  }
}

// Adds each whole period of `sums` to `totals`, which is one period long.
fn add_periods(sums: [u32], edit totals: [Int]) {
  for repeat in 0..sums.size / totals.size {
    for i, sum in sums.chunk(repeat, totals.size) { totals[i] += sum }
  }
}

// Adds up the rows and the columns of a run, in `width` columns from `left` on.
pub fn sum_run(white: Source, left: Size, width: Side, run: Run) -> RunSums {
  var bytes = List.filled(width * white.shape.pixel_bytes(), u8(0))
  var sums = List.filled(width * white.shape.color.channels, u32(0)), rows = List<Int>()
  for i in 0..run.count {
    white.read(left, run.first + i * run.step, edit bytes)
    rows.push(
      if white.shape.is_deep() {
        add_row<2>(bytes, edit sums)
      } else {
        add_row<1>(bytes, edit sums)
      }
    )
  }

  RunSums { rows, columns: if white.shape.color is :rgb { join_channels(sums) } else { sums } }
}

spec fn sample_in(bytes: [u8], sample_bytes: Int, i: Int) -> Int {
  if sample_bytes == 2 {
    256 * Int(bytes.get(2 * i) else 0) + (bytes.get(2 * i + 1) else 0)
  } else {
    Int(bytes.get(i) else 0)
  }
}

spec fn is_added(bytes: [u8], sample_bytes: Int, before: [u32], sums: [u32], done: Int) -> Bool {
  require before.size == sums.size

  every i in 0..sums.size {
    if i >= done {
      sums[i] == before[i]
    } else if before[i] <= 65_535 * max_run_rows {
      sums[i] == before[i] + sample_in(bytes, sample_bytes, i)
    }
  }
}

// The most samples that are sure to add up within a u32.
const stretch_size = 1 << 16

// Adds each sample to its place in `sums`, and returns their total. Nothing here wraps, and a
// guard would stop the vectorizing.
simd fn add_row<sample_bytes>(bytes: [u8], edit sums: [u32]) -> Int {
  require bytes.size == sample_bytes * sums.size
  claim every i in 0..sums.size {
    if (old sums)[i] <= 65_535 * max_run_rows {
      sums[i] == (old sums)[i] + sample_in(bytes, sample_bytes, i)
    }
  }

  claim result == range_list(0, sums.size).sum(i => sample_in(bytes, sample_bytes, i))

  simd512.enable()
  var total = 0
  for start in 0..sums.size by stretch_size {
    invariant total == range_list(0, start).sum(k => sample_in(bytes, sample_bytes, k))
    invariant is_added(bytes, sample_bytes, old sums, sums, start)

    var stretch: u32 = 0
    for i in start..min(start + stretch_size, sums.size) {
      invariant total + stretch == range_list(0, i).sum(k => sample_in(bytes, sample_bytes, k))
      invariant stretch <= 65_535 * (i - start)
      invariant is_added(bytes, sample_bytes, old sums, sums, i)

      sample = if sample_bytes == 2 { u32(bytes.load_be16(2 * i)) } else { u32(bytes[i]) }
      sums[i] +%= sample
      stretch +%= sample
    }

    total += stretch
  }

  total
}

fn join_channels(sums: [u32]) -> List<u32> {
  List.filled_by(sums.size / 3, x => sums[3 * x] + sums[3 * x + 1] + sums[3 * x + 2])
}
