// Why the runs' sums add up to each view's light.
part of survey

spec fn sample_in(bytes: [u8], sample_bytes: Int, i: Int) -> Int {
  if sample_bytes == 2 {
    256 * Int(bytes.get(2 * i) else 0) + (bytes.get(2 * i + 1) else 0)
  } else {
    Int(bytes.get(i) else 0)
  }
}

spec fn is_added(bytes: [u8], sample_bytes: Int, before: [u32], sums: [u32], done: Int) -> Bool {
  require before.size == sums.size

  every i in 0..sums.size {
    if i >= done {
      sums[i] == before[i]
    } else if before[i] <= 65_535 * max_run_rows {
      sums[i] == before[i] + sample_in(bytes, sample_bytes, i)
    }
  }
}

// One channel's sum in column x, over the run's first `count` rows.
spec fn samples_down(white: Source, file: [u8], x: Int, channel: Int, run: Run, count: Int) -> Int {
  range_list(0, count).sum(i => white.sample(file, x, run.first + i * run.step, channel))
}

spec fn column_light(white: Source, file: [u8], x: Int, run: Run) -> Int {
  range_list(0, run.count).sum(i => pixel_light(white, file, x, run.first + i * run.step))
}

spec fn period_sum(sums: [u32], first: Int, period: Int, count: Int) -> Int {
  range_list(0, count).sum(k => Int(sums.get(first + k * period) else 0))
}

// Its rows are all above the complete clusters, all in them or all below them.
spec fn Run.is_uncut(self, axis: Axis) -> Bool {
  (last, end) = (@first + (@count - 1) * @step, axis.offset + axis.spacing * axis.count)
  @step == 2 * axis.spacing and not (@first < axis.offset <= last) and not (@first < end <= last)
}

spec fn is_view_row(axis: Axis, y: Int, row: Int) -> Bool {
  axis.offset <= y < axis.offset + axis.spacing * axis.count
    and (y - axis.offset) % axis.spacing == row
}

spec fn Run.has_view_row(self, axis: Axis, row: Int) -> Bool { is_view_row(axis, @first, row) }

// What the survey adds to this view's light for a run.
spec fn WhiteView.share(self, run: Run) -> Int {
  if not run.has_view_row(@grid.y, @row) { return 0 }
  range_list(0, @grid.x.count)
    .sum(k => column_light(@white, @file, @grid.x.offset + @column + k * @grid.x.spacing, run))
}

// The view's light in row y of the picture, which is none if that row belongs to other views.
spec fn WhiteView.in_row(self, y: Int) -> Int {
  opaque

  if is_view_row(@grid.y, y, @row) { @light_in_row(y) } else { 0 }
}

spec fn WhiteView.in_rows(self, top: Int, end: Int) -> Int {
  range_list(top, end).sum(y => @in_row(y))
}

spec fn WhiteView.in_run(self, run: Run) -> Int {
  range_list(0, run.count).sum(i => @in_row(run.first + i * run.step))
}

spec fn WhiteView.in_runs(self, runs: [Run]) -> Int { runs.sum(run => @in_run(run)) }

// Its light in the first `phases` of every `step` rows.
spec fn WhiteView.in_phases(self, top: Int, end: Int, step: Int, phases: Int) -> Int {
  require step > 0

  range_list(top, end).sum(y => if (y - top) % step < phases { @in_row(y) } else { 0 })
}

spec fn WhiteView.in_phase(self, top: Int, end: Int, step: Int, phase: Int) -> Int {
  require step > 0

  range_list(top, end).sum(y => if (y - top) % step == phase { @in_row(y) } else { 0 })
}

// The rows of one phase are `step` apart.
proof fn phase_is_spaced(view: WhiteView, top: Int, end: Int, step: Int, phase: Int, count: Int) {
  require 0 <= phase < step, top <= end, 0 <= count
  require top + phase + (count - 1) * step < end <= top + phase + count * step
  decreases end - top
  claim view.in_phase(top, end, step, phase)
    == range_list(0, count).sum(i => view.in_row(top + phase + i * step))

  if end == top { return }
  past = end - 1 - top - (count - 1) * step
  phase_is_spaced(view, top, end - 1, step, phase, if past == phase { count - 1 } else { count })
}

proof fn one_more_phase(view: WhiteView, top: Int, end: Int, run: Run) {
  spec phase = run.first - top

  require 0 <= phase < run.step, top <= end
  require run.first + (run.count - 1) * run.step < end <= run.first + run.count * run.step

  claim view.in_phases(top, end, run.step, phase + 1)
    == view.in_phases(top, end, run.step, phase) + view.in_run(run)

  phase_is_spaced(view, top, end, run.step, phase, run.count)
  prove view.in_phases(top, end, run.step, phase + 1)
    == view.in_phases(top, end, run.step, phase) + view.in_phase(top, end, run.step, phase)
}

proof fn all_phases(view: WhiteView, top: Int, end: Int, step: Int, phases: Int) {
  require step > 0, 0 <= top <= end, phases >= min(step, end - top)
  claim view.in_rows(0, top) + view.in_phases(top, end, step, phases) == view.in_rows(0, end)

  prove view.in_phases(top, end, step, phases) == view.in_rows(top, end)
}

proof fn share_is_its_rows(view: WhiteView, run: Run) {
  spec axis = view.grid.y

  require run.is_uncut(axis)

  claim view.share(run) == view.in_run(run)

  prove every i in 0..run.count {
    view.in_row(run.first + i * run.step)
      == if run.has_view_row(axis, view.row) {
        view.light_in_row(run.first + i * run.step)
      } else {
        0
      }
  }

  if not run.has_view_row(axis, view.row) { return }
  x = view.grid.x
  sum_by_rows_or_columns(
    range_list(0, run.count),
    range_list(0, x.count),
    (i, k) => pixel_light(
      view.white,
      view.file,
      x.offset + k * x.spacing + view.column,
      run.first + i * run.step,
    ),
    i => view.in_row(run.first + i * run.step),
    k => column_light(view.white, view.file, x.offset + view.column + k * x.spacing, run),
  )
}

proof fn shares_add_up(view: WhiteView, runs: [Run], height: Int) {
  spec axis = view.grid.y
  spec end = axis.offset + axis.spacing * axis.count

  require 0 <= view.row < axis.spacing, end <= height
  require view.in_runs(runs) == view.in_rows(0, height), every run in runs { run.is_uncut(axis) }

  claim runs.sum(run => view.share(run)) == view.light()

  prove every run in runs { view.share(run) == view.in_run(run) } by {
    share_is_its_rows(view, run)
  }

  prove every y in 0..height { is_view_row(axis, y, view.row) or view.in_row(y) == 0 }

  prove view.in_rows(0, axis.offset) == 0 and view.in_rows(end, height) == 0
  prove view.in_rows(axis.offset, end) == view.in_phase(axis.offset, end, axis.spacing, view.row)
  phase_is_spaced(view, axis.offset, end, axis.spacing, view.row, axis.count)
  prove every i in 0..axis.count {
    view.in_row(axis.offset + view.row + i * axis.spacing)
      == view.light_in_row(axis.offset + i * axis.spacing + view.row)
  }
}
