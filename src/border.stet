// Finds the dark lines at the ends of a picture's sums, such as a sensor's masked pixels.
import ./picture { Side }
import ./stripes { blurred_period }
import ./survey { Patch, PatchSums }

// Returns what any dark border leaves of the picture.
pub fn lit_patch(totals: PatchSums) -> Patch {
  across = lit_part(totals.columns, part => blurred_period(part, totals.rows.size))
  down = lit_part(totals.rows, part => blurred_period(part, totals.columns.size))
  Patch {
    left: across.start,
    top: down.start,
    width: across.end - across.start,
    height: down.end - down.start,
  }
}

// The lines from `start` up to `end` get light from the lenses.
pub data Lit { start: Size, end: Size }

// README.md promises borders of up to this many lines.
const max_width = 48

// `period_of` finds how far apart the spots are in a part of the sums. A border may go on into the
// gap between two spots, and then takes a part of that.
pub fn lit_part(sums: [Int], period_of: fn([Int]) -> Side?) -> Lit {
  var start: Size = 0, cut: Size = 0

  // A border with a soft edge is taken off a layer at a time.
  loop {
    rest = sums[start..sums.size - cut]
    backward = rest.reversed()
    first = min(dark_run(rest), max_width - start)
    last = min(dark_run(backward), max_width - cut)
    if first + last == 0 or first + last >= rest.size { break }

    period = period_of(rest[first..rest.size - last])
    has_first = first > 0 and is_border(rest[..rest.size - last], first, period)
    has_last = last > 0 and is_border(backward[..rest.size - first], last, period)
    if not has_first and not has_last { break }
    if has_first { start += first }
    if has_last { cut += last }
  }

  Lit { start, end: sums.size - cut }
}

// Stripes and noise can make two lines differ by up to one such part of the brightest line's sum.
const noise_parts = 8

fn is_beyond_noise(gap: Int, peak: Int) -> Bool { noise_parts * gap > peak }

// How many lines at the start are as dark as the first, but for stripes and noise, and are followed
// by a brighter one.
fn dark_run(sums: [Int]) -> Size {
  peak = sums.max() else return 0
  run = sums.find_where(sum => is_beyond_noise((sum - sums[0]).abs(), peak)) else return 0
  if sums[run] > sums[0] { run } else { 0 }
}

// Dark corners leave a line at least this much of the light that the next cluster's has.
const min_corner_percent = 75

// Whether it's darker than the other by more than dark corners and noise together could make it.
fn is_far_darker(sum: Int, other: Int, peak: Int) -> Bool {
  is_beyond_noise(min_corner_percent * other - 100 * sum, 100 * peak)
}

// A gap between two spots is a dark run too, but the next cluster has it in the same place.
fn is_border(sums: [Int], run: Size, period: Side?) -> Bool {
  lit = sums[run..]
  (some(darkest), some(peak)) = (lit.min(), lit.max()) else panic("the runs don't meet")
  if is_far_darker(sums[0], darkest, peak) { return true }
  step = period else return false
  if any i in 0..run { is_far_darker(sums[i], sums[i + step], peak) } { return true }
  is_faint_border(sums, run, step, peak)
}

// With fewer than this, a faint border can't be told from dark corners.
const min_clusters = 3

// A faint border's step is over this many times the largest that the other clusters have, plus one
// such part of the brightest line's sum. That's for sums so clean that they have no steps at all.
const min_step_ratio = 2
const min_step_parts = 100

// A faint border has to stand out from what fading, noise and stripes do, from one cluster to the
// next, to lines that are no brighter.
fn is_faint_border(sums: [Int], run: Size, period: Side, peak: Int) -> Bool {
  lit = sums[run..]
  if lit.size < min_clusters * period { return false }
  var usual = 0
  for i in 0..lit.size - period {
    if is_beyond_noise(lit[i] - sums[period], peak) { continue }
    usual = max(usual, (lit[i + period] - lit[i]).abs())
  }

  any i in 0..run {
    sums[i + period] - sums[i] > min_step_ratio * usual + peak / min_step_parts
  }
}
