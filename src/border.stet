// Finds the dark lines at the ends of a picture's sums, such as a sensor's masked pixels.
import ./picture { Side }

// The lines from `start` up to `end` get light from the lenses.
pub data Lit { start: Size, end: Size }

const max_width = 48

// With fewer than this, a faint border can't be told from dark corners.
const min_clusters = 3

// `period_of` finds how far apart the spots are in a part of the sums. A border may go on into the
// gap between two spots, and then takes a part of that.
pub fn lit_part(sums: [Int], period_of: fn([Int]) -> Side?) -> Lit {
  var start: Size = 0, cut: Size = 0

  // A border with a soft edge is taken off a layer at a time.
  loop {
    rest = sums[start..sums.size - cut]
    backward = rest.reversed()
    first = min(dark_run(rest), max_width - start)
    last = min(dark_run(backward), max_width - cut)
    if first + last == 0 or first + last >= rest.size { break }

    period = period_of(rest[first..rest.size - last])
    has_first = first > 0 and is_border(rest[..rest.size - last], first, period)
    has_last = last > 0 and is_border(backward[..rest.size - first], last, period)
    if not has_first and not has_last { break }
    if has_first { start += first }
    if has_last { cut += last }
  }

  Lit { start, end: sums.size - cut }
}

// How many lines at the start are as dark as the first, but for stripes and noise, and are followed
// by a brighter one.
fn dark_run(sums: [Int]) -> Size {
  peak = sums.max() else return 0
  run = sums.find_where(sum => 8 * (sum - sums[0]).abs() > peak) else return 0
  if sums[run] > sums[0] { run } else { 0 }
}

// Dark corners don't take this much from one cluster to the next.
fn is_far_darker(sum: Int, other: Int, peak: Int) -> Bool { 4 * sum < 3 * other - peak / 2 }

// A gap between two spots is a dark run too, but the next cluster has it in the same place.
fn is_border(sums: [Int], run: Size, period: Side?) -> Bool {
  lit = sums[run..]
  (some(darkest), some(peak)) = (lit.min(), lit.max()) else panic("the runs don't meet")
  if is_far_darker(sums[0], darkest, peak) { return true }
  step = period else return false
  if any i in 0..run { is_far_darker(sums[i], sums[i + step], peak) } { return true }

  // A fainter one has to stand out from what fading, noise and stripes do to lines that are no
  // brighter in the other clusters.
  if lit.size < min_clusters * step { return false }
  var usual = 0
  for i in 0..lit.size - step {
    if lit[i] <= sums[step] + peak / 8 { usual = max(usual, (lit[i + step] - lit[i]).abs()) }
  }

  any i in 0..run { sums[i + step] - sums[i] > 2 * usual + peak / 100 }
}
