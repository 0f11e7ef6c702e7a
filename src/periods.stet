// Finds the period with which a picture's sums repeat, and says how well they keep to it.
import math { tau }
import parallel
import ./picture { Side }

// The changes from one sum to the next, which leave out the slow fading of the whole picture
// toward its edges.
pub fn differences(sums: [Int]) -> List<F64> {
  List.filled_by(sums.size - 1, i => F64(sums[i + 1] - sums[i]))
}

// Trying every period would take hours on a strip that's millions of pixels long and a few wide.
pub fn longest_period(sums: [Int], other_side: Side) -> Size {
  min(sums.size / 2, max(other_side, 1024))
}

// A period has to explain this share of the changes from one sum to the next.
pub const min_fit = 0.5

// Multiples of the spacing fit about as well as it does, so the shortest period that has this share
// of the best fit wins. Half the spacing seldom gets over 0.5.
const near_best = 0.75

pub fn find_period(changes: [F64], longest: Size) -> Side? {
  clear_period(changes, longest) else compare_all_periods(changes, longest)
}

// Trying periods one after another is quicker than trying them all on all cores up to about here.
const longest_clear_period = 256

// Returns what `compare_all_periods` would, or none. If the first period that fits at all is near
// the best fit that there can be, the longer ones needn't be tried.
fn clear_period(changes: [F64], longest: Size) -> Side? {
  // Only rounding takes a fit over 1, and not by 1% unless the changes are nearly all alike.
  max_fit = 1.01
  if 2.0 * changes.sum().powi(2) > F64(changes.size) * changes.sum(change => change * change) {
    return none
  }

  var share = fit(changes, 2)
  for period in 2..=min(longest, longest_clear_period) {
    next = fit(changes, period + 1)
    if share >= next and share >= min_fit {
      return if share >= near_best * max_fit { period } else { none }
    }

    share = next
  }

  none
}

fn compare_all_periods(changes: [F64], longest: Size) -> Side? {
  fits = parallel.filled_by(longest + 2, period => fit(changes, period))
  best = fits[..longest + 1].max_by(share => share) else panic("it has at least one")
  for period in 2..=longest {
    // With few and wide clusters, a period that's one pixel short fits well too.
    is_peak = fits[period] >= fits[period + 1]
    if is_peak and fits[period] >= max(min_fit, near_best * best) { return period }
  }

  none
}

// The share of the values' variance that repeats with this period. It's adjusted for the period's
// length, since a long one would fit some of any noise.
pub simd fn fit(values: [F64], period: Size) -> F64 {
  if period < 2 or period >= values.size { return 0.0 }

  var totals = List.filled(period, 0.0), squares = List.filled(period, 0.0)
  for repeat in values.chunks(period) {
    for phase, value in repeat {
      totals[phase] += value
      squares[phase] += value * value
    }
  }

  var unexplained = 0.0
  for phase, total in totals {
    unexplained += squares[phase] - total * total / F64((values.size - phase).ceil_div(period))
  }

  variation = squares.sum() - totals.sum().powi(2) / F64(values.size)
  if variation <= 0.0 { return 0.0 }
  1.0 - (unexplained / F64(values.size - period)) / (variation / F64(values.size - 1))
}

// Whether the pattern is over half a pixel apart in two halves of the picture. Fading moves a wide
// spot's middle a little too, so that's allowed more.
pub fn is_displaced(first: [F64], second: [F64], period: Side) -> Bool {
  if first.size < period or second.size < period { return false }
  turns = (phase_of(first, period) - phase_of(second, period)) / tau
  (turns - turns.round()).abs() * F64(period) > max(0.5, F64(period) / 16.0)
}

// The angle at which the wave of this period peaks, over the whole periods.
fn phase_of(values: [F64], period: Side) -> F64 {
  wave = List.filled_by(period, i => {
    angle = tau * F64(i) / F64(period)
    (angle.cos(), angle.sin())
  })

  var cosines = 0.0, sines = 0.0
  for repeat in 0..values.size / period {
    for i, value in values.chunk(repeat, period) {
      cosines += value * wave[i].0
      sines += value * wave[i].1
    }
  }

  sines.atan2(cosines)
}
