import ./samples { gray, noise, sample_at }

type Period = Int where 3 <= it <= 16

test "a clear period is the one that comparing them all finds" (
  short: Period,
  long: Period,
  strengths: [u8; 3],
  slope: u16,
  seed: u64,
) {
  grain = noise(gray(100, 3), seed)
  changes = differences(List.filled_by(100, i => {
    pattern = sample_at(grain, i % short, 0, 0) * strengths[0]
    overlay = sample_at(grain, i % (2 * long), 1, 0) * strengths[1]
    i * slope + pattern + overlay + sample_at(grain, i, 2, 0) * strengths[2] / 4
  }))

  if clear_period(changes, 50) is some(period) { expect compare_all_periods(changes, 50) == period }
}

expect clear_period(List.filled_by(30, i => F64(i % 3 - 1)), 15) == 3
