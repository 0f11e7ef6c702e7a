// A sensor that's read by two amplifiers makes every other column or row a little brighter. This
// measures that in the sums of a picture's lines, and takes it out.
import ./picture { Side }

// `share` is how much brighter the odd lines are, against the mean of an odd and an even one. If
// the stripes don't grow with the light, as when the black level has none, that leaves some of
// them. What's left can still outweigh the gentle slopes of wide spots, which then have to be
// blurred.
pub data Stripes { share: F64, needs_blur: Bool }

// Lines that differ by 10% are within this, whichever are the brighter.
const max_share = 0.125

// The spots can make stripes seem stronger than they are. What's over this is taken for the lenses.
const max_seeming_share = 0.2

const max_narrow_period = 8

// With an odd period, the same place in the next cluster is on the other kind of line. With an even
// one, only neighbors can be compared. A spot makes those differ too, but as often one way as the
// other, and by far the most at its edges. So just the middle third of them count.
pub fn measure(sums: [Int], period: Side) -> Stripes? {
  is_odd = period % 2 == 1
  (step, cycle) = if is_odd { (period, 2) } else { (1, period) }
  gaps = List
    .filled_by((sums.size - step) / cycle * cycle, i => {
      if i % 2 == 1 { sums[i] - sums[i + step] } else { sums[i + step] - sums[i] }
    })
    .sorted()

  left_out = if is_odd { 0 } else { gaps.size / 3 }
  middle = gaps[left_out..gaps.size - left_out]
  if middle.is_empty() or sums.sum() == 0 { return none }
  share = F64(middle.sum()) / F64(middle.size) / (F64(sums.sum()) / F64(sums.size))

  // A narrow spot has no middle third without an edge, so stripes may be just a part of its share.
  is_narrow = period <= max_narrow_period
  if share.abs() > max_seeming_share and (is_odd or not is_narrow) { return none }
  Stripes { share: share.clamp(-max_share, max_share), needs_blur: not is_narrow }
}

// What a sum of the line with this index would be without any stripes.
pub fn undo(striped: Stripes?, index: Int, sum: Int) -> Int {
  share = striped?.share else return sum
  gain = if index % 2 == 1 { 1.0 + share / 2.0 } else { 1.0 - share / 2.0 }
  (F64(sum) / gain).round().to_int() else panic("the gain is near 1")
}

pub fn unstriped(sums: [Int], striped: Stripes?) -> List<Int> {
  List.filled_by(sums.size, i => undo(striped, i, sums[i]))
}

// Adds each sum to the next, which cancels any stripes.
pub fn blurred(sums: [Int]) -> List<Int> {
  List.filled_by(max(sums.size - 1, 0), i => sums[i] + sums[i + 1])
}

pub fn blurred_if_needed(sums: [Int], striped: Stripes?) -> List<Int> {
  if striped?.needs_blur == true { blurred(sums) } else { sums }
}
