// A sensor that's read by two amplifiers makes every other column or row a little brighter. This
// finds that in the sums of a picture's lines, tells it from lenses that are 2 pixels apart, and
// takes it out.
import ./cluster { is_faint, level_fold }
import ./periods { differences, find_period, fit, longest_period }
import ./picture { Side }

// `share` is how much brighter the odd lines are, against the mean of an odd and an even one. If
// the stripes don't grow with the light, as when the black level has none, that leaves some of
// them. What's left can still outweigh the gentle slopes of wide spots, which then have to be
// blurred.
pub data Stripes { share: F64, needs_blur: Bool }

// The stripes of a picture's columns, and those of its rows.
pub data Striping { x: Stripes?, y: Stripes? }

pub fn Striping.new(columns: [Int], rows: [Int]) -> Striping {
  Striping { x: stripes_in(columns, rows.size), y: stripes_in(rows, columns.size) }
}

// Stripes seldom matter if they're under this share of the light, and under this share of the
// changes from one sum to the next.
const min_stripe_share = 0.01
const min_stripe_fit = 0.1

// By chance, noise seems to alternate as much as about one of the changes would.
const min_stripe_evidence = 2.0

// Returns any stripes that are strong enough to matter. If the sums have no other pattern, what
// alternates is taken for lenses that are 2 pixels apart.
pub fn stripes_in(sums: [Int], other_side: Side) -> Stripes? {
  period = try blurred_period(sums, other_side)
  found = try measure(sums, period)
  even = unstriped(sums, found)

  // Whatever still alternates isn't another pattern. A narrow, odd period has averaged it out.
  cluster = level_fold(even, period)
  if is_faint(if found.needs_blur or period % 2 == 0 { blurred(cluster) } else { cluster }) {
    return none
  }

  // The edges of a few spots can pass for stripes, but undoing those makes the sums rougher.
  is_strong = found.share.abs() >= min_stripe_share and roughness(even) < roughness(sums)
  changes = differences(sums)
  alternation = fit(changes, 2)

  // Even fainter ones can make a few wide clusters seem a pixel wider or narrower.
  is_misleading = alternation * F64(changes.size) >= min_stripe_evidence
    and find_period(changes, longest_period(sums, other_side)) != period
  if is_strong or alternation >= min_stripe_fit or is_misleading { found } else { none }
}

// The period of the sums, leaving out whatever alternates.
pub fn blurred_period(sums: [Int], other_side: Side) -> Side? {
  if sums.size < 2 { return none }
  find_period(differences(blurred(sums)), longest_period(sums, other_side))
}

fn roughness(sums: [Int]) -> F64 { differences(sums).sum(change => change.abs()) }

// Lines that differ by 10% are within this, whichever are the brighter.
const max_share = 0.125

// The spots can make stripes seem stronger than they are. What's over this is taken for the lenses.
const max_seeming_share = 0.2

const max_narrow_period = 8

// With an odd period, the same place in the next cluster is on the other kind of line. With an even
// one, only neighbors can be compared. A spot makes those differ too, but as often one way as the
// other, and by far the most at its edges. So just the middle third of them count.
fn measure(sums: [Int], period: Side) -> Stripes? {
  is_odd = period % 2 == 1
  (step, cycle) = if is_odd { (period, 2) } else { (1, period) }
  gaps = List
    .filled_by((sums.size - step) / cycle * cycle, i => {
      if i % 2 == 1 { sums[i] - sums[i + step] } else { sums[i + step] - sums[i] }
    })
    .sorted()

  left_out = if is_odd { 0 } else { gaps.size / 3 }
  middle = gaps[left_out..gaps.size - left_out]
  if middle.is_empty() or sums.sum() == 0 { return none }
  share = F64(middle.sum()) / F64(middle.size) / (F64(sums.sum()) / F64(sums.size))

  // A narrow spot has no middle third without an edge, so stripes may be just a part of its share.
  is_narrow = period <= max_narrow_period
  if share.abs() > max_seeming_share and (is_odd or not is_narrow) { return none }
  Stripes { share: share.clamp(-max_share, max_share), needs_blur: not is_narrow }
}

// What a sum of the line with this index would be without any stripes.
fn undo(striped: Stripes?, index: Int, sum: Int) -> Int {
  share = striped?.share else return sum
  gain = if index % 2 == 1 { 1.0 + share / 2.0 } else { 1.0 - share / 2.0 }
  (F64(sum) / gain).round().to_int() else panic("the gain is near 1")
}

pub fn unstriped(sums: [Int], striped: Stripes?) -> List<Int> {
  List.filled_by(sums.size, i => undo(striped, i, sums[i]))
}

// Takes both directions' stripes out of some rows of sums, which begin at the row `top`.
pub fn Striping.unstriped_rows(self, rows: [List<Int>], top: Size) -> List<List<Int>> {
  List.filled_by(rows.size, i => unstriped(rows[i], @x).map(sum => undo(@y, top + i, sum)))
}

// The changes from one sum to the next, as the lenses alone would make them.
pub fn changes_of(sums: [Int], striped: Stripes?) -> List<F64> {
  differences(blurred_if_needed(unstriped(sums, striped), striped))
}

// Adds each sum to the next, which cancels any stripes.
fn blurred(sums: [Int]) -> List<Int> {
  List.filled_by(max(sums.size - 1, 0), i => sums[i] + sums[i + 1])
}

pub fn blurred_if_needed(sums: [Int], striped: Stripes?) -> List<Int> {
  if striped?.needs_blur == true { blurred(sums) } else { sums }
}
