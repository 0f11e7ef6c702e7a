// Folds a picture's sums into one cluster, which shows how the light rises and falls under a lens.
import ./picture { Side }

// Adds up the whole periods of `sums`, place by place.
pub fn fold(sums: [Int], period: Side) -> List<Int> {
  var folded = List.filled(period, 0)
  for i in 0..sums.size / period * period { folded[i % period] += sums[i] }
  folded
}

// A plain fold of fading sums is brighter at one end of the period. This adds the folds that start
// at each place in the first period, so that every place's sums have the same middle.
pub fn level_fold(sums: [Int], period: Side) -> List<Int> {
  var folded = List.filled(period, 0)
  end = sums.size / period * period - 1
  for i in 0..end {
    folded[i % period] += sums[i] * min(min(i + 1, end - i), period)
  }

  folded
}

fn peak_of(cluster: [Int]) -> Int { cluster.max() else panic("a period isn't empty") }

fn contrast_of(cluster: [Int]) -> Int {
  peak_of(cluster) - (cluster.min() else panic("a period isn't empty"))
}

// A pattern that's fainter than this is taken for the sensor's own stripes.
const min_contrast_percent = 5

pub fn is_faint(cluster: [Int]) -> Bool {
  contrast_of(cluster) * 100 < peak_of(cluster) * min_contrast_percent
}

// A spot stands out by more than one such part of the cluster's contrast.
const spot_parts = 5

// Counts the peaks around the period that stand out from the dips beside them.
pub fn count_spots(cluster: [Int]) -> Int {
  margin = contrast_of(cluster) / spot_parts
  start = cluster.find_min_by(sum => sum) else panic("a period isn't empty")
  var spots = 0, is_in_spot = false, extreme = cluster[start]
  for i in 0..cluster.size {
    sum = cluster[(start + i) % cluster.size]
    extreme = if is_in_spot { max(extreme, sum) } else { min(extreme, sum) }
    if (sum - extreme).abs() > margin {
      is_in_spot = not is_in_spot
      spots += Int(is_in_spot)
      extreme = sum
    }
  }

  spots
}

// A spot that's within one such part of a pixel from halfway between two offsets suits both.
const tie_parts = 32

// Where to cut the period so that its light is nearest to the middle of the cluster.
pub fn centering_offset(cluster: [Int], start: Size) -> Size {
  size = cluster.size
  spreads = List.filled_by(size, offset => {
    var spread = i128(0)
    for i in 0..size {
      spread += i128(cluster[(offset + i) % size]) * (2 * i + 1 - size).pow(2)
    }

    spread
  })

  // A spot whose middle is between two offsets gets the lower, and rounding mustn't decide that.
  // `bend` is what a move of the spot by one pixel does to the difference between two spreads.
  best = spreads.find_min_by(spread => spread) else panic("a period isn't empty")
  (before, after) = ((best + size - 1) % size, (best + 1) % size)
  bend = spreads[before] + spreads[after] - 2 * spreads[best]
  rival = if spreads[before] <= spreads[after] { before } else { after }
  is_tie = (spreads[rival] - spreads[best]) * tie_parts <= bend
  if is_tie and (start + rival) % size < (start + best) % size { rival } else { best }
}
