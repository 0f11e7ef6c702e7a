// Adds up lines of 16-bit samples in vectors, and scales the totals.
part proofs/mixer

import cpu/simd512
import ./exposure { BlackLevel }
import ./picture { MaxValue }
import ./refocus { scaled }
import ./scaler { Scaler, Total }

// Samples are added a block at a time, which is as many as AVX2's registers have room for.
const lanes = 32
const block_vectors = 3
pub const block_samples = lanes * block_vectors

// The most views whose bytes are sure to add up within a u16.
const batch_size = 256

// The total of the samples that are `at` bytes into each of the lines at `starts`.
pub spec fn sum_at(lines: [u8], starts: [Size], at: Int) -> Int {
  256 * byte_sum(lines, starts, at) + byte_sum(lines, starts, at + 1)
}

spec fn byte_sum(lines: [u8], starts: [Size], at: Int) -> Int {
  claim 0 <= result <= 255 * starts.size

  starts.sum(start => Int(lines.get(start + at) else 0))
}

pub spec fn is_all_zeros(totals: [Total]) -> Bool {
  every total in totals { total == 0 }
}

// Sets `line` to the scaled sum of the lines at `starts`. `totals` is all zeros before and after.
pub inline fn mix(
  lines: [u8],
  starts: [Size],
  scaler: Scaler,
  black_level: BlackLevel,
  max_value: MaxValue,
  edit sums: [i32],
  edit totals: [Total],
  edit line: [u16],
) {
  require 0 < starts.size <= 1 << 32, sums.size % block_samples == 0
  require totals.size == sums.size, line.size == sums.size
  claim if is_all_zeros(old totals) {
    is_all_zeros(totals) and every i in 0..line.size {
      line[i] == scaled(
        sum_at(lines, starts, 2 * i) - black_level * starts.size,
        scaler.weight,
        black_level,
        max_value,
      )
    }
  }

  spec var carried = 0
  for batch in 0..starts.size by batch_size {
    invariant if is_all_zeros(old totals) {
      every i in 0..totals.size { totals[i] == sum_at(lines, starts[..carried], 2 * i) }
    }

    invariant batch == 0
      or every i in 0..sums.size { sums[i] == sum_at(lines, starts[carried..batch], 2 * i) }

    if batch > 0 { carry(sums, edit totals) }
    spec carried = batch
    add_lines(lines, starts[batch..min(batch + batch_size, starts.size)], edit sums)
  }

  scaler.scale(totals, sums, black_level * starts.size, black_level, max_value, edit line)
  if starts.size > batch_size { totals.fill(0) }
}

// Sets `sums` to the sum of the lines at `starts`.
//
// Widening each sample would take most of the time, so they're added in 16-bit lanes, with their
// bytes left in the wrong order. A lane of `mixed` gets high + 256 * low, and is meant to wrap. The
// low bytes are also added by themselves, and taking those out of it leaves the high bytes' sum.
simd fn add_lines(lines: [u8], starts: [Size], edit sums: [i32]) {
  require starts.size <= batch_size

  // Nothing is lost where a lane wraps.
  claim every i in 0..sums.size / block_samples * block_samples {
    sums[i] == sum_at(lines, starts, 2 * i)
  }

  simd512.enable()
  for block in 0..sums.size / block_samples {
    var mixed = [[u16(0); lanes]; block_vectors], lows = [[u16(0); lanes]; block_vectors]
    rest = lines[2 * block * block_samples..]
    for added, start in starts {
      invariant every i in 0..block_vectors {
        every k in 0..lanes {
          is_lane(
            lines,
            starts[..added],
            2 * (block * block_samples + i * lanes + k),
            mixed[i][k],
            lows[i][k],
          )
        }
      }

      spec (mixed_before, lows_before) = (mixed, lows)
      add_block(rest[start..start + 2 * block_samples], edit mixed, edit lows)
      prove every i in 0..block_vectors {
        every k in 0..lanes {
          is_lane(
            lines,
            starts[..added + 1],
            2 * (block * block_samples + i * lanes + k),
            mixed[i][k],
            lows[i][k],
          )
        }
      } by {
        one_more_in_lane(
          lines,
          starts,
          added,
          2 * (block * block_samples + i * lanes + k),
          mixed_before[i][k],
          lows_before[i][k],
        )
      }
    }

    edit target = sums.chunk(block, block_samples)
    for i in 0..block_vectors {
      for k in 0..lanes {
        highs = mixed[i][k] -% (lows[i][k] <<% 8)
        target[i * lanes + k] = 256 * i32(highs) + i32(lows[i][k])
      }
    }
  }
}

type Block = [[u16; lanes]; block_vectors]

inline fn add_block(bytes: [u8], edit mixed: Block, edit lows: Block) {
  claim every i in 0..block_vectors {
    every k in 0..lanes {
      at = 2 * (i * lanes + k)
      at + 1 < bytes.size
        and mixed[i][k] == ((old mixed)[i][k] + Int(bytes[at]) + 256 * Int(bytes[at + 1])) % 65_536
        and lows[i][k] == ((old lows)[i][k] + Int(bytes[at + 1])) % 65_536
    }
  }

  for i in 0..block_vectors {
    var swapped = [u16(0); lanes]
    for k in 0..lanes { swapped[k] = bytes.load_le16(2 * (i * lanes + k)) }
    for k in 0..lanes {
      mixed[i][k] +%= swapped[k]
      lows[i][k] +%= swapped[k] >> 8
    }
  }
}

simd fn carry(sums: [i32], edit totals: [Total]) {
  require sums.size == totals.size
  claim every i in 0..sums.size { totals[i] == (old totals)[i] + sums[i] }

  for i in 0..sums.size { totals[i] += sums[i] }
}
