// Why neither the lanes nor the floats lose anything.
part of mixer

spec fn is_lane(lines: [u8], starts: [Size], at: Int, mixed: u16, lows: u16) -> Bool {
  lows == byte_sum(lines, starts, at + 1)
    and mixed == (byte_sum(lines, starts, at) + 256 * Int(lows)) % 65_536
}

proof fn one_more_in_lane(lines: [u8], starts: [Size], added: Int, at: Int, mixed: u16, lows: u16) {
  require 0 <= added < starts.size <= batch_size, is_lane(lines, starts[..added], at, mixed, lows)

  spec (high, low) =
    (Int(lines.get(starts[added] + at) else 0), Int(lines.get(starts[added] + at + 1) else 0))
  claim is_lane(
    lines,
    starts[..added + 1],
    at,
    u16((mixed + high + 256 * low) % 65_536),
    u16((lows + low) % 65_536),
  )
}

spec fn has_totals(lines: [u8], starts: [Size], totals: [F64]) -> Bool {
  require starts.size <= 1 << 32

  every i in 0..totals.size { identical(totals[i], F64(sum_at(lines, starts, 2 * i))) }
}

proof fn adds_exactly(lines: [u8], starts: [Size], cut: Int, at: Int) {
  require 0 <= cut <= starts.size <= 1 << 32
  claim identical(
    F64(sum_at(lines, starts[..cut], at)) + F64(sum_at(lines, starts[cut..], at)),
    F64(sum_at(lines, starts, at)),
  )
}

proof fn subtracts_exactly(a: Int, b: Int) {
  require 0 <= a <= 1 << 48, 0 <= b <= 1 << 48
  claim identical(F64(a) - F64(b), F64(a - b))
}
