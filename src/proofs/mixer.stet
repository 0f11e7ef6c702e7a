// Why the lanes lose nothing.
part of mixer

spec fn is_lane(lines: [u8], starts: [Size], at: Int, mixed: u16, lows: u16) -> Bool {
  lows == byte_sum(lines, starts, at + 1)
    and mixed == (byte_sum(lines, starts, at) + 256 * Int(lows)) % 65_536
}

proof fn one_more_in_lane(lines: [u8], starts: [Size], added: Int, at: Int, mixed: u16, lows: u16) {
  require 0 <= added < starts.size <= batch_size, is_lane(lines, starts[..added], at, mixed, lows)

  spec (high, low) =
    (Int(lines.get(starts[added] + at) else 0), Int(lines.get(starts[added] + at + 1) else 0))
  claim is_lane(
    lines,
    starts[..added + 1],
    at,
    u16((mixed + high + 256 * low) % 65_536),
    u16((lows + low) % 65_536),
  )
}
