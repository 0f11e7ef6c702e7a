// Each sample is its own position, so any that's misplaced shows.
fn planes_of(ways: Int, groups: Int) -> List<u16> {
  source = List.filled_by(ways * groups + padding, i => u16(i))
  var planes = List.filled(ways * groups, u16(65_535))
  deinterleave(source, u32(ways), u32(groups), edit planes)
  planes
}

expect planes_of(3, 2) == [0, 3, 1, 4, 2, 5]

test "every sample lands in its plane, on each side of a tile's edges" {
  for ways in [1, 2, 3, 7, 8, 9, 15, 16, 17, 42] {
    for groups in [0, 1, 15, 16, 17, 31, 32, 33, 50] {
      expect planes_of(ways, groups)
        == List.filled_by(ways * groups, i => u16(i % groups * ways + i / groups))
    }
  }
}
