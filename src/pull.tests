fn pulled(stops: [(Int, Int)], frames: Int) -> List<Int> {
  in_order = stops.map(((frame, focus)) => Stop { frame, focus })
  List.filled_by(frames, i => Int(focus_at(in_order, i + 1)))
}

test pulled {
  [(2, 7)], 3                    => [7, 7, 7]
  [(2, 3), (6, -3)], 7           => [3, 3, 1, 0, -1, -3, -3]
  [(1, 2), (4, -2), (6, -9)], 6  => [2, 1, -1, -2, -5, -9]
  [(1, 0), (3, 1), (5, 0)], 5    => [0, 0, 1, 0, 0]
  [(1, -1), (3, 0), (5, -1)], 5  => [-1, 0, 0, 0, -1]
  [(1, -65_535), (2, 65_535)], 2 => [-65_535, 65_535]
}

type Gap = Int where 1 <= it <= 40

test "the focus is on the line between two stops, with halves going toward 0" (
  start: Focus,
  end: Focus,
  gap: Gap,
) {
  for step, focus in pulled([(1, start), (1 + gap, end)], 1 + gap) {
    exact = F64(start) + F64((end - start) * step) / F64(gap)
    expect F64(focus) == if exact < 0.0 { (exact + 0.5).floor() } else { (exact - 0.5).ceil() }
  }
}
