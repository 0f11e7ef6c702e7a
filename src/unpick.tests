import ./light_field { View }
import ./samples {
  gray, lenses, noise, paint, picture_of, planned, sample_at, split, two_walls, unpicked,
  white_wall,
}

// A cluster's middle row is 124, 222, 255, 222, 124, and the next is 92, 190, 222, 190, 92. So just
// the middle 3 by 3 views are at least half as bright as the brightest.
fn white() -> Picture { white_wall(gray(120, 50), lenses(5, 0), lenses(5, 0)) }

fn is_middle(x: Int, y: Int) -> Bool { 1 <= x % 5 <= 3 and 1 <= y % 5 <= 3 }

test "whatever the dark views hold, the focus and the picture are the same" (seed: u64) {
  raw = two_walls(-3, 8, 1)
  junk = noise(raw.shape, seed)
  spoiled =
    paint(raw.shape, (x, y, _) => sample_at(if is_middle(x, y) { raw } else { junk }, x, y, 0))

  choices = Choices { reach: 3 }
  clean = unpicked(raw, white(), choices)
  dirty = unpicked(spoiled, white(), choices)
  expect dirty.search == clean.search and dirty.refocused == clean.refocused
}

test "each bright view has an equal share in the picture" {
  (column, row) = (each(1, 2, 3), each(1, 2, 3))
  raw = paint(gray(120, 50), (x, y, _) => 180 * Int(x % 5 == column and y % 5 == row))

  // The nine views have 1903 / 255 times the light of the brightest, and 180 over that is 24.
  expect unpicked(raw, white(), Choices { reach: 0 }).refocused
    == paint(gray(24, 10), (_, _, _) => 24)
}

test "the white wall comes out as bright as in the brightest view" (min_percent: Percent) {
  expect unpicked(white(), white(), Choices { min_percent, reach: 0 }).refocused
    == paint(gray(24, 10), (_, _, _) => 255)
}

test "the marked wall comes out as the middle view sees it, and the other is blurred" {
  choices = Choices { area: Area { x: 3, y: 3, width: 6, height: 4 } }

  // With the nine views evenly lit, nothing is scaled.
  even = paint(gray(120, 50), (x, y, _) => 200 * Int(is_middle(x, y)))
  plan = planned(two_walls(-3, 8, 1), even, choices)
  done = develop(plan)
  expect done.search.best.focus == -3 and plan.reach == 10

  middle = picture_of(split(two_walls(-3, 8, 1), plan.field.grid), View { row: 2, column: 2 })
  for x in 3..9 {
    expect sample_at(done.refocused, x, 5, 0) == sample_at(middle, x, 5, 0)
  }

  expect sample_at(done.refocused, 18, 5, 0) != sample_at(middle, 18, 5, 0)
}

test "a lower limit lets dimmer views in" {
  expect planned(white(), white(), Choices { min_percent: 40, reach: 0 }).used.views.size == 13
}

test "pictures and areas that don't fit are refused" {
  raw = two_walls(0, 0, 1)
  expect unpicked(noise(gray(120, 51), 1), white(), Choices {}) fails :sizes_differ(_, _)
  expect unpicked(raw, paint(raw.shape, (_, _, _) => 0), Choices {}) fails :no_grid(:no_pattern)
  area = each(Area { x: 1, y: 0, width: 24, height: 1 }, Area { x: 0, y: 10, width: 1, height: 1 })
  expect unpicked(raw, white(), Choices { area }) fails :area_outside(_)
}
