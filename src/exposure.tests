import ./grid { Axis, Grid }
import ./picture { Color, Shape }
import ./samples { noise, sample_at, source_of }
import ./survey

// The columns of the views that are kept, from one row of views with this much light.
fn kept(lights: [Int], min_percent: Percent) -> List<Int> {
  used = aperture(row_of(lights), min_percent, 0) else return []
  used.views.map(view => view.column)
}

fn row_of(lights: [Int]) -> List<Exposure> {
  List.filled_by(lights.size, column => Exposure {
    view: View { row: 0, column },
    light: lights[column],
  })
}

expect kept([49, 100, 50, 0], 50) == [1, 2]
expect kept([50, 101], 50) == [1]
expect kept([7, 6, 7], 100) == [0, 2]
expect kept([0, 1, 100], 1) == [1, 2]
expect kept([1 << 55, 1 << 56], 50) == [0, 1]
expect kept([0, 0], 50) == [] and kept([], 50) == []

expect aperture(row_of([10, 80, 60]), 50, 0)?.weight == Weight { total: 140, brightest: 80 }
expect aperture(row_of([0, 0]), 50, 0) is none

test "a view's light is its sum over the complete clusters, above the black level" (
  color: Color,
  black_level: BlackLevel,
  seed: u64,
) {
  white = noise(Shape { width: 12, height: 6, color, max_value: 65_535 }, seed)
  grid = Grid {
    x: Axis { spacing: 3, offset: 2, count: 3 },
    y: Axis { spacing: 2, offset: 1, count: 2 },
  }

  var sums = List.filled(6, 0)
  for y in 1..5 {
    for x in 2..11 {
      edit sum = sums[(y - 1) % 2 * 3 + (x - 2) % 3]
      for channel in 0..color.channels { sum += sample_at(white, x, y, channel) - black_level }
    }
  }

  light = survey.take_for(source_of(white), grid).light
  expect exposures_of(Calibration { grid, light, clipped: 0 }, color, black_level)
    == List.filled_by(6, i => Exposure {
      view: View { row: i / 3, column: i % 3 },
      light: max(sums[i], 0),
    })
}
