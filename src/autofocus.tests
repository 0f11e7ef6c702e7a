import ./grid { Axis, Grid }
import ./picture { Color, Picture }
import ./refocus { refocus }
import ./samples { Depth, evenly_lit, gray, noise, paint, sample_at, split, two_walls, views_of }

fn field_of(raw: Picture, spacing: Int) -> LightField {
  split(raw, Grid {
    x: Axis { spacing, offset: 0, count: raw.shape.width / spacing },
    y: Axis { spacing, offset: 0, count: raw.shape.height / spacing },
  })
}

fn plain_sharpness(image: Picture, area: Area) -> Int {
  var score = 0
  for c in 0..image.shape.color.channels {
    for y in area.y..area.y + area.height {
      for x in area.x..area.x + area.width {
        here = sample_at(image, x, y, c)
        if x > area.x { score += (here - sample_at(image, x - 1, y, c)).pow(2) }
        if y > area.y { score += (here - sample_at(image, x, y - 1, c)).pow(2) }
      }
    }
  }

  score
}

test "each score is that of the area in the whole refocused picture" (
  corners: [u8; 4],
  color: Color,
  depth: Depth,
  seed: u64,
) {
  field =
    field_of(noise(Shape { width: 40, height: 40, color, max_value: depth.max_value }, seed), 2)
  views = evenly_lit(views_of(field))
  (x, y) = (Int(corners[0]) % 20, Int(corners[1]) % 20)
  area = Area {
    x,
    y,
    width: 1 + Int(corners[2]) % (20 - x),
    height: 1 + Int(corners[3]) % (20 - y),
  }

  for trial in search(field, views, area, 4).trials {
    expect trial.sharpness == plain_sharpness(refocus(field, views, trial.focus), area)
  }
}

test "the focus goes to the depth of whichever area is marked" {
  near = each(-7, 0, 3)
  field = field_of(two_walls(near, 5, 1), 5)
  views = evenly_lit(views_of(field))
  expect search(field, views, Area { x: 3, y: 3, width: 6, height: 4 }, 10).best.focus == near

  // With 5 views across, 4 rounds to the same shifts as 5 does, and wins the tie.
  expect search(field, views, Area { x: 15, y: 3, width: 6, height: 4 }, 10).best.focus == 4
}

test "an area with no detail stays at focus 0" {
  field = field_of(paint(gray(12, 12), (_, _, _) => 9), 3)
  found =
    search(field, evenly_lit(views_of(field)), Area { x: 0, y: 0, width: 4, height: 4 }, each(0, 6))
  expect found.best == Trial { focus: 0, sharpness: 0 }
}

expect squared_distance([0, 65_535], [65_535, 0]) == 2 * 65_535 * 65_535

test "no row, column or focus is missed or counted twice at a tile's edge" (
  sizes: [u8; 3],
  color: Color,
) {
  field = field_of(noise(Shape { width: 27, height: 36, color, max_value: 65_535 }, 1), 3)
  views = evenly_lit(views_of(field))
  area = Area { x: 1, y: 1, width: 8, height: 10 }
  tiling = Tiling {
    width: 1 + Int(sizes[0]) % 9,
    height: 1 + Int(sizes[1]) % 11,
    focuses: 1 + Int(sizes[2]) % 12,
  }

  for i, sharpness in score(field, views, area, 5, tiling) {
    expect sharpness == plain_sharpness(refocus(field, views, i - 5), area)
  }
}

test "a reach may shift the views far past their edges" {
  field = field_of(noise(gray(15, 12), 1), 3)
  views = evenly_lit(views_of(field))
  area = Area { x: each(0, 2), y: 0, width: 3, height: 4 }
  for trial in search(field, views, area, max_tile_focuses + 9).trials {
    expect trial.sharpness == plain_sharpness(refocus(field, views, trial.focus), area)
  }
}
