import io
import system { FakeDisk }
import ./footage
import ./picture { Color, Shape }
import ./samples { Depth, gray, lenses, noise, paint, source_of, two_walls, unpicked, white_wall }

with Fs, Disk, FileInfo, FileControl = FakeDisk.new()

// The frames are saved as 1, 2 and so on.
fn shot_of(raws: [Picture], white: Picture, choices: Choices) -> Shot {
  frames = List.filled_by(raws.size, i => {
    io.save("./{i + 1}", raws[i].file)
    footage.check("./{i + 1}")
  })

  Shot(frames, [], source_of(white), choices)
}

fn wall() -> Picture { white_wall(gray(120, 50), lenses(5, 0), lenses(5, 0)) }

type Seeds = List<u8> where 1 <= it.size <= 4

test "the held focus has the highest total of the scores that refocus gives each frame" (
  seeds: Seeds,
  color: Color,
  depth: Depth,
) {
  shape = Shape { width: 25, height: 16, color, max_value: depth.max_value }
  white = white_wall(shape, lenses(3, 1), lenses(3, 0))
  raws = seeds.map(seed => noise(shape, seed))
  choices = Choices { area: Area { x: 1, y: 1, width: 6, height: 3 }, reach: 4, black_level: 9 }
  singles = raws.map(raw => unpicked(raw, white, choices).search)
  totals = List.filled_by(9, i => singles.sum(single => single.trials[i].sharpness))
  best = [0, -1, 1, -2, 2, -3, 3, -4, 4].first_where(focus => totals[focus + 4] == totals.max())

  focusing = shot_of(raws, white, choices).focus()
  expect focusing.searches.map(done => done.search.trials.map(trial => trial.sharpness)) == [totals]
  expect focusing.focuses.size == raws.size and focusing.focuses.all(focus => Int(focus) == best)
}

test "a frame with no detail has no say, and a shot with none stays at 0" {
  flat = paint(gray(120, 50), (_, _, _) => 9)
  expect shot_of([flat, two_walls(-3, -3, 1), flat], wall(), Choices {}).focus().focuses
    == [-3, -3, -3]
  expect shot_of([flat, flat], wall(), Choices {}).focus().focuses == [0, 0]
}

test "each picture is the one that refocus makes of that frame" {
  raws = [two_walls(-3, -3, 1), two_walls(8, 8, 2)]
  choices = Choices { min_percent: 40, black_level: 20 }
  shot = shot_of(raws, wall(), choices)
  for index, raw in raws {
    single = unpicked(raw, wall(), choices)
    expect shot.picture(index, single.search.best.focus) == single.refocused
  }
}

fn refusal_of(shapes: [Shape], choices: Choices = Choices {}) -> Text {
  _ = shot_of(shapes.map(shape => noise(shape, 1)), wall(), choices) catch Unusable(refused) {
    return refused.message
  }

  "none"
}

test "a frame that doesn't suit the white picture or the first frame is named" {
  (good, tall) = (gray(120, 50), gray(120, 51))
  sizes = "the raw frame is 120x51, but the white picture is 120x50"
  expect refusal_of([tall, good]) == "./1: {sizes}"
  expect refusal_of([good, good, tall]) == "./3: {sizes}"

  other = each(Shape { ..good, color: :rgb }, Shape { ..good, max_value: 254 })
  expect refusal_of([good, other])
    == "./2: its color or largest value differs from the first frame's"
  expect refusal_of([other, other]) == "none"
  expect refusal_of([Shape { ..good, max_value: 254 }], Choices { black_level: 1 })
    == "./1: a black level can't fit both headers, whose largest values are 254 and 255"
  expect refusal_of([good], Choices { area: Area { x: 20, y: 0, width: 5, height: 5 } })
    == "the area doesn't fit in a view, which is 24x10"
}
