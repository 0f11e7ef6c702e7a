// Finds the focus at which a marked area is sharpest.
import cores
import cpu/simd512
import ./blender { Blender, block_samples }
import ./exposure { Aperture }
import ./light_field { LightField }
import ./picture { Shape, Side }
import ./refocus { Focus, max_focus }

// A rectangle in a view's pixels, from its top left corner.
pub data Area { x: Size, y: Size, width: Side, height: Side }

pub Area is Shown {
  fn text(self) -> Text { "{@x},{@y},{@width},{@height}" }
}

pub Area is FromText {
  misfit = "has to be X,Y,WIDTH,HEIGHT in whole pixels, such as 40,30,64,48"

  fn read(text: Str) -> Area? {
    [x, y, width, height] = text.split(',').list() else return none
    Area {
      x: try Size.of(try x.to_int()),
      y: try Size.of(try y.to_int()),
      width: try Side.of(try width.to_int()),
      height: try Side.of(try height.to_int()),
    }
  }
}

pub fn Area.is_inside(self, shape: Shape) -> Bool {
  @x + @width <= shape.width and @y + @height <= shape.height
}

pub type Reach = Int where 0 <= it <= max_focus

pub data Trial { focus: Focus, sharpness: i128 }

pub data Search { best: Trial, trials: List<Trial> }

// Tries every focus from -reach to reach.
pub fn search(field: LightField, aperture: Aperture, area: Area, reach: Reach) -> Search {
  require area.is_inside(field.shape)
  claim if succeeds { result.trials.size == 2 * reach + 1 }
  claim if succeeds {
    every i, trial in result.trials { trial.focus == i - reach }
  }

  claim if succeeds { result.trials.has(result.best) }
  claim if succeeds {
    every trial in result.trials { trial.sharpness <= result.best.sharpness }
  }

  scores = score(field, aperture, area, reach, tiling_for(area, field.shape, aperture.views.size))
  trials = List.filled_by(2 * reach + 1, i => Trial { focus: i - reach, sharpness: scores[i] })
  Search { best: sharpest(trials), trials }
}

fn sharpest(trials: [Trial]) -> Trial {
  require not trials.is_empty()
  claim trials.has(result)
  claim every trial in trials { trial.sharpness <= result.sharpness }

  // An area with no detail doesn't send the focus to the end of its range.
  claim every trial in trials {
    if trial.sharpness == result.sharpness { result.focus.abs() <= trial.focus.abs() }
  }

  var best = trials[0]
  for trial in trials {
    is_nearer = trial.sharpness == best.sharpness and trial.focus.abs() < best.focus.abs()
    if trial.sharpness > best.sharpness or is_nearer { best = trial }
  }

  best
}

// The most columns, rows and settings of the focus that a core scores at a time.
data Tiling { width: Side, height: Side, focuses: Side }

// A tile is about this many blocks wide in all its views together, which keeps it in the cache.
const tile_blocks = 256

// A tile reads some rows beyond its own, so a lower one would repeat too much work.
const min_tile_height = 32

// The more settings a tile tries, the more lines of each view it has to keep.
const max_tile_focuses = 64

fn tiling_for(area: Area, shape: Shape, views: Size) -> Tiling {
  // A tile also blends the column to its left.
  width = tile_blocks.ceil_div(views) * block_samples / shape.color.channels - 1
  bands = (3 * cores.count()).ceil_div(area.width.ceil_div(width))
  Tiling {
    width,
    height: max(area.height.ceil_div(bands), min_tile_height),
    focuses: max_tile_focuses,
  }
}

data Tile { area: Area, first_focus: Focus, focuses: Side }

fn tiles_of(area: Area, reach: Reach, tiling: Tiling) -> List<Tile> {
  (right, bottom) = (area.x + area.width, area.y + area.height)
  var tiles = List<Tile>()
  for first_focus in -reach..reach + 1 by tiling.focuses {
    for y in area.y..bottom by tiling.height {
      for x in area.x..right by tiling.width {
        tiles.push(Tile {
          area: Area {
            x,
            y,
            width: min(tiling.width, right - x),
            height: min(tiling.height, bottom - y),
          },
          first_focus,
          focuses: min(tiling.focuses, reach + 1 - first_focus),
        })
      }
    }
  }

  tiles
}

// For each focus from -reach on, the sum of the squared differences between neighbors in the
// refocused area, across and down and in each channel.
fn score(
  field: LightField,
  aperture: Aperture,
  area: Area,
  reach: Reach,
  tiling: Tiling,
) -> List<i128> {
  cores.fold(
    tiles_of(area, reach, tiling),
    :any_order,
    List.filled(2 * reach + 1, i128(0)),
    tile => (tile.first_focus, score_tile(field, aperture, area, tile)),
    (edit scores, take scored) => for i, part in scored.1 { scores[scored.0 + reach + i] += part },
  )
}

// Compares each of the tile's samples with the ones to its left and above it in the area.
fn score_tile(field: LightField, aperture: Aperture, area: Area, tile: Tile) -> List<i128> {
  channels = field.shape.color.channels
  (left, top) = (max(tile.area.x - 1, area.x), max(tile.area.y - 1, area.y))
  width = tile.area.x + tile.area.width - left
  (start, end) = ((tile.area.x - left) * channels, width * channels)

  focuses = List<Focus>.filled_by(tile.focuses, i => tile.first_focus + i)
  var blender = Blender(field, aperture, focuses, left, width)
  var line = blender.new_line(), above = List.filled(tile.focuses, blender.new_line())
  var scores = List.filled(tile.focuses, i128(0))
  for y in top..tile.area.y + tile.area.height {
    blender.move_to(field, y)
    for i in 0..tile.focuses {
      blender.blend(i, edit line)
      if y >= tile.area.y {
        scores[i] += squared_distance(line[channels..end], line[..end - channels])
      }

      if y > top {
        scores[i] += squared_distance(line[start..end], above[i][start..end])
      }

      swap(edit line, edit above[i])
    }
  }

  scores
}

spec fn square(n: Int) -> Int { n * n }

// Nothing here wraps, and a guard would stop the vectorizing.
simd fn squared_distance(a: [u16], b: [u16]) -> Int {
  require a.size == b.size, a.size <= 1 << 30
  claim result == range_list(0, a.size).sum(i => square(Int(a[i]) - Int(b[i])))

  simd512.enable()
  var sum = 0
  for i in 0..a.size {
    invariant sum == range_list(0, i).sum(k => square(Int(a[k]) - Int(b[k])))
    invariant 0 <= sum <= i * 65_535 * 65_535

    difference = u32(max(a[i], b[i]) -% min(a[i], b[i]))
    sum +%= Int(difference *% difference)
  }

  sum
}
