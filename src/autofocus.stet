// Finds the focus at which a marked area is sharpest.
part proofs/autofocus

import cores
import cpu/simd512
import ./blender { Blender }
import ./exposure { Aperture, BlackLevel }
import ./light_field { LightField }
import ./mixer { block_samples }
import ./picture { Shape, Side }
import ./refocus {
  Focus, is_brighter_by, max_focus, picture_ignores_other_views, picture_keeps_black_level,
  refocused_sample, total_of, unclipped,
}

// A rectangle in a view's pixels, from its top left corner.
pub data Area { x: Size, y: Size, width: Side, height: Side }

pub Area is Shown {
  fn text(self) -> Text { "{@x},{@y},{@width},{@height}" }
}

pub Area is FromText {
  misfit = "has to be X,Y,WIDTH,HEIGHT in whole pixels, such as 40,30,64,48"

  fn read(text: Str) -> Area? {
    [x, y, width, height] = text.split(',').list() else return none
    Area {
      x: try Size.of(try x.to_int()),
      y: try Size.of(try y.to_int()),
      width: try Side.of(try width.to_int()),
      height: try Side.of(try height.to_int()),
    }
  }
}

pub fn Area.is_inside(self, shape: Shape) -> Bool {
  @x + @width <= shape.width and @y + @height <= shape.height
}

pub type Reach = Int where 0 <= it <= max_focus

pub data Trial { focus: Focus, sharpness: i128 }

pub data Search { best: Trial, trials: List<Trial> }

// An area of what the raw file `frame` shows through an aperture.
pub spec data Marked { field: LightField, frame: List<u8>, aperture: Aperture, area: Area }

// The sum of the squared differences between neighbors in the refocused area, across and down and
// in each channel.
pub spec fn Marked.sharpness(self, focus: Int) -> Int {
  @sharpness_in(focus, @area.x, @area.x + @area.width, @area.y, @area.y + @area.height)
}

spec fn Marked.sharpness_in(self, focus: Int, left: Int, right: Int, top: Int, bottom: Int) -> Int {
  range_list(top, bottom).sum(y => @row_sharpness(focus, y, left, right))
}

spec fn Marked.row_sharpness(self, focus: Int, y: Int, left: Int, right: Int) -> Int {
  channels = @field.shape.color.channels
  range_list(left * channels, right * channels).sum(i => @contrast(focus, y, i))
}

// Compares the sample at index i of row y with the ones to its left and above it in the area.
spec fn Marked.contrast(self, focus: Int, y: Int, i: Int) -> Int {
  (here, channels) = (@sample(focus, y, i), @field.shape.color.channels)
  across = if i - channels >= @area.x * channels {
    here - @sample(focus, y, i - channels)
  } else {
    0
  }

  down = if y - 1 >= @area.y { here - @sample(focus, y - 1, i) } else { 0 }
  square(across) + square(down)
}

spec fn Marked.sample(self, focus: Int, y: Int, i: Int) -> Int {
  channels = @field.shape.color.channels
  refocused_sample(@field, @frame, @aperture, focus, i / channels, y, i % channels)
}

spec fn square(n: Int) -> Int { n * n }

// Whether the search scored every focus from -reach to reach, and chose the sharpest. Of equally
// sharp ones, it's the nearest to 0, and then the negative one.
pub spec fn Search.is_right(self, marked: Marked, reach: Int) -> Bool {
  chosen = @best.focus
  @trials.size == 2 * reach + 1
    and (every i, trial in @trials {
      trial.focus == i - reach and trial.sharpness == marked.sharpness(trial.focus)
    })
    and @trials.has(@best)
    and every focus in -reach..=reach {
      marked.sharpness(focus) < marked.sharpness(chosen)
        or (marked.sharpness(focus) == marked.sharpness(chosen) and is_preferred(chosen, focus))
    }
}

spec fn is_preferred(focus: Int, other: Int) -> Bool {
  focus.abs() < other.abs() or (focus.abs() == other.abs() and focus <= other)
}

// Tries every focus from -reach to reach.
pub fn search(field: LightField, aperture: Aperture, area: Area, reach: Reach) -> Search {
  require area.is_inside(field.shape)
  claim if succeeds { result.trials.size == 2 * reach + 1 }
  claim if succeeds {
    every i, trial in result.trials { trial.focus == i - reach }
  }

  claim if succeeds { result.has_sharpest() }
  claim every frame: List<u8> {
    if succeeds and field.raw.holds(frame) {
      result.is_right(Marked { field, frame, aperture, area }, reach)
    }
  }

  scores = score(field, aperture, area, reach, tiling_for(area, field.shape, aperture.views.size))
  trials = List.filled_by(2 * reach + 1, i => Trial { focus: i - reach, sharpness: scores[i] })
  Search { best: sharpest(trials), trials }
}

// Adds up the scores of two searches that had the same reach, and chooses again.
pub fn Search.plus(self, other: Search) -> Search {
  require not @trials.is_empty(), other.trials.size == @trials.size
  proved require every i, trial in @trials { trial.focus == @trials[0].focus + i }
  claim result.trials.size == @trials.size and every i, trial in result.trials {
    trial.focus == @trials[i].focus
      and trial.sharpness == @trials[i].sharpness + other.trials[i].sharpness
  }

  claim result.has_sharpest()

  trials = List.filled_by(@trials.size, i => Trial {
    focus: @trials[i].focus,
    sharpness: @trials[i].sharpness + other.trials[i].sharpness,
  })

  Search { best: sharpest(trials), trials }
}

// Whether no trial is sharper than the chosen one, or as sharp and preferred to it.
pub spec fn Search.has_sharpest(self) -> Bool {
  @trials.has(@best) and every trial in @trials {
    trial.sharpness < @best.sharpness
      or (trial.sharpness == @best.sharpness and is_preferred(@best.focus, trial.focus))
  }
}

fn sharpest(trials: [Trial]) -> Trial {
  require not trials.is_empty()
  proved require every i, trial in trials { trial.focus == trials[0].focus + i }
  claim trials.has(result)
  claim every trial in trials { trial.sharpness <= result.sharpness }

  // An area with no detail doesn't send the focus to the end of its range.
  claim every trial in trials {
    if trial.sharpness == result.sharpness { is_preferred(result.focus, trial.focus) }
  }

  var best = trials[0]
  for trial in trials {
    is_nearer = trial.sharpness == best.sharpness and trial.focus.abs() < best.focus.abs()
    if trial.sharpness > best.sharpness or is_nearer { best = trial }
  }

  best
}

// The most columns, rows and settings of the focus that a core scores at a time.
data Tiling { width: Side, height: Side, focuses: Side }

// A tile is about this many blocks wide in all its views together, which keeps it in the cache.
const tile_blocks = 256

// A tile reads some rows beyond its own, so a lower one would repeat too much work.
const min_tile_height = 32

// The more settings a tile tries, the more lines of each view it has to keep.
const max_tile_focuses = 64

fn tiling_for(area: Area, shape: Shape, views: Size) -> Tiling {
  // A tile also blends the column to its left.
  width = tile_blocks.ceil_div(views) * block_samples / shape.color.channels - 1
  bands = (3 * cores.count()).ceil_div(area.width.ceil_div(width))
  Tiling {
    width,
    height: max(area.height.ceil_div(bands), min_tile_height),
    focuses: max_tile_focuses,
  }
}

data Tile { area: Area, first_focus: Focus, focuses: Side }

fn tiles_of(area: Area, reach: Reach, tiling: Tiling) -> List<Tile> {
  // No row, column or focus is missed or counted twice.
  claim every marked: Marked {
    every focus in -reach..=reach {
      marked.total(result, focus)
        == marked.sharpness_in(focus, area.x, area.x + area.width, area.y, area.y + area.height)
    }
  }

  (right, bottom) = (area.x + area.width, area.y + area.height)
  var tiles = List<Tile>()
  for first_focus in -reach..reach + 1 by tiling.focuses {
    invariant are_tiled(tiles, area, reach, first_focus, 0, area.y, 0, area.x)

    for y in area.y..bottom by tiling.height {
      invariant are_tiled(tiles, area, reach, first_focus, tiling.focuses, y, 0, area.x)

      for x in area.x..right by tiling.width {
        // The tiles so far cover the earlier focuses, the earlier bands and this band up to x.
        invariant are_tiled(tiles, area, reach, first_focus, tiling.focuses, y, tiling.height, x)

        spec before = tiles
        tiles.push(Tile {
          area: Area {
            x,
            y,
            width: min(tiling.width, right - x),
            height: min(tiling.height, bottom - y),
          },
          first_focus,
          focuses: min(tiling.focuses, reach + 1 - first_focus),
        })

        proof one_more_tile(before, tiles[before.size], area, reach, tiling)
      }

      proof one_more_band(tiles, area, reach, first_focus, tiling.focuses, y, tiling.height)
    }
  }

  tiles
}

// Returns the area's sharpness at each focus from -reach on.
fn score(
  field: LightField,
  aperture: Aperture,
  area: Area,
  reach: Reach,
  tiling: Tiling,
) -> List<i128> {
  claim if succeeds { result.size == 2 * reach + 1 }
  claim every frame: List<u8> {
    if succeeds and field.raw.holds(frame) {
      every i, sharpness in result {
        sharpness == Marked { field, frame, aperture, area }.sharpness(i - reach)
      }
    }
  }

  tiles = tiles_of(area, reach, tiling)
  scores = cores.fold(
    tiles,
    :in_order,
    List.filled(2 * reach + 1, i128(0)),
    tile => (tile.first_focus, score_tile(field, aperture, area, tile)),
    (edit scores, take scored) => add_parts(scored.1, scored.0 + reach, edit scores),
  )

  prove every frame: List<u8> {
    if field.raw.holds(frame) {
      every i in 0..scores.size {
        scores[i] == Marked { field, frame, aperture, area }.total(tiles, i - reach)
      }
    }
  }

  scores
}

fn add_parts(parts: [i128], first: Size, edit scores: [i128]) {
  claim every i in 0..scores.size { scores[i] == (old scores)[i] + (parts.get(i - first) else 0) }

  for i, part in parts { scores[first + i] += part }
}

// Compares each of the tile's samples with the ones to its left and above it in the area.
fn score_tile(field: LightField, aperture: Aperture, area: Area, tile: Tile) -> List<i128> {
  require area.x <= tile.area.x, area.y <= tile.area.y
  claim every frame: List<u8> {
    if succeeds and field.raw.holds(frame) {
      Marked { field, frame, aperture, area }.is_scored(tile, result)
    }
  }

  channels = field.shape.color.channels
  (left, top) = (max(tile.area.x - 1, area.x), max(tile.area.y - 1, area.y))
  width = tile.area.x + tile.area.width - left
  (start, end) = ((tile.area.x - left) * channels, width * channels)

  focuses = List<Focus>.filled_by(tile.focuses, i => tile.first_focus + i)
  var blender = Blender(field, aperture, focuses, left, width)
  var line = blender.new_line(), above = List.filled(tile.focuses, blender.new_line())
  var scores = List.filled(tile.focuses, i128(0))
  spec strip = blender.strip
  for y in top..tile.area.y + tile.area.height {
    invariant every frame: List<u8> {
      if field.raw.holds(frame) {
        blender.has_lines(frame) and every k in 0..tile.focuses {
          Marked { field, frame, aperture, area }.is_scored_above(tile, k, y, above[k], scores[k])
        }
      }
    }

    blender.move_to(field, y)
    for i in 0..tile.focuses {
      invariant identical(blender.strip, strip)
        and blender.y == y
        and above.size == tile.focuses
        and scores.size == tile.focuses
      invariant every frame: List<u8> {
        if field.raw.holds(frame) {
          blender.has_lines(frame) and every k in 0..tile.focuses {
            Marked { field, frame, aperture, area }.is_scored_above(
              tile,
              k,
              y + Int(k < i),
              above[k],
              scores[k],
            )
          }
        }
      }

      spec score = scores[i]
      blender.blend(i, edit line)
      if y >= tile.area.y {
        scores[i] += squared_distance(line[channels..end], line[..end - channels])
      }

      if y > top {
        scores[i] += squared_distance(line[start..end], above[i][start..end])
      }

      prove every frame: List<u8> {
        if field.raw.holds(frame) {
          Marked { field, frame, aperture, area }.is_scored_above(tile, i, y + 1, line, scores[i])
        }
      } by {
        if field.raw.holds(frame) {
          one_more_row(
            Marked { field, frame, aperture, area },
            tile,
            i,
            y,
            above[i],
            line,
            score,
            scores[i],
          )
        }
      }

      swap(edit line, edit above[i])
    }
  }

  scores
}

// Nothing here wraps, and a guard would stop the vectorizing.
simd fn squared_distance(a: [u16], b: [u16]) -> Int {
  require a.size == b.size, a.size <= 1 << 30
  claim result == distance(a, b, a.size)

  simd512.enable()
  var sum = 0
  for i in 0..a.size {
    invariant sum == distance(a, b, i)
    invariant 0 <= sum <= i * 65_535 * 65_535

    difference = u32(max(a[i], b[i]) -% min(a[i], b[i]))
    sum +%= Int(difference *% difference)
  }

  sum
}

// Two frames that differ only outside the aperture's views get the same scores.
pub proof fn scores_ignore_other_views(marked: Marked, other: [u8], focus: Int) {
  spec changed = Marked { ..marked, frame: other }

  require every view in marked.aperture.views {
    is_brighter_by(marked.field, marked.frame, other, view, 0)
  }

  claim changed.sharpness(focus) == marked.sharpness(focus)

  Marked { field, frame, aperture, area } = marked
  channels = field.shape.color.channels
  (left, right) = (area.x, area.x + area.width)
  prove every y in area.y..area.y + area.height {
    every i in 0..right * channels { changed.sample(focus, y, i) == marked.sample(focus, y, i) }
  } by {
    picture_ignores_other_views(field, frame, other, aperture, focus, i / channels, y, i % channels)
  }

  prove every y in area.y..area.y + area.height {
    changed.row_sharpness(focus, y, left, right) == marked.row_sharpness(focus, y, left, right)
  } by {
    prove every i in left * channels..right * channels {
      changed.contrast(focus, y, i) == marked.contrast(focus, y, i)
    }
  }
}

// A black level that's in every sample, and is given, changes no score, unless the area clips.
pub proof fn scores_ignore_black_level(
  marked: Marked,
  lifted: [u8],
  level: BlackLevel,
  focus: Int,
) {
  spec (field, aperture, area) = (marked.field, marked.aperture, marked.area)
  spec changed = Marked {
    ..marked,
    frame: lifted,
    aperture: Aperture { ..aperture, black_level: level },
  }

  spec channels = field.shape.color.channels

  require aperture.black_level == 0
  require every view in aperture.views { is_brighter_by(field, marked.frame, lifted, view, level) }
  require every y in area.y..area.y + area.height {
    every i in area.x * channels..(area.x + area.width) * channels {
      total = total_of(field, marked.frame, aperture.views, focus, i / channels, y, i % channels)
      0 <= unclipped(total, aperture.weight) <= field.shape.max_value - level
    }
  }

  claim changed.sharpness(focus) == marked.sharpness(focus)

  (left, right) = (area.x, area.x + area.width)
  prove every y in area.y..area.y + area.height {
    every i in left * channels..right * channels {
      changed.sample(focus, y, i) == marked.sample(focus, y, i) + level
    }
  } by {
    picture_keeps_black_level(
      field,
      marked.frame,
      lifted,
      aperture,
      level,
      focus,
      i / channels,
      y,
      i % channels,
    )
  }

  prove every y in area.y..area.y + area.height {
    changed.row_sharpness(focus, y, left, right) == marked.row_sharpness(focus, y, left, right)
  }
}
