// Why the tiles' scores add up to the whole area's.
part of autofocus

// What one tile adds to the score of a focus.
spec fn Marked.share(self, tile: Tile, focus: Int) -> Int {
  if not (0 <= focus - tile.first_focus < tile.focuses) { return 0 }
  Area { x, y, width, height } = tile.area
  @sharpness_in(focus, x, x + width, y, y + height)
}

spec fn Marked.total(self, tiles: [Tile], focus: Int) -> Int {
  tiles.sum(tile => @share(tile, focus))
}

spec fn Marked.is_scored(self, tile: Tile, scores: [i128]) -> Bool {
  scores.size == tile.focuses
    and every i, score in scores { score == @share(tile, tile.first_focus + i) }
}

// The tiles cover the area at each focus before `first`. At the next `focuses`, they cover its rows
// above y, and the next `height` rows as far as x.
spec fn are_tiled(
  tiles: [Tile],
  area: Area,
  reach: Int,
  first: Int,
  focuses: Int,
  y: Int,
  height: Int,
  x: Int,
) -> Bool {
  (right, bottom) = (area.x + area.width, area.y + area.height)
  every marked: Marked {
    every focus in -reach..=reach {
      marked.total(tiles, focus)
        == if focus < first {
          marked.sharpness_in(focus, area.x, right, area.y, bottom)
        } else if focus < first + focuses {
          marked.sharpness_in(focus, area.x, right, area.y, min(y, bottom))
            + marked.sharpness_in(focus, area.x, min(x, right), y, min(y + height, bottom))
        } else {
          0
        }
    }
  }
}

proof fn empty_part(marked: Marked, focus: Int, left: Int, right: Int, top: Int, bottom: Int) {
  about marked.sharpness_in(focus, left, right, top, bottom)
  claim if right <= left or bottom <= top {
    marked.sharpness_in(focus, left, right, top, bottom) == 0
  }
}

proof fn side_by_side(
  marked: Marked,
  focus: Int,
  left: Int,
  x: Int,
  right: Int,
  top: Int,
  bottom: Int,
) {
  require left <= x <= right
  claim marked.sharpness_in(focus, left, right, top, bottom)
    == marked.sharpness_in(focus, left, x, top, bottom)
      + marked.sharpness_in(focus, x, right, top, bottom)

  prove every y in top..bottom {
    marked.row_sharpness(focus, y, left, right)
      == marked.row_sharpness(focus, y, left, x) + marked.row_sharpness(focus, y, x, right)
  }
}

proof fn one_more_tile(tiles: [Tile], tile: Tile, area: Area, reach: Int, tiling: Tiling) {
  spec (x, y, first) = (tile.area.x, tile.area.y, tile.first_focus)
  spec (right, bottom) = (area.x + area.width, area.y + area.height)

  require area.x <= x, tile.focuses == min(tiling.focuses, reach + 1 - first)
  require tile.area.width == min(tiling.width, right - x),
    tile.area.height == min(tiling.height, bottom - y)
  require are_tiled(tiles, area, reach, first, tiling.focuses, y, tiling.height, x)

  claim are_tiled(
    tiles + [tile],
    area,
    reach,
    first,
    tiling.focuses,
    y,
    tiling.height,
    x + tiling.width,
  )

  prove every marked: Marked {
    every focus in -reach..=reach {
      marked.total(tiles + [tile], focus) == marked.total(tiles, focus) + marked.share(tile, focus)
        and marked.sharpness_in(focus, area.x, x + tile.area.width, y, y + tile.area.height)
          == marked.sharpness_in(focus, area.x, x, y, y + tile.area.height)
            + marked.sharpness_in(focus, x, x + tile.area.width, y, y + tile.area.height)
    }
  } by {
    side_by_side(marked, focus, area.x, x, x + tile.area.width, y, y + tile.area.height)
  }
}

proof fn one_more_band(
  tiles: [Tile],
  area: Area,
  reach: Int,
  first: Int,
  focuses: Int,
  y: Int,
  height: Int,
) {
  spec (right, bottom) = (area.x + area.width, area.y + area.height)

  require area.y <= y < bottom, height > 0
  require are_tiled(tiles, area, reach, first, focuses, y, height, right)

  claim are_tiled(tiles, area, reach, first, focuses, y + height, 0, area.x)
}

// The sum of the squared differences between the first `size` samples of two lines.
spec fn distance(a: [u16], b: [u16], size: Int) -> Int {
  range_list(0, size).sum(i => square(Int(a.get(i) else 0) - Int(b.get(i) else 0)))
}

// Whether `line` has row y of the tile at a focus, from the column to its left on.
spec fn Marked.is_line(self, tile: Tile, focus: Int, y: Int, line: [u16]) -> Bool {
  channels = @field.shape.color.channels
  left = max(tile.area.x - 1, @area.x)
  size = (tile.area.x + tile.area.width - left) * channels
  size <= line.size and every i in 0..size {
    line[i]
      == refocused_sample(@field, @frame, @aperture, focus, left + i / channels, y, i % channels)
  }
}

// At the tile's focus of this index, `score` is that of its rows above y, and `above` is the last.
spec fn Marked.is_scored_above(
  self,
  tile: Tile,
  index: Int,
  y: Int,
  above: [u16],
  score: Int,
) -> Bool {
  focus = tile.first_focus + index
  score == @sharpness_in(focus, tile.area.x, tile.area.x + tile.area.width, tile.area.y, y)
    and (y <= max(tile.area.y - 1, @area.y) or @is_line(tile, focus, y - 1, above))
}

proof fn one_more_row(
  marked: Marked,
  tile: Tile,
  index: Int,
  y: Int,
  above: [u16],
  line: [u16],
  before: Int,
  score: Int,
) {
  spec channels = marked.field.shape.color.channels
  spec (left, top) = (max(tile.area.x - 1, marked.area.x), max(tile.area.y - 1, marked.area.y))
  spec (start, end) =
    ((tile.area.x - left) * channels, (tile.area.x + tile.area.width - left) * channels)
  spec focus = tile.first_focus + index

  require marked.area.x <= tile.area.x, marked.area.y <= tile.area.y, top <= y
  require marked.is_scored_above(tile, index, y, above, before),
    marked.is_line(tile, focus, y, line)
  require score
    == before
      + (if y >= tile.area.y {
        distance(line[channels..end], line[..end - channels], end - channels)
      } else {
        0
      })
      + (if y > top { distance(line[start..end], above[start..end], end - start) } else { 0 })

  claim marked.is_scored_above(tile, index, y + 1, line, score)

  if y < tile.area.y { return }
  first = left * channels
  prove every i in 0..end {
    line[i] == marked.sample(focus, y, first + i)
      and (y <= top or above[i] == marked.sample(focus, y - 1, first + i))
  } by {
    cases marked.field.shape.color
  }

  prove start == if left == tile.area.x { 0 } else { channels }
  prove every i in start..end {
    marked.contrast(focus, y, first + i)
      == (if i >= channels { square(Int(line[i]) - Int(line[i - channels])) } else { 0 })
        + (if y > top { square(Int(line[i]) - Int(above[i])) } else { 0 })
  } by {
    cases marked.field.shape.color
  }

  prove every n in start..end + 1 {
    range_list(first + start, first + n).sum(i => marked.contrast(focus, y, i))
      == distance(line[channels..end], line[..end - channels], n - channels)
        + (if y > top { distance(line[start..end], above[start..end], n - start) } else { 0 })
  }

  prove marked.row_sharpness(focus, y, tile.area.x, tile.area.x + tile.area.width) == score - before
}
