// Turns groups of samples, a1 b1 c1 a2 b2 c2…, into planes, a1 a2… b1 b2… c1 c2…, with SIMD.
//
// A group's size is only known at run time, so no fixed shuffle will do. The work is cut into tiles
// of 16 groups by 8 planes instead. A tile is two 8-by-8 transposes side by side in 8 vectors,
// which takes 24 unpack instructions with AVX2.

const tile_groups = 16
const tile_planes = 8

// A tile loads 8 samples of each group even if fewer are left, so the source needs this many spare
// samples at its end. Their values don't matter.
pub const padding = tile_planes - 1

type Vector = [u16; tile_groups]
type Tile = [Vector; tile_planes]

// Fills `planes` with `ways` planes of `groups` samples each.
pub simd fn deinterleave(source: [u16], ways: u32, groups: u32, edit planes: [u16]) {
  require planes.size == Int(ways) * groups, source.size >= planes.size + padding
  tested claim same as one_at_a_time

  if groups < tile_groups { return one_at_a_time(source, ways, groups, edit planes) }
  for next in 0..Int(groups) by tile_groups {
    // The last tile overlaps the one before it, so no groups are left over for scalar code.
    group = min(next, groups - tile_groups)
    for plane in 0..Int(ways) by tile_planes {
      tile = zip(zip(zip(load_tile(source, group * ways + plane, ways))))
      for i in 0..tile_planes {
        if plane + i < ways {
          at = (plane + i) * groups + group
          edit target = planes[at..at + tile_groups]
          for k in 0..tile_groups { target[k] = tile[i][k] }
        }
      }
    }
  }
}

fn one_at_a_time(source: [u16], ways: u32, groups: u32, edit planes: [u16]) {
  require planes.size == Int(ways) * groups, source.size >= planes.size + padding

  for plane in 0..Int(ways) {
    for group in 0..Int(groups) {
      planes[plane * groups + group] = source[group * ways + plane]
    }
  }
}

// Vector i gets 8 samples of group i in its low half, and 8 of group i + 8 in its high half.
inline fn load_tile(source: [u16], start: Size, ways: u32) -> Tile {
  require start + 15 * Int(ways) + 8 <= source.size

  var tile = [[u16(0); tile_groups]; tile_planes]
  for i in 0..8 {
    low = start + i * ways
    high = start + (i + 8) * ways
    for k in 0..8 { tile[i][k] = source[low + k] }
    for k in 0..8 { tile[i][k + 8] = source[high + k] }
  }

  tile
}

// A perfect shuffle of each half of the tile. Three of them make a transpose.
inline fn zip(tile: Tile) -> Tile {
  var zipped = [[u16(0); tile_groups]; tile_planes]
  for i in 0..4 {
    zipped[2 * i] = unpack(tile[i], tile[i + 4], 0)
    zipped[2 * i + 1] = unpack(tile[i], tile[i + 4], 4)
  }

  zipped
}

// Alternates four lanes of a with four of b in each half, as punpcklwd and punpckhwd do.
inline fn unpack(a: Vector, b: Vector, first: Int) -> Vector {
  var mixed = [u16(0); tile_groups]
  for k in 0..tile_groups {
    lane = k / 8 * 8 + first + k % 8 / 2
    mixed[k] = if k % 2 == 0 { a[lane] } else { b[lane] }
  }

  mixed
}
