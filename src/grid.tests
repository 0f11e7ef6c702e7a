import ./border { lit_part }
import ./picture { Color, Picture, Shape }
import ./samples {
  Depth, Lenses, gray, lenses, light, noise, paint, sample_at, soft_spot, source_of, white_wall,
}

fn find(white: Picture) -> Grid { calibrate(source_of(white)).grid }

type NarrowSpacing = Int where 3 <= it <= 16
type Clusters = Int where 3 <= it <= 7

// A direction of a sensor, with a part of a cluster before and after the complete ones.
data Layout { spacing: NarrowSpacing, count: Clusters, before: u8, after: u8 }

fn Layout.axis(self) -> Axis {
  Axis { spacing: @spacing, offset: Int(@before) % @spacing, count: @count }
}

fn Layout.size(self) -> Int { @axis().offset + @spacing * @count + Int(@after) % @spacing }

fn Layout.lenses(self) -> Lenses { lenses(@spacing, @axis().offset) }

test "the camera's grid is found" (x: Layout, y: Layout, color: Color, depth: Depth) {
  shape = Shape { width: x.size(), height: y.size(), color, max_value: depth.max_value }
  expect find(white_wall(shape, x.lenses(), y.lenses())) == Grid { x: x.axis(), y: y.axis() }
}

type AnySpacing = Int where 3 <= it <= 48
type FewClusters = Int where 2 <= it <= 5

test "as few as two noisy clusters give the camera's grid, however wide they are" (
  spacing: AnySpacing,
  count: FewClusters,
  margins: [u8; 2],
  seed: u64,
) {
  x = Axis { spacing, offset: Int(margins[0]) % spacing, count }
  shape = gray(x.end() + Int(margins[1]) % spacing, 40)
  grain = noise(shape, seed)
  white = paint(shape, (across, down, _) => {
    lit = 230.0 * light(lenses(spacing, x.offset), lenses(5, 0), across, down)
    lit.to_int_clamped(0, 230) + sample_at(grain, across, down, 0) / 64
  })

  expect find(white) == Grid { x, y: Axis { spacing: 5, offset: 0, count: 8 } }
}

test "noise, dark corners, uneven lighting and dust don't move the grid" {
  spacing = each(3, 4, 9, 14)
  size = 12 * spacing + 5
  grain = noise(gray(size, size), u64(spacing))
  white = paint(gray(size, size), (x, y, _) => {
    (u, v) = (F64(x) / F64(size) - 0.5, F64(y) / F64(size) - 0.5)
    dust = if (u - 0.2).abs() < 0.05 and v.abs() < 0.05 { 0.1 } else { 1.0 }
    wall = 150.0 * dust * (1.0 - 1.6 * (u * u + v * v)) * (1.0 + 0.6 * u)
    lit = wall * light(lenses(spacing, 2), lenses(spacing, 1), x, y)
    lit.to_int_clamped(0, 200) + sample_at(grain, x, y, 0) / 8
  })

  found = find(white)
  expect (found.x.spacing, found.y.spacing) == (spacing, spacing)
  expect (found.x.offset, found.y.offset) == (2, 1)
}

test "a few wide clusters aren't taken for slightly narrower ones" {
  axis = Axis { spacing: 40, offset: 7, count: 2 }
  expect find(white_wall(gray(95, 95), lenses(40, 7), lenses(40, 7))) == Grid { x: axis, y: axis }
}

test "flat cells with a dark line between them are kept whole" {
  spacing = each(2, 3, 8)
  white = paint(gray(50, 50), (x, y, _) => 200 * Int(x % spacing != 0 and y % spacing != 0))
  axis = Axis { spacing, offset: 0, count: 50 / spacing }
  expect find(white) == Grid { x: axis, y: axis }
}

test "a picture with no lenses has no grid" {
  shape = gray(60, 60)
  level = each(0, 255)
  expect find(paint(shape, (_, _, _) => level)) fails :no_pattern
  expect find(paint(shape, (x, y, _) => 255 - x * x / 30 - y * y / 30)) fails :no_pattern
  expect find(paint(shape, (x, y, _) => 200 + x % 2 + y % 2)) fails :no_pattern
  expect find(paint(shape, (x, _, _) => 200 * (x % 2))) fails :no_pattern
}

test "noise has no grid" (seed: u64) { expect find(noise(gray(48, 48), seed)) fails _ }

test "a picture that's too small to repeat has no grid" {
  expect find(noise(gray(each(1, 2, 3, 20), each(1, 2, 3)), 1)) fails :no_pattern
}

test "lenses that aren't a whole number of pixels apart are refused" {
  uneven = Lenses { spacing: each(2.5, 3.5, 4.25, 5.04, 7.5, 8.92, 9.2), offset: 0.0 }
  expect find(white_wall(gray(200, 40), uneven, lenses(5, 0))) fails _
  expect find(white_wall(gray(200, 200), uneven, uneven)) fails :not_whole_pixels
}

test "if both directions are refused, the reason is that of the rows' sums" {
  uneven = Lenses { spacing: 7.5, offset: 0.0 }
  level =
    List.filled_by(90, at => (250.0 * light(uneven, lenses(1, 0), at, 0)).to_int_clamped(0, 255))
  expect find(paint(gray(90, 90), (x, _, _) => level[x])) fails :no_pattern
  expect find(paint(gray(90, 90), (_, y, _) => level[y])) fails :not_whole_pixels
}

test "a grid that creeps by less than a pixel in all is accepted" {
  almost = Lenses { spacing: 5.01, offset: 1.8 }
  expect find(white_wall(gray(200, 20), almost, lenses(5, 0))).x
    == Axis { spacing: 5, offset: 2, count: 39 }
}

test "lenses in a honeycomb are refused, whichever way it's turned" {
  is_turned = each(false, true)
  white = paint(gray(130, 130), (across, down, _) => {
    (x, y) = if is_turned { (down, across) } else { (across, down) }
    (250.0 * light(lenses(10, y / 9 % 2 * 5), lenses(9, 0), x, y)).to_int_clamped(0, 255)
  })

  expect find(white) fails :staggered
}

// Round spots of even brightness, in lines that are `down` apart. Every other line is moved along
// by `stagger` of the spacing. A spot is `fill` times as wide as the spacing.
data Discs { across: Int, down: Int, stagger: F64, fill: F64, black: Int, is_turned: Bool = false }

fn Discs.level(self, x: Int, y: Int) -> Int {
  var lit = 0.0
  for line in y / @down - 1..=y / @down + 1 {
    place = (F64(x) + 0.5) / F64(@across) + @stagger * F64(line.floor_mod(2))
    distance = ((place - place.floor() - 0.5) * F64(@across)).hypot(
      F64(y) + 0.5 - (F64(line) + 0.5) * F64(@down)
    )
    lit = max(lit, (@fill * F64(@across) / 2.0 - distance + 0.5).clamp(0.0, 1.0))
  }

  @black + (200.0 * lit).to_int_clamped(0, 200)
}

fn Discs.wall(self, width: Int, height: Int) -> Picture {
  if @is_turned { return paint(gray(height, width), (x, y, _) => @level(y, x)) }
  paint(gray(width, height), (x, y, _) => @level(x, y))
}

test "a honeycomb of flat spots isn't taken for a grid of half its spacing" {
  discs = Discs { across: 20, down: 20, stagger: 0.5, fill: 0.9, black: 30 }
  expect find(discs.wall(240, 200)) fails :staggered
}

test "a honeycomb of small spots isn't taken for a grid of a quarter of its spacing" {
  discs = Discs {
    across: 12,
    down: 12,
    stagger: 0.5,
    fill: 0.6,
    black: 0,
    is_turned: each(false, true),
  }

  expect find(discs.wall(36, 48)) fails :staggered
}

type DiscSpacing = Int where 4 <= it <= 24
type DiscCount = Int where 3 <= it <= 12
type FillPercent = Int where 60 <= it <= 100
type LowBlackLevel = Int where 0 <= it <= 55

test "the same spots give the camera's grid if they're in line, and a refusal if they're staggered" (
  spacing: DiscSpacing,
  across: DiscCount,
  down: DiscCount,
  fill: FillPercent,
  black: LowBlackLevel,
  is_packed: Bool,
  is_turned: Bool,
) {
  square = Discs {
    across: spacing,
    down: spacing,
    stagger: 0.0,
    fill: F64(fill) / 100.0,
    black,
    is_turned,
  }

  (x, y) = (Axis { spacing, offset: 0, count: across }, Axis { spacing, offset: 0, count: down })
  expect find(square.wall(x.end(), y.end()))
    == if is_turned { Grid { x: y, y: x } } else { Grid { x, y } }

  staggered = Discs {
    ..square,
    down: if is_packed { (7 * spacing + 4) / 8 } else { spacing },
    stagger: each(0.5, 1.0 / 3.0),
  }

  expect find(staggered.wall(x.end(), down * staggered.down)) fails _
}

// The lenses are turned about the middle of the picture, where they keep their places.
fn turned_wall(shape: Shape, x: Lenses, y: Lenses, radians: F64) -> Picture {
  paint(shape, (column, row, _) => {
    across = Lenses { ..x, offset: x.offset + radians * F64(row - shape.height / 2) }
    down = Lenses { ..y, offset: y.offset - radians * F64(column - shape.width / 2) }
    (250.0 * light(across, down, column, row)).to_int_clamped(0, 255)
  })
}

fn rotated(width: Int, height: Int, radians: F64) -> Picture {
  turned_wall(gray(width, height), lenses(8, 0), lenses(8, 0), radians)
}

test "a rotated grid is refused, unless it stays within a pixel" {
  expect find(rotated(120, 120, each(-0.04, 0.012, 0.03, 0.09))) fails :rotated
  axis = Axis { spacing: 8, offset: 0, count: 15 }
  expect find(rotated(120, 120, 0.005)) == Grid { x: axis, y: axis }
}

test "a rotated grid is refused if only its long side drifts by over a pixel" {
  (width, height) = each((800, 80), (80, 800))
  expect find(rotated(width, height, 0.008)) fails :rotated
}

test "a rotated grid is refused if it drifts by a whole cluster in each half of the picture" {
  expect find(rotated(640, 360, each(0.042, 0.047))) fails :rotated
}

// `drift` is how many pixels a line of lenses strays, from one end of the longer side to the other.
// NOTES.md allows about 1, or an eighth of the spacing.
fn expect_own_grid_or_refusal(grid: Grid, drift: F64) {
  Grid { x, y } = grid
  shape = gray(x.end(), y.end())
  radians = drift / F64(max(shape.width, shape.height))
  white = turned_wall(shape, lenses(x.spacing, x.offset), lenses(y.spacing, y.offset), radians)
  allowed = max(1.0, F64(max(x.spacing, y.spacing)) / 8.0)
  found = find(white) catch _ {
    expect drift.abs() > 0.6
    return
  }

  expect found == grid and drift.abs() < 1.5 * allowed
}

type ManyClusters = Int where 6 <= it <= 40

test "no grid is given that the lenses stray from, whatever the frame's shape and the angle" (
  spacing: NarrowSpacing,
  across: ManyClusters,
  down: ManyClusters,
  margins: [u8; 2],
  turn: i8,
) {
  set_time_limit(120s)
  grid = Grid {
    x: Axis { spacing, offset: Int(margins[0]) % spacing, count: across },
    y: Axis { spacing, offset: Int(margins[1]) % spacing, count: down },
  }

  // This goes up to five clusters, and is under three pixels about half the time.
  expect_own_grid_or_refusal(grid, F64(5 * spacing) * (F64(turn) / 128.0).powi(5))
}

test "no angle is missed, in steps of a quarter of a pixel" {
  (long, short) =
    (Axis { spacing: 6, offset: 1, count: 48 }, Axis { spacing: 6, offset: 4, count: 27 })
  grid = each(Grid { x: long, y: short }, Grid { x: short, y: long })
  expect_own_grid_or_refusal(grid, F64(each(0..120)) / 4.0)
}

// Small lenses that are turned a long way, with dark corners.
fn far_turned_wall(spacing: Int, degrees: F64) -> Picture {
  (sine, cosine) = (degrees.to_radians().sin(), degrees.to_radians().cos())
  paint(gray(200, 200), (x, y, _) => {
    (u, v) = (F64(x) - 99.5, F64(y) - 99.5)
    across = Lenses { spacing: F64(spacing), offset: 0.5 - u * cosine - v * sine }
    down = Lenses { spacing: F64(spacing), offset: 0.5 + u * sine - v * cosine }
    wall = 250.0 * (1.0 - 0.6 * (u * u + v * v) / 20_000.0)
    (wall * light(across, down, 0, 0)).round().to_int_clamped(0, 255)
  })
}

test "the ripples of a rotated grid aren't taken for wide clusters" {
  expect find(far_turned_wall(4, 30.0)) fails _
}

test "a cluster of many spots is refused, even if no row of it meets more than two" {
  expect find(turned_wall(gray(19, 37), lenses(3, 1), lenses(3, 1), 0.332)) fails :rotated
}

test "smeared spots are refused, even if their sums repeat only every few lenses" {
  (width, height, radians) = each((39, 40, 0.168), (42, 43, 0.0707))
  expect find(turned_wall(gray(width, height), lenses(3, 0), lenses(3, 1), radians)) fails :rotated
}

test "lenses that are turned onto another grid of whole pixels are refused" {
  expect find(far_turned_wall(3, 36.87)) fails _
}

test "small lenses are refused at every angle, in steps of a quarter of a degree" {
  set_time_limit(120s)
  expect find(far_turned_wall(each(3, 4, 5), F64(each(4..=180)) / 4.0)) fails _
}

test "noise on flat spots that touch isn't taken for more spots" (seed: u64) {
  discs = Discs { across: 15, down: 15, stagger: 0.0, fill: 1.05, black: 10 }
  grain = noise(gray(60, 60), seed)
  white = paint(gray(60, 60), (x, y, _) => discs.level(x, y) + sample_at(grain, x, y, 0) / 16)
  axis = Axis { spacing: 15, offset: 0, count: 4 }
  expect find(white) == Grid { x: axis, y: axis }
}

test "the guess is right for a clean picture, and a wrong one does no harm" {
  clean = white_wall(gray(700, 17), lenses(7, 3), lenses(5, 1))
  grid = Grid {
    x: Axis { spacing: 7, offset: 3, count: 99 },
    y: Axis { spacing: 5, offset: 1, count: 3 },
  }

  expect guess(source_of(clean)) == grid

  covered = source_of(paint(clean.shape, (x, y, _) => if 220 <= x < 479 {
    0
  } else {
    sample_at(clean, x, y, 0)
  }))

  expect guess(covered) != grid
  sums = survey.take_for(covered, grid)
  expect calibrate(covered) == Calibration { grid, light: sums.light, clipped: sums.clipped }
}

// A soft spot fades into its neighbors. A cell is flat, and has a dark line just before it, so that
// two offsets suit it equally.
type Spot = soft | disc | cell

type WideSpacing = Int where 3 <= it <= 64
type SomeClusters = Int where 4 <= it <= 9
type FloorPercent = Int where 0 <= it <= 60

// A camera with any spacing across, and a small one down, unless it's turned on its side.
data Camera {
  spacing: WideSpacing,
  count: SomeClusters,
  margins: [u8; 2],
  other: Layout,
  spot: Spot,
  floor: FloorPercent,  // of the spots' peak
  black: LowBlackLevel,
  is_deep: Bool,
  is_turned: Bool,
}

fn Camera.grid(self) -> Grid {
  x = Axis { spacing: @spacing, offset: Int(@margins[0]) % @spacing, count: @count }
  y = Axis { ..@other.axis(), count: @other.count + 1 }
  if @is_turned { Grid { x: y, y: x } } else { Grid { x, y } }
}

fn Camera.shape(self) -> Shape {
  Grid { x, y } = @grid()
  shape = gray(x.end() + Int(@margins[1]) % x.spacing, y.end() + Int(@other.after) % y.spacing)
  if @is_deep { Shape { ..shape, max_value: 65_535 } } else { shape }
}

// The light that a pixel gets from an even wall, up to 150.
fn Camera.light_at(self, column: Int, row: Int) -> F64 {
  Grid { x, y } = @grid()
  (across, down) = ((column - x.offset).floor_mod(x.spacing), (row - y.offset).floor_mod(y.spacing))
  soft = soft_spot(x.spacing, y.spacing, across, down)
  share = match @spot {
    :soft => soft
    :disc => (4.0 * soft - 2.0).clamp(0.0, 1.0)
    :cell => F64(Int(across > 0 and down > 0))
  }

  1.5 * (F64(@floor) + F64(100 - @floor) * share)
}

// The share of its light that the wall loses from one side to the other, in percent. It's negative
// if the wall is darkest at the top or left.
type Fade = Int where -50 <= it <= 50

fn faded(percent: Int, at: Int, side: Int) -> F64 {
  1.0 - F64(percent.abs() * if percent > 0 { at } else { side - 1 - at }) / F64(100 * (side - 1))
}

// How much brighter the odd columns or rows are, in percent.
type Stripe = Int where -10 <= it <= 10

type BorderWidth = Int where 0 <= it <= 48

data Flaws {
  // left, right, top and bottom, but at most an eighth of the side
  borders: [BorderWidth; 4] = [0; 4],
  fade_across: Fade = 0,
  fade_down: Fade = 0,
  odd_columns: Stripe = 0,
  odd_rows: Stripe = 0,
  is_black_striped: Bool = false,  // or else the black level is added after the stripes
}

fn is_in_border(at: Int, side: Int, before: Int, after: Int) -> Bool {
  at < min(before, side / 8) or at >= side - min(after, side / 8)
}

// `lit` gives the light that each pixel would get from an even wall.
fn Flaws.wall(self, shape: Shape, black: Int, lit: pure fn(Int, Int) -> F64) -> Picture {
  paint(shape, (x, y, _) => {
    gain = faded(@fade_across, x, shape.width) * faded(@fade_down, y, shape.height)
    stripes = F64((100 + @odd_columns * (x % 2)) * (100 + @odd_rows * (y % 2))) / 10_000.0
    dark = F64(black) * if @is_black_striped { stripes } else { 1.0 }
    is_masked = is_in_border(x, shape.width, @borders[0], @borders[1])
      or is_in_border(y, shape.height, @borders[2], @borders[3])
    signal = if is_masked { 0.0 } else { stripes * gain * lit(x, y) }
    level = (dark + signal) * F64(shape.max_value) / 255.0
    level.round().to_int_clamped(0, shape.max_value)
  })
}

// Of two offsets that suit a cell, the lower is given. But rounding to 8 bits can tilt a wide one.
fn expect_camera_is_found(camera: Camera, flaws: Flaws) {
  shape = camera.shape()
  found = find(flaws.wall(shape, camera.black, (x, y) => camera.light_at(x, y)))
  for (axis, real, side) in [
    (found.x, camera.grid().x, shape.width),
    (found.y, camera.grid().y, shape.height),
  ] {
    next = (real.offset + 1) % real.spacing
    offset = if camera.spot is not :cell {
      real.offset
    } else if camera.is_deep {
      min(real.offset, next)
    } else if axis.offset == next {
      next
    } else {
      real.offset
    }

    expect axis == Axis { spacing: real.spacing, offset, count: (side - offset) / real.spacing }
  }
}

test "light that falls by up to half, from any side, leaves the camera's grid" (
  camera: Camera,
  fade_across: Fade,
  fade_down: Fade,
) {
  expect_camera_is_found(camera, Flaws { fade_across, fade_down })
}

test "stripes of up to 10%, either way, leave the camera's grid" (
  camera: Camera,
  odd_columns: Stripe,
  odd_rows: Stripe,
  is_black_striped: Bool,
) {
  expect_camera_is_found(camera, Flaws { odd_columns, odd_rows, is_black_striped })
}

fn expect_faint_grid_is_found(fade_across: Fade, seed: u64) {
  step = each(12, 16, 20, 40)
  grain = noise(gray(40, 30), seed)
  white = Flaws { fade_across }.wall(grain.shape, 0, (x, y) => {
    F64(160 + step * (x % 2 + y % 2) + sample_at(grain, x, y, 0) / 128)
  })

  found = find(white)
  expect (found.x.spacing, found.y.spacing) == (2, 2)
}

test "a 2-pixel grid that's as faint as stripes is found, if there's no other" (
  fade_across: Fade,
  seed: u64,
) {
  expect_faint_grid_is_found(fade_across, seed)
}

test "noise on a 2-pixel grid isn't taken for another" {
  (fade_across, seed) = each((-39, 1), (0, 119))
  expect_faint_grid_is_found(fade_across, u64(seed))
}

// Lenses that have no grid of whole pixels.
type Misfit = half_pixel | creeping | turned | honeycomb

fn Misfit.light_at(self, spacing: Int, x: Int, y: Int) -> F64 {
  even = lenses(spacing, 0)
  150.0 * match self {
    :half_pixel => light(Lenses { ..even, spacing: F64(spacing) + 0.5 }, even, x, y)
    :creeping => light(Lenses { ..even, spacing: F64(spacing) * 1.025 }, even, x, y)
    :turned => light(
      Lenses { ..even, offset: 0.04 * F64(y) },
      Lenses { ..even, offset: -0.04 * F64(x) },
      x,
      y,
    )
    :honeycomb => light(Lenses { ..even, offset: F64(y / spacing % 2 * spacing) / 2.0 }, even, x, y)
  }
}

type MisfitSpacing = Int where 5 <= it <= 12

test "no flaw gets a fractional, rotated or staggered grid accepted" (
  misfit: Misfit,
  spacing: MisfitSpacing,
  flaws: Flaws,
  black: LowBlackLevel,
) {
  shape = gray(20 * spacing, 16 * spacing)
  expect find(flaws.wall(shape, black, (x, y) => misfit.light_at(spacing, x, y))) fails _
}

test "stripes don't split a narrow cell into two spots" {
  white = paint(gray(12, 17), (x, y, _) => {
    (if x % 3 > 0 and y % 4 != 1 { 150 } else { 84 }) * (100 - 8 * (y % 2)) / 100
  })

  expect find(white).y == Axis { spacing: 4, offset: 1, count: 4 }
}

test "faint stripes don't make a few wide clusters seem a pixel wider" {
  white = Flaws { odd_rows: 1 }.wall(
    gray(12, 236),
    0,
    (x, y) => 1.5 + 148.5 * soft_spot(3, 59, x % 3, y % 59),
  )
  expect find(white).y == Axis { spacing: 59, offset: 0, count: 4 }
}

test "stripes aren't judged by the rounding of nearly black gaps" {
  white = Flaws { odd_rows: -5 }.wall(gray(28, 175), 0, (x, y) => {
    1.5 + 148.5 * (4.0 * soft_spot(7, 35, x % 7, y % 35) - 2.0).clamp(0.0, 1.0)
  })

  expect find(white).y == Axis { spacing: 35, offset: 0, count: 5 }
}

test "stripes of 10% are allowed for, though the spots make them seem stronger" {
  flaws = Flaws { odd_rows: -10, is_black_striped: true }
  white = flaws.wall(gray(16, 112), 16, (x, y) => 150.0 * soft_spot(4, 28, x % 4, y % 28))
  expect find(white).y == Axis { spacing: 28, offset: 0, count: 4 }
}

test "a dark border on any sides leaves the camera's grid, counted from the picture's corner" (
  camera: Camera,
  borders: [BorderWidth; 4],
) {
  expect_camera_is_found(camera, Flaws { borders })
}

// README.md gives the limit for fewer clusters.
test "stripes, side light and borders together leave the grid of a camera with six clusters" (
  camera: Camera,
  flaws: Flaws,
) {
  expect_camera_is_found(Camera { ..camera, count: max(camera.count, 6) }, flaws)
}

test "a border is found if it covers a narrow spot, a dim rim or just a cell's dark line" {
  other = Layout { spacing: 3, count: 5, before: 0, after: 0 }
  narrow = Camera {
    spacing: 3,
    count: 4,
    margins: [0, 0],
    other,
    spot: :disc,
    floor: 0,
    black: 50,
    is_deep: false,
    is_turned: false,
  }

  expect_camera_is_found(narrow, Flaws { borders: [0, 0, 2, 2] })

  wide = Camera {
    ..narrow,
    spacing: 64,
    margins: [2, 0],
    spot: :soft,
    black: 15,
    other: Layout { ..other, spacing: 5, count: 3 },
  }

  expect_camera_is_found(wide, Flaws { borders: [1, 0, 0, 0] })

  cells = Camera {
    ..narrow,
    spot: :cell,
    floor: 26,
    black: 4,
    is_turned: true,
    other: Layout { ..other, spacing: 15, count: 4 },
  }

  expect_camera_is_found(cells, Flaws { borders: [1, 0, 1, 1], fade_across: -48, odd_columns: -10 })
}

test "a border with a soft edge doesn't hide the grid" {
  white = paint(gray(320, 18), (x, y, _) => {
    lit = (F64(x - 5) / 3.0).clamp(0.0, 1.0) * (150.0 + 40.0 * soft_spot(32, 6, x % 32, y % 6))
    lit.round().to_int_clamped(0, 255)
  })

  expect find(white).x == Axis { spacing: 32, offset: 0, count: 10 }
}

test "a dead column doesn't hide a border" {
  white = Flaws { borders: [4, 0, 0, 0] }.wall(gray(1280, 18), 30, (x, y) => {
    if x == 700 { 0.0 } else { 54.0 + 90.0 * soft_spot(16, 6, x % 16, y % 6) }
  })

  sums = survey.sum_patch(source_of(white), Patch { left: 0, top: 0, width: 1280, height: 18 })
  expect lit_part(sums.columns, _ => 16).start == 4
}

test "a border of 48 pixels all around is allowed for, and the clusters under it still count" {
  spacing = each(3, 14, 32, 47, 64)
  white = Flaws { borders: [48; 4] }.wall(gray(400, 390), 20, (x, y) => {
    90.0 + 60.0 * soft_spot(spacing, spacing, (x + 1) % spacing, y % spacing)
  })

  offset = spacing - 1
  found = calibrate(source_of(white))
  expect found.grid.x == Axis { spacing, offset, count: (400 - offset) / spacing }
  expect found.grid.y == Axis { spacing, offset: 0, count: 390 / spacing }
  expect found.light == survey.take_for(source_of(white), found.grid).light
}
