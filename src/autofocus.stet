// Finds the focus at which a marked area is sharpest.
import parallel
import ./exposure { Aperture }
import ./light_field { LightField }
import ./picture { Channels, Shape, Side }
import ./refocus { Focus, blend_line, max_focus }

// A rectangle in a view's pixels, from its top left corner.
pub data Area { x: Size, y: Size, width: Side, height: Side }

pub Area is Shown {
  fn text(self) -> Text { "{@x},{@y},{@width},{@height}" }
}

pub Area is FromText {
  misfit = "has to be X,Y,WIDTH,HEIGHT in whole pixels, such as 40,30,64,48"

  fn read(text: Str) -> Area? {
    [x, y, width, height] = text.split(',').list() else return none
    Area {
      x: try Size.of(try x.to_int()),
      y: try Size.of(try y.to_int()),
      width: try Side.of(try width.to_int()),
      height: try Side.of(try height.to_int()),
    }
  }
}

pub fn Area.is_inside(self, shape: Shape) -> Bool {
  @x + @width <= shape.width and @y + @height <= shape.height
}

pub type Reach = Int where 0 <= it <= max_focus

pub data Trial { focus: Focus, sharpness: i128 }

pub data Search { best: Trial, trials: List<Trial> }

// Tries every focus from -reach to reach.
pub fn search(field: LightField, aperture: Aperture, area: Area, reach: Reach) -> Search {
  require area.is_inside(field.shape)
  claim result.trials.size == 2 * reach + 1
  claim every i, trial in result.trials {
    trial.focus == i - reach and trial.sharpness == sharpness(field, aperture, area, trial.focus)
  }

  claim result.trials.has(result.best)
  claim every trial in result.trials { trial.sharpness <= result.best.sharpness }

  // Each band gets every focus in turn while it's in the cache, so the views are read only once.
  bands = bands_of(area, field.shape.color.channels)
  scores = parallel.map(bands, band => {
    List.filled_by(2 * reach + 1, i => band_sharpness(field, aperture, area, band, i - reach))
  })

  trials = List.filled_by(2 * reach + 1, i => Trial {
    focus: i - reach,
    sharpness: scores.sum(of_band => of_band[i]),
  })

  Search { best: sharpest(trials), trials }
}

fn sharpest(trials: [Trial]) -> Trial {
  require not trials.is_empty()
  claim trials.has(result)
  claim every trial in trials { trial.sharpness <= result.sharpness }

  // An area with no detail doesn't send the focus to the end of its range.
  claim every trial in trials {
    if trial.sharpness == result.sharpness { result.focus.abs() <= trial.focus.abs() }
  }

  var best = trials[0]
  for trial in trials {
    is_nearer = trial.sharpness == best.sharpness and trial.focus.abs() < best.focus.abs()
    if trial.sharpness > best.sharpness or is_nearer { best = trial }
  }

  best
}

// The sum of the squared differences between neighbors in the area, across and down and in each
// channel, when it's refocused.
pub spec fn sharpness(field: LightField, aperture: Aperture, area: Area, focus: Focus) -> Int {
  bands_of(area, field.shape.color.channels)
    .sum(band => band_sharpness(field, aperture, area, band, focus))
}

// One channel of a few of an area's rows.
data Band { channel: Size, top: Size, bottom: Size }

const band_height = 8

fn bands_of(area: Area, channels: Channels) -> List<Band> {
  var bands = List<Band>()
  bottom = area.y + area.height
  for channel in 0..channels {
    for top in area.y..bottom by band_height {
      bands.push(Band { channel, top, bottom: min(top + band_height, bottom) })
    }
  }

  bands
}

// Compares each of the band's samples with the ones to its left and above it in the area.
fn band_sharpness(
  field: LightField,
  aperture: Aperture,
  area: Area,
  band: Band,
  focus: Focus,
) -> i128 {
  var score = i128(0)
  var line = List.filled(area.width, u16(0)), above = List.filled(area.width, u16(0))
  if band.top > area.y {
    blend_line(field, aperture, focus, area.x, band.top - 1, band.channel, edit above)
  }

  for y in band.top..band.bottom {
    blend_line(field, aperture, focus, area.x, y, band.channel, edit line)
    score += squared_distance(line[1..], line[..area.width - 1])
    if y > area.y { score += squared_distance(line, above) }
    swap(edit line, edit above)
  }

  score
}

// Nothing here can wrap, as a line has at most 2^30 samples and each square is under 2^32.
simd fn squared_distance(a: [u16], b: [u16]) -> Int {
  require a.size == b.size

  var sum = 0
  for i in 0..a.size {
    difference = u32(max(a[i], b[i]) -% min(a[i], b[i]))
    sum +%= Int(difference *% difference)
  }

  sum
}
