// Decides which views get enough light to be worth refocusing with. The pixels near a cluster's rim
// and in its corners see little of the lens, and hold mostly noise.
import ./grid { Calibration, Grid }
import ./light_field { View }
import ./picture { Color }

pub type Percent = Int where 1 <= it <= 100

// What a sample reads in the dark.
pub type BlackLevel = Int where 0 <= it <= 65_535

// `light` is the sum of a view's samples in the white picture, less the black level for each, or 0
// if that's negative.
pub data Exposure { view: View, light: Size }

// `color` is the white picture's.
pub fn exposures_of(
  calibration: Calibration,
  color: Color,
  black_level: BlackLevel,
) -> List<Exposure> {
  spec samples = calibration.grid.x.count * calibration.grid.y.count * color.channels
  claim result.size == calibration.light.size and every i, exposure in result {
    exposure.view.row == i / calibration.grid.x.spacing
      and exposure.view.column == i % calibration.grid.x.spacing
      and exposure.light == max(calibration.light[i] - black_level * samples, 0)
  }

  across = calibration.grid.x.spacing
  black = black_level * calibration.grid.x.count * calibration.grid.y.count * color.channels
  List.filled_by(calibration.light.size, i => Exposure {
    view: View { row: i / across, column: i % across },
    light: max(calibration.light[i] - black, 0),
  })
}

// Whether over 1% of the complete clusters' samples are clipped. The brightest views then seem
// dimmer than they are.
pub fn is_overexposed(calibration: Calibration, color: Color) -> Bool {
  Grid { x, y } = calibration.grid
  100 * calibration.clipped > x.spacing * x.count * y.spacing * y.count * color.channels
}

// A view is too dark if it's black, or has under `min_percent` of some other view's light.
pub spec fn is_too_dark(exposure: Exposure, exposures: [Exposure], min_percent: Int) -> Bool {
  exposure.light == 0 or any other in exposures { 100 * exposure.light < min_percent * other.light }
}

pub spec fn bright_ones(exposures: [Exposure], min_percent: Int) -> List<Exposure> {
  exposures.filter(exposure => not is_too_dark(exposure, exposures, min_percent))
}

fn keep_bright(exposures: [Exposure], min_percent: Percent) -> List<Exposure> {
  claim result == bright_ones(exposures, min_percent)

  most = most_light(exposures)
  exposures.filter(exposure => exposure.light > 0 and 100 * exposure.light >= min_percent * most)
}

// What the views' sum is divided by: their total light, against the brightest view's.
pub data Weight { total: Int, brightest: Int } where 0 < brightest <= total <= 1 << 62

// The views to refocus with. The bound keeps the sum of their samples within 48 bits.
pub data Aperture { views: List<View>, weight: Weight, black_level: BlackLevel }
  where views.size <= 1 << 32

// Whether it has the bright views, and their weight.
pub spec fn Aperture.is_for(self, exposures: [Exposure], min_percent: Int) -> Bool {
  bright = bright_ones(exposures, min_percent)
  @views == bright.map(exposure => exposure.view)
    and @weight.total == bright.sum(exposure => exposure.light)
    and any brightest in exposures {
      @weight.brightest == brightest.light
        and every other in exposures { other.light <= brightest.light }
    }
}

// Returns none if every view is black.
pub fn aperture(exposures: [Exposure], min_percent: Percent, black_level: BlackLevel) -> Aperture? {
  // No setting leaves the user with nothing to refocus, if any light came through.
  claim (result is none) == every exposure in exposures { exposure.light == 0 }
  claim if result is some(found) {
    not found.views.is_empty()
      and found.is_for(exposures, min_percent)
      and found.black_level == black_level
  }

  // A view that's too dark is left out, and no other is.
  claim if result is some(found) {
    every view in found.views {
      any exposure in exposures {
        exposure.view == view and not is_too_dark(exposure, exposures, min_percent)
      }
    }
  }

  claim if result is some(found) {
    every exposure in exposures {
      is_too_dark(exposure, exposures, min_percent) or found.views.has(exposure.view)
    }
  }

  bright = keep_bright(exposures, min_percent)
  if bright.is_empty() { return none }
  total = bright.sum(exposure => exposure.light)
  Aperture {
    views: bright.map(exposure => exposure.view),
    weight: Weight { total, brightest: most_light(exposures) },
    black_level,
  }
}

pub fn most_light(exposures: [Exposure]) -> Size {
  claim every exposure in exposures { exposure.light <= result }
  claim result == 0 or any exposure in exposures { exposure.light == result }

  var most: Size = 0
  for exposure in exposures { most = max(most, exposure.light) }
  most
}
