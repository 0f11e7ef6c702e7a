// The whole job, from two pictures to the views and a refocused picture. It writes no files.
import cli
import ./autofocus { Area, Marked, Reach, Search, search }
import ./exposure {
  Aperture, BlackLevel, Exposure, Percent, aperture, bright_ones, exposures_of, is_overexposed,
  is_too_dark,
}
import ./grid { Grid, NoGrid }
import ./light_field { LightField }
import ./picture { MaxValue, Picture, Shape, Side }
import ./refocus { is_refocused, max_focus, refocus }
import ./source { Source, Unreadable }
import ./survey { view_at }

// The settings that refocus and shot share. The comments beside them are their lines of --help.
pub data Choices {
  area: Area? = none,           // what to focus on, in a view's pixels (default: all of it)
  reach: Reach? = none,         // try each focus from -N to N (default: twice the spacing)
  min_percent: Percent = 50,    // leave out views that are darker, against the brightest
  black_level: BlackLevel = 0,  // what a sample reads in the dark
}

pub Choices is cli.Cli {
  area as "-a --area X,Y,WIDTH,HEIGHT",
  reach as "--reach N",
  min_percent as "--min-brightness PERCENT",
  black_level as "--black-level N"
}

// All that's settled before anything is written. Nothing is refused after this.
pub data Plan {
  field: LightField,
  exposures: List<Exposure>,
  is_overexposed: Bool,
  used: Aperture,
  area: Area,
  reach: Reach,
}

// What a plan leads to.
pub data Unpicked { search: Search, refocused: Picture }

pub type Refusal =
  | sizes_differ(Shape, Shape)
  | depths_differ(MaxValue, MaxValue)
  | no_grid(NoGrid)
  | no_light
  | area_outside(Shape)

pub fn Refusal.message(self) -> Text {
  match self {
    :sizes_differ(raw, white) =>
      "the raw frame is {raw.size_text()}, but the white picture is {white.size_text()}"
    :depths_differ(raw, white) =>
      "a black level can't fit both headers, whose largest values are {raw} and {white}"
    :no_grid(reason) => "the white picture can't be used: {reason.message}"
    :no_light => "no view of the white picture has any light above the black level"
    :area_outside(view) => "the area doesn't fit in a view, which is {view.size_text()}"
  }
}

// Whether there's an exposure for each view, row by row, with its light in the white picture.
spec fn are_measured(
  exposures: [Exposure],
  white: Source,
  file: [u8],
  found: Grid,
  black_level: Int,
) -> Bool {
  exposures.size == found.x.spacing * found.y.spacing and every i, exposure in exposures {
    view = view_at(white, file, found, i)
    exposure.view.row == view.row
      and exposure.view.column == view.column
      and exposure.light == view.light_above(black_level)
  }
}

pub fn prepare(take raw: Source, white: Source, choices: Choices) -> Plan
    fails Refusal | Unreadable {
  // The views are cut from the raw frame, along the grid of the white picture.
  claim if succeeds {
    identical(result.field.raw, raw) and any grid.calibrate(measured) returned calibration {
      identical(measured, white) and calibration.grid == result.field.grid
    }
  }

  claim if succeeds {
    result.field.grid.x.fills(raw.shape.width) and result.field.grid.y.fills(raw.shape.height)
  }

  // Just the views that are bright in the white picture are used, each once.
  claim if succeeds { result.used.is_for(result.exposures, choices.min_percent) }
  claim if succeeds { result.used.black_level == choices.black_level }
  claim every file: List<u8> {
    if succeeds and white.holds(file) {
      are_measured(result.exposures, white, file, result.field.grid, choices.black_level)
    }
  }

  claim if succeeds {
    every i, exposure in result.exposures {
      result.used.views.count_of(exposure.view)
        == Int(not is_too_dark(exposure, result.exposures, choices.min_percent))
    }
  } by {
    if succeeds {
      each_once(result.exposures, result.field.grid.x.spacing, choices.min_percent, i)
    }
  }

  // Unless the user says otherwise, the area is the whole view and the reach is twice the spacing.
  claim if succeeds {
    (across, down) = (result.field.grid.x, result.field.grid.y)
    result.area == (choices.area else Area { x: 0, y: 0, width: across.count, height: down.count })
      and result.reach == (choices.reach else min(2 * max(across.spacing, down.spacing), 65_535))
      and result.area.x + result.area.width <= across.count
      and result.area.y + result.area.height <= down.count
  }

  // One black level is never taken off samples of two scales, and there's always a view to use.
  claim if succeeds {
    choices.black_level == 0 or raw.shape.max_value == white.shape.max_value
  }

  claim if succeeds { not result.used.views.is_empty() }

  // Nothing is refused without its reason.
  claim (fails :sizes_differ(_, _))
    == (raw.shape.width != white.shape.width or raw.shape.height != white.shape.height)
  claim if fails :depths_differ(_, _) {
    choices.black_level > 0 and raw.shape.max_value != white.shape.max_value
  }

  claim if fails :no_light {
    any exposures_of returned measured {
      every exposure in measured { exposure.light == 0 }
    }
  }

  claim if fails :area_outside(view) { choices.area is some(marked) and not marked.is_inside(view) }

  if raw.shape.width != white.shape.width or raw.shape.height != white.shape.height {
    fail Refusal.sizes_differ(raw.shape, white.shape)
  }

  if choices.black_level > 0 and raw.shape.max_value != white.shape.max_value {
    fail Refusal.depths_differ(raw.shape.max_value, white.shape.max_value)
  }

  calibration = grid.calibrate(white) catch NoGrid(reason) { fail Refusal.no_grid(reason) }
  found = calibration.grid
  exposures = exposures_of(calibration, white.shape.color, choices.black_level)
  used = aperture(exposures, choices.min_percent, choices.black_level) else fail Refusal.no_light

  field = LightField(raw, found)
  area = choices.area else Area { x: 0, y: 0, width: field.shape.width, height: field.shape.height }
  if not area.is_inside(field.shape) { fail Refusal.area_outside(field.shape) }

  Plan {
    field,
    exposures,
    is_overexposed: is_overexposed(calibration, white.shape.color),
    used,
    area,
    reach: choices.reach else default_reach(found),
  }
}

pub fn develop(plan: Plan) -> Unpicked {
  // Every focus within reach is scored on the area, the sharpest is chosen, and the picture is made
  // from the bright views at that focus.
  claim every frame: List<u8> {
    if succeeds and plan.field.raw.holds(frame) {
      result.search.is_right(
        Marked { field: plan.field, frame, aperture: plan.used, area: plan.area },
        plan.reach,
      ) and is_refocused(result.refocused, plan.field, frame, plan.used, result.search.best.focus)
    }
  }

  // These hold even if the frame changes meanwhile.
  claim before search(_, views, area, _) { views.views == plan.used.views and area == plan.area }
  claim if succeeds {
    result.search.trials.size == 2 * plan.reach + 1 and every i, trial in result.search.trials {
      trial.focus == i - plan.reach and trial.sharpness <= result.search.best.sharpness
    }
  }

  claim if succeeds { result.search.trials.has(result.search.best) }
  claim if succeeds {
    any refocus(_, views, focus) returned made {
      views.views == plan.used.views
        and focus == result.search.best.focus
        and made == result.refocused
    }
  }

  searched = search(plan.field, plan.used, plan.area, plan.reach)
  Unpicked { refocused: refocus(plan.field, plan.used, searched.best.focus), search: searched }
}

// This is enough for things that move two pixels from one view to the next.
fn default_reach(found: Grid) -> Reach { min(2 * max(found.x.spacing, found.y.spacing), max_focus) }

// No two exposures have the same view, so no view is used twice.
proof fn each_once(exposures: [Exposure], across: Side, min_percent: Int, i: Int) {
  require 0 <= i < exposures.size
  require every k, exposure in exposures { exposure.view.row * across + exposure.view.column == k }
  claim bright_ones(exposures, min_percent)
      .map(exposure => exposure.view)
      .count_of(exposures[i].view)
    == Int(not is_too_dark(exposures[i], exposures, min_percent))
}
