// The whole job, from two pictures to the views and a refocused picture. It writes no files.
import ./autofocus { Area, Reach, Search, search }
import ./exposure { Aperture, Exposure, Percent, aperture, bright_views, exposures_of }
import ./grid { Grid, NoGrid }
import ./light_field { LightField }
import ./picture { Picture, Shape }
import ./refocus { max_focus, refocus }
import ./source { Source, Unreadable }

pub data Choices { area: Area? = none, reach: Reach? = none, min_percent: Percent = 50 }

pub data Unpicked {
  grid: Grid,
  field: LightField,
  exposures: List<Exposure>,
  used: Aperture,
  area: Area,
  reach: Reach,
  search: Search,
  refocused: Picture,
}

pub type Refusal = sizes_differ(Shape, Shape) | no_grid(NoGrid) | area_outside(Shape)

pub fn Refusal.message(self) -> Text {
  match self {
    :sizes_differ(raw, white) =>
      "the raw frame is {raw.size_text()}, but the white picture is {white.size_text()}"
    :no_grid(reason) => "the white picture can't be used: {reason.message}"
    :area_outside(view) => "the area doesn't fit in a view, which is {view.size_text()}"
  }
}

pub fn unpick(take raw: Source, white: Source, choices: Choices) -> Unpicked
    fails Refusal | Unreadable {
  // The picture is made from just the views that are bright in the white picture.
  claim if succeeds {
    result.used.views == bright_views(result.exposures, choices.min_percent)
  }

  // No focus within reach is sharper in the area that the user marked.
  claim if succeeds and choices.area is some(marked) { result.area == marked }
  claim if succeeds and choices.reach is some(asked) { result.reach == asked }
  claim if succeeds {
    every trial in result.search.trials { trial.sharpness <= result.search.best.sharpness }
  }

  if raw.shape.width != white.shape.width or raw.shape.height != white.shape.height {
    fail Refusal.sizes_differ(raw.shape, white.shape)
  }

  calibration = grid.calibrate(white) catch NoGrid(reason) { fail Refusal.no_grid(reason) }
  found = calibration.grid
  exposures = exposures_of(calibration)
  used = aperture(exposures, choices.min_percent) else fail Refusal.no_grid(:no_pattern)

  field = LightField(raw, found)
  area = choices.area else Area { x: 0, y: 0, width: field.shape.width, height: field.shape.height }
  if not area.is_inside(field.shape) { fail Refusal.area_outside(field.shape) }

  reach = choices.reach else default_reach(found)
  searched = search(field, used, area, reach)
  refocused = refocus(field, used, searched.best.focus)
  Unpicked { grid: found, field, exposures, used, area, reach, search: searched, refocused }
}

// This is enough for things that move two pixels from one view to the next.
fn default_reach(found: Grid) -> Reach { min(2 * max(found.x.spacing, found.y.spacing), max_focus) }
