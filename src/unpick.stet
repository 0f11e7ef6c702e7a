// The whole job, from two pictures to the views and a refocused picture. It writes no files.
import ./autofocus { Area, Reach, Search, search }
import ./exposure { Aperture, Exposure, Percent, aperture, bright_views, exposures_of }
import ./grid { Grid, NoGrid }
import ./light_field { LightField }
import ./picture { Picture, Shape }
import ./refocus { max_focus, refocus }
import ./source { Source, Unreadable }

pub data Choices { area: Area? = none, reach: Reach? = none, min_percent: Percent = 50 }

// All that's settled before anything is written. Nothing is refused after this.
pub data Plan {
  field: LightField,
  exposures: List<Exposure>,
  used: Aperture,
  area: Area,
  reach: Reach,
}

pub data Unpicked {
  grid: Grid,
  exposures: List<Exposure>,
  used: Aperture,
  area: Area,
  reach: Reach,
  search: Search,
  refocused: Picture,
}

pub type Refusal = sizes_differ(Shape, Shape) | no_grid(NoGrid) | area_outside(Shape)

pub fn Refusal.message(self) -> Text {
  match self {
    :sizes_differ(raw, white) =>
      "the raw frame is {raw.size_text()}, but the white picture is {white.size_text()}"
    :no_grid(reason) => "the white picture can't be used: {reason.message}"
    :area_outside(view) => "the area doesn't fit in a view, which is {view.size_text()}"
  }
}

pub fn prepare(take raw: Source, white: Source, choices: Choices) -> Plan
    fails Refusal | Unreadable {
  // Just the views that are bright in the white picture are used.
  claim if succeeds {
    result.used.views == bright_views(result.exposures, choices.min_percent)
  }

  claim if succeeds and choices.area is some(marked) { result.area == marked }
  claim if succeeds and choices.reach is some(asked) { result.reach == asked }

  if raw.shape.width != white.shape.width or raw.shape.height != white.shape.height {
    fail Refusal.sizes_differ(raw.shape, white.shape)
  }

  calibration = grid.calibrate(white) catch NoGrid(reason) { fail Refusal.no_grid(reason) }
  found = calibration.grid
  exposures = exposures_of(calibration)
  used = aperture(exposures, choices.min_percent) else fail Refusal.no_grid(:no_pattern)

  field = LightField(raw, found)
  area = choices.area else Area { x: 0, y: 0, width: field.shape.width, height: field.shape.height }
  if not area.is_inside(field.shape) { fail Refusal.area_outside(field.shape) }

  Plan { field, exposures, used, area, reach: choices.reach else default_reach(found) }
}

pub fn develop(plan: Plan) -> Unpicked {
  // Every focus within reach is tried on the area, and none scores higher than the chosen one.
  claim before search(_, views, area, _) { views.views == plan.used.views and area == plan.area }
  claim if succeeds {
    result.search.trials.size == 2 * plan.reach + 1 and every i, trial in result.search.trials {
      trial.focus == i - plan.reach and trial.sharpness <= result.search.best.sharpness
    }
  }

  claim if succeeds { result.search.trials.has(result.search.best) }

  // The picture is made from the bright views, at that focus.
  claim if succeeds {
    any refocus(_, views, focus) returned made {
      views.views == plan.used.views
        and focus == result.search.best.focus
        and made == result.refocused
    }
  }

  searched = search(plan.field, plan.used, plan.area, plan.reach)
  Unpicked {
    grid: plan.field.grid,
    exposures: plan.exposures,
    used: plan.used,
    area: plan.area,
    reach: plan.reach,
    refocused: refocus(plan.field, plan.used, searched.best.focus),
    search: searched,
  }
}

// This is enough for things that move two pixels from one view to the next.
fn default_reach(found: Grid) -> Reach { min(2 * max(found.x.spacing, found.y.spacing), max_focus) }
