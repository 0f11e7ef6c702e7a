// Refocuses many frames from one camera, a frame at a time. It writes no files.
import ./autofocus { Area, Search, search }
import ./footage { Frame }
import ./keys { KeyFrame }
import ./light_field { LightField }
import ./picture { Picture }
import ./pull { Stop, focus_at }
import ./refocus { Focus, refocus }
import ./source { Source, Unreadable }
import ./unpick { Choices, Plan, Refusal, prepare }

// `plan` is the first frame's, and suits the others since they have its shape.
pub type Shot {
  pub readonly frames: List<Frame>,
  pub readonly keys: List<KeyFrame>,
  pub readonly plan: Plan,
}

pub data Unusable { message: Text }

pub fn Shot.new(
  take frames: List<Frame>,
  take keys: List<KeyFrame>,
  white: Source,
  choices: Choices,
) -> Shot fails Unusable | Unreadable {
  require not frames.is_empty()

  first = frames[0]
  plan = prepare(first.open(), white, choices) catch Refusal(refusal) {
    if refusal is :sizes_differ(_, _) | :depths_differ(_, _) {
      fail fault_of(first, refusal.message())
    }

    fail Unusable { message: refusal.message() }
  }

  for frame in frames {
    if frame.shape.width != first.shape.width or frame.shape.height != first.shape.height {
      fail fault_of(frame, Refusal.sizes_differ(frame.shape, white.shape).message())
    }

    if frame.shape != first.shape {
      fail fault_of(frame, "its color or largest value differs from the first frame's")
    }
  }

  for key in keys {
    if key.aim is :sharpest_in(area) and not area.is_inside(plan.field.shape) {
      fail Unusable { message: "--key {key}: {Refusal.area_outside(plan.field.shape).message()}" }
    }
  }

  Shot { frames, keys, plan }
}

fn fault_of(frame: Frame, message: Str) -> Unusable {
  Unusable { message: "{frame.path.display()}: {message}" }
}

// A search with no `frame` is of the whole shot.
pub data Searched { frame: Size?, area: Area, search: Search }

// Each frame's focus, and the searches that led to them.
pub data Focusing { focuses: List<Focus>, searches: List<Searched> }

pub fn Shot.focus(self) -> Focusing {
  if @keys.is_empty() { @hold() } else { @pull() }
}

fn Shot.hold(self) -> Focusing {
  found = @search_all()
  Focusing {
    focuses: List.filled(@frames.size, found.best.focus),
    searches: [Searched { frame: none, area: @plan.area, search: found }],
  }
}

fn Shot.pull(self) -> Focusing {
  var stops = List<Stop>(), searches = List<Searched>()
  for key in @keys {
    focus = match key.aim {
      :by_hand(given) => given
      :sharpest_in(area) => {
        found = @search_in(key.frame - 1, area)
        searches.push(Searched { frame: key.frame, area, search: found })
        found.best.focus
      }
    }

    stops.push(Stop { frame: key.frame, focus })
  }

  Focusing { focuses: List.filled_by(@frames.size, index => focus_at(stops, index + 1)), searches }
}

fn Shot.search_all(self) -> Search {
  var total = @search_in(0, @plan.area)
  for index in 1..@frames.size { total = total.plus(@search_in(index, @plan.area)) }
  total
}

fn Shot.search_in(self, index: Size, area: Area) -> Search {
  found = search(@field_of(index), @plan.used, area, @plan.reach)
  @frames[index].fail_if_changed()
  found
}

pub fn Shot.picture(self, index: Size, focus: Focus) -> Picture {
  made = refocus(@field_of(index), @plan.used, focus)
  @frames[index].fail_if_changed()
  made
}

fn Shot.field_of(self, index: Size) -> LightField {
  LightField(@frames[index].open(), @plan.field.grid)
}
