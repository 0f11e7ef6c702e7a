// Refocuses many frames from one camera, a frame at a time. It writes no files.
import ./autofocus { Area, Search, search }
import ./footage { Frame }
import ./keys { KeyFrame, suit }
import ./light_field { LightField }
import ./picture { Picture }
import ./pull { Stop, focus_at, is_even }
import ./refocus { Focus, refocus }
import ./source { Source, Unreadable }
import ./unpick { Choices, Plan, Refusal, prepare }

// `plan` is the first frame's, and suits the others since they have its shape.
pub type Shot {
  pub readonly frames: List<Frame>,
  pub readonly keys: List<KeyFrame>,
  pub readonly plan: Plan,
}
  claim not @frames.is_empty() and suit(@keys, @frames.size)
  claim every frame in @frames { frame.shape == @plan.field.raw.shape }

pub data Unusable { message: Text }

pub fn Shot.new(
  take frames: List<Frame>,
  take keys: List<KeyFrame>,
  white: Source,
  choices: Choices,
) -> Shot fails Unusable | Unreadable {
  require not frames.is_empty()
  proved require suit(keys, frames.size)

  // The grid, the bright views and the defaults are found just as they are for one frame.
  claim before prepare(_, wall, given) { identical(wall, white) and given == choices }
  claim if succeeds {
    identical(result.frames, old frames)
      and result.keys == old keys
      and any prepare returned prepared { identical(prepared, result.plan) }
  }

  first = frames[0]
  plan = prepare(first.open(), white, choices) catch Refusal(refusal) {
    if refusal is :sizes_differ(_, _) | :depths_differ(_, _) {
      fail fault_of(first, refusal.message())
    }

    fail Unusable { message: refusal.message() }
  }

  for frame in frames {
    if frame.shape.width != first.shape.width or frame.shape.height != first.shape.height {
      fail fault_of(frame, Refusal.sizes_differ(frame.shape, white.shape).message())
    }

    if frame.shape != first.shape {
      fail fault_of(frame, "its color or largest value differs from the first frame's")
    }
  }

  for key in keys {
    if key.aim is :sharpest_in(area) and not area.is_inside(plan.field.shape) {
      fail Unusable { message: "--key {key}: {Refusal.area_outside(plan.field.shape).message()}" }
    }
  }

  Shot { frames, keys, plan }
}

fn fault_of(frame: Frame, message: Str) -> Unusable {
  Unusable { message: "{frame.path.display()}: {message}" }
}

// A search with no `frame` is of all the run's frames.
pub data Searched { frame: Size?, area: Area, search: Search }

// Each frame's focus, and the searches that led to them.
pub data Focusing { focuses: List<Focus>, searches: List<Searched> }

pub fn Shot.focus(self) -> Focusing {
  claim if succeeds { result.focuses.size == @frames.size }
  claim if succeeds and @keys.is_empty() {
    any Shot.search_all returned found {
      every focus in result.focuses { focus == found.best.focus }
    }
  }

  claim if succeeds and not @keys.is_empty() {
    any Shot.pull returned pulled { pulled == result }
  }

  if @keys.is_empty() { @hold() } else { @pull() }
}

fn Shot.hold(self) -> Focusing {
  found = @search_all()
  Focusing {
    focuses: List.filled(@frames.size, found.best.focus),
    searches: [Searched { frame: none, area: @plan.area, search: found }],
  }
}

fn Shot.pull(self) -> Focusing {
  require not @keys.is_empty()
  claim if succeeds { result.focuses.size == @frames.size }

  // Every key is met on its frame.
  claim if succeeds {
    every key in @keys { is_met(key, result.focuses[key.frame - 1]) }
  }

  // The focus moves evenly between neighboring keys, and stays put outside them all.
  claim if succeeds {
    every i in 1..@keys.size {
      (from, to) = (stop_at(@keys[i - 1], result.focuses), stop_at(@keys[i], result.focuses))
      every frame in from.frame..=to.frame { is_even(from, to, frame, result.focuses[frame - 1]) }
    }
  }

  claim if succeeds {
    (start, end) = (@keys[0].frame, @keys[@keys.size - 1].frame)
    every index, focus in result.focuses {
      (index >= start or focus == result.focuses[start - 1])
        and (index < end or focus == result.focuses[end - 1])
    }
  }

  var stops = List<Stop>(), searches = List<Searched>()
  for done, key in @keys {
    invariant stops.size == done and every i, stop in stops {
      stop.frame == @keys[i].frame and is_met(@keys[i], stop.focus)
    }

    focus = match key.aim {
      :by_hand(given) => given
      :sharpest_in(area) => {
        found = @search_in(key.frame - 1, area)
        searches.push(Searched { frame: key.frame, area, search: found })
        found.best.focus
      }
    }

    stops.push(Stop { frame: key.frame, focus })
  }

  Focusing { focuses: List.filled_by(@frames.size, index => focus_at(stops, index + 1)), searches }
}

spec fn is_met(key: KeyFrame, focus: Int) -> Bool {
  (key.aim is :by_hand(given) and focus == given)
    or any Shot.search_in(_, index, area) returned found {
      key.aim == :sharpest_in(area) and index == key.frame - 1 and focus == found.best.focus
    }
}

spec fn stop_at(key: KeyFrame, focuses: [Focus]) -> Stop {
  Stop { frame: key.frame, focus: focuses.get(key.frame - 1) else 0 }
}

fn Shot.search_all(self) -> Search {
  // Each frame is scored once, and no focus has a higher total than the chosen one.
  claim before Shot.search_in(_, index, area) {
    index == Shot.search_in.calls.size and area == @plan.area
  }

  claim if succeeds { Shot.search_in.calls.size == @frames.size }
  claim if succeeds {
    has_tried(result, @plan.reach)
      and result.has_sharpest()
      and every i, trial in result.trials { trial.sharpness == total_so_far(i) }
  }

  var total = @search_in(0, @plan.area)
  for index in 1..@frames.size { total = total.plus(@search_in(index, @plan.area)) }
  total
}

spec fn has_tried(found: Search, reach: Int) -> Bool {
  found.trials.size == 2 * reach + 1 and every i, trial in found.trials { trial.focus == i - reach }
}

// The sum of the scores that the frames got in this trial.
spec fn total_so_far(trial: Int) -> Int {
  Shot.search_in.calls.sum(call => call.result?.trials.get(trial)?.sharpness else 0)
}

fn Shot.search_in(self, index: Size, area: Area) -> Search {
  claim if succeeds { has_tried(result, @plan.reach) and result.has_sharpest() }

  // It's the search that one frame gets, and the frame was still the same afterward.
  claim if succeeds {
    any search(field, views, marked, reach) returned found {
      @is_field_of(index, field)
        and identical(views, @plan.used)
        and marked == area
        and reach == @plan.reach
        and found == result
    }
  }

  claim if succeeds {
    after search(_, _, _, _) returned _ { @is_unchanged(index) }
  }

  found = search(@field_of(index), @plan.used, area, @plan.reach)
  @frames[index].fail_if_changed()
  found
}

pub fn Shot.picture(self, index: Size, focus: Focus) -> Picture {
  // It's the picture that one frame gets, and the frame was still the same afterward.
  claim if succeeds {
    any refocus(field, views, at) returned made {
      @is_field_of(index, field) and identical(views, @plan.used) and at == focus and made == result
    }
  }

  claim if succeeds {
    after refocus(_, _, _) returned _ { @is_unchanged(index) }
  }

  made = refocus(@field_of(index), @plan.used, focus)
  @frames[index].fail_if_changed()
  made
}

fn Shot.field_of(self, index: Size) -> LightField {
  LightField(@frames[index].open(), @plan.field.grid)
}

spec fn Shot.is_field_of(self, index: Size, field: LightField) -> Bool {
  field.grid == @plan.field.grid
    and any Frame.open(frame) returned opened {
      index < @frames.size and identical(@frames[index], frame) and identical(opened, field.raw)
    }
}

spec fn Shot.is_unchanged(self, index: Size) -> Bool {
  any Frame.fail_if_changed(frame) returned _ {
    index < @frames.size and identical(@frames[index], frame)
  }
}
