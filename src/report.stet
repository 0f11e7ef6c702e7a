// Tells the user what was found, and what was chosen.
import unicode
import ./autofocus { Search }
import ./exposure { most_light }
import ./grid { Grid }
import ./light_field { Spacing }
import ./picture { Side }
import ./shot { Focusing, Searched, Shot }
import ./unpick { Plan, Unpicked }

pub fn summary(plan: Plan, done: Unpicked) -> Text {
  """
    {camera_lines(plan)}
    area: {plan.area}
    focus: {done.search.best.focus} (tried {-plan.reach} to {plan.reach})

    """
}

fn camera_lines(plan: Plan) -> Text {
  Grid { x, y } = plan.field.grid
  """
    spacing: {x.spacing}x{y.spacing}
    offset: {x.offset},{y.offset}
    views: {x.spacing * y.spacing} of {x.count}x{y.count} pixels
    bright views: {plan.used.views.size}
    """
}

pub fn full(plan: Plan, done: Unpicked) -> Text {
  """
    {summary(plan, done)}
    Each view's brightness, in percent of the brightest. Those in brackets were left out.
    {brightness_map(plan)}
    {scores(done.search)}
    """
}

pub fn shot_summary(shot: Shot, focusing: Focusing) -> Text {
  var text = "{camera_lines(shot.plan)}\n"
  for index, focus in focusing.focuses { text.add("frame {index + 1}: focus {focus}\n") }
  text
}

pub fn shot_full(shot: Shot, focusing: Focusing) -> Text {
  var text = shot_summary(shot, focusing)
  for done in focusing.searches {
    frames = if done.frame is some(frame) { "in frame {frame}" } else { "summed over all frames" }
    text.add("\nThe area {done.area}, {frames}:\n{scores(done.search)}")
  }

  text
}

// Reads the spacing back from a report's first line, which has to be whole.
pub fn spacing_in(report: Str) -> Spacing? {
  (line, some(_)) = report.cut('\n') else return none
  (x, y) = (try line.strip_prefix("spacing: ")).cut('x')
  Spacing { x: try Side.of(try x.to_int()), y: try Side.of(try (try y).to_int()) }
}

fn brightness_map(plan: Plan) -> Text {
  most = most_light(plan.exposures)
  used = Set.of(plan.used.views)
  var map = ""
  for row in plan.exposures.chunks(plan.field.grid.x.spacing) {
    cells = row.map(exposure => {
      percent = "{100 * exposure.light / most}"
      (if used.has(exposure.view) { "{percent} " } else { "[{percent}]" }).pad_start(5)
    })

    map.add("{cells.join("").trim_end()}\n")
  }

  map
}

fn scores(search: Search) -> Text {
  var rows: List<List<Text>> = [["focus", "sharpness"]]
  for trial in search.trials {
    rows.push(["{trial.focus}", "{trial.sharpness}"])
    if trial == search.best { rows[rows.size - 1].push("chosen") }
  }

  unicode.format_table(rows, [:right, :right])
}

const overexposed = "the white picture is overexposed, so dark views may count as bright"

pub fn warnings(plan: Plan, searches: [Searched]) -> List<Text> {
  var found = List<Text>()
  if plan.is_overexposed { found.push(overexposed) }
  for done in searches {
    warning = focus_warning(done.search) else continue
    found.push(if done.frame is some(frame) { "frame {frame}: {warning}" } else { warning })
  }

  found
}

// Says so if the chosen focus may not be the one that the user wants.
fn focus_warning(search: Search) -> Str? {
  trials = search.trials
  best = search.best.sharpness
  if trials.size == 1 { return none }
  if trials.all(trial => trial.sharpness == best) {
    return "the area is equally sharp at every focus, so mark one with more detail"
  }

  if trials[0].sharpness == best or trials[trials.size - 1].sharpness == best {
    return "the area is sharpest at the end of the range, so a larger --reach may do better"
  }

  none
}
