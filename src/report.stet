// Tells the user what was found, and what was chosen.
import unicode
import ./autofocus { Search }
import ./exposure { Aperture, most_light }
import ./grid { Grid }
import ./light_field { Spacing }
import ./picture { Side }
import ./shot { Focusing, Shot }
import ./unpick { Unpicked }

pub fn summary(done: Unpicked) -> Text {
  """
    {camera_lines(done.grid, done.used)}
    area: {done.area}
    focus: {done.search.best.focus} (tried {-done.reach} to {done.reach})

    """
}

fn camera_lines(grid: Grid, used: Aperture) -> Text {
  Grid { x, y } = grid
  """
    spacing: {x.spacing}x{y.spacing}
    offset: {x.offset},{y.offset}
    views: {x.spacing * y.spacing} of {x.count}x{y.count} pixels
    bright views: {used.views.size}
    """
}

pub fn full(done: Unpicked) -> Text {
  """
    {summary(done)}
    Each view's brightness, in percent of the brightest. Those in brackets were left out.
    {brightness_map(done)}
    {scores(done.search)}
    """
}

pub fn shot_summary(shot: Shot, focusing: Focusing) -> Text {
  var text = "{camera_lines(shot.plan.field.grid, shot.plan.used)}\n"
  for index, focus in focusing.focuses { text.add("frame {index + 1}: focus {focus}\n") }
  text
}

pub fn shot_full(shot: Shot, focusing: Focusing) -> Text {
  var text = shot_summary(shot, focusing)
  for done in focusing.searches {
    frames = if done.frame is some(frame) { "in frame {frame}" } else { "summed over all frames" }
    text.add("\nThe area {done.area}, {frames}:\n{scores(done.search)}")
  }

  text
}

// Reads the spacing back from a report's first line, which has to be whole.
pub fn spacing_in(report: Str) -> Spacing? {
  (line, some(_)) = report.cut('\n') else return none
  (x, y) = (try line.strip_prefix("spacing: ")).cut('x')
  Spacing { x: try Side.of(try x.to_int()), y: try Side.of(try (try y).to_int()) }
}

fn brightness_map(done: Unpicked) -> Text {
  most = most_light(done.exposures)
  used = Set.of(done.used.views)
  var map = ""
  for row in done.exposures.chunks(done.grid.x.spacing) {
    cells = row.map(exposure => {
      percent = "{100 * exposure.light / most}"
      (if used.has(exposure.view) { "{percent} " } else { "[{percent}]" }).pad_start(5)
    })

    map.add("{cells.join("").trim_end()}\n")
  }

  map
}

fn scores(search: Search) -> Text {
  var rows: List<List<Text>> = [["focus", "sharpness"]]
  for trial in search.trials {
    rows.push(["{trial.focus}", "{trial.sharpness}"])
    if trial == search.best { rows[rows.size - 1].push("chosen") }
  }

  unicode.format_table(rows, [:right, :right])
}

const overexposed = "the white picture is overexposed, so dark views may count as bright"

pub fn warnings(done: Unpicked) -> List<Text> {
  var found = List<Text>()
  if done.is_overexposed { found.push(overexposed) }
  if focus_warning(done.search) is some(warning) { found.push(warning) }
  found
}

pub fn shot_warnings(shot: Shot, focusing: Focusing) -> List<Text> {
  var found = List<Text>()
  if shot.plan.is_overexposed { found.push(overexposed) }
  for done in focusing.searches {
    warning = focus_warning(done.search) else continue
    found.push(if done.frame is some(frame) { "frame {frame}: {warning}" } else { warning })
  }

  found
}

// Says so if the chosen focus may not be the one that the user wants.
fn focus_warning(search: Search) -> Str? {
  trials = search.trials
  best = search.best.sharpness
  if trials.size == 1 { return none }
  if trials.all(trial => trial.sharpness == best) {
    return "the area is equally sharp at every focus, so mark one with more detail"
  }

  if trials[0].sharpness == best or trials[trials.size - 1].sharpness == best {
    return "the area is sharpest at the end of the range, so a larger --reach may do better"
  }

  none
}
