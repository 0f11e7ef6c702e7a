// Tells the user what was found, and what was chosen.
import unicode
import ./exposure { most_light }
import ./light_field { Spacing }
import ./picture { Side }
import ./unpick { Unpicked }

pub fn summary(done: Unpicked) -> Text {
  (x, y) = (done.grid.x, done.grid.y)
  """
    spacing: {x.spacing}x{y.spacing}
    offset: {x.offset},{y.offset}
    views: {done.exposures.size} of {done.refocused.shape.size_text()} pixels
    bright views: {done.used.views.size}
    area: {done.area}
    focus: {done.search.best.focus} (tried {-done.reach} to {done.reach})

    """
}

pub fn full(done: Unpicked) -> Text {
  """
    {summary(done)}
    Each view's brightness, in percent of the brightest. Those in brackets were left out.
    {brightness_map(done)}
    {scores(done)}
    """
}

// Reads the spacing back from a report's first line, which has to be whole.
pub fn spacing_in(report: Str) -> Spacing? {
  (line, some(_)) = report.cut('\n') else return none
  (x, y) = (try line.strip_prefix("spacing: ")).cut('x')
  Spacing { x: try Side.of(try x.to_int()), y: try Side.of(try (try y).to_int()) }
}

fn brightness_map(done: Unpicked) -> Text {
  most = most_light(done.exposures)
  used = Set.of(done.used.views)
  var map = ""
  for row in done.exposures.chunks(done.grid.x.spacing) {
    cells = row.map(exposure => {
      percent = "{100 * exposure.light / most}"
      (if used.has(exposure.view) { "{percent} " } else { "[{percent}]" }).pad_start(5)
    })

    map.add("{cells.join("").trim_end()}\n")
  }

  map
}

fn scores(done: Unpicked) -> Text {
  var rows: List<List<Text>> = [["focus", "sharpness"]]
  for trial in done.search.trials {
    rows.push(["{trial.focus}", "{trial.sharpness}"])
    if trial == done.search.best { rows[rows.size - 1].push("chosen") }
  }

  unicode.format_table(rows, [:right, :right])
}

pub fn warnings(done: Unpicked) -> List<Text> {
  var found = List<Text>()
  if done.is_overexposed {
    found.push("the white picture is overexposed, so dark views may count as bright")
  }

  if focus_warning(done) is some(warning) { found.push(warning) }
  found
}

// Says so if the chosen focus may not be the one that the user wants.
fn focus_warning(done: Unpicked) -> Str? {
  trials = done.search.trials
  best = done.search.best.sharpness
  if trials.size == 1 { return none }
  if trials.all(trial => trial.sharpness == best) {
    return "the area is equally sharp at every focus, so mark one with more detail"
  }

  if trials[0].sharpness == best or trials[trials.size - 1].sharpness == best {
    return "the area is sharpest at the end of the range, so a larger --reach may do better"
  }

  none
}
