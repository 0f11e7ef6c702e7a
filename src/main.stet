// The command line. It exits with 1 if the pictures can't be used, with 2 for a wrong argument or
// a file that can't be read, and with 3 if the output couldn't be written.
import cli
import cores
import io
import system
import ./folder
import ./footage
import ./keys { KeyFrame }
import ./large_file
import ./open_folder { Moved }
import ./picture { Damaged }
import ./refocus_folder
import ./report
import ./shot { Searched, Shot }
import ./shot_folder { Clash, StillMarked }
import ./shot_name { ShotName }
import ./source { Source, Unreadable }
import ./spared { AtRisk, Foreign, is_within }
import ./unpick { Choices, Plan, Refusal, prepare }
import ./weave_folder

// Separates a lens-array camera's frame into its views, and refocuses it. Pictures are binary PGM
// or PPM files.
type Command =
  // write the views and a refocused picture
  | refocus(raw: cli.File, white: cli.File, RefocusOptions)
  // refocus every frame of a shot, holding the focus or pulling it
  | shot(frame: Frames, ShotOptions)
  // put a folder's views back together, into the frame's complete clusters
  | weave(WeaveOptions)

data RefocusOptions {
  out: cli.File,  // the folder to write to
  choices: Choices,
}

type Frames = List<cli.File> where it.size > 0

data ShotOptions {
  white: cli.File,          // the picture of a white wall
  out: cli.File,            // the folder to write to
  name: ShotName = "shot",  // what the names of the shot's files begin with
  key: List<KeyFrame>,      // set frame N's focus, or focus it on an area X,Y,WIDTH,HEIGHT
  choices: Choices,
}

data WeaveOptions {
  from: cli.File,  // the folder that refocus wrote
  out: cli.File,   // the picture to write
}

Command is cli.Cli
WeaveOptions is cli.Cli { from as "--from FOLDER", out as "-o --out FILE" }

RefocusOptions is cli.Cli { out as "-o --out FOLDER" }

ShotOptions is cli.Cli {
  white as "--white WHITE", out as "-o --out FOLDER", name as "--name NAME", key as "--key N:FOCUS"
}

table Problem  | exit_code: u8 {
  unusable     | 1
  bad_argument | 2
  write_failed | 3
}

data Failure { problem: Problem, message: Text }

fn stop(problem: Problem, message: Str) -> never { fail Failure { problem, message } }

fn refuse_damaged(file: cli.File, damage: Damaged) -> never {
  stop(:unusable, "{file.text()}: {damage.message}")
}

fn open_picture(file: cli.File) -> Source {
  source.open(file.path()) catch Damaged(damage) { refuse_damaged(file, damage) }
}

spec fn is_opened(file: cli.File, picture: Source) -> Bool {
  any source.open(path) returned opened { path == file.path() and identical(opened, picture) }
}

fn warn(plan: Plan, searches: [Searched]) {
  for warning in report.warnings(plan, searches) { io.print_error("unpick: warning: {warning}") }
}

// Starting threads would take longer than the work on a smaller frame.
const min_bytes_for_threads = 1 << 20

fn run_refocus(raw: cli.File, white: cli.File, options: RefocusOptions) {
  // Nothing is written unless both inputs are out of the way, and the white picture stayed the same
  // while it was measured.
  claim before open_folder.to_edit(results) {
    folder.would_replace(results, raw.path()) returned false
      and folder.would_replace(results, white.path()) returned false
  }

  claim before refocus_folder.save(results, _, spared) {
    results.path == options.out.path() and spared.has(raw.path()) and spared.has(white.path())
  }

  claim before open_folder.to_edit(_) {
    after prepare(_, wall, _) returned _ { Source.fail_if_changed(wall) returned _ }
  }

  claim never uses files except [files.read, open_folder.to_edit, refocus_folder.save]

  // The two pictures aren't mixed up, and the user's settings are the ones that are used.
  claim before prepare(frame, wall, choices) {
    is_opened(raw, frame) and is_opened(white, wall) and choices == options.choices
  }

  claim before refocus_folder.save(_, plan, _) {
    any prepare returned prepared { identical(prepared, plan) }
  }

  // The summary is of what was really used.
  claim before report.summary(plan, _) {
    any prepare returned prepared { identical(prepared, plan) }
  }

  out = options.out.path()
  for input in [raw, white] {
    is_at_risk = folder.would_replace(out, input.path()) catch error { fail Unreadable { error } }
    if is_at_risk { fail AtRisk { file: input.text() } }
  }

  frame = open_picture(raw)
  wall = open_picture(white)
  if frame.shape.file_size() < min_bytes_for_threads { cores.at_most(1) }
  plan = prepare(frame, wall, options.choices) catch Refusal(refusal) {
    wall.fail_if_changed()  // Parts of two good pictures may show no grid.
    stop(:unusable, refusal.message())
  }

  wall.fail_if_changed()
  results = open_folder.to_edit(out)
  done = refocus_folder.save(results, plan, [raw.path(), white.path()]) catch e {
    results.fail_if_moved()  // A move may cause any other failure, so it's the one to report.
    fail e
  }

  io.write_stdout(report.summary(plan, done))
  warn(plan, [Searched { frame: none, area: plan.area, search: done.search }])
}

fn run_shot(raws: Frames, options: ShotOptions) {
  // The folder is asked about every input, and nothing else is written.
  claim before shot_folder.save(results, name, _, spared) {
    results.path == options.out.path()
      and name == options.name
      and spared.has(options.white.path())
      and every file in raws { spared.has(file.path()) }
  }

  claim never uses files except [files.read, open_folder.to_edit, shot_folder.save]

  // The shot is made of the user's frames, in order, and of the user's keys and settings.
  claim before Shot.new(frames, given, wall, choices) {
    frames.size == raws.size
      and (every i, frame in frames { frame.path == raws[i].path() })
      and is_permutation(given, options.key)
      and is_opened(options.white, wall)
      and choices == options.choices
  }

  claim before shot_folder.save(_, _, planned, _) {
    any Shot.new returned made { identical(made, planned) }
  }

  claim before open_folder.to_edit(_) {
    after Shot.new(_, _, wall, _) returned _ { Source.fail_if_changed(wall) returned _ }
  }

  if not options.key.is_empty() and options.choices.area is not none {
    stop(:bad_argument, "--key can't go with --area, so give each key its own area")
  }

  key_frames = keys.in_order(options.key, raws.size) catch bad {
    stop(:bad_argument, bad.message())
  }

  out = options.out.path()
  name = options.name
  inputs = raws.map(file => file.path()) + [options.white.path()]

  // This is asked again under the lock. It's asked now because a result may not pass for a frame.
  at_risk = shot_folder.input_at_risk(out, name, inputs) catch error { fail Unreadable { error } }
  if at_risk is some(file) { fail AtRisk { file } }

  planned = plan_shot(raws, key_frames, options)
  results = open_folder.to_edit(out)
  focusing = shot_folder.save(results, name, planned, inputs) catch e {
    results.fail_if_moved()  // A move may cause any other failure, so it's the one to report.
    fail e
  }

  warn(planned.plan, focusing.searches)
}

fn plan_shot(raws: Frames, key_frames: [KeyFrame], options: ShotOptions) -> Shot {
  proved require keys.suit(key_frames, raws.size)

  frames = raws.map(file => footage.check(file.path()) catch Damaged(damage) {
    refuse_damaged(file, damage)
  })

  wall = open_picture(options.white)
  if frames[0].shape.file_size() < min_bytes_for_threads / frames.size { cores.at_most(1) }
  planned = Shot(frames, key_frames, wall, options.choices) catch shot.Unusable(refusal) {
    wall.fail_if_changed()  // Parts of two good pictures may show no grid.
    stop(:unusable, refusal.message)
  }

  wall.fail_if_changed()
  planned
}

fn run_weave(options: WeaveOptions) {
  // The woven picture is never saved over one of the results that it's made from.
  claim before large_file.save(path, _, _, _) {
    folder.would_replace(options.from.path(), path) returned false
  }

  claim never uses files except [files.read, io.Folder.lock, large_file.save]

  results = options.from.path()
  out = options.out.path()
  is_at_risk = folder.would_replace(results, out) catch error { fail Unreadable { error } }
  if is_at_risk {
    stop(:bad_argument, "{options.out.text()} is where the results are, so choose another --out")
  }

  is_inside = is_within(out, results) catch error { fail Unreadable { error } }
  from = open_folder.to_read(results) catch error { fail Unreadable { error } }
  views = weave_folder.open_views(from) catch e {
    from.fail_if_moved()
    match e {
      weave_folder.Unusable(reason) =>
        stop(:unusable, "can't weave {options.from.text()}: {reason.message}")
      io.Error(error) => fail Unreadable { error }
      else => fail e
    }
  }

  large_file.save(
    out,
    views.woven_size(),
    (start, edit piece) => views.weave(start, edit piece),
    () => {
      for view in views.sources { view.fail_if_changed() }
      if is_inside { from.fail_if_moved() }  // The picture would go to another folder.
    },
  ) catch e {
    if is_inside { from.fail_if_moved() }  // Otherwise the open views are all that it needs.
    fail e
  }
}

fn main() -> u8 {
  command = cli.read<Command>("unpick") catch e { return cli.report(e) }
  match command {
    :refocus(raw, white, options) => run_refocus(raw, white, options)
    :shot(frames, options) => run_shot(frames, options)
    :weave(options) => run_weave(options)
  } catch e {
    (problem, message): (Problem, Text) = match e {
      Failure(stopped) => (stopped.problem, stopped.message)
      AtRisk(input) =>
        (:bad_argument, "{input.file} is where the results go, so choose another --out")
      Foreign(own) =>
        (:bad_argument, "{own.file} may be your own file, so move it or choose another --out")
      Clash(clash) => (
        :bad_argument,
        "this disk ignores case, so --name {clash.name} can't go beside {clash.file}",
      )
      Moved(moved) => (:write_failed, "{moved.folder} was moved or removed during the run")
      StillMarked(late) =>
        (:write_failed, "{late.cause}, and {late.file} couldn't be marked as unfinished again")

      // A step that reads has to fail with Unreadable, since any other file error is the output's.
      Unreadable(input) => (:bad_argument, "{input.error}")
      io.Error(error) => (:write_failed, "{error}")
    }

    return io.report(problem.exit_code, "unpick: {system.unquoted_line(message)}")
  }

  0
}
