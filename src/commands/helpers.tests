// What the tests of several commands share: pictures, summaries and ways to look at a folder.
import file_details
import io
import sim
import system
import tasks
import server/scenarios { CommandResult, read_file, read_file_bytes, run_command, write_file }
import /src/main { on_machine }
import /src/picture { Picture, Shape }
import /src/samples {
  decode, frame_a, frame_b, frame_c, frame_two, gray, lenses, noise, paint, sample_at, two_walls,
  white_wall,
}

// A small color frame, with 3 by 2 complete clusters of 3 pixels, at offset 1,2.
pub const small = Shape { width: 11, height: 9, color: :rgb, max_value: 4095 }

// Such a picture is too large to be read whole, so it stays open during a run.
pub const wide = Shape { width: 87, height: 9, color: :rgb, max_value: 4095 }

// Runs the scene with raw.pgm and its white.pgm, and with a.ppm, b.ppm and their white small.ppm.
pub fn with_tool(scene: fn()) {
  on_machine(() => {
    write_file("raw.pgm", two_walls(-3, 8, 1).file)
    wall = white_wall(Shape { ..gray(120, 50), max_value: 254 }, lenses(5, 0), lenses(5, 0))
    write_file("white.pgm", lifted(wall, gray(120, 50), 0).file)  // It isn't overexposed.
    write_file("a.ppm", noise(small, 1).file)
    write_file("b.ppm", noise(small, 2).file)
    write_file("small.ppm", white_wall(small, lenses(3, 1), lenses(3, 2)).file)
    scene()
  })
}

// Runs the scene with the frames a.pgm, b.pgm, c.pgm and two.pgm, and their camera's white.pgm.
pub fn with_footage(scene: fn()) {
  on_machine(() => {
    for (name, rows) in [("a", frame_a), ("b", frame_b), ("c", frame_c), ("two", frame_two)] {
      write_file("{name}.pgm", "P5\n30 12\n255\n{rows.join("")}")
    }

    write_lettered_white(30)
    scene()
  })
}

pub fn run_shot_on(arguments: Str) -> CommandResult {
  run_command("shot {arguments} --white white.pgm --out o")
}

// A gray picture whose samples are the letters of these rows.
pub fn lettered(rows: [Text], max_value: Int = 255) -> Text {
  "P5\n{rows[0].size} {rows.size}\n{max_value}\n{rows.join("")}"
}

// Repeats a tile of letters from the top left corner, until it fills the picture.
pub fn tiled(tile: [Text], width: Size, height: Size) -> List<Text> {
  List.filled_by(height, y => copy tile[y % tile.size].repeat(width).first_bytes(width))
}

// It has 122 in the middle of each cluster of 3 by 3, 100 beside that and 80 in the corners.
pub fn write_lettered_white(width: Size, max_value: Int = 255) {
  write_file("white.pgm", lettered(tiled(["PdP", "dzd", "PdP"], width, 12), max_value))
}

// A gray frame of 6 by 4 clusters of 3 pixels, which is sharpest at focus 2. Its samples are
// letters.
const letters: List<Text> = [
  "NSNOSNOYNOYONYOPNO", "SN^NYNYNSNdN^NYYoN", "NNNOSNOYNOYONYOPNO", "OSNO^NOYOO^ON^OOSO",
  "SYSYYSYdSYdYNdYdNY", "NNONSNONNNYNONOO^N", "OSNPYNOdONYPPNOOdN", "^YNYoS^d^^oYSo^YY^",
  "NSNOSNOYNOYONYOPNO", "NSPPNNNdNPSPNdNNSP", "YYSddSYzYNdddNY^zN", "OSNO^NOYOO^ON^OOSO",
]

pub const letters_camera = Camera { width: 6, height: 4 }

pub fn write_letters(raw_max: Int = 255, white_max: Int = 255) {
  write_file("raw.pgm", lettered(letters, raw_max))
  write_lettered_white(18, white_max)
}

// The picture under another header, with `level` added to each sample.
pub fn lifted(image: Picture, shape: Shape, level: Int) -> Picture {
  paint(shape, (x, y, c) => sample_at(image, x, y, c) + level)
}

pub fn picture_in(path: Str) -> Picture { decode(read_file_bytes(path) else panic("no {path}")) }

pub fn refusal(exit_code: Int, message: Str) -> CommandResult {
  CommandResult { exit_code, stderr: "unpick: {message}\n" }
}

pub const replaced = refusal(3, "o was moved or removed during the run")

pub const overexposed =
  "unpick: warning: the white picture is overexposed, so dark views may count as bright\n"

// The views of a camera whose clusters are at offset 0, as a command describes them.
pub data Camera { across: Int = 3, down: Int = 3, width: Int, height: Int, bright_views: Int = 9 }

pub fn camera_lines(camera: Camera) -> Text {
  Camera { across, down, width, height, bright_views } = camera
  """
    spacing: {across}x{down}
    offset: 0,0
    views: {across * down} of {width}x{height} pixels
    bright views: {bright_views}

    """
}

// What refocus prints if no area is marked.
pub fn refocus_summary(camera: Camera, focus: Int = 0, reach: Int = 0) -> Text {
  area = "area: 0,0,{camera.width},{camera.height}"
  "{camera_lines(camera)}{area}\nfocus: {focus} (tried {-reach} to {reach})\n"
}

// Each name below the folder, with its size, time and identity.
pub fn listing(folder: Path) -> List<(Text, io.Stat)> {
  io.walk(folder, _ => true).map(entry => (entry.name, entry.stat))
}

// Each file below a folder, with its bytes.
pub type Tree = List<(Text, List<u8>)>

pub fn tree_of(folder: Path) -> Tree {
  if not io.exists(folder) { return [] }
  files = io.walk(folder, _ => true).filter(entry => entry.stat.kind is :file)
  files.map(entry => (entry.name, io.read(folder.inside(entry.name) else panic("it's below"))))
}

pub table Report     | is_foreign: Bool {
  missing            | false
  whole              | false
  binary_after_line  | false
  empty              | true
  prose              | true
  binary             | true
  cut_in_spacing     | true
  more_after_spacing | true
  spacing_further_on | true
  folder             | true
  broken_link        | true
}

pub fn Report.put_at(self, path: Path) {
  match self {
    :missing => {}
    :whole => io.save(path, "spacing: 5x12\noffset: 0,0\n")
    :binary_after_line => io.save(path, concat(["spacing: 9x9\n", [0xff; 5000]]))
    :empty => io.save(path, "")
    :prose => io.save(path, "Camera report, day 3\n")
    :binary => io.save(path, [0xff, 0xfe, '\n'])
    :cut_in_spacing => io.save(path, "spacing: 3x1")
    :more_after_spacing => io.save(path, "spacing: 3x3 meters\n")
    :spacing_further_on => io.save(path, "\nspacing: 3x3\n")
    :folder => io.make_folders(path)
    :broken_link => file_details.make_symlink("elsewhere", path)
  }
}

// Runs a command once for each of its file operations, and calls `meddle` just before that one.
// Each run comes after `reset`, and `check` gets the results of `run` and `meddle`.
pub fn at_each_file_operation<A, B>(
  reset: fn(),
  run: concurrent fn() -> A,
  meddle: concurrent fn() -> B,
  check: fn(A, B),
) {
  var operation = 1
  loop {
    reset()
    (ran, some(meddled)) =
      sim.pause_at_file_operation(operation, 1m, () => run(), _ => meddle()) else return
    check(ran, meddled)
    operation += 1
  }
}

// What a command printed, and what its output files then hold. An unfinished shot's don't count.
data Outcome { ran: CommandResult, outputs: List<List<u8>?> }

fn outcome_of(arguments: Str, outputs: [Str]) -> Outcome {
  ran = run_command(arguments)
  if read_file("o/shot.txt") == "unfinished\n" {
    return Outcome { ran, outputs: outputs.map(_ => none) }
  }

  Outcome { ran, outputs: outputs.map(path => read_file_bytes(path)) }
}

// Writes `later` over an input in place, just before each of a command's file operations in turn.
// The command has to use just the later picture, then refuse, and then use just the earlier one.
pub fn expect_change_is_refused(arguments: Str, input: Path, later: Picture, outputs: [Str]) {
  earlier = io.read(input)
  io.save(input, later.file)
  from_later = outcome_of(arguments, outputs)
  io.save(input, earlier)
  from_earlier = outcome_of(arguments, outputs)

  var outcomes = List<Outcome>()
  at_each_file_operation(
    reset: () => {
      io.save(input, earlier)
      for path in outputs { io.remove(system.any_path(path)) }
    },
    run: () => outcome_of(arguments, outputs),
    meddle: () => {
      _ = tasks.sleep(1s)  // A change within one tick of the disk's clock can't be seen.
      io.open_to_write(input).write_at(0, later.file)
    },
    check: (outcome, _) => outcomes.push(outcome),
  )

  refused = Outcome {
    ran: refusal(2, "{io.error(input, :changed)}"),
    outputs: outputs.map(_ => none),
  }

  outcomes.dedup()
  expect outcomes == [from_later, refused, from_earlier]
}
