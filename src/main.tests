// These tests run the real main on a simulated machine.
import file_details
import io
import tasks
import server/scenarios {
  CommandResult, check_concurrent, main_host, power_loss, read_file, read_file_bytes, run_command,
  write_file,
}
import ./commands/helpers {
  Camera, Report, Tree, at_each_file_operation, camera_lines, expect_change_is_refused, listing,
  overexposed, picture_in, refusal, small, tree_of, wide, with_footage, with_tool,
  write_lettered_white,
}
import ./picture { Shape }
import ./samples { frame_c, lenses, noise, white_wall }

pub fn on_machine(scene: fn()) { scenarios.run(main, autostart: false, scene) }

table Concurrent | arguments: Str {
  refocus_a      | "refocus a.ppm small.ppm -o o --reach 0"
  weave          | "weave --from o -o woven"
}

test "two commands on one folder act as if one ran after the other" with scenarios {
  set_time_limit(120s)
  with_tool(() => {
    expect run_command(Concurrent.refocus_a.arguments).exit_code == 0
    check_concurrent(each(Concurrent.all).arguments, "refocus b.ppm small.ppm -o o --reach 0")
  })
}

fn run_shot_on(arguments: Str) -> CommandResult {
  run_command("shot {arguments} --white white.pgm --out o")
}

// What a shot of the frames of `with_footage` prints.
fn shot_summary(focuses: [Int], bright_views: Int = 9) -> Text {
  var text = camera_lines(Camera { width: 10, height: 4, bright_views })
  for index, focus in focuses { text.add("frame {index + 1}: focus {focus}\n") }
  text
}

test "a shot with no key holds one focus, and writes a picture for each frame" with scenarios {
  with_footage(() => {
    expect run_shot_on("a.pgm b.pgm c.pgm") == CommandResult { stdout: shot_summary([2, 2, 2]) }
    expect io.list_names("o")
      == ["shot-000001.pgm", "shot-000002.pgm", "shot-000003.pgm", "shot.txt"]
    expect picture_in("o/shot-000001.pgm").file.last_items(40)[..10]
      == [93, 98, 95, 99, 99, 98, 98, 96, 98, 97]
    expect (read_file("o/shot.txt") else "").starts_with(shot_summary([2, 2, 2]))
  })
}

test "a shot of one frame has the picture and the scores of refocus, in one folder" with scenarios {
  with_tool(() => {
    options = "-o o --reach 3 --min-brightness 70 --black-level 9 --area 1,0,2,2"
    single = run_command("refocus a.ppm small.ppm {options}")
    ran = run_command("shot a.ppm --white small.ppm {options}")
    expect ran.exit_code == 0 and ran.stderr == single.stderr
    expect ran.stdout.lines()[..4] == single.stdout.lines()[..4]
    expect read_file_bytes("o/shot-000001.ppm") == read_file_bytes("o/refocused.ppm")

    scores = io.read_text("o/report.txt").split_text("\n\n").list()[2]
    expect read_file("o/shot.txt")
      == "{ran.stdout}\nThe area 1,0,2,2, summed over all frames:\n{scores}"
    expect run_command("weave --from o -o woven") == CommandResult {}
  })
}

test "a shot takes over an unfinished one's folder, and warns once of overexposure" with scenarios {
  with_footage(() => {
    write_lettered_white(30, max_value: 122)
    io.make_folders("o")
    write_file("o/shot.txt", "unfinished\n")
    write_file("o/shot-000003.pgm", "P5\n10 4\n")
    write_file("o/report.txt", "Camera report, day 3\n")
    expect run_shot_on("two.pgm a.pgm --area 6,0,4,4")
      == CommandResult { stdout: shot_summary([-2, -2]), stderr: overexposed }
    expect io.list_names("o") == ["report.txt", "shot-000001.pgm", "shot-000002.pgm", "shot.txt"]
    expect read_file("o/report.txt") == "Camera report, day 3\n"
  })
}

test "keys pull the focus, and a shorter shot leaves none of a longer one's pictures"
    with scenarios {
  with_footage(() => {
    expect run_shot_on("a.pgm b.pgm c.pgm a.pgm b.pgm c.pgm a.pgm --key 6:-3 --key 2:3 --reach 1")
      == CommandResult { stdout: shot_summary([3, 3, 1, 0, -1, -3, -3]) }
    expect read_file("o/shot.txt") == shot_summary([3, 3, 1, 0, -1, -3, -3])
    expect io.exists("o/shot-000007.pgm")

    frames = "two.pgm a.pgm b.pgm two.pgm c.pgm a.pgm"
    pull = "--key 1:0,0,4,4 --key 4:6,0,4,4 --key 6:-9"
    at_end = "the area is sharpest at the end of the range, so a larger --reach may do better"
    expect run_shot_on("{frames} {pull} --reach 4 --min-brightness 70 --black-level 20")
      == CommandResult {
        stdout: shot_summary([2, 1, -1, -2, -5, -9], bright_views: 5),
        stderr: "unpick: warning: frame 1: {at_end}\nunpick: warning: frame 4: {at_end}\n",
      }

    expect io.exists("o/shot-000006.pgm") and not io.exists("o/shot-000007.pgm")

    before = listing("o")
    expect run_shot_on("a.pgm b.pgm --key 3:0")
      == refusal(2, "--key names frame 3, which isn't in the shot")
    expect listing("o") == before
  })
}

test "a key's area gets the focus, picture, scores and warning that refocus gives it"
    with scenarios {
  with_footage(() => {
    var scores = "", warnings = ""
    ran = run_shot_on(
      "a.pgm two.pgm b.pgm c.pgm --key 4:3,1,1,1 --key 2:6,0,4,4 --key 1:7 --reach 2"
    )
    for (number, frame, area) in [(2, "two.pgm", "6,0,4,4"), (4, "c.pgm", "3,1,1,1")] {
      single = run_command("refocus {frame} white.pgm -o one --area {area} --reach 2")
      expect read_file_bytes("o/shot-00000{number}.pgm") == read_file_bytes("one/refocused.pgm")
      expect single.stderr != ""
      warnings.add(single.stderr.replace("warning: ", "warning: frame {number}: "))
      scores.add("\nThe area {area}, in frame {number}:\n")
      scores.add(io.read_text("one/report.txt").split_text("\n\n").list()[2])
    }

    expect ran == CommandResult { stdout: shot_summary([7, -2, -1, 0]), stderr: warnings }
    expect read_file("o/shot.txt") == ran.stdout + scores
  })
}

test "a bad key is refused" with scenarios {
  with_footage(() => {
    for options in [
      "--key 1",
      "--key -1:0",
      "--key 1:65536",
      "--key 1:0,0,0,4",
      "--key 0:1",
      "--key 3:1",
      "--key 2:1 --key 1:0 --key 2:1",
      "--key 1:0 --area 0,0,4,4",
      "--key",
    ] {
      ran = run_shot_on("a.pgm b.pgm {options}")
      expect ran.exit_code == 2 and ran.stderr.contains("--key") and ran.stdout == ""
    }

    expect run_shot_on("a.pgm b.pgm --key 1:0,0,10,4 --key 2:1,0,10,4")
      == refusal(1, "--key 2:1,0,10,4: the area doesn't fit in a view, which is 10x4")
    expect not io.exists("o")
  })
}

// Expects that a shot is refused, and that the folder o stays exactly as it is.
fn expect_shot_refused(arguments: Str, exit_code: Int, message: Str) {
  before = listing("o")
  _ = tasks.sleep(1s)  // A change within one tick of the disk's clock can't be seen.
  expect run_command("shot {arguments} --out o") == refusal(exit_code, message)
  expect listing("o") == before
}

test "a shot is refused before its folder changes, though only its last frame is at fault"
    with scenarios {
  with_footage(() => {
    expect run_shot_on("a.pgm").exit_code == 0
    write_file("shallow.pgm", "P5\n30 12\n127\n{frame_c.join("")}")
    write_file("bright.pgm", "P5\n30 12\n99\n{frame_c.join("")}")
    write_file("short.pgm", "P5\n30 13\n255\n{frame_c.join("")}")
    write_file("turned.pgm", "P5\n12 30\n255\n{frame_c.join("")}")
    file_details.make_pipe("pipe", 0o600)
    for (frame, exit_code, message) in [
      ("shallow.pgm", 1, "shallow.pgm: its color or largest value differs from the first frame's"),
      ("bright.pgm", 1, "bright.pgm: it has a sample above its header's largest value"),
      ("short.pgm", 1, "short.pgm: it ends before its last pixel"),
      ("turned.pgm", 1, "turned.pgm: the raw frame is 12x30, but the white picture is 30x12"),
      ("nothing", 2, `"nothing": no such file or folder`),
      ("pipe", 2, `"pipe": it's a pipe, a socket or a device that can't be used here`),
    ] {
      expect_shot_refused("a.pgm b.pgm {frame} --white white.pgm --key 1:0", exit_code, message)
    }

    expect_shot_refused("a.pgm --white short.pgm", 1, "short.pgm: it ends before its last pixel")
    expect_shot_refused(
      "a.pgm --white white.pgm --black-level 122",
      1,
      "no view of the white picture has any light above the black level",
    )
    expect run_shot_on("").exit_code == 2
  })
}

test "a shot never replaces or removes an input, under any name" with scenarios {
  with_footage(() => {
    expect run_shot_on("a.pgm").exit_code == 0
    path = each("o/shot-000001.pgm", "o/shot-000009.pgm", "o/shot-000000.ppm", "o/shot.txt")
    write_file(path, io.read("white.pgm"))
    file_details.make_symlink(system.any_path(path), "link")
    input = each(path, "o/../{path}", "link")
    expect_shot_refused(
      each("a.pgm {input} --white white.pgm", "a.pgm --white {input}"),
      2,
      "{input} is where the results go, so choose another --out",
    )
  })
}

test "a frame that's reached through a link with a picture's name is spared" with scenarios {
  with_footage(() => {
    expect run_shot_on("a.pgm").exit_code == 0
    io.rename("a.pgm", "o/a.pgm")
    file_details.make_symlink("a.pgm", "o/shot-000002.pgm")
    expect_shot_refused(
      "o/shot-000002.pgm --white white.pgm",
      2,
      "o/shot-000002.pgm is where the results go, so choose another --out",
    )
  })
}

test "a shot removes just the earlier pictures, and its frames may be beside them" with scenarios {
  with_footage(() => {
    io.make_folders("o/shot-000005.pgm")
    write_file("o/shot.txt", "unfinished\n")
    others: List<Text> = [
      "shot-00001.pgm", "shot-0000001.pgm", "shot-+00001.pgm", "shot-000001.png", "shot-000001",
      "shot-000001.pgm.bak", "my-shot-000001.pgm", ".shot-000001.pgm", "refocused.pgm",
    ]

    for name in others + ["shot-000000.pgm", "shot-000001.ppm", "shot-999999.ppm"] {
      write_file("o/{name}", io.read("b.pgm"))
    }

    file_details.make_symlink("refocused.pgm", "o/shot-000001.pgm")
    file_details.make_hard_link("a.pgm", "o/shot-000002.pgm")
    _ = tasks.sleep(1s)
    expect run_shot_on("a.pgm o/shot-00001.pgm").exit_code == 0
    expect io.list_names("o")
      == (others + ["shot-000001.pgm", "shot-000002.pgm", "shot-000005.pgm", "shot.txt"]).sorted()
    for name in others { expect io.read("o/{name}") == io.read("b.pgm") }
  })
}

test "a folder is refused just when its shot.txt or its pictures aren't a shot's" with scenarios {
  (old_report, has_picture) = (each(Report.all), each(false, true))
  with_footage(() => {
    io.make_folders("o")
    old_report.put_at("o/shot.txt")
    if has_picture { write_file("o/shot-000007.ppm", "P6\n1 1\n255\nabc") }
    if old_report.is_foreign {
      expect_foreign("shot.txt")
    } else if old_report is :missing and has_picture {
      expect_foreign("shot-000007.ppm")
    } else {
      expect run_shot_on("a.pgm b.pgm").exit_code == 0
      expect io.list_names("o") == ["shot-000001.pgm", "shot-000002.pgm", "shot.txt"]
    }
  })
}

fn expect_foreign(name: Str) {
  expect_shot_refused(
    "a.pgm b.pgm --white white.pgm",
    2,
    "o/{name} may be your own file, so move it or choose another --out",
  )
}

test "shot.txt has to say unfinished on a whole line, and mustn't be a link" with scenarios {
  with_footage(() => {
    expect run_command("refocus a.pgm white.pgm --out o").exit_code == 0
    file_details.make_symlink("report.txt", "o/shot.txt")
    expect_foreign("shot.txt")
    io.remove("o/shot.txt")
    for text in ["unfinished", "unfinished business\n", "\nunfinished\n"] {
      write_file("o/shot.txt", text)
      expect_foreign("shot.txt")
    }

    write_file("o/shot.txt", "unfinished\nThe power went.\n")
    expect run_shot_on("a.pgm").exit_code == 0
  })
}

test "a shot refuses a frame that changes at any time between its check and its last use"
    with scenarios {
  set_time_limit(120s)
  shape = each(small, wide)
  arguments =
    each("raw other --reach 1", "other raw --key 2:0,0,2,2 --reach 1", "raw raw --key 1:2")
  later = noise(each(shape, Shape { ..shape, max_value: 65_535 }), 2)
  on_machine(() => {
    write_file("raw", noise(shape, 1).file)
    write_file("other", noise(shape, 3).file)
    write_file("white", white_wall(shape, lenses(3, 0), lenses(3, 0)).file)
    outputs: [Str] = ["o/shot-000001.ppm", "o/shot-000002.ppm", "o/shot.txt"]
    expect_change_is_refused("shot {arguments} --white white -o o", "raw", later, outputs)
  })
}

test "a shot refuses a white picture that changes while it's measured" with scenarios {
  set_time_limit(120s)
  on_machine(() => {
    write_file("raw", noise(wide, 1).file)
    write_file("white", white_wall(wide, lenses(3, 0), lenses(3, 0)).file)
    expect_change_is_refused(
      "shot raw --white white -o o --key 1:2",
      "white",
      white_wall(wide, lenses(3, 1), lenses(3, 0)),
      ["o/shot-000001.ppm", "o/shot.txt"],
    )
  })
}

// A run that's killed may leave hidden files.
fn without_drafts(tree: Tree) -> Tree { tree.filter(((name, _)) => not name.starts_with(".")) }

test "a shot that's cut short never passes for finished, and the next one clears it away"
    with scenarios {
  set_time_limit(120s)
  with_footage(() => {
    arguments = "b.pgm two.pgm --key 1:2 --key 2:-2"
    expect run_command("shot {arguments} --white white.pgm -o whole").exit_code == 0
    if each(false, true) {
      expect run_shot_on("a.pgm c.pgm a.pgm --key 1:0").exit_code == 0
    }

    earlier = tree_of("o")

    ran = simulate(() => run_shot_on(arguments))
    if each(false, true) { power_loss() }

    left = without_drafts(tree_of("o"))
    is_unfinished = read_file("o/shot.txt") == "unfinished\n"
    if ran.exit_code == 0 {
      expect left == tree_of("whole")
    } else if ran.exit_code is 2 | 3 and not ran.stderr.contains("couldn't be marked") {
      expect is_unfinished or left == earlier
    } else {
      // It may have been killed just after it finished, or have lost its disk then.
      expect is_unfinished or left == earlier or left == tree_of("whole")
    }

    expect run_shot_on("c.pgm --key 1:1").exit_code == 0
    expect io.list_names("o") == ["shot-000001.pgm", "shot.txt"]
  })
}

test "a shot whose picture can't be saved exits with 3, and stays unfinished" with scenarios {
  with_footage(() => {
    expect run_shot_on("a.pgm").exit_code == 0
    io.make_folders("o/shot-000002.pgm")
    ran = run_shot_on("a.pgm b.pgm")
    expect ran.exit_code == 3 and ran.stdout == "" and ran.stderr.contains("shot-000002.pgm")
    expect read_file("o/shot.txt") == "unfinished\n"
  })
}

test "a shot takes turns with another, and with refocus" with scenarios {
  set_time_limit(120s)
  with_footage(() => {
    check_concurrent(
      "shot a.pgm b.pgm --white white.pgm -o o --key 1:2",
      each("shot c.pgm --white white.pgm -o o --key 1:0", "refocus c.pgm white.pgm -o o --reach 0"),
    )
  })
}

// The files of a finished shot of gray frames.
fn files_of(name: Str, frames: Size) -> List<Text> {
  List.filled_by(frames, i => "{name}-{(i + 1).zero_pad(6)}.pgm") + ["{name}.txt"]
}

test "shots of different names share a folder, and each replaces just its own" with scenarios {
  with_footage(() => {
    io.make_folders("o")
    write_file("o/shot.txt", "Shot list, day 3\n")
    write_file("o/shot-000007.ppm", "P6\n1 1\n255\nabc")
    mine: List<Text> = ["shot-000007.ppm", "shot.txt"]

    expect run_shot_on("a.pgm b.pgm c.pgm --name take3")
      == CommandResult { stdout: shot_summary([2, 2, 2]) }
    expect run_shot_on("a.pgm b.pgm --name take3-b --key 1:3 --key 2:-3")
      == CommandResult { stdout: shot_summary([3, -3]) }
    expect io.list_names("o") == (mine + files_of("take3", 3) + files_of("take3-b", 2)).sorted()
    expect run_command("refocus o/take3-000003.pgm white.pgm --out check")
      == refusal(1, "the raw frame is 10x4, but the white picture is 30x12")

    expect run_shot_on("b.pgm --name take3").stdout == shot_summary([2])
    expect io.list_names("o") == (mine + files_of("take3", 1) + files_of("take3-b", 2)).sorted()
    expect run_command("refocus o/take3-000003.pgm white.pgm --out check")
      == refusal(2, `"o/take3-000003.pgm": no such file or folder`)
    expect run_command("refocus o/take3-b-000002.pgm white.pgm --out check")
      == refusal(1, "the raw frame is 10x4, but the white picture is 30x12")
    expect read_file("o/shot.txt") == "Shot list, day 3\n"
    expect read_file("o/shot-000007.ppm") == "P6\n1 1\n255\nabc"
  })
}

test "a name changes only what the files are called" with scenarios {
  name = each("shot", "A001_C007", "7", "views", "take-000001", "x".repeat(64))
  options = each("--area 1,0,2,2", "--key 1:0,0,1,1 --key 2:-3")
  with_tool(() => {
    plain = run_command("shot a.ppm b.ppm --white small.ppm {options} -o plain")
    expect plain.exit_code == 0
    expect run_command("shot a.ppm b.ppm --white small.ppm {options} -o o --name {name}") == plain
    expect tree_of("o")
      == tree_of("plain").map(((file, bytes)) => (file.replace("shot", name), bytes))
    expect io.list_names("o").size == 3
  })
}

test "a bad name is refused before anything is written" with scenarios {
  with_footage(() => {
    for name in ["day3/take3", "../up", "take.3", "-a", "_a", "é", "", "x".repeat(65)] {
      ran = run_shot_on("a.pgm --name={name}")
      expect ran.exit_code == 2 and ran.stderr.contains("--name") and ran.stdout == ""
    }

    expect not io.exists("o")
  })
}

test "a named shot spares the user's files and its inputs, and says which" with scenarios {
  file = each("o/A001_C007.txt", "o/A001_C007-000004.ppm")
  with_footage(() => {
    io.make_folders("o")
    write_file(file, "Good take, but the boom is in the frame.\n")
    expect_shot_refused(
      "a.pgm --white white.pgm --name A001_C007",
      2,
      "{file} may be your own file, so move it or choose another --out",
    )

    write_file(file, io.read("a.pgm"))
    expect_shot_refused(
      "{file} --white white.pgm --name A001_C007",
      2,
      "{file} is where the results go, so choose another --out",
    )

    expect run_shot_on("{file} --name A001").exit_code == 0
      and picture_in(file) == picture_in("a.pgm")
  })
}

test "report is refused in any mix of capitals, on every disk, before anything is written"
    with scenarios {
  name = each("report", "Report", "REPORT", "rePorT")
  with_footage(() => {
    if each(false, true) { ignore_case() }
    ran = run_shot_on("a.pgm --name {name}")
    expect ran.exit_code == 2 and ran.stderr.contains("--name") and ran.stdout == ""
    expect not io.exists("o")

    expect run_command("refocus a.pgm white.pgm --out o").exit_code == 0
    if each(false, true) { io.remove("o/report.txt") }
    before = (listing("o"), tree_of("o"))
    expect run_shot_on("{each("a.pgm", "b.pgm")} --name {name}") == ran
    expect (listing("o"), tree_of("o")) == before
  })
}

test "a shot of a similar name never replaces or stands in for refocus's report" with scenarios {
  with_footage(() => {
    expect run_command("refocus a.pgm white.pgm --out o").exit_code == 0
    is_finished = each(true, false)
    if not is_finished { io.remove("o/report.txt") }
    before = read_file("o/report.txt")
    for name in ["Reports", "reports", "report-1", "refocused", "views"] {
      expect run_shot_on("b.pgm --name {name}").exit_code == 0
    }

    expect read_file("o/report.txt") == before
    expect (run_command("weave --from o -o woven").exit_code == 0) == is_finished
  })
}

fn ignore_case() {
  main_host().edit_disk(disk => { disk.ignores_case = true })
}

fn expect_clash(name: Str, file: Str) {
  expect_shot_refused(
    "c.pgm --white white.pgm --name {name}",
    2,
    "this disk ignores case, so --name {name} can't go beside o/{file}",
  )
}

test "names that differ only in case share a folder, unless the disk ignores case" with scenarios {
  with_footage(() => {
    is_ignored = each(false, true)
    if is_ignored { ignore_case() }
    expect run_shot_on("a.pgm b.pgm --name take3").exit_code == 0
    if is_ignored {
      expect_clash("Take3", "take3-000001.pgm")
      expect run_shot_on("a.pgm --name take3").exit_code == 0
      io.remove("o/take3-000001.pgm")
      expect_clash("Take3", "take3.txt")
      expect run_shot_on("a.pgm --name Take3-b").exit_code == 0
    } else {
      expect run_shot_on("c.pgm --name Take3").exit_code == 0
      expect run_shot_on("c.pgm --name Take3").exit_code == 0
      expect io.list_names("o") == files_of("Take3", 1) + files_of("take3", 2)
    }
  })
}

fn contents_apart_from(files: [Text]) -> Tree {
  without_drafts(tree_of("o")).filter(((file, _)) => not files.has(file))
}

test "a named shot that's cut short spares the others, and clears away just what it left"
    with scenarios {
  set_time_limit(120s)
  (name, other) = each(("take3", "take3-b"), ("x".repeat(64), "shot"))
  with_footage(() => {
    expect run_shot_on("a.pgm c.pgm --name {other} --key 1:0").exit_code == 0
    others_draft = ".{other}-000003.pgm.92dbc71549c7fa69.saving~"
    write_file("o/{others_draft}", "P5\n")
    others = without_drafts(tree_of("o"))
    expect run_shot_on("a.pgm c.pgm a.pgm --name {name} --key 1:0").exit_code == 0
    write_file("o/.{name}-000004.pgm.92dbc71549c7fa69.saving~", "P5\n")

    ran = simulate(() => run_shot_on("b.pgm two.pgm --name {name} --key 1:2"))
    if each(false, true) { power_loss() }

    expect contents_apart_from(files_of(name, 3)) == others
    expect ran.stderr.contains("{name}.txt couldn't be marked")
      == ran.stderr.contains("couldn't be marked")

    expect run_shot_on("c.pgm --name {name} --key 1:1").exit_code == 0
    expect contents_apart_from(files_of(name, 1)) == others
    expect io.list_names("o") == (files_of(name, 1) + files_of(other, 2) + [others_draft]).sorted()
  })
}

test "shots of different names can run in one folder at once" with scenarios {
  set_time_limit(120s)
  with_footage(() => {
    expect run_shot_on("a.pgm b.pgm --name take3-b --key 1:0").exit_code == 0
    check_concurrent(
      "shot a.pgm --white white.pgm -o o --name take3 --key 1:2",
      "shot c.pgm --white white.pgm -o o --name take3-b --key 1:0",
    )
  })
}

test "a shot spares the user's files in a folder that takes its own one's place" with scenarios {
  with_footage(() => {
    var endings = List<CommandResult>()
    at_each_file_operation(
      reset: () => io.remove_tree("o"),
      run: () => run_shot_on("a.pgm b.pgm"),
      meddle: () => {
        // The shot has checked its folder by the time that it marks it.
        if not io.exists("o/shot.txt") { return false }
        io.remove_tree("o")
        io.make_folders("o")
        for name in ["shot.txt", "shot-000001.pgm"] { write_file("o/{name}", "mine") }
        true
      },
      check: (ran, is_replaced) => if is_replaced {
        expect read_file("o/shot.txt") == "mine" and read_file("o/shot-000001.pgm") == "mine"
        endings.push(ran)
      },
    )

    expect endings.first() == replaced
  })
}

fn restore(folder: Path, tree: Tree) {
  io.remove_tree(folder)
  if not tree.is_empty() { io.make_folders("{folder}/views") }
  for (name, bytes) in tree { write_file("{folder.display()}/{name}", bytes) }
}

// What's left by a refocus and a shot of this frame.
fn results_of(frame: Str) -> Tree {
  expect run_command("refocus {frame} white.pgm -o made --reach 0").exit_code == 0
  expect run_command("shot {frame} --white white.pgm -o made --key 1:0").exit_code == 0
  tree_of("made")
}

type Newcomer = own_files | other_results | nothing

fn Newcomer.tree(self) -> Tree {
  names: [Str] = ["refocused.pgm", "report.txt", "shot-000001.pgm", "shot.txt", "woven"]
  match self {
    :nothing => []
    :own_files => names.map(name => (copy name, copy "mine".bytes))
    :other_results => results_of("two.pgm")
  }
}

// What a command printed, and what's then in the folder o and in the one that was moved to old.
data Aftermath { ran: CommandResult, in_place: Tree, moved: Tree }

fn aftermath(ran: CommandResult) -> Aftermath {
  Aftermath { ran, in_place: tree_of("o"), moved: tree_of("old") }
}

// Returns whether a run had the folder's lock.
fn replace_folder(is_removed: Bool, newcomer: Tree) -> Bool {
  was_locked = {
    _ = io.lock("o/", 0s)
    false
  } catch io.Error { reason: :busy, .. } {
    true
  }

  if is_removed { io.remove_tree("o") } else { io.rename("o", "old") }
  restore("o", newcomer)
  was_locked
}

const replaced = refusal(3, "o was moved or removed during the run")

// The folder is replaced just before each of the command's file operations in turn.
test "a run keeps to one folder, whenever and by whatever that's replaced" with scenarios {
  set_time_limit(120s)
  (arguments, report_name) = each(
    ("refocus a.pgm white.pgm -o o --reach 0", "report.txt"),
    ("shot a.pgm b.pgm --white white.pgm -o o --key 1:2", "shot.txt"),
    ("weave --from o -o woven", "report.txt"),
    ("weave --from o -o o/woven", "report.txt"),
  )

  (is_removed, kind) = (each(false, true), each(Newcomer.all))
  with_footage(() => {
    (earlier, newcomer) = (results_of("c.pgm"), kind.tree())
    restore("o", earlier)
    alone = aftermath(run_command(arguments))
    woven_alone = read_file_bytes("woven")
    finished = Aftermath {
      ran: alone.ran,
      in_place: newcomer,
      moved: if is_removed { [] } else { alone.in_place },
    }

    restore("o", earlier)
    _ = replace_folder(is_removed, newcomer)
    never_opened = aftermath(refusal(3, `"o": no such file or folder`))
    started_later = aftermath(run_command(arguments))

    var has_locked = false
    at_each_file_operation(
      reset: () => {
        io.remove_tree("old")
        restore("o", earlier)
      },
      run: () => run_command(arguments),
      meddle: () => replace_folder(is_removed, newcomer),
      check: (ran, was_locked) => {
        has_locked = has_locked or was_locked
        left = aftermath(ran)
        if not has_locked and (left == started_later or left == never_opened) { return }
        if ran.exit_code == 0 {
          expect left == finished and read_file_bytes("woven") == woven_alone
        } else {
          expect ran == replaced and left.in_place == newcomer
          is_unfinished = read_file("old/{report_name}") is none | "unfinished\n"
          expect is_unfinished or left.moved == earlier or left.moved == finished.moved
        }
      },
    )

    expect has_locked
  })
}

test "a run that's waiting when its folder is moved doesn't barge into the new one" with scenarios {
  arguments = each(
    "refocus a.pgm white.pgm -o o --reach 0",
    "shot a.pgm b.pgm --white white.pgm -o o --key 1:2",
    "weave --from o -o woven",
  )

  with_footage(() => {
    (earlier, newcomer) = (results_of("c.pgm"), results_of("two.pgm"))
    restore("o", earlier)
    (ran, _) = tasks.all(
      () => {
        _ = tasks.sleep(1s)
        run_command(arguments)
      },
      () => {
        old_turn = io.lock("o/")
        _ = tasks.sleep(3s)
        _ = replace_folder(false, newcomer)
        _new_turn = io.lock("o/")
        _ = take old_turn
        _ = tasks.sleep(3s)
      },
    )

    expect aftermath(ran) == Aftermath { ran: replaced, in_place: newcomer, moved: earlier }
  })
}

test "a link to something else in the folder is followed" with scenarios {
  with_footage(() => {
    restore("o", results_of("c.pgm"))
    io.rename("o/views", "o/kept")
    file_details.make_symlink("kept", "o/views")
    io.rename("o/report.txt", "o/first.txt")
    file_details.make_symlink("first.txt", "o/report.txt")
    io.rename("o/kept/view-01-01.pgm", "o/kept/middle.pgm")
    file_details.make_symlink("middle.pgm", "o/kept/view-01-01.pgm")
    expect run_command("weave --from o -o woven") == CommandResult {}
    expect picture_in("woven") == picture_in("c.pgm")

    file_details.make_symlink("kept", "o/shot-000009.pgm")
    expect run_shot_on("a.pgm").exit_code == 0 and io.exists("o/shot-000009.pgm")
    expect run_command("refocus a.pgm white.pgm -o o").exit_code == 0
    expect run_command("weave --from o -o woven") == CommandResult {}
    expect picture_in("woven") == picture_in("a.pgm") and io.list_names("o/kept").size == 10
  })
}
