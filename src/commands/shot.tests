// The shot command: its focus, its keys and the frames that it refuses.
import file_details
import io
import tasks
import server/scenarios { CommandResult, read_file, read_file_bytes, run_command, write_file }
import /src/main { on_machine }
import /src/picture { Shape }
import /src/samples { frame_c, lenses, noise, white_wall }
import ./helpers {
  Camera, camera_lines, expect_change_is_refused, listing, overexposed, picture_in, refusal,
  run_shot_on, small, wide, with_footage, with_tool, write_lettered_white,
}

// What a shot of the frames of `with_footage` prints.
pub fn shot_summary(focuses: [Int], bright_views: Int = 9) -> Text {
  var text = camera_lines(Camera { width: 10, height: 4, bright_views })
  for index, focus in focuses { text.add("frame {index + 1}: focus {focus}\n") }
  text
}

// Expects that a shot is refused, and that the folder o stays exactly as it is.
pub fn expect_shot_refused(arguments: Str, exit_code: Int, message: Str) {
  before = listing("o")
  _ = tasks.sleep(1s)  // A change within one tick of the disk's clock can't be seen.
  expect run_command("shot {arguments} --out o") == refusal(exit_code, message)
  expect listing("o") == before
}

test "a shot with no key holds one focus, and writes a picture for each frame" with scenarios {
  with_footage(() => {
    expect run_shot_on("a.pgm b.pgm c.pgm") == CommandResult { stdout: shot_summary([2, 2, 2]) }
    expect io.list_names("o")
      == ["shot-000001.pgm", "shot-000002.pgm", "shot-000003.pgm", "shot.txt"]
    expect picture_in("o/shot-000001.pgm").file.last_items(40)[..10]
      == [93, 98, 95, 99, 99, 98, 98, 96, 98, 97]
    expect (read_file("o/shot.txt") else "").starts_with(shot_summary([2, 2, 2]))
  })
}

test "a shot of one frame has the picture and the scores of refocus, in one folder" with scenarios {
  with_tool(() => {
    options = "-o o --reach 3 --min-brightness 70 --black-level 9 --area 1,0,2,2"
    single = run_command("refocus a.ppm small.ppm {options}")
    ran = run_command("shot a.ppm --white small.ppm {options}")
    expect ran.exit_code == 0 and ran.stderr == single.stderr
    expect ran.stdout.lines()[..4] == single.stdout.lines()[..4]
    expect read_file_bytes("o/shot-000001.ppm") == read_file_bytes("o/refocused.ppm")

    scores = io.read_text("o/report.txt").split_text("\n\n").list()[2]
    expect read_file("o/shot.txt")
      == "{ran.stdout}\nThe area 1,0,2,2, summed over all frames:\n{scores}"
    expect run_command("weave --from o -o woven") == CommandResult {}
  })
}

test "a shot takes over an unfinished one's folder, and warns once of overexposure" with scenarios {
  with_footage(() => {
    write_lettered_white(30, max_value: 122)
    io.make_folders("o")
    write_file("o/shot.txt", "unfinished\n")
    write_file("o/shot-000003.pgm", "P5\n10 4\n")
    write_file("o/report.txt", "Camera report, day 3\n")
    expect run_shot_on("two.pgm a.pgm --area 6,0,4,4")
      == CommandResult { stdout: shot_summary([-2, -2]), stderr: overexposed }
    expect io.list_names("o") == ["report.txt", "shot-000001.pgm", "shot-000002.pgm", "shot.txt"]
    expect read_file("o/report.txt") == "Camera report, day 3\n"
  })
}

test "keys pull the focus, and a shorter shot leaves none of a longer one's pictures"
    with scenarios {
  with_footage(() => {
    expect run_shot_on("a.pgm b.pgm c.pgm a.pgm b.pgm c.pgm a.pgm --key 6:-3 --key 2:3 --reach 1")
      == CommandResult { stdout: shot_summary([3, 3, 1, 0, -1, -3, -3]) }
    expect read_file("o/shot.txt") == shot_summary([3, 3, 1, 0, -1, -3, -3])
    expect io.exists("o/shot-000007.pgm")

    frames = "two.pgm a.pgm b.pgm two.pgm c.pgm a.pgm"
    pull = "--key 1:0,0,4,4 --key 4:6,0,4,4 --key 6:-9"
    at_end = "the area is sharpest at the end of the range, so a larger --reach may do better"
    expect run_shot_on("{frames} {pull} --reach 4 --min-brightness 70 --black-level 20")
      == CommandResult {
        stdout: shot_summary([2, 1, -1, -2, -5, -9], bright_views: 5),
        stderr: "unpick: warning: frame 1: {at_end}\nunpick: warning: frame 4: {at_end}\n",
      }

    expect io.exists("o/shot-000006.pgm") and not io.exists("o/shot-000007.pgm")

    before = listing("o")
    expect run_shot_on("a.pgm b.pgm --key 3:0")
      == refusal(2, "--key names frame 3, which isn't in the shot")
    expect listing("o") == before
  })
}

test "a key's area gets the focus, picture, scores and warning that refocus gives it"
    with scenarios {
  with_footage(() => {
    var scores = "", warnings = ""
    ran = run_shot_on(
      "a.pgm two.pgm b.pgm c.pgm --key 4:3,1,1,1 --key 2:6,0,4,4 --key 1:7 --reach 2"
    )
    for (number, frame, area) in [(2, "two.pgm", "6,0,4,4"), (4, "c.pgm", "3,1,1,1")] {
      single = run_command("refocus {frame} white.pgm -o one --area {area} --reach 2")
      expect read_file_bytes("o/shot-00000{number}.pgm") == read_file_bytes("one/refocused.pgm")
      expect single.stderr != ""
      warnings.add(single.stderr.replace("warning: ", "warning: frame {number}: "))
      scores.add("\nThe area {area}, in frame {number}:\n")
      scores.add(io.read_text("one/report.txt").split_text("\n\n").list()[2])
    }

    expect ran == CommandResult { stdout: shot_summary([7, -2, -1, 0]), stderr: warnings }
    expect read_file("o/shot.txt") == ran.stdout + scores
  })
}

test "a bad key is refused" with scenarios {
  with_footage(() => {
    for options in [
      "--key 1",
      "--key -1:0",
      "--key 1:65536",
      "--key 1:0,0,0,4",
      "--key 0:1",
      "--key 3:1",
      "--key 2:1 --key 1:0 --key 2:1",
      "--key 1:0 --area 0,0,4,4",
      "--key",
    ] {
      ran = run_shot_on("a.pgm b.pgm {options}")
      expect ran.exit_code == 2 and ran.stderr.contains("--key") and ran.stdout == ""
    }

    expect run_shot_on("a.pgm b.pgm --key 1:0,0,10,4 --key 2:1,0,10,4")
      == refusal(1, "--key 2:1,0,10,4: the area doesn't fit in a view, which is 10x4")
    expect not io.exists("o")
  })
}

test "a shot is refused before its folder changes, though only its last frame is at fault"
    with scenarios {
  with_footage(() => {
    expect run_shot_on("a.pgm").exit_code == 0
    write_file("shallow.pgm", "P5\n30 12\n127\n{frame_c.join("")}")
    write_file("bright.pgm", "P5\n30 12\n99\n{frame_c.join("")}")
    write_file("short.pgm", "P5\n30 13\n255\n{frame_c.join("")}")
    write_file("turned.pgm", "P5\n12 30\n255\n{frame_c.join("")}")
    file_details.make_pipe("pipe", 0o600)
    for (frame, exit_code, message) in [
      ("shallow.pgm", 1, "shallow.pgm: its color or largest value differs from the first frame's"),
      ("bright.pgm", 1, "bright.pgm: it has a sample above its header's largest value"),
      ("short.pgm", 1, "short.pgm: it ends before its last pixel"),
      ("turned.pgm", 1, "turned.pgm: the raw frame is 12x30, but the white picture is 30x12"),
      ("nothing", 2, `"nothing": no such file or folder`),
      ("pipe", 2, `"pipe": it's a pipe, a socket or a device that can't be used here`),
    ] {
      expect_shot_refused("a.pgm b.pgm {frame} --white white.pgm --key 1:0", exit_code, message)
    }

    expect_shot_refused("a.pgm --white short.pgm", 1, "short.pgm: it ends before its last pixel")
    expect_shot_refused(
      "a.pgm --white white.pgm --black-level 122",
      1,
      "no view of the white picture has any light above the black level",
    )
    expect run_shot_on("").exit_code == 2
  })
}

test "a shot refuses a frame that changes at any time between its check and its last use"
    with scenarios {
  set_time_limit(120s)
  shape = each(small, wide)
  arguments =
    each("raw other --reach 1", "other raw --key 2:0,0,2,2 --reach 1", "raw raw --key 1:2")
  later = noise(each(shape, Shape { ..shape, max_value: 65_535 }), 2)
  on_machine(() => {
    write_file("raw", noise(shape, 1).file)
    write_file("other", noise(shape, 3).file)
    write_file("white", white_wall(shape, lenses(3, 0), lenses(3, 0)).file)
    outputs: [Str] = ["o/shot-000001.ppm", "o/shot-000002.ppm", "o/shot.txt"]
    expect_change_is_refused("shot {arguments} --white white -o o", "raw", later, outputs)
  })
}

test "a shot refuses a white picture that changes while it's measured" with scenarios {
  set_time_limit(120s)
  on_machine(() => {
    write_file("raw", noise(wide, 1).file)
    write_file("white", white_wall(wide, lenses(3, 0), lenses(3, 0)).file)
    expect_change_is_refused(
      "shot raw --white white -o o --key 1:2",
      "white",
      white_wall(wide, lenses(3, 1), lenses(3, 0)),
      ["o/shot-000001.ppm", "o/shot.txt"],
    )
  })
}
