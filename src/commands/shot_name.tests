// The shot command's --name, and shots of several names in one folder.
import io
import server/scenarios {
  CommandResult, check_concurrent, main_host, power_loss, read_file, run_command, write_file,
}
import ./helpers {
  Tree, listing, picture_in, refusal, run_shot_on, tree_of, with_footage, with_tool,
}
import ./shot { expect_shot_refused, shot_summary }
import ./shot_folder { without_drafts }

// The files of a finished shot of gray frames.
fn files_of(name: Str, frames: Size) -> List<Text> {
  List.filled_by(frames, i => "{name}-{(i + 1).zero_pad(6)}.pgm") + ["{name}.txt"]
}

test "shots of different names share a folder, and each replaces just its own" with scenarios {
  with_footage(() => {
    io.make_folders("o")
    write_file("o/shot.txt", "Shot list, day 3\n")
    write_file("o/shot-000007.ppm", "P6\n1 1\n255\nabc")
    mine: List<Text> = ["shot-000007.ppm", "shot.txt"]

    expect run_shot_on("a.pgm b.pgm c.pgm --name take3")
      == CommandResult { stdout: shot_summary([2, 2, 2]) }
    expect run_shot_on("a.pgm b.pgm --name take3-b --key 1:3 --key 2:-3")
      == CommandResult { stdout: shot_summary([3, -3]) }
    expect io.list_names("o") == (mine + files_of("take3", 3) + files_of("take3-b", 2)).sorted()
    expect run_command("refocus o/take3-000003.pgm white.pgm --out check")
      == refusal(1, "the raw frame is 10x4, but the white picture is 30x12")

    expect run_shot_on("b.pgm --name take3").stdout == shot_summary([2])
    expect io.list_names("o") == (mine + files_of("take3", 1) + files_of("take3-b", 2)).sorted()
    expect run_command("refocus o/take3-000003.pgm white.pgm --out check")
      == refusal(2, `"o/take3-000003.pgm": no such file or folder`)
    expect run_command("refocus o/take3-b-000002.pgm white.pgm --out check")
      == refusal(1, "the raw frame is 10x4, but the white picture is 30x12")
    expect read_file("o/shot.txt") == "Shot list, day 3\n"
    expect read_file("o/shot-000007.ppm") == "P6\n1 1\n255\nabc"
  })
}

test "a name changes only what the files are called" with scenarios {
  name = each("shot", "A001_C007", "7", "views", "take-000001", "x".repeat(64))
  options = each("--area 1,0,2,2", "--key 1:0,0,1,1 --key 2:-3")
  with_tool(() => {
    plain = run_command("shot a.ppm b.ppm --white small.ppm {options} -o plain")
    expect plain.exit_code == 0
    expect run_command("shot a.ppm b.ppm --white small.ppm {options} -o o --name {name}") == plain
    expect tree_of("o")
      == tree_of("plain").map(((file, bytes)) => (file.replace("shot", name), bytes))
    expect io.list_names("o").size == 3
  })
}

test "a bad name is refused before anything is written" with scenarios {
  with_footage(() => {
    for name in ["day3/take3", "../up", "take.3", "-a", "_a", "é", "", "x".repeat(65)] {
      ran = run_shot_on("a.pgm --name={name}")
      expect ran.exit_code == 2 and ran.stderr.contains("--name") and ran.stdout == ""
    }

    expect not io.exists("o")
  })
}

test "a named shot spares the user's files and its inputs, and says which" with scenarios {
  file = each("o/A001_C007.txt", "o/A001_C007-000004.ppm")
  with_footage(() => {
    io.make_folders("o")
    write_file(file, "Good take, but the boom is in the frame.\n")
    expect_shot_refused(
      "a.pgm --white white.pgm --name A001_C007",
      2,
      "{file} may be your own file, so move it or choose another --out",
    )

    write_file(file, io.read("a.pgm"))
    expect_shot_refused(
      "{file} --white white.pgm --name A001_C007",
      2,
      "{file} is where the results go, so choose another --out",
    )

    expect run_shot_on("{file} --name A001").exit_code == 0
      and picture_in(file) == picture_in("a.pgm")
  })
}

fn ignore_case() {
  main_host().edit_disk(disk => { disk.ignores_case = true })
}

test "report is refused in any mix of capitals, on every disk, before anything is written"
    with scenarios {
  name = each("report", "Report", "REPORT", "rePorT")
  with_footage(() => {
    if each(false, true) { ignore_case() }
    ran = run_shot_on("a.pgm --name {name}")
    expect ran.exit_code == 2 and ran.stderr.contains("--name") and ran.stdout == ""
    expect not io.exists("o")

    expect run_command("refocus a.pgm white.pgm --out o").exit_code == 0
    if each(false, true) { io.remove("o/report.txt") }
    before = (listing("o"), tree_of("o"))
    expect run_shot_on("{each("a.pgm", "b.pgm")} --name {name}") == ran
    expect (listing("o"), tree_of("o")) == before
  })
}

test "a shot of a similar name never replaces or stands in for refocus's report" with scenarios {
  with_footage(() => {
    expect run_command("refocus a.pgm white.pgm --out o").exit_code == 0
    is_finished = each(true, false)
    if not is_finished { io.remove("o/report.txt") }
    before = read_file("o/report.txt")
    for name in ["Reports", "reports", "report-1", "refocused", "views"] {
      expect run_shot_on("b.pgm --name {name}").exit_code == 0
    }

    expect read_file("o/report.txt") == before
    expect (run_command("weave --from o -o woven").exit_code == 0) == is_finished
  })
}

fn expect_clash(name: Str, file: Str) {
  expect_shot_refused(
    "c.pgm --white white.pgm --name {name}",
    2,
    "this disk ignores case, so --name {name} can't go beside o/{file}",
  )
}

test "names that differ only in case share a folder, unless the disk ignores case" with scenarios {
  with_footage(() => {
    is_ignored = each(false, true)
    if is_ignored { ignore_case() }
    expect run_shot_on("a.pgm b.pgm --name take3").exit_code == 0
    if is_ignored {
      expect_clash("Take3", "take3-000001.pgm")
      expect run_shot_on("a.pgm --name take3").exit_code == 0
      io.remove("o/take3-000001.pgm")
      expect_clash("Take3", "take3.txt")
      expect run_shot_on("a.pgm --name Take3-b").exit_code == 0
    } else {
      expect run_shot_on("c.pgm --name Take3").exit_code == 0
      expect run_shot_on("c.pgm --name Take3").exit_code == 0
      expect io.list_names("o") == files_of("Take3", 1) + files_of("take3", 2)
    }
  })
}

fn contents_apart_from(files: [Text]) -> Tree {
  without_drafts(tree_of("o")).filter(((file, _)) => not files.has(file))
}

test "a named shot that's cut short spares the others, and clears away just what it left"
    with scenarios {
  set_time_limit(120s)
  (name, other) = each(("take3", "take3-b"), ("x".repeat(64), "shot"))
  with_footage(() => {
    expect run_shot_on("a.pgm c.pgm --name {other} --key 1:0").exit_code == 0
    others_draft = ".{other}-000003.pgm.92dbc71549c7fa69.saving~"
    write_file("o/{others_draft}", "P5\n")
    others = without_drafts(tree_of("o"))
    expect run_shot_on("a.pgm c.pgm a.pgm --name {name} --key 1:0").exit_code == 0
    write_file("o/.{name}-000004.pgm.92dbc71549c7fa69.saving~", "P5\n")

    ran = simulate(() => run_shot_on("b.pgm two.pgm --name {name} --key 1:2"))
    if each(false, true) { power_loss() }

    expect contents_apart_from(files_of(name, 3)) == others
    expect ran.stderr.contains("{name}.txt couldn't be marked")
      == ran.stderr.contains("couldn't be marked")

    expect run_shot_on("c.pgm --name {name} --key 1:1").exit_code == 0
    expect contents_apart_from(files_of(name, 1)) == others
    expect io.list_names("o") == (files_of(name, 1) + files_of(other, 2) + [others_draft]).sorted()
  })
}

test "shots of different names can run in one folder at once" with scenarios {
  set_time_limit(120s)
  with_footage(() => {
    expect run_shot_on("a.pgm b.pgm --name take3-b --key 1:0").exit_code == 0
    check_concurrent(
      "shot a.pgm --white white.pgm -o o --name take3 --key 1:2",
      "shot c.pgm --white white.pgm -o o --name take3-b --key 1:0",
    )
  })
}
