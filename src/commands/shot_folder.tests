// What the shot command replaces in its folder and what it spares, even if it's cut short.
import file_details
import io
import system
import tasks
import server/scenarios {
  CommandResult, check_concurrent, power_loss, read_file, run_command, write_file,
}
import ./helpers {
  Report, Tree, at_each_file_operation, replaced, run_shot_on, tree_of, with_footage,
}
import ./shot { expect_shot_refused }

test "a shot never replaces or removes an input, under any name" with scenarios {
  with_footage(() => {
    expect run_shot_on("a.pgm").exit_code == 0
    path = each("o/shot-000001.pgm", "o/shot-000009.pgm", "o/shot-000000.ppm", "o/shot.txt")
    write_file(path, io.read("white.pgm"))
    file_details.make_symlink(system.any_path(path), "link")
    input = each(path, "o/../{path}", "link")
    expect_shot_refused(
      each("a.pgm {input} --white white.pgm", "a.pgm --white {input}"),
      2,
      "{input} is where the results go, so choose another --out",
    )
  })
}

test "a frame that's reached through a link with a picture's name is spared" with scenarios {
  with_footage(() => {
    expect run_shot_on("a.pgm").exit_code == 0
    io.rename("a.pgm", "o/a.pgm")
    file_details.make_symlink("a.pgm", "o/shot-000002.pgm")
    expect_shot_refused(
      "o/shot-000002.pgm --white white.pgm",
      2,
      "o/shot-000002.pgm is where the results go, so choose another --out",
    )
  })
}

test "a shot removes just the earlier pictures, and its frames may be beside them" with scenarios {
  with_footage(() => {
    io.make_folders("o/shot-000005.pgm")
    write_file("o/shot.txt", "unfinished\n")
    others: List<Text> = [
      "shot-00001.pgm", "shot-0000001.pgm", "shot-+00001.pgm", "shot-000001.png", "shot-000001",
      "shot-000001.pgm.bak", "my-shot-000001.pgm", ".shot-000001.pgm", "refocused.pgm",
    ]

    for name in others + ["shot-000000.pgm", "shot-000001.ppm", "shot-999999.ppm"] {
      write_file("o/{name}", io.read("b.pgm"))
    }

    file_details.make_symlink("refocused.pgm", "o/shot-000001.pgm")
    file_details.make_hard_link("a.pgm", "o/shot-000002.pgm")
    _ = tasks.sleep(1s)
    expect run_shot_on("a.pgm o/shot-00001.pgm").exit_code == 0
    expect io.list_names("o")
      == (others + ["shot-000001.pgm", "shot-000002.pgm", "shot-000005.pgm", "shot.txt"]).sorted()
    for name in others { expect io.read("o/{name}") == io.read("b.pgm") }
  })
}

fn expect_foreign(name: Str) {
  expect_shot_refused(
    "a.pgm b.pgm --white white.pgm",
    2,
    "o/{name} may be your own file, so move it or choose another --out",
  )
}

test "a folder is refused just when its shot.txt or its pictures aren't a shot's" with scenarios {
  (old_report, has_picture) = (each(Report.all), each(false, true))
  with_footage(() => {
    io.make_folders("o")
    old_report.put_at("o/shot.txt")
    if has_picture { write_file("o/shot-000007.ppm", "P6\n1 1\n255\nabc") }
    if old_report.is_foreign {
      expect_foreign("shot.txt")
    } else if old_report is :missing and has_picture {
      expect_foreign("shot-000007.ppm")
    } else {
      expect run_shot_on("a.pgm b.pgm").exit_code == 0
      expect io.list_names("o") == ["shot-000001.pgm", "shot-000002.pgm", "shot.txt"]
    }
  })
}

test "shot.txt has to say unfinished on a whole line, and mustn't be a link" with scenarios {
  with_footage(() => {
    expect run_command("refocus a.pgm white.pgm --out o").exit_code == 0
    file_details.make_symlink("report.txt", "o/shot.txt")
    expect_foreign("shot.txt")
    io.remove("o/shot.txt")
    for text in ["unfinished", "unfinished business\n", "\nunfinished\n"] {
      write_file("o/shot.txt", text)
      expect_foreign("shot.txt")
    }

    write_file("o/shot.txt", "unfinished\nThe power went.\n")
    expect run_shot_on("a.pgm").exit_code == 0
  })
}

// A run that's killed may leave hidden files.
pub fn without_drafts(tree: Tree) -> Tree { tree.filter(((name, _)) => not name.starts_with(".")) }

test "a shot that's cut short never passes for finished, and the next one clears it away"
    with scenarios {
  set_time_limit(120s)
  with_footage(() => {
    arguments = "b.pgm two.pgm --key 1:2 --key 2:-2"
    expect run_command("shot {arguments} --white white.pgm -o whole").exit_code == 0
    if each(false, true) {
      expect run_shot_on("a.pgm c.pgm a.pgm --key 1:0").exit_code == 0
    }

    earlier = tree_of("o")

    ran = simulate(() => run_shot_on(arguments))
    if each(false, true) { power_loss() }

    left = without_drafts(tree_of("o"))
    is_unfinished = read_file("o/shot.txt") == "unfinished\n"
    if ran.exit_code == 0 {
      expect left == tree_of("whole")
    } else if ran.exit_code is 2 | 3 and not ran.stderr.contains("couldn't be marked") {
      expect is_unfinished or left == earlier
    } else {
      // It may have been killed just after it finished, or have lost its disk then.
      expect is_unfinished or left == earlier or left == tree_of("whole")
    }

    expect run_shot_on("c.pgm --key 1:1").exit_code == 0
    expect io.list_names("o") == ["shot-000001.pgm", "shot.txt"]
  })
}

test "a shot whose picture can't be saved exits with 3, and stays unfinished" with scenarios {
  with_footage(() => {
    expect run_shot_on("a.pgm").exit_code == 0
    io.make_folders("o/shot-000002.pgm")
    ran = run_shot_on("a.pgm b.pgm")
    expect ran.exit_code == 3 and ran.stdout == "" and ran.stderr.contains("shot-000002.pgm")
    expect read_file("o/shot.txt") == "unfinished\n"
  })
}

test "a shot takes turns with another, and with refocus" with scenarios {
  set_time_limit(120s)
  with_footage(() => {
    check_concurrent(
      "shot a.pgm b.pgm --white white.pgm -o o --key 1:2",
      each("shot c.pgm --white white.pgm -o o --key 1:0", "refocus c.pgm white.pgm -o o --reach 0"),
    )
  })
}

test "a shot spares the user's files in a folder that takes its own one's place" with scenarios {
  with_footage(() => {
    var endings = List<CommandResult>()
    at_each_file_operation(
      reset: () => io.remove_tree("o"),
      run: () => run_shot_on("a.pgm b.pgm"),
      meddle: () => {
        // The shot has checked its folder by the time that it marks it.
        if not io.exists("o/shot.txt") { return false }
        io.remove_tree("o")
        io.make_folders("o")
        for name in ["shot.txt", "shot-000001.pgm"] { write_file("o/{name}", "mine") }
        true
      },
      check: (ran, is_replaced) => if is_replaced {
        expect read_file("o/shot.txt") == "mine" and read_file("o/shot-000001.pgm") == "mine"
        endings.push(ran)
      },
    )

    expect endings.first() == replaced
  })
}
