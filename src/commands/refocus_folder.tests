// What the refocus command replaces in its folder, and what it spares.
import file_details
import io
import system
import tasks
import server/scenarios { CommandResult, check_concurrent, read_file, run_command, write_file }
import /src/main { on_machine }
import ./helpers {
  Report, letters_camera, listing, picture_in, refocus_summary, refusal, with_tool, write_letters,
}

test "a second run replaces the first one's files, and leaves others alone" with scenarios {
  with_tool(() => {
    expect run_command("refocus raw.pgm white.pgm --out o").exit_code == 0
    write_file("o/views/view-1-2.pgm", "mine")
    expect run_command("refocus a.ppm small.ppm --out o").exit_code == 0
    expect io.list_names("o") == ["refocused.ppm", "report.txt", "views"]
    expect io.list_names("o/views").size == 10 and read_file("o/views/view-1-2.pgm") == "mine"
  })
}

test "an input is never overwritten" with scenarios {
  with_tool(() => {
    io.make_folders("o/views")
    path = each("o/refocused.pgm", "o/refocused.ppm", "o/report.txt", "o/views/view-00-00.pgm")
    write_file(path, picture_in("white.pgm").file)
    expect run_command("refocus {each("{path} white.pgm", "raw.pgm {path}")} --out o/../o")
      == refusal(2, "{path} is where the results go, so choose another --out")
    expect picture_in(path) == picture_in("white.pgm")
  })
}

test "a views link that goes by way of the folder's parent, or to the folder itself, is refused"
    with scenarios {
  (target, reason) =
    each(("../o/k", "access is denied"), (".", "it's a symbolic link, which isn't followed"))
  on_machine(() => {
    write_letters()
    io.make_folders("o/k")
    file_details.make_symlink(system.any_path(target), "o/views")
    before = listing("o")
    ran = run_command("refocus raw.pgm white.pgm --out o")
    expect ran.exit_code == 2 and ran.stderr.ends_with("unpick: \"o/views\": {reason}\n")
    expect listing("o") == before

    // An input that such a link leads to is still known to be at risk.
    write_file("o/k/raw.pgm", io.read("raw.pgm"))
    expect run_command("refocus o/k/raw.pgm white.pgm --out o")
      == refusal(2, "o/k/raw.pgm is where the results go, so choose another --out")
  })
}

test "a folder that has the user's own report or picture is refused" with scenarios {
  on_machine(() => {
    write_letters()
    write_file("report.txt", "Camera report, day 3\n")
    expect run_command("refocus raw.pgm white.pgm --out .")
      == refusal(2, "./report.txt may be your own file, so move it or choose another --out")
    expect read_file("report.txt") == "Camera report, day 3\n" and not io.exists("views")

    io.make_folders("stills")
    write_file("stills/refocused.ppm", "P6\n1 1\n255\nabc")
    expect run_command("refocus raw.pgm white.pgm --out stills")
      == refusal(2, "stills/refocused.ppm may be your own file, so move it or choose another --out")
    expect io.list_names("stills") == ["refocused.ppm"]
  })
}

test "a folder that a run left unfinished is used again" with scenarios {
  on_machine(() => {
    write_letters()
    io.make_folders("cut/views")
    write_file("cut/views/view-00-00.pgm", "P5\n6 4\n")
    write_file("cut/refocused.pgm", "P5\n1 1\n255\na")
    write_file("cut/notes.txt", "Keep this.\n")
    expect run_command("refocus raw.pgm white.pgm --out cut")
      == CommandResult { stdout: refocus_summary(letters_camera, focus: 2, reach: 6) }
    expect read_file("cut/notes.txt") == "Keep this.\n"
  })
}

type ViewsEntry = missing | folder | file

test "a folder is refused, and left as it was, just when a result's name isn't a run's"
    with scenarios {
  (old_report, views) = (each(Report.all), each(ViewsEntry.all))
  pictures =
    each("", "refocused.pgm", "refocused.ppm", "refocused.pgm refocused.ppm").words().list()
  on_machine(() => {
    write_letters()
    io.make_folders("o")
    old_report.put_at("o/report.txt")
    for name in pictures { write_file("o/{name}", "mine") }
    if views is :folder { io.make_folders("o/views") }
    if views is :file { write_file("o/views", "mine") }

    is_stray = old_report is :missing and views is not :folder
    foreign = if old_report.is_foreign {
      "report.txt"
    } else if is_stray {
      pictures.first()
    } else {
      none
    }

    before = listing("o")
    _ = tasks.sleep(1s)  // A change within one tick of the disk's clock can't be seen.
    ran = run_command("refocus raw.pgm white.pgm --out o")
    if foreign is some(name) {
      expect ran == refusal(2, "o/{name} may be your own file, so move it or choose another --out")
      expect listing("o") == before
    } else if views is :file {
      expect ran.exit_code == 3 and listing("o") == before
    } else {
      expect ran == CommandResult { stdout: refocus_summary(letters_camera, focus: 2, reach: 6) }
      expect io.list_names("o") == ["refocused.pgm", "report.txt", "views"]
    }
  })
}

type EarlierRun = never_made | finished | views_deleted

fn EarlierRun.leave_in_folder(self) {
  if self is :never_made { return }
  expect run_command("refocus a.ppm small.ppm -o o --reach 0").exit_code == 0
  if self is :views_deleted { io.remove_tree("o/views") }
}

test "wherever a run is cut short, the next one accepts its folder" with scenarios {
  set_time_limit(120s)
  with_tool(() => {
    each(EarlierRun.all).leave_in_folder()
    simulate(() => _ = run_command("refocus b.ppm small.ppm -o o --reach 0"))
    expect run_command("refocus a.ppm small.ppm -o o --reach 0").exit_code == 0
  })
}

test "a run doesn't refuse the folder that another is halfway through" with scenarios {
  set_time_limit(120s)
  with_tool(() => {
    each(EarlierRun.never_made, :views_deleted).leave_in_folder()
    check_concurrent(
      "refocus a.ppm small.ppm -o o --reach 0",
      "refocus b.ppm small.ppm -o o --reach 0",
    )
  })
}
