// These tests run the real main on a simulated machine. This file has what holds for all commands,
// and commands/ has each one's own tests, in the files that begin with its name.
import file_details
import io
import tasks
import server/scenarios {
  CommandResult, check_concurrent, read_file, read_file_bytes, run_command, write_file,
}
import ./commands/helpers {
  Tree, at_each_file_operation, picture_in, refusal, replaced, run_shot_on, tree_of, with_footage,
  with_tool,
}

pub fn on_machine(scene: fn()) { scenarios.run(main, autostart: false, scene) }

test "refocus and shot end their help with the same four settings" with scenarios {
  settings: List<Text> = [
    "-a, --area X,Y,WIDTH,HEIGHT  what to focus on, in a view's pixels (default: all of it)",
    "--reach N                    try each focus from -N to N (default: twice the spacing)"
      + " (0 to 65535)",
    "--min-brightness PERCENT     leave out views that are darker, against the brightest"
      + " (1 to 100) (50 by default)",
    "--black-level N              what a sample reads in the dark (0 to 65535) (0 by default)",
    "-h, --help",
  ]

  on_machine(() => {
    ran = run_command("{each("refocus", "shot")} --help")
    expect ran.exit_code == 0 and ran.stdout.ends_with("\n  {settings.join("\n  ")}\n")
  })
}

table Concurrent | arguments: Str {
  refocus_a      | "refocus a.ppm small.ppm -o o --reach 0"
  weave          | "weave --from o -o woven"
}

test "two commands on one folder act as if one ran after the other" with scenarios {
  set_time_limit(120s)
  with_tool(() => {
    expect run_command(Concurrent.refocus_a.arguments).exit_code == 0
    check_concurrent(each(Concurrent.all).arguments, "refocus b.ppm small.ppm -o o --reach 0")
  })
}

fn restore(folder: Path, tree: Tree) {
  io.remove_tree(folder)
  if not tree.is_empty() { io.make_folders("{folder}/views") }
  for (name, bytes) in tree { write_file("{folder.display()}/{name}", bytes) }
}

// What's left by a refocus and a shot of this frame.
fn results_of(frame: Str) -> Tree {
  expect run_command("refocus {frame} white.pgm -o made --reach 0").exit_code == 0
  expect run_command("shot {frame} --white white.pgm -o made --key 1:0").exit_code == 0
  tree_of("made")
}

type Newcomer = own_files | other_results | nothing

fn Newcomer.tree(self) -> Tree {
  names: [Str] = ["refocused.pgm", "report.txt", "shot-000001.pgm", "shot.txt", "woven"]
  match self {
    :nothing => []
    :own_files => names.map(name => (copy name, copy "mine".bytes))
    :other_results => results_of("two.pgm")
  }
}

// What a command printed, and what's then in the folder o and in the one that was moved to old.
data Aftermath { ran: CommandResult, in_place: Tree, moved: Tree }

fn aftermath(ran: CommandResult) -> Aftermath {
  Aftermath { ran, in_place: tree_of("o"), moved: tree_of("old") }
}

// Returns whether a run had the folder's lock.
fn replace_folder(is_removed: Bool, newcomer: Tree) -> Bool {
  was_locked = {
    _ = io.lock("o/", 0s)
    false
  } catch io.Error { reason: :busy, .. } {
    true
  }

  if is_removed { io.remove_tree("o") } else { io.rename("o", "old") }
  restore("o", newcomer)
  was_locked
}

// The folder is replaced just before each of the command's file operations in turn.
test "a run keeps to one folder, whenever and by whatever that's replaced" with scenarios {
  set_time_limit(120s)
  (arguments, report_name) = each(
    ("refocus a.pgm white.pgm -o o --reach 0", "report.txt"),
    ("shot a.pgm b.pgm --white white.pgm -o o --key 1:2", "shot.txt"),
    ("weave --from o -o woven", "report.txt"),
    ("weave --from o -o o/woven", "report.txt"),
  )

  (is_removed, kind) = (each(false, true), each(Newcomer.all))
  with_footage(() => {
    (earlier, newcomer) = (results_of("c.pgm"), kind.tree())
    restore("o", earlier)
    alone = aftermath(run_command(arguments))
    woven_alone = read_file_bytes("woven")
    finished = Aftermath {
      ran: alone.ran,
      in_place: newcomer,
      moved: if is_removed { [] } else { alone.in_place },
    }

    restore("o", earlier)
    _ = replace_folder(is_removed, newcomer)
    never_opened = aftermath(refusal(3, `"o": no such file or folder`))
    started_later = aftermath(run_command(arguments))

    var has_locked = false
    at_each_file_operation(
      reset: () => {
        io.remove_tree("old")
        restore("o", earlier)
      },
      run: () => run_command(arguments),
      meddle: () => replace_folder(is_removed, newcomer),
      check: (ran, was_locked) => {
        has_locked = has_locked or was_locked
        left = aftermath(ran)
        if not has_locked and (left == started_later or left == never_opened) { return }
        if ran.exit_code == 0 {
          expect left == finished and read_file_bytes("woven") == woven_alone
        } else {
          expect ran == replaced and left.in_place == newcomer
          is_unfinished = read_file("old/{report_name}") is none | "unfinished\n"
          expect is_unfinished or left.moved == earlier or left.moved == finished.moved
        }
      },
    )

    expect has_locked
  })
}

test "a run that's waiting when its folder is moved doesn't barge into the new one" with scenarios {
  arguments = each(
    "refocus a.pgm white.pgm -o o --reach 0",
    "shot a.pgm b.pgm --white white.pgm -o o --key 1:2",
    "weave --from o -o woven",
  )

  with_footage(() => {
    (earlier, newcomer) = (results_of("c.pgm"), results_of("two.pgm"))
    restore("o", earlier)
    (ran, _) = tasks.all(
      () => {
        _ = tasks.sleep(1s)
        run_command(arguments)
      },
      () => {
        old_turn = io.lock("o/")
        _ = tasks.sleep(3s)
        _ = replace_folder(false, newcomer)
        _new_turn = io.lock("o/")
        _ = take old_turn
        _ = tasks.sleep(3s)
      },
    )

    expect aftermath(ran) == Aftermath { ran: replaced, in_place: newcomer, moved: earlier }
  })
}

test "a link to something else in the folder is followed" with scenarios {
  with_footage(() => {
    restore("o", results_of("c.pgm"))
    io.rename("o/views", "o/kept")
    file_details.make_symlink("kept", "o/views")
    io.rename("o/report.txt", "o/first.txt")
    file_details.make_symlink("first.txt", "o/report.txt")
    io.rename("o/kept/view-01-01.pgm", "o/kept/middle.pgm")
    file_details.make_symlink("middle.pgm", "o/kept/view-01-01.pgm")
    expect run_command("weave --from o -o woven") == CommandResult {}
    expect picture_in("woven") == picture_in("c.pgm")

    file_details.make_symlink("kept", "o/shot-000009.pgm")
    expect run_shot_on("a.pgm").exit_code == 0 and io.exists("o/shot-000009.pgm")
    expect run_command("refocus a.pgm white.pgm -o o").exit_code == 0
    expect run_command("weave --from o -o woven") == CommandResult {}
    expect picture_in("woven") == picture_in("a.pgm") and io.list_names("o/kept").size == 10
  })
}
