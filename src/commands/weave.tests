// The weave command: what it restores, and which folders it refuses.
import io
import server/scenarios { CommandResult, read_file_bytes, run_command, write_file }
import /src/main { on_machine }
import /src/picture { Color, Picture, Shape }
import /src/samples { Depth, gray, lenses, noise, paint, sample_at, white_wall }
import ./helpers {
  expect_change_is_refused, lettered, listing, picture_in, refusal, small, tiled, tree_of, wide,
  with_tool,
}

fn complete_clusters(raw: Picture) -> Picture {
  paint(Shape { ..small, width: 9, height: 6 }, (x, y, c) => sample_at(raw, x + 1, y + 2, c))
}

test "weave restores the complete clusters from the files" with scenarios {
  with_tool(() => {
    expect run_command("refocus a.ppm small.ppm -o o").exit_code == 0
    expect run_command("weave --from o -o woven") == CommandResult {}
    expect picture_in("woven") == complete_clusters(picture_in("a.ppm"))

    expect run_command("refocus raw.pgm white.pgm -o o").exit_code == 0
    expect run_command("weave --from o -o woven") == CommandResult {}
    expect picture_in("woven") == picture_in("raw.pgm")
  })
}

// The widest clusters have more views in a row than are written together.
table Clusters | across: Int | down: Int {
  tall         | 3           | 5
  flat         | 4           | 3
  very_wide    | 35          | 3
}

test "both commands keep across and down apart, at any offset and depth" (
  offsets: [u8; 2],
  color: Color,
  depth: Depth,
) with scenarios {
  set_time_limit(120s)
  clusters = each(Clusters.all)
  (across, down) = (clusters.across, clusters.down)
  (left, top) = (Int(offsets[0]) % across, Int(offsets[1]) % down)
  complete = Shape { width: 4 * across, height: 3 * down, color, max_value: depth.max_value }
  shape = Shape { ..complete, width: left + complete.width + 2, height: top + complete.height + 1 }
  raw = noise(shape, 1)
  on_machine(() => {
    write_file("raw", raw.file)
    write_file(
      "white",
      white_wall(gray(shape.width, shape.height), lenses(across, left), lenses(down, top)).file,
    )
    expect run_command("refocus raw white -o o --reach 0").stdout
      .starts_with("spacing: {across}x{down}\noffset: {left},{top}\n")
    expect picture_in("o/views/view-01-{(across - 1).zero_pad(2)}.{color.extension}") == paint(
      Shape { ..complete, width: 4, height: 3 },
      (x, y, c) => sample_at(raw, left + x * across + across - 1, top + y * down + 1, c),
    )

    expect run_command("weave --from o -o woven") == CommandResult {}
    expect picture_in("woven") == paint(complete, (x, y, c) => sample_at(raw, left + x, top + y, c))
  })
}

// A 16-bit color frame with a comment in its header, and 8 by 5 clusters of 5 by 3 at offset 2,1.
const take3: [u8] = embed "take3.ppm"

test "a woven frame has just the complete clusters, and can be refocused again" with scenarios {
  on_machine(() => {
    write_file("raw.ppm", take3)
    write_file("white.pgm", lettered(tiled(["@((@P", "@((@P", "d<<dz"], 45, 17)))
    write_file("cropped.pgm", lettered(tiled(["(@P@(", "<dzd<", "(@P@("], 40, 15)))
    ran = run_command("refocus raw.ppm white.pgm --out out --area 5,1,3,3 --min-brightness 60")
    expect ran.exit_code == 0 and ran.stdout == """
      spacing: 5x3
      offset: 2,1
      views: 15 of 8x5 pixels
      bright views: 5
      area: 5,1,3,3
      focus: -5 (tried -10 to 10)

      """

    expect run_command("weave --from out --out woven.ppm") == CommandResult {}
    raw = picture_in("raw.ppm")
    expect read_file_bytes("woven.ppm")
      == paint(
        Shape { ..raw.shape, width: 40, height: 15 },
        (x, y, c) => sample_at(raw, x + 2, y + 1, c),
      ).file

    again =
      run_command("refocus woven.ppm cropped.pgm --out again --area 0,1,3,3 --min-brightness 45")
    expect again.exit_code == 0 and again.stdout == """
      spacing: 5x3
      offset: 0,0
      views: 15 of 8x5 pixels
      bright views: 11
      area: 0,1,3,3
      focus: 4 (tried -10 to 10)

      """

    before = tree_of("out")
    expect run_command("weave --from out --out out/refocused.ppm")
      == refusal(2, "out/refocused.ppm is where the results are, so choose another --out")
    expect tree_of("out") == before
  })
}

fn expect_unweavable(reason: Str) {
  expect run_command("weave --from o -o woven") == refusal(1, "can't weave o: {reason}")
  expect not io.exists("woven")
}

test "weave refuses a folder that was tampered with, and won't write over it" with scenarios {
  with_tool(() => {
    expect run_command("refocus a.ppm small.ppm -o o").exit_code == 0
    view = "o/views/view-02-01.ppm"
    expect run_command("weave --from o -o {view}")
      == refusal(2, "{view} is where the results are, so choose another --out")

    write_file(view, noise(small, 1).file)
    expect_unweavable("view-02-01.ppm differs from the first view in size, color or depth")
    write_file(view, "P6 3 2 4095\n")
    expect_unweavable("view-02-01.ppm: it ends before its last pixel")
    io.remove("o/views/view-02-01.ppm")
    expect_unweavable("view-02-01.ppm is missing")
    write_file("o/report.txt", "spacing: 1000000000x1000000000\n")
    expect_unweavable("view-00-03.ppm is missing")
    write_file("o/report.txt", "spacing: 0x3\n")
    expect_unweavable("its report.txt has no spacing")
    io.remove("o/report.txt")
    expect_unweavable("it has no report.txt, so no run has finished there")
  })
}

test "weave refuses a report that ends in the middle of its spacing" with scenarios {
  with_tool(() => {
    write_file("tall", white_wall(gray(12, 48), lenses(3, 0), lenses(12, 0)).file)
    expect run_command("refocus tall tall -o o --reach 0").stdout.starts_with("spacing: 3x12\n")
    write_file("o/report.txt", "spacing: 3x1")
    expect_unweavable("its report.txt has no spacing")
  })
}

test "weave refuses whole views that have no report" with scenarios {
  on_machine(() => {
    io.make_folders("cut/views")
    for view in ["00-00", "00-01", "01-00", "01-01"] {
      write_file("cut/views/view-{view}.pgm", "P5\n2 2\n255\nabcd")
    }

    before = listing(".")
    expect run_command("weave --from cut --out woven.pgm")
      == refusal(1, "can't weave cut: it has no report.txt, so no run has finished there")
    expect listing(".") == before
  })
}

test "a run that's cut short can't be woven into a mix of two frames" with scenarios {
  with_tool(() => {
    expect run_command("refocus a.ppm small.ppm -o o --reach 0").exit_code == 0
    var has_finished = false
    simulate(() => {
      has_finished = run_command("refocus b.ppm small.ppm -o o --reach 0").exit_code == 0
    })

    woven = run_command("weave --from o -o woven")
    if woven.exit_code != 0 and not has_finished {
      expect woven
        == refusal(1, "can't weave o: it has no report.txt, so no run has finished there")
    } else if has_finished or picture_in("woven") != complete_clusters(picture_in("a.ppm")) {
      expect picture_in("woven") == complete_clusters(picture_in("b.ppm"))
    }
  })
}

test "weave refuses a view that changes midway" with scenarios {
  set_time_limit(120s)
  with_tool(() => {
    io.make_folders("o/views")
    write_file("o/report.txt", "spacing: 2x1\n")
    write_file("o/views/view-00-00.ppm", noise(wide, 1).file)
    write_file("o/views/view-00-01.ppm", noise(wide, 2).file)
    view: Path = "o/views/view-00-0{each(0, 1)}.ppm"
    expect_change_is_refused("weave --from o -o woven", view, noise(wide, 3), ["woven"])
  })
}
