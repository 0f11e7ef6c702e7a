// The refocus command: its results, its options and the pictures that it refuses.
import io
import server/scenarios { CommandResult, read_file, run_command, write_file }
import /src/autofocus { Area }
import /src/exposure { Percent }
import /src/main { on_machine }
import /src/picture { Color, Picture, Shape }
import /src/samples { Depth, gray, lenses, noise, paint, sample_at, unpicked, white_wall }
import /src/unpick { Choices }
import ./helpers {
  Camera, expect_change_is_refused, letters_camera, lifted, listing, overexposed, picture_in,
  refocus_summary, refusal, wide, with_tool, write_letters,
}

test "refocus writes every view, the refocused picture and a report" with scenarios {
  with_tool(() => {
    summary = """
      spacing: 5x5
      offset: 0,0
      views: 25 of 24x10 pixels
      bright views: 9
      area: 3,3,6,4
      focus: -3 (tried -10 to 10)

      """
    expect run_command("refocus raw.pgm white.pgm --out o --area 3,3,6,4")
      == CommandResult { stdout: summary }
    expect (read_file("o/report.txt") else "").starts_with(summary)
    expect io.list_names("o/views").size == 25

    raw = picture_in("raw.pgm")
    expect picture_in("o/views/view-00-04.pgm")
      == paint(gray(24, 10), (x, y, _) => sample_at(raw, 5 * x + 4, 5 * y, 0))
    choices = Choices { area: Area { x: 3, y: 3, width: 6, height: 4 } }
    expect picture_in("o/refocused.pgm")
      == unpicked(raw, picture_in("white.pgm"), choices).refocused
  })
}

test "the options set the range and the darkest view, and a warning goes to stderr" with scenarios {
  with_tool(() => {
    ran = run_command("refocus raw.pgm white.pgm -o o -a 3,3,6,4 --reach 2 --min-brightness 40")
    expect ran.exit_code == 0 and ran.stdout.contains("bright views: 13\n")
    expect ran.stdout.ends_with("focus: -2 (tried -2 to 2)\n")
    expect ran.stderr.starts_with("unpick: warning: ")
  })
}

test "bad input is explained, and nothing is written" with scenarios {
  with_tool(() => {
    write_file("notes", "hello")
    expect run_command("refocus x white.pgm -o o") == refusal(2, `"x": no such file or folder`)
    expect run_command("refocus raw.pgm notes -o o")
      == refusal(1, "notes: it isn't a binary PGM or PPM picture")
    expect run_command("refocus raw.pgm small.ppm -o o")
      == refusal(1, "the raw frame is 120x50, but the white picture is 11x9")
    expect run_command("refocus white.pgm raw.pgm -o o")
      == refusal(1, "the white picture can't be used: it shows no regular grid of bright spots")
    expect run_command("refocus raw.pgm white.pgm -o o -a 20,0,5,5")
      == refusal(1, "the area doesn't fit in a view, which is 24x10")
    for option in [
      "-a 1,2,3", "-a 1,2,0,4", "--area=-1,2,3,4", "--reach=-1", "--min-brightness 0",
    ] {
      expect run_command("refocus raw.pgm white.pgm -o o {option}").exit_code == 2
    }

    expect not io.exists("o")
  })
}

test "a sample that's exactly halfway goes up" with scenarios {
  // The nine views have 560 / 104 times the light of the brightest. 525 over that is 97.5.
  (dim, rim, middle) = ("(".repeat(36), "(((777(((".repeat(4), "(((7U7(((".repeat(4))
  raw = "{dim.repeat(3)}{rim}{middle}{rim}{dim.repeat(3)}".repeat(3)
  white = "{"6<6".repeat(12)}{"<h<".repeat(12)}{"6<6".repeat(12)}".repeat(9)
  on_machine(() => {
    write_file("raw.pgm", "P5\n36 27\n255\n{raw}")
    write_file("white.pgm", "P5\n36 27\n255\n{white}")
    expect run_command("refocus raw.pgm white.pgm --out out --reach 0").stdout
      == refocus_summary(Camera { width: 12, height: 9 })
    expected = paint(gray(12, 9), (x, y, _) => if x % 3 == 1 and y % 3 == 1 { 98 } else { 67 })
    expect picture_in("out/refocused.pgm") == expected

    again = "refocus out/refocused.pgm out/refocused.pgm --out check --reach 0 --black-level 97"
    expect run_command(again)
      == CommandResult { stdout: refocus_summary(Camera { width: 4, height: 3, bright_views: 1 }) }

    expect run_command("shot raw.pgm --white white.pgm --out out --reach 0").exit_code == 0
    expect picture_in("out/shot-000001.pgm") == expected

    // Each of the 12 bright samples is 31 above its four neighbors.
    for report_name in ["report.txt", "shot.txt"] {
      expect io.read_text("out/{report_name}").ends_with(" {12 * 4 * 31 * 31}  chosen\n")
    }
  })
}

test "the black level isn't counted as light" with scenarios {
  on_machine(() => {
    write_letters()
    io.make_folders("old")
    write_file("old/report.txt", "spacing: 5x5\noffset: 0,0\n")
    write_file("old/refocused.ppm", "P6\n1 1\n255\nabc")
    expect run_command("refocus raw.pgm white.pgm --out old --black-level 78") == CommandResult {
      stdout: refocus_summary(Camera { ..letters_camera, bright_views: 5 }, focus: 2, reach: 6),
    }

    expect picture_in("old/refocused.pgm").file.last_items(24)[..6] == [81, 88, 82, 100, 82, 100]

    expect run_command("refocus raw.pgm white.pgm --out old --black-level 79").stdout
      == refocus_summary(Camera { ..letters_camera, bright_views: 1 }, reach: 6)
    expect picture_in("old/refocused.pgm") == picture_in("old/views/view-01-01.pgm")

    before = listing("old")
    expect run_command("refocus raw.pgm white.pgm --out old --black-level {each(122, 65_535)}")
      == refusal(1, "no view of the white picture has any light above the black level")
    expect listing("old") == before
  })
}

test "a black level has to be in range, and both pictures on its scale" with scenarios {
  on_machine(() => {
    write_letters(raw_max: 127)
    expect run_command("refocus raw.pgm white.pgm --out o --black-level {each(1, 78)}")
      == refusal(1, "a black level can't fit both headers, whose largest values are 127 and 255")

    for level in ["-1", "65536", "1.5"] {
      expect run_command("refocus raw.pgm white.pgm --out o --black-level={level}").exit_code == 2
    }

    expect not io.exists("o")
    expect run_command("refocus raw.pgm white.pgm --out o --black-level 0")
      == CommandResult { stdout: refocus_summary(letters_camera, focus: 2, reach: 6) }
  })
}

// It leaves room in 16 bits for the pictures below, and enough contrast to find their grid.
type Lift = Int where 0 <= it <= 40_000

test "a black level that's added to both pictures is just added to the refocused one" (
  level: Lift,
  raw_color: Color,
  white_color: Color,
  seed: u64,
) with scenarios {
  raw = noise(Shape { width: 27, height: 16, color: raw_color, max_value: 9000 }, seed)
  white = white_wall(
    Shape { ..raw.shape, color: white_color, max_value: 20_000 },
    lenses(5, 1),
    lenses(3, 2),
  )

  on_machine(() => {
    for (out, added) in [("plain", 0), ("lifted", level)] {
      write_file("raw", lifted(raw, Shape { ..raw.shape, max_value: 65_535 }, added).file)
      write_file("white", lifted(white, Shape { ..white.shape, max_value: 65_535 }, added).file)
      option = if added > 0 { " --black-level {added}" } else { "" }
      expect run_command("refocus raw white -o {out} --reach 4{option}").exit_code == 0
    }

    // The report has the views that were used, their brightness, the scores and the focus.
    expect read_file("lifted/report.txt") == read_file("plain/report.txt")
    plain = picture_in("plain/refocused.{raw_color.extension}")
    expect picture_in("lifted/refocused.{raw_color.extension}") == lifted(plain, plain.shape, level)
  })
}

// A slow version of the picture at focus 0, for clusters of 3 by 3 at offset 0 that are all alike
// in a gray white picture. It's none if no view has any light.
fn plain_unshifted(raw: Picture, white: Picture, level: Int, min_percent: Int) -> Picture? {
  lights = List.filled_by(9, i => max(sample_at(white, i % 3, i / 3, 0) - level, 0))
  most = try lights.max()
  if most == 0 { return none }
  used = List.filled_by(9, i => i).filter(i => 100 * lights[i] >= min_percent * most)
  light = used.sum(i => lights[i])
  shape = Shape { ..raw.shape, width: raw.shape.width / 3, height: raw.shape.height / 3 }
  paint(shape, (x, y, c) => {
    total = used.sum(i => sample_at(raw, 3 * x + i % 3, 3 * y + i / 3, c) - level)
    rounded = (2 * total * most + light).floor_div(2 * light)
    (rounded + level).clamp(0, shape.max_value)
  })
}

test "any black level gives the picture of a plain version, though samples are below it" (
  level: u8,
  min_percent: Percent,
  color: Color,
  seed: u64,
) with scenarios {
  raw = noise(Shape { ..gray(18, 12), color }, seed)
  white = white_wall(gray(18, 12), lenses(3, 0), lenses(3, 0))
  on_machine(() => {
    write_file("raw", raw.file)
    write_file("white", white.file)
    options = "--reach 0 --black-level {level} --min-brightness {min_percent}"
    ran = run_command("refocus raw white -o o {options}")
    if plain_unshifted(raw, white, level, min_percent) is some(expected) {
      expect ran.exit_code == 0 and picture_in("o/refocused.{color.extension}") == expected
    } else {
      expect ran.exit_code == 1 and ran.stderr.contains("black level") and not io.exists("o")
    }
  })
}

test "an overexposed white picture gets a warning, and the same results" with scenarios {
  on_machine(() => {
    write_letters()
    expect run_command("refocus raw.pgm white.pgm --out good").stderr == ""
    write_letters(white_max: 122)
    expect run_command("refocus raw.pgm white.pgm --out o") == CommandResult {
      stdout: refocus_summary(letters_camera, focus: 2, reach: 6),
      stderr: overexposed,
    }

    expect read_file("o/report.txt") == read_file("good/report.txt")
    expect picture_in("o/refocused.pgm") == picture_in("good/refocused.pgm")

    at_end = "the area is sharpest at the end of the range, so a larger --reach may do better"
    expect run_command("refocus raw.pgm white.pgm --out o --reach 2").stderr
      == "{overexposed}unpick: warning: {at_end}\n"
  })
}

test "the warning comes just when over 1% of the complete clusters' samples are at the top" (
  color: Color,
  depth: Depth,
  has_clipped_edges: Bool,
) with scenarios {
  // There are 10 by 4 clusters of 5 by 5 at offset 3,4, so 1% is 10 samples for each channel.
  shape = Shape { width: 56, height: 27, color, max_value: depth.max_value }
  excess = each(0, 1)
  wall = white_wall(Shape { ..shape, max_value: shape.max_value - 1 }, lenses(5, 3), lenses(5, 4))
  white = paint(shape, (x, y, c) => {
    is_complete = 3 <= x < 53 and 4 <= y < 24
    nth = ((y - 4) / 5 * 10 + (x - 3) / 5) * color.channels + c
    is_clipped = if is_complete { nth < 10 * color.channels + excess } else { has_clipped_edges }
    is_middle = x % 5 == 0 and y % 5 == 1
    if is_middle and is_clipped { shape.max_value } else { sample_at(wall, x, y, c) }
  })

  on_machine(() => {
    write_file("raw", paint(gray(56, 27), (_, _, _) => 255).file)  // This one doesn't count.
    write_file("white", white.file)
    ran = run_command("refocus raw white -o o --reach 0")
    expect ran.exit_code == 0 and ran.stdout.starts_with("spacing: 5x5\noffset: 3,4\n")
    expect ran.stderr == if excess > 0 { overexposed } else { "" }
  })
}

test "refocus refuses an input that changes midway" with scenarios {
  set_time_limit(120s)
  with_tool(() => {
    write_file("raw", noise(wide, 1).file)
    write_file("white", white_wall(wide, lenses(3, 0), lenses(3, 0)).file)
    arguments = "refocus raw white -o o --reach 1"
    outputs: [Str] = ["o/refocused.ppm", "o/report.txt"]

    // Parts of two good pictures may look like a damaged one, or like a rotated grid.
    match each(0..3) {
      0 => expect_change_is_refused(arguments, "raw", noise(wide, 2), outputs)
      1 => expect_change_is_refused(
        arguments,
        "raw",
        noise(Shape { ..wide, height: 10 }, 2),
        outputs,
      )
      else => {
        moved = white_wall(wide, lenses(3, 1), lenses(3, 0))
        expect_change_is_refused(arguments, "white", moved, outputs)
      }
    }
  })
}
