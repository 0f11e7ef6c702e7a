// The refocus command on untidy or crooked white pictures. grid.tests tries many more of those.
import server/scenarios { CommandResult, run_command, write_file }
import /src/main { on_machine }
import /src/picture { Shape }
import /src/samples { gray, paint, soft_spot }
import ./helpers { Camera, lettered, listing, refocus_summary, refusal, tiled }

// Refocuses a gray white picture by itself, and expects clusters at offset 0 that are all bright.
fn expect_grid(shape: Shape, across: Int, down: Int, level: pure fn(Int, Int) -> F64) {
  white = paint(shape, (x, y, _) => level(x, y).round().to_int_clamped(0, 255))
  (width, height) = (shape.width / across, shape.height / down)
  summary = refocus_summary(Camera { across, down, width, height, bright_views: across * down })
  on_machine(() => {
    write_file("white.pgm", white.file)
    expect run_command("refocus white.pgm white.pgm --out out --reach 0")
      == CommandResult { stdout: summary }
  })
}

test "a wall that's 30% darker at the bottom gives the camera's offset" with scenarios {
  expect_grid(gray(18, 480), 6, 48, (x, y) => {
    (66.0 + 44.0 * soft_spot(6, 48, x, y)) * (1.0 - 0.3 * F64(y) / 480.0)
  })
}

test "odd columns that are 6% brighter aren't taken for the lenses" with scenarios {
  expect_grid(gray(144, 24), 24, 6, (x, y) => {
    (66.0 + 44.0 * soft_spot(24, 6, x, y)) * (1.0 + 0.06 * F64(x % 2))
  })
}

test "odd rows that are 3% brighter don't hide the lenses" with scenarios {
  expect_grid(gray(24, 150), 6, 15, (x, y) => {
    (66.0 + 44.0 * soft_spot(6, 15, x, y)) * (1.0 + 0.03 * F64(y % 2))
  })
}

test "lenses that really are 2 pixels apart are found" with scenarios {
  expect_grid(gray(16, 12), 2, 2, (x, y) => F64(60 + 30 * (x % 2) + 30 * (y % 2)))
}

test "four dark columns at the left don't hide the lenses" with scenarios {
  expect_grid(gray(320, 18), 32, 6, (x, y) => {
    if x < 4 { 33.0 } else { 84.0 + 38.0 * soft_spot(32, 6, x, y) }
  })
}

test "a flat frame gets focus 0, on a grid with stripes, side light and a border" with scenarios {
  // These are a cluster's rows, from its rim to its middle.
  rows: List<Text> = [
    "IE:2121;BJKMHD91010:AIILFC81010:@HHJEA80/0/9?FGID@70/"
      + "0/8>EEGB?6/./.7=CDFA>5....6<BBD@=4.-.-5;AAC?<4----49?",
    "`^RH78ETYcbe^\\PG68DRW`_c\\ZNE67CPV^]aZXMD56BOT\\[^XV"
      + "KC45AMRZY\\VTJB34?KPXWZTRH@34>JNUUWRPF?23=HLSRUPNE>12<FJQ",
    "lj]TCEQ`eomqjh[SBCO^cljogeYQ@BN\\`jhlecWO?ALZ^geibaUN"
      + ">@KX\\dcg`^SL=?IUYb`d]\\QJ<>GSW_^a[YOH;<FQU][^YWMG:;DOSZ",
  ]

  lit = List.filled_by(45, y => rows[min(y % 6, 5 - y % 6)] + "!!!!")
  on_machine(() => {
    write_file("flat.pgm", lettered(tiled(["P"], 110, 47)))
    write_file("white.pgm", lettered(tiled(["!"], 110, 2) + lit))
    warning = "the area is equally sharp at every focus, so mark one with more detail"
    summary = """
      spacing: 12x6
      offset: 5,2
      views: 72 of 8x7 pixels
      bright views: 42
      area: 0,0,8,7
      focus: 0 (tried -3 to 3)

      """
    expect run_command("refocus flat.pgm white.pgm --out out --reach 3 --black-level 33")
      == CommandResult { stdout: summary, stderr: "unpick: warning: {warning}\n" }
  })
}

fn expect_no_grid(rows: [Text], reason: Str) {
  on_machine(() => {
    write_file("white.pgm", lettered(rows))
    before = listing(".")
    expect run_command("refocus white.pgm white.pgm --out out")
      == refusal(1, "the white picture can't be used: {reason}")
    expect listing(".") == before
  })
}

test "a honeycomb is refused, and nothing is written" with scenarios {
  spot: List<Text> = [
    "((5@EE@5((",
    "(<LV[[VL<(",
    "8L[fkkf[L8",
    "AUeottoeUA",
    "DYhrwwrhYD",
    "AUeottoeUA",
    "8L[fkkf[L8",
    "(<LV[[VL<(",
    "((5@EE@5((",
  ]

  moved = spot.map(row => "{row[5..]}{row[..5]}")
  expect_no_grid(tiled(spot + moved, 80, 54), "its spots are staggered, as in a honeycomb")
}

test "lenses that are 7.5 pixels apart are refused, and nothing is written" with scenarios {
  two_spots: List<Text> = [
    "(8HOLA-(-ALOH8(",
    ">Wgmk`K.K`kmgW>",
    "HaqxujV8VjuxqaH",
    ">Wgmk`K.K`kmgW>",
    "(8HOLA-(-ALOH8(",
  ]

  expect_no_grid(tiled(two_spots, 90, 30), "its spots aren't a whole number of pixels apart")
}
