import ./autofocus { Area }
import ./picture { Picture }
import ./samples { gray, lenses, paint, planned, sample_at, two_walls, unpicked, white_wall }
import ./unpick { Choices, develop }

fn report_of(raw: Picture, white: Picture, choices: Choices) -> Text {
  plan = planned(raw, white, choices)
  full(plan, develop(plan))
}

test "the whole report" {
  white = white_wall(gray(16, 11), lenses(3, 1), lenses(3, 2))

  // One point of light, which is one pixel farther right in each column of views.
  raw = paint(gray(16, 11), (x, y, _) => {
    is_lit = x > 0 and (x - 1) / 3 == 1 + (x - 1) % 3 and y >= 2
    if is_lit { sample_at(white, x, y, 0) } else { 0 }
  })

  choices = Choices { area: Area { x: 0, y: 1, width: 5, height: 1 }, reach: 2 }
  expect report_of(raw, white, choices) == """
    spacing: 3x3
    offset: 1,2
    views: 9 of 5x3 pixels
    bright views: 5
    area: 0,1,5,1
    focus: 2 (tried -2 to 2)

    Each view's brightness, in percent of the brightest. Those in brackets were left out.
     [29]  64  [29]
      64  100   64
     [29]  64  [29]

    focus  sharpness
       -2      57370
       -1      31610
        0      31610
        1      31610
        2     130050  chosen

    """
}

type AnySpacing = Int where 3 <= it <= 24

test "a report gives its run's spacing, and no other wherever it's cut" (
  x: AnySpacing,
  y: AnySpacing,
) {
  white = white_wall(gray(3 * x, 3 * y), lenses(x, 0), lenses(y, 0))
  text = report_of(white, white, Choices { reach: 0 })
  expect spacing_in(text) == Spacing { x, y }
  for size in 0..text.size {
    if spacing_in(text.first_bytes(size)) is some(found) { expect found == Spacing { x, y } }
  }
}

fn warning_for(raw: Picture, reach: Int) -> Text {
  white = white_wall(raw.shape, lenses(5, 0), lenses(5, 0))
  copy (focus_warning(unpicked(raw, white, Choices { reach }).search) else "")
}

test "a doubtful focus comes with a warning" {
  expect warning_for(two_walls(4, 4, 1), 9) == ""
  expect warning_for(two_walls(4, 4, 1), 0) == ""
  expect warning_for(paint(gray(120, 50), (_, _, _) => 9), 3).contains("equally sharp")
  expect warning_for(two_walls(5, 5, 1), 3).contains("--reach")
  expect warning_for(two_walls(-5, -5, 1), 3).contains("--reach")
}
