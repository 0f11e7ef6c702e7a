test "a name is 1 to 64 letters, digits, hyphens and underscores, and begins with neither mark" {
  for good in ["a", "7", "Z", "take3-b", "A001_C007", "a-", "a_", "x".repeat(64)] {
    expect ShotName.of(good) == good
  }

  for bad in ["", "-a", "_a", "a.b", "..", "a/b", "a b", " a", "a\n", "é", "aé", "x".repeat(65)] {
    expect ShotName.of(bad) is none
  }
}

expect report_file("Take3") == "Take3.txt"
expect picture_file("Take3", 0, :gray) == "Take3-000001.pgm"
expect picture_file("take3-b", 999_998, :rgb) == "take3-b-999999.ppm"

fn alike_name() -> ShotName {
  each("take", "take3", "Take3", "take3-", "take3-b", "take3-000001", "3", "x".repeat(64))
}

fn draft_of(file: Str) -> Text { ".{file}.92dbc71549c7fa69.saving~" }

test "a picture or its draft belongs to just its own name, however alike another is" {
  (name, other) = (alike_name(), alike_name())
  picture = picture_file(name, each(0, 999_998), each(Color.all))
  expect is_picture_of(other, picture) == (other == name)
  expect is_draft_of(other, draft_of(picture)) == (other == name)
  for file in [report_file(name), draft_of(report_file(name)), ".{picture}", "{picture}.bak"] {
    expect not is_picture_of(other, file) and not is_draft_of(other, file)
  }
}

expect respelled("take3", "TAKE3.txt") == "take3.txt"
expect respelled("Take3", "take3-000002.ppm") == "Take3-000002.ppm"

test "only a report or picture of the same letters is respelled" {
  expect respelled("take3", each("", "Take", "Take3-b.txt", "Take3.mov", "Takeé.txt")) is none
}
