import ./samples { Depth, decode, noise, sample_at }

fn row_of(image: Picture, y: Int) -> List<u16> {
  channels = image.shape.color.channels
  List.filled_by(
    image.shape.row_samples(),
    i => u16(sample_at(image, i / channels, y, i % channels)),
  )
}

test "the format, worked by hand" {
  gray = decode(concat(["P5 2 2 255\n", [1, 2, 3, 4]]))
  expect gray.shape == Shape { width: 2, height: 2, color: :gray, max_value: 255 }
  expect row_of(gray, 1) == [3, 4]

  deep = concat(["P6\n1 1\n256\n", [1, 0, 0, 255, 0, 7]])
  expect row_of(decode(deep), 0) == [256, 255, 7]
  expect from_rows(decode(deep).shape, _ => [256, 255, 7]).file == deep
}

test "a header may have comments, and a first sample may look like a space or a comment" {
  expect row_of(decode("P5#a\n# b\r2\t#c\n1 255#d\n\n#".bytes), 0) == [10, 35]
  expect row_of(decode("P5 2 1 255 # ".bytes), 0) == [35, 32]
}

test "each kind of damage is named" {
  expect decode(each("", "P", "P2 1 1 255\n0", "\u{89}PNG").bytes) fails :unknown_format
  expect decode("P5 2 1 255\na".bytes) fails :truncated
  expect decode("P6 1073741824 1073741824 65535\n".bytes) fails :truncated
  expect decode("P5 1 1 255\nab".bytes) fails :trailing_bytes
  expect decode(each("P5 1 1 96\na", "P5 1 1 24928\naa").bytes) fails :sample_too_high
}

test "an impossible header is refused" {
  header = each(
    "P5",
    "P51 1 255\na",
    "P5 0 1 255\n",
    "P5 1 -1 255\na",
    "P5 1 1 0\na",
    "P5 1 1 65536\naa",
    "P5 1 1 255",
    "P5 1 1 255xa",
    "P5 1 1 # no end",
    "P5 99999999999999999999 1 255\na",
  )
  expect decode(header.bytes) fails :bad_header
}

test "what's written is read back" (width: u8, color: Color, depth: Depth, seed: u64) {
  shape = Shape { width: Int(width) + 1, height: 2, color, max_value: depth.max_value }
  image = noise(shape, seed)
  expect decode(image.file) == image
}

test "a damaged file is refused, or all its rows can be read" (at: u8, byte: u8?) {
  var file = copy "P6 #c\n2 1\n30000\nabcdefghijkl".bytes
  index = Int(at) % file.size
  if byte is some(changed) { file[index] = changed } else { file.truncate(index) }
  image = decode(file) catch _ { return }
  for y in 0..image.shape.height {
    expect row_of(image, y).all(sample => sample <= image.shape.max_value)
  }
}
