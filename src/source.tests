import system { FakeDisk }
import ./samples { gray, noise }

with Fs, Disk, FileInfo, FileControl = FakeDisk.new()

fn opened(take bytes: List<u8>) -> Source {
  Fs.files["picture"] = bytes
  open("picture")
}

test "a piece is read from a small file or a large one" {
  width = each(10, 1000)
  image = noise(Shape { width, height: 3, color: :rgb, max_value: 4095 }, 1)
  source = opened(image.file)
  var piece = List.filled(12, u8(0))
  source.read(width - 2, 2, edit piece)
  expect source.shape == image.shape and piece == image.file.last_items(12)
}

test "a header may go past the first read, and be cut anywhere by it" {
  comment = "x".repeat(each(first_read_bytes - 16..first_read_bytes) + each(0, 70_000))
  expect opened(concat(["P5#{comment}\n12 10 255\n", "a".repeat(120)])).shape == gray(12, 10)
}

test "damage is found in a large file, up to its last byte" {
  start = "P5 1000 300 97\n{"a".repeat(299_999)}"
  expect opened(concat([start, "a"])).shape.height == 300
  expect opened(concat([start, "b"])) fails Damaged.sample_too_high
  expect opened(concat([start, ""])) fails Damaged.truncated
  expect opened(concat([start, "aa"])) fails Damaged.trailing_bytes
  expect opened(concat(["P5#", start])) fails Damaged.bad_header
}

test "a file that changes while it's open is refused" {
  source = opened(noise(gray(1000, 10), 1).file)
  source.fail_if_changed()

  io.open_to_write("picture").resize(5000)
  var row = List.filled(100, u8(0))
  expect source.read(0, 9, edit row) fails Unreadable { error: io.Error { reason: :changed, .. } }
  expect source.fail_if_changed() fails Unreadable { error: io.Error { reason: :changed, .. } }
}
