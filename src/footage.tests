import system { FakeDisk }
import tasks
import ./samples { gray, noise }

with Fs, Disk, FileInfo, FileControl = FakeDisk.new()

// The narrow one is read whole, and the wide one a piece at a time.
fn any_shape() -> Shape { gray(each(10, 1000), 10) }

fn checked(shape: Shape) -> Frame {
  io.save("frame", noise(shape, 1).file)
  frame = check("frame")
  _ = tasks.sleep(1s)  // A change within one tick of the disk's clock can't be seen.
  frame
}

test "a frame opens again and again, whatever hard links it gets" {
  shape = any_shape()
  frame = checked(shape)
  expect frame.shape == shape and frame.open().shape == shape
  file_details.make_hard_link("frame", "link")
  expect frame.open().shape == shape
}

type Change = written | written_with_old_time | replaced | reshaped | cut | removed | piped

test "a frame that has changed since its check is refused" {
  shape = any_shape()
  frame = checked(shape)
  other = noise(shape, 2).file
  change = each(Change.all)
  match change {
    :written | :written_with_old_time => io.open_to_write("frame").write_at(0, other)
    :replaced => io.save("frame", other)
    :reshaped => io.save("frame", noise(gray(10, 1000), 1).file)
    :cut => io.open_to_write("frame").resize(50)
    :removed | :piped => io.remove("frame")
  }

  if change is :piped { file_details.make_pipe("frame", 0o600) }
  if change is :written_with_old_time {
    file_details.set_times("frame", frame.metadata.modified, frame.metadata.accessed)
  }

  refusal = unreadable("frame", if change is :removed { :missing } else { :changed })
  expect frame.open() fails Unreadable { error: refusal.error }
  expect frame.fail_if_changed() fails Unreadable { error: refusal.error }
}

test "a frame has to be an ordinary file that holds a picture" {
  io.make_folders("folder")
  file_details.make_pipe("pipe", 0o600)
  io.save("short", "P5 2 2 255\nabc")
  expect check("folder") fails Unreadable { error: io.Error { reason: :is_folder, .. } }
  expect check("pipe") fails Unreadable { error: io.Error { reason: :not_file, .. } }
  expect check("nothing") fails Unreadable { error: io.Error { reason: :missing, .. } }
  expect check("short") fails Damaged.truncated

  io.save("bright", "P5 1000 30 97\n{"a".repeat(29_999)}b")
  expect check("bright") fails Damaged.sample_too_high
}
