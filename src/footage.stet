// A shot's frames. There are too many to keep open, so each is checked once, and is opened again
// whenever it's needed.
import file_details
import io
import system { FsError }
import unix { Metadata }
import ./picture { Damaged, Shape }
import ./source { Source, Unreadable }

// `metadata` is from just before the check.
pub type Frame { pub readonly path: Path, pub readonly shape: Shape, metadata: Metadata }

pub fn check(path: Path) -> Frame fails Damaged | Unreadable {
  metadata = metadata_at(path)
  if metadata.kind is :folder { fail unreadable(path, :is_folder) }
  if metadata.kind is not :file { fail unreadable(path, :not_file) }
  Frame { path, shape: open_if_same(path, metadata, is_checked: false).shape, metadata }
}

// What's read from the picture can only be trusted after `fail_if_changed`.
pub fn Frame.open(self) -> Source fails Unreadable {
  claim if succeeds { result.shape == @shape }
  claim if succeeds {
    any source.open(path) returned opened { path == @path and identical(opened, result) }
  }

  @fail_if_changed()  // It may be a pipe by now, which would never end.
  opened = open_if_same(@path, @metadata, is_checked: true) catch Damaged(_) {
    fail unreadable(@path, :changed)
  }

  if opened.shape != @shape { fail unreadable(@path, :changed) }
  opened
}

pub fn Frame.fail_if_changed(self) fails Unreadable {
  fail_if_touched_or_replaced(@path, @metadata)
}

fn open_if_same(path: Path, at_first: Metadata, is_checked: Bool) -> Source
    fails Damaged | Unreadable {
  opened = source.open(path, is_checked) catch Damaged(damage) {
    // A good picture that's half written looks damaged.
    fail_if_touched_or_replaced(path, at_first)
    fail damage
  }

  fail_if_touched_or_replaced(path, at_first)
  opened
}

// A frame is opened again by its path, so that has to lead to the same file, untouched.
fn fail_if_touched_or_replaced(path: Path, at_first: Metadata) fails Unreadable {
  now = metadata_at(path)

  // `changed` shows even a write that puts `modified` back. But it also moves when the file gains
  // or loses a hard link, which an earlier shot's picture may be.
  is_same = now.is_same_file(at_first)
    and now.size == at_first.size
    and now.modified == at_first.modified
    and (now.changed == at_first.changed or now.links != at_first.links)
  if not is_same { fail unreadable(path, :changed) }
}

fn metadata_at(path: Path) -> Metadata fails Unreadable {
  found = file_details.metadata(path, follow: true) catch error { fail Unreadable { error } }
  found else fail unreadable(path, :missing)
}

fn unreadable(path: Path, reason: FsError) -> Unreadable {
  Unreadable { error: io.error(path, reason) }
}
