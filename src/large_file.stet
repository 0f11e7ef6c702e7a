// Saves a large file all or nothing and durably, as `io.save_or_print` does, but from all cores.
//
// The disk takes longer than all the rest, and left to itself it would only start at the final
// sync. So the file is also synced over and over while it's written.
import cores
import io
import system { Disk }
import tasks

// The system keeps a write in fewer and larger pages if it starts at a multiple of its size.
const piece_bytes = 512 * 1024

// A second sync keeps the disk busy while the first one ends.
const syncs_at_once = 2

// `fill` is given a piece of the file to fill in, and where that starts. `confirm` is called after
// the last piece, and if it fails the old file stays.
pub fn save<E: Copy>(
  path: Path,
  size: Size,
  fill: concurrent fn(Size, edit [u8]) fails E | io.Error,
  confirm: fn() fails E | io.Error,
) {
  starts = List.filled_by(size.ceil_div(piece_bytes), i => i * piece_bytes)

  // A link may lead to standard output, which like a pipe has to be written in order.
  if size <= piece_bytes or (io.stat_no_follow(path)?.kind else :file) is not :file {
    return io.save_or_print(path, add => {
      for batch in starts.chunks(2 * cores.count()) {
        for piece in cores.map(batch, start => piece_at(start, size, fill)) { add(piece) }
      }

      confirm()
    })
  }

  with_draft(path, file => while_syncing(file, () => {
    _ = cores.map(starts, start => file.write_at(start, piece_at(start, size, fill)))
    confirm()
  }))
}

fn piece_at<E>(start: Size, size: Size, fill: fn(Size, edit [u8]) fails E) -> List<u8> {
  var piece = List.filled(min(piece_bytes, size - start), u8(0))
  fill(start, edit piece)
  piece
}

// These are the steps of `io.save_with`, which doesn't lend its file to other cores.
fn with_draft<E>(path: Path, write: fn(io.File) fails E | io.Error) {
  name = path.name() else fail io.error(path, :invalid)
  folder = match Disk.open_to_change(:path(path)) {
    :ok(handle) => handle
    :failed(reason) => fail io.error(path, reason)
  }

  draft = match Disk.draft(folder, name.bytes, :writable, none) {
    :ok(handle) => io.File.of(handle, path.display())
    :failed(reason) => fail io.error(path, reason)
  }

  {
    write(draft)
    draft.sync()
    match Disk.publish(draft.handle, false, false) {
      :done => {}
      :failed(reason) => fail draft.error(reason)
      else => fail draft.error(:other)
    }
  } catch e {
    // `e` is the failure to report.
    _ = Disk.unlink(draft.handle)
    draft.close() catch _ {}
    fail e
  }

  io.sync_parent(path)
}

shared port Writing = Progress { finish, is_finished }
type Progress { has_finished: Bool = false }
fn Progress.finish(edit self) { @has_finished = true }
fn Progress.is_finished(self) -> Bool { @has_finished }

fn while_syncing<E>(file: io.File, write: fn() fails E | io.Error) {
  with Writing = Progress {} {
    _ = tasks.all(
      () => {
        write()
        Writing.finish()
      },
      () => tasks.map_index(syncs_at_once, _ => while not Writing.is_finished() { file.sync() }),
    )
  }
}
