// A picture that's read a piece at a time, so that a large one is never in memory.
import cores
import io
import system { Disk }
import ./picture { Damaged, Header, Shape, has_sample_too_high, read_header }

pub type Source { pub readonly shape: Shape, pub readonly header_size: Size, store: Store }

// A file comes with the state that it had when it was opened.
type Store = memory(List<u8>) | file(io.File, io.Stat)

// Tells a failure to read the input from a failure to write the output.
pub data Unreadable { error: io.Error }

// Nearly every header fits in this many bytes. A file that's no longer is simply read whole.
const first_read_bytes = 4096

// A picture is read a row at a time. With shorter rows than this, it's quicker to read it whole.
const min_row_bytes = 512

// This many bytes stay in a core's cache from being read to being used.
const piece_bytes = 128 * 1024

// With `is_checked`, a large file isn't read through for samples that are too high.
pub fn open(path: Path, is_checked: Bool = false) -> Source fails Damaged | Unreadable {
  {
    // A pipe can only be read once, and in order.
    is_large_file =
      io.stat(path) is some(found) and found.kind is :file and found.size > first_read_bytes
    if is_large_file { open_file(io.open(path), is_checked) } else { of_bytes(io.read(path)) }
  } catch io.Error(error) {
    fail Unreadable { error }
  }
}

pub fn of_file(take file: io.File) -> Source {
  if file.size() > first_read_bytes { open_file(file, is_checked: false) } else { load(file) }
}

// Unlike `of_file`, this keeps no file open.
pub fn load(file: io.File) -> Source { of_bytes(file.read_all()) }

pub fn of_bytes(take bytes: List<u8>) -> Source fails Damaged {
  header = read_header(bytes, bytes.size)
  if has_sample_too_high(bytes[header.size..], header.shape) { fail :sample_too_high }
  Source { shape: header.shape, header_size: header.size, store: :memory(bytes) }
}

fn open_file(take file: io.File, is_checked: Bool) -> Source {
  stat = file.stat()
  header = header_of(file, stat.size) catch Damaged(damage) {
    // Parts of two good pictures may look like a damaged one.
    fail_if_size_or_time_changed(file, stat)
    fail damage
  }

  if header.shape.row_bytes() < min_row_bytes { return load(file) }

  source = Source { shape: header.shape, header_size: header.size, store: :file(file, stat) }
  if is_checked or source.shape.allows_any_sample() { return source }
  source.check_samples() catch Damaged(damage) {
    source.fail_if_changed()
    fail damage
  }

  source
}

fn header_of(file: io.File, file_size: Size) -> Header {
  var size: Size = first_read_bytes
  loop {
    start = file.read_exact(0, min(size, file_size)) else fail file.error(:changed)
    return read_header(start, file_size) catch damage {
      if damage is not :bad_header or size >= file_size { fail damage }
      size *= 16  // Comments can make a header any length.
      continue
    }
  }
}

fn Source.check_samples(self) {
  size = @shape.row_bytes() * @shape.height
  shares = List.filled_by(cores.count(), share => share)
  _ = cores.map(shares, share => {
    var buffer = List.filled(piece_bytes, u8(0))
    for at in share * piece_bytes..size by shares.size * piece_bytes {
      edit piece = buffer[..min(piece_bytes, size - at)]
      @read_at(@header_size + at, edit piece)
      if has_sample_too_high(piece, @shape) { fail Damaged.sample_too_high }
    }
  })
}

// Whether every read so far has agreed with `file`. A proof can't know that nobody else writes the
// file, so this is the condition of each claim about what's made from a picture.
pub spec fn Source.holds(self, file: [u8]) -> Bool {
  every Source.read_at(from, at, bytes) returned _ {
    not identical(from, self) or is_part_of(file, at, bytes)
  }
}

spec fn is_part_of(file: [u8], at: Int, bytes: [u8]) -> Bool {
  every i, byte in bytes { file.get(at + i) == byte }
}

// One byte of the pixel at x, y, if the picture's file is `file`.
pub spec fn Source.byte(self, file: [u8], x: Int, y: Int, byte: Int) -> u8 {
  file.get(@header_size + y * @shape.row_bytes() + x * @shape.pixel_bytes() + byte) else 0
}

pub spec fn Source.sample(self, file: [u8], x: Int, y: Int, channel: Int) -> Int {
  claim 0 <= result <= 65_535

  if not @shape.is_deep() { return @byte(file, x, y, channel) }
  256 * Int(@byte(file, x, y, 2 * channel)) + @byte(file, x, y, 2 * channel + 1)
}

// Fills `bytes` with the pixels from x, y on, as the file has them.
pub fn Source.read(self, x: Size, y: Size, edit bytes: [u8]) fails Unreadable {
  claim every file: List<u8> {
    if succeeds and @holds(file) {
      every i in 0..bytes.size { bytes[i] == @byte(file, x, y, i) }
    }
  }

  @read_at(@header_size + y * @shape.row_bytes() + x * @shape.pixel_bytes(), edit bytes)
}

fn Source.read_at(self, at: Size, edit bytes: [u8]) fails Unreadable {
  // So `holds` is true of a picture in memory, and of one that the disk gives back unchanged.
  claim if succeeds and @store is :memory(whole) { is_part_of(whole, at, bytes) }
  claim every file: List<u8> {
    if succeeds and @store is :file(_, _) and is_on_disk(file) { is_part_of(file, at, bytes) }
  }

  match @store {
    :memory(whole) => bytes.copy_from(whole[at..at + bytes.size])
    :file(file, _) => {
      // On a disk in memory, `file.read_at` takes many times as long as this for a short read.
      var done: Size = 0
      while done < bytes.size {
        match Disk.read_at(file.handle, at + done, edit bytes[done..]) {
          :ok(0) => fail Unreadable { error: file.error(:changed) }
          :ok(size) => done += size
          :failed(reason) => fail Unreadable { error: file.error(reason) }
        }
      }
    }
  }
}

spec fn is_on_disk(file: [u8]) -> Bool {
  every Disk.read_at(_, at, into) returned outcome {
    if outcome is :ok(size) { is_part_of(file, at, into[..size.clamp(0, into.size)]) }
  }
}

// Call this after the last read, so that pieces of two pictures don't pass for one.
pub fn Source.fail_if_changed(self) fails Unreadable {
  if @store is :file(file, at_first) { fail_if_size_or_time_changed(file, at_first) }
}

// It looks at the open file, so one that's just renamed or replaced is still the same.
fn fail_if_size_or_time_changed(file: io.File, at_first: io.Stat) fails Unreadable {
  now = file.stat() catch error { fail Unreadable { error } }
  if now != at_first { fail Unreadable { error: file.error(:changed) } }
}
