// Pictures in the binary Netpbm formats, PGM (P5) and PPM (P6).
//
// A file is a short text header and then its samples, row by row. A sample takes one byte, or two
// with the high one first if the header's largest value is over 255.
import cpu/simd512

// The bound only keeps a picture's size in bytes within an Int.
pub type Side = Int where 1 <= it <= 1 << 30
pub type MaxValue = Int where 1 <= it <= 65_535
pub type Channels = Int where 1 <= it <= 3
pub type PixelBytes = Int where 1 <= it <= 6

pub table Color | channels: Channels | magic: Str | extension: Str {
  gray          | 1                  | "P5"       | "pgm"
  rgb           | 3                  | "P6"       | "ppm"
}

pub data Shape { width: Side, height: Side, color: Color, max_value: MaxValue }

pub fn Shape.size_text(self) -> Text { "{@width}x{@height}" }

pub fn Shape.row_samples(self) -> Size { @width * @color.channels }

pub fn Shape.is_deep(self) -> Bool { @max_value > 255 }

pub fn Shape.pixel_bytes(self) -> PixelBytes {
  claim result == (if @color is :gray { 1 } else { 3 }) * (if @max_value < 256 { 1 } else { 2 })

  if @is_deep() { 2 * @color.channels } else { @color.channels }
}

pub fn Shape.row_bytes(self) -> Size { @width * @pixel_bytes() }

pub fn Shape.allows_any_sample(self) -> Bool { @max_value == 255 or @max_value == 65_535 }

pub fn Shape.header(self) -> Text { "{@color.magic}\n{@width} {@height}\n{@max_value}\n" }

pub fn Shape.file_size(self) -> Size { @header().size + @row_bytes() * @height }

pub type Picture { pub readonly shape: Shape, pub readonly file: List<u8> }

pub table Damaged | message: Str {
  unknown_format  | "it isn't a binary PGM or PPM picture"
  bad_header      | "its header has no valid width, height and largest value"
  truncated       | "it ends before its last pixel"
  trailing_bytes  | "it has more data after its last pixel"
  sample_too_high | "it has a sample above its header's largest value"
}

const spaces = ascii_set(" \t\r\n\u{b}\u{c}")
const digits = ascii_set("0123456789")
const line_ends = ascii_set("\r\n")

pub data Header { shape: Shape, size: Size }

// Checks the file's size against its header too. `file` may be only the start of it.
pub fn read_header(file: [u8], file_size: Size) -> Header fails Damaged {
  color = Color.all.first_where(each_color => file.starts_with(each_color.magic))
    else fail :unknown_format
  var at: Size = 2
  width = Side.of(read_number(file, edit at)) else fail :bad_header
  height = Side.of(read_number(file, edit at)) else fail :bad_header
  max_value = MaxValue.of(read_number(file, edit at)) else fail :bad_header

  // Just one space ends the header, since the first sample may look like another.
  skip_comment(file, edit at)
  if at >= file.size or not spaces.has(file[at]) { fail :bad_header }

  shape = Shape { width, height, color, max_value }
  raster_size = file_size - (at + 1)
  if raster_size < shape.row_bytes() * height { fail :truncated }
  if raster_size > shape.row_bytes() * height { fail :trailing_bytes }
  Header { shape, size: at + 1 }
}

pub fn has_sample_too_high(raster: [u8], shape: Shape) -> Bool {
  not shape.allows_any_sample() and highest(raster, shape.is_deep()) > shape.max_value
}

// Reads a number of the header, and the spaces and comments that have to come before it.
fn read_number(file: [u8], edit at: Size) -> Int fails Damaged {
  start = at
  while at < file.size and (file[at] == '#' or spaces.has(file[at])) {
    skip_comment(file, edit at)
    at = file.skip(at, spaces)
  }

  if at == start { fail :bad_header }
  first_digit = at
  at = file.skip(at, digits)
  file[first_digit..at].to_int() else fail :bad_header
}

fn skip_comment(file: [u8], edit at: Size) {
  if file.get(at) == '#' { at += file[at..].find_in_or_end(line_ends) }
}

simd fn highest(raster: [u8], is_deep: Bool) -> u16 {
  var found: u16 = 0
  if is_deep {
    for i in 0..raster.size / 2 { found = max(found, raster.load_be16(2 * i)) }
  } else {
    for byte in raster { found = max(found, u16(byte)) }
  }

  found
}

// Counts the samples that equal the header's largest value.
pub simd fn count_clipped(raster: [u8], shape: Shape) -> Int {
  simd512.enable()
  var count = 0
  if shape.is_deep() {
    for i in 0..raster.size / 2 {
      count += Int(raster.load_be16(2 * i) == u16(shape.max_value))
    }
  } else {
    for byte in raster { count += Int(byte == u8(shape.max_value)) }
  }

  count
}

// The sample at this index in row y, as the file has it.
pub spec fn Picture.sample(self, y: Int, index: Int) -> Int {
  sample_in(@file, @shape.header().size + y * @shape.row_bytes(), @shape.is_deep(), index)
}

spec fn sample_in(bytes: [u8], start: Int, is_deep: Bool, index: Int) -> Int {
  if not is_deep { return bytes.get(start + index) else 0 }
  256 * Int(bytes.get(start + 2 * index) else 0) + (bytes.get(start + 2 * index + 1) else 0)
}

// Makes a picture on all cores. `row_at` is given a row's number, and returns that row's samples.
pub fn from_rows(shape: Shape, row_at: pure fn(Int) -> List<u16>) -> Picture {
  claim result.shape == shape and result.file.size == shape.file_size()
  claim result.file.starts_with(shape.header())
  claim every y in 0..shape.height {
    if row_at(y) returns row {
      every i in 0..min(row.size, shape.row_samples()) { result.sample(y, i) == row[i] }
    }
  }

  header = shape.header()
  row_bytes = shape.row_bytes()
  var file = List.filled(header.size + row_bytes * shape.height, u8(0))
  file[..header.size].copy_from(header)
  file[header.size..].parallel_chunks(row_bytes, (start, edit bytes) => {
    invariant every at in 0..min(start, row_bytes * shape.height) {
      if row_at(at / row_bytes) returns row {
        is_stored(row, shape.is_deep(), at % row_bytes, file[header.size + at])
      }
    }

    samples = row_at(start / row_bytes)
    if shape.is_deep() { store_deep(samples, edit bytes) } else { store_bytes(samples, edit bytes) }
    prove every at in start..start + bytes.size {
      at / row_bytes == start / row_bytes and at % row_bytes == at - start
    } by {
      division_is_unique(at, row_bytes, start / row_bytes, at - start)
    }
  })

  prove every y in 0..shape.height {
    every at in 0..row_bytes {
      if row_at(y) returns row {
        is_stored(row, shape.is_deep(), at, file[header.size + y * row_bytes + at])
      }
    }
  } by {
    index_splits(y, at, row_bytes)
    mul_monotonic(y + 1, shape.height, row_bytes)
  }

  Picture { shape, file }
}

// Whether `byte` belongs at `at` in a row of these samples.
spec fn is_stored(row: [u16], is_deep: Bool, at: Int, byte: u8) -> Bool {
  if not is_deep { return row.get(at) is some(whole) and byte == whole }
  row.get(at / 2) is some(sample) and byte == if at % 2 == 0 { sample / 256 } else { sample % 256 }
}

simd fn store_bytes(samples: [u16], edit bytes: [u8]) {
  require samples.size == bytes.size
  claim every i in 0..samples.size { bytes[i] == samples[i] }

  for i in 0..samples.size { bytes[i] = u8(samples[i]) }
}

simd fn store_deep(samples: [u16], edit bytes: [u8]) {
  require 2 * samples.size == bytes.size
  claim every i in 0..samples.size { bytes.load_be16(2 * i) == samples[i] }

  for i in 0..samples.size { bytes.store_be16(2 * i, samples[i]) }
}
