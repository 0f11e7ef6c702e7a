// Pictures for the other tests, and a plain way to look at them.
import random
import ./picture { Color, MaxValue, Picture, Shape }

// Paints a picture from a function of x, y and the channel.
pub fn paint(shape: Shape, sample: pure fn(Int, Int, Int) -> Int) -> Picture {
  channels = shape.color.channels
  picture.from_rows(shape, (y, edit row) => {
    for i in 0..row.size { row[i] = u16(sample(i / channels, y, i % channels)) }
  })
}

pub fn noise(shape: Shape, seed: u64) -> Picture {
  var rng = random.new(seed)
  values = List.filled_by(shape.row_samples() * shape.height, _ => rng.below(shape.max_value + 1))
  paint(shape, (x, y, channel) => values[(y * shape.width + x) * shape.color.channels + channel])
}

// Finds a sample in the file's bytes, as the format describes, counting back from the file's end.
pub fn sample_at(image: Picture, x: Int, y: Int, channel: Int) -> Int {
  Shape { width, height, color, max_value } = image.shape
  from_end = ((height - y) * width - x) * color.channels - channel
  if max_value < 256 { return image.file[image.file.size - from_end] }
  at = image.file.size - 2 * from_end
  Int(image.file[at]) * 256 + image.file[at + 1]
}

pub table Depth | max_value: MaxValue {
  bits8         | 255
  bits12        | 4095
  bits16        | 65_535
}

pub fn gray(width: Int, height: Int) -> Shape {
  Shape { width, height, color: Color.gray, max_value: 255 }
}
