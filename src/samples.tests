// Pictures for the other tests, and a plain way to look at them.
import random
import ./exposure { Aperture, Weight }
import ./grid { Grid }
import ./light_field { Group, LightField, View }
import ./picture { Color, MaxValue, Picture, Shape }
import ./source { Source }
import ./unpick { Choices, Plan, Unpicked, develop, prepare }

// Paints a picture from a function of x, y and the channel.
pub fn paint(shape: Shape, sample: pure fn(Int, Int, Int) -> Int) -> Picture {
  channels = shape.color.channels
  picture.from_rows(shape, y => {
    List.filled_by(shape.row_samples(), i => u16(sample(i / channels, y, i % channels)))
  })
}

pub fn source_of(image: Picture) -> Source { source.of_bytes(image.file) }

// Reads a file as the program does, and writes it again with a plain header.
pub fn decode(take file: List<u8>) -> Picture {
  opened = source.of_bytes(file)
  shape = opened.shape
  var raster = List.filled(shape.row_bytes() * shape.height, u8(0))
  opened.read(0, 0, edit raster) catch _ { panic("it's in memory") }
  paint(shape, (x, y, channel) => {
    i = (y * shape.width + x) * shape.color.channels + channel
    if shape.is_deep() { Int(raster.load_be16(2 * i)) } else { Int(raster[i]) }
  })
}

pub fn planned(raw: Picture, white: Picture, choices: Choices) -> Plan {
  prepare(source_of(raw), source_of(white), choices)
}

pub fn unpicked(raw: Picture, white: Picture, choices: Choices) -> Unpicked {
  develop(planned(raw, white, choices))
}

pub fn split(raw: Picture, grid: Grid) -> LightField { LightField(source_of(raw), grid) }

// Lists the views row by row.
pub fn views_of(field: LightField) -> List<View> {
  across = field.spacing.x
  List.filled_by(across * field.spacing.y, i => View { row: i / across, column: i % across })
}

pub fn picture_of(field: LightField, view: View) -> Picture {
  var file = List<u8>()
  group = Group { row: view.row, first_column: 0, columns: field.spacing.x }
  field.split(group, 0, field.shape.file_size(), (i, bytes) => if i == view.column {
    file.extend(bytes)
  })

  decode(file)
}

pub fn noise(shape: Shape, seed: u64) -> Picture {
  var rng = random.new(seed)
  values = List.filled_by(shape.row_samples() * shape.height, _ => rng.below(shape.max_value + 1))
  paint(shape, (x, y, channel) => values[(y * shape.width + x) * shape.color.channels + channel])
}

// Finds a sample in the file's bytes, as the format describes, counting back from the file's end.
pub fn sample_at(image: Picture, x: Int, y: Int, channel: Int) -> Int {
  Shape { width, height, color, max_value } = image.shape
  from_end = ((height - y) * width - x) * color.channels - channel
  if max_value < 256 { return image.file[image.file.size - from_end] }
  at = image.file.size - 2 * from_end
  Int(image.file[at]) * 256 + image.file[at + 1]
}

pub table Depth | max_value: MaxValue {
  bits8         | 255
  bits12        | 4095
  bits16        | 65_535
}

pub fn gray(width: Int, height: Int) -> Shape {
  Shape { width, height, color: Color.gray, max_value: 255 }
}

// Lenses along one direction. One of their clusters starts at `offset`.
pub data Lenses { spacing: F64, offset: F64 }

pub fn lenses(spacing: Int, offset: Int) -> Lenses {
  Lenses { spacing: F64(spacing), offset: F64(offset) }
}

// How far a pixel is from the middle of its cluster, from -1 to 1.
fn Lenses.off_center(self, at: Int) -> F64 {
  place = (F64(at) + 0.5 - @offset) / @spacing
  2.0 * (place - place.floor()) - 1.0
}

// The share of the light that each lens passes to a pixel, which fades toward a cluster's rim.
pub fn light(across: Lenses, down: Lenses, x: Int, y: Int) -> F64 {
  max(0.0, 1.0 - 0.8 * (across.off_center(x).powi(2) + down.off_center(y).powi(2)))
}

pub fn white_wall(shape: Shape, across: Lenses, down: Lenses) -> Picture {
  top = shape.max_value
  paint(shape, (x, y, _) => (F64(top) * light(across, down, x, y)).round().to_int_clamped(0, top))
}

// A soft spot's share of its peak at this pixel, for clusters of `across` by `down` at offset 0.
pub fn soft_spot(across: Int, down: Int, x: Int, y: Int) -> F64 {
  (u, v) = (lenses(across, 0).off_center(x), lenses(down, 0).off_center(y))
  max(0.0, 1.0 - (u * u + v * v) / 1.21)
}

// What a camera with 5-pixel clusters sees of a wall of noise that's in focus at `near` left of
// cluster 12, and at `far` from there on. It has 24 by 10 clusters, at offset 0.
pub fn two_walls(near: Int, far: Int, seed: u64) -> Picture {
  wall = noise(gray(64, 64), seed)
  paint(gray(120, 50), (x, y, _) => {
    focus = if x / 5 < 12 { near } else { far }
    moved_x = (F64(focus * (x % 5 - 2)) / 5.0).round().to_int_clamped(-20, 20)
    moved_y = (F64(focus * (y % 5 - 2)) / 5.0).round().to_int_clamped(-20, 20)
    sample_at(wall, 20 + x / 5 - moved_x, 20 + y / 5 - moved_y, 0)
  })
}

// Views that all get the same light, so that refocusing takes their plain average.
pub fn evenly_lit(views: [View]) -> Aperture {
  Aperture { views, weight: Weight { total: views.size, brightest: 1 }, black_level: 0 }
}

// Gray frames of 10 by 4 clusters of 3 pixels, whose samples are letters. The last has two depths.
pub const frame_a = [
  "EFE8VEEVEEVEEVEEVEEV8EF88F88FEFUFFUVFiVViVViFVUFFUVFiVViVViFEVEEVEEVEEV8EF88FE8V8EFE8VEEV8",
  "8F88FE8VEEVEEV8EF88FE8VEEVEEV8ViVViVViVViFVUFFUVFiFVUVFiVViFEF88F88FE8V8EFE8VEEV8EFE8VEEVE",
  "EVEEVEEVEEV8EF88FE8V8EFE8VEEV8VUFFUFFUVFiFVUVFiVViFVUVFiVViV8FE8V8EFE8VEEVEEV8EF88F88F88FE",
  "EF88F88FE8V8EFE8VEEV8EFE8VEEVEFUVFiFVUVFiVViVViFVUFFUFFUFFUV8F88FE8V8EFE8VEEVEEV8EFE8VEEVE",
]

pub const frame_b = [
  "PdPPdP'dP'1PP1'Pd''dPP1P'd''1Pd<d1z1d<ddz11zd1<d1<1d<11z1d<dPd'PdPPdP'dPP1P'd''1PP1'Pd''dP",
  "'1P'1'P1''d''1P'1''1''1''1'P1'dzddzd1zd1<dd<1dz11zdd<d1z11<dP1P'd'P1PPd''dP'1P'1'P1''d'P1P",
  "'1P'1''1''1''1'P1'Pd''dP'1PP1'1<d1<1d<11z11<d1<11<11<11<1d<1PdPPdP'dP'1PP1'Pd''dPP1P'd''1P",
  "'dPP1PPd'PdP'dP'1PP1'Pd''dPP1P1<d1<11<11<11<1d<1dz11zd1<dd<1'1P'1'P1''d''1P'1''1''1''1'P1'",
]

pub const frame_c = [
  "EV8EFE8VEEVEEVEEV8EFE8VEEV8EFEViFVUVFiFVUFFUVFiFVUFFUVFiVViV8V8EFE8VEEV8EF88F88FE8VEEVEEV8",
  "EV8EFE8V8EF88FE8V8EF88FE8VEEVEFiFVUVFiVViFVUFFUFFUVFiVViVViFEVEEV8EFE8V8EFE8VEEVEEVEEVEEVE",
  "8V8EFE8VEEV8EF88F88FE8VEEVEEV8ViVViFVUVFiFVUVFiVViVViVViVViV8F88FE8VEEVEEV8EFE8V8EF88FE8VE",
  "EVEEV8EFE8V8EFE8VEEVEEVEEVEEVEFUFFUVFiVViVViFVUVFiFVUFFUVFiVEF88F88F88F88FE8VEEV8EF88F88FE",
]

pub const frame_two = [
  "Pd'PdP'dP'1P'1''d'P1''1P'd'P1'dzddzddzddzd1zdd<11<d1zddzddz1'dPP1PPd''dPP1P'1''1''1P'dPPdP",
  "P1'Pd''dPP1PPd'P1''1P'dPPdPPd'dz1dzd1zd1<d1<11<11<11<d1zddzdPdPPdPPdPPdP'dPPd'P1''1''1''1P",
  "Pd''dP'1P'1''1''1''1''1P'dPPdPd<1dz11zdd<ddz1dz1d<11<11<11<dPd'PdP'dP'1P'1''1''1P'dPPd'P1'",
  "'1P'1'P1''d''1PPd'P1''1''1''1Pdz11zd1<d1<11<11<11<d1zddz1d<1P1'Pd''dPP1PPd''1''1''1''1P'd'",
]
