// Divides the views' totals by their weight, exactly and in vectors.
//
// Vectors can't divide whole numbers, and floats can fall on the wrong side of a half. So a product
// in fixed point finds the answer or the number below it, and the remainder says which it is.
import cpu/simd512
import ./exposure { BlackLevel, Weight }
import ./picture { MaxValue }
import ./refocus { scaled, unclipped }

const fraction_bits = 21

// A sum of samples, one from each view.
pub type Total = Int where 0 <= it <= 1 << 48

type DroppedBits = Int where 0 <= it <= 40

pub type Scaler {
  pub readonly weight: Weight,
  limit: Size,  // more light than this clips, and so does less than its negative

  // The estimate leaves out this many of a light's low bits, which are worth at most a quarter. It
  // multiplies the rest by `ratio`, which is in fixed point.
  dropped_bits: DroppedBits,
  ratio: i32,
}
  claim is_estimate_close(@weight, @limit, 1 << @dropped_bits, @ratio)

spec fn is_estimate_close(weight: Weight, limit: Int, step: Int, ratio: Int) -> Bool {
  Weight { total, brightest } = weight
  65_536 * total <= limit * brightest
    and limit <= step * (1 << 19)
    and 4 * (step - 1) * brightest <= total
    and 0 <= brightest * step * (1 << fraction_bits) - ratio * total < total
}

pub fn Scaler.new(weight: Weight) -> Scaler {
  claim result.weight == weight

  whole = weight.total / weight.brightest
  dropped_bits = max(whole.bit_width() - 3, 0)
  ratio = i128(weight.brightest << dropped_bits) * (1 << fraction_bits) / weight.total
  Scaler { weight, limit: 65_536 * (whole + 1), dropped_bits, ratio: i32(ratio) }
}

// Scales what each total and sum have above `black_total`. A highlight that overloads even the dim
// views clips, and so does noise that's far below black.
pub simd fn Scaler.scale(
  self,
  totals: [Total],
  sums: [i32],
  black_total: Total,
  black_level: BlackLevel,
  max_value: MaxValue,
  edit line: [u16],
) {
  require totals.size == line.size, sums.size == line.size
  claim every i in 0..line.size {
    line[i] == scaled(totals[i] + sums[i] - black_total, @weight, black_level, max_value)
  }

  simd512.enable()
  for i in 0..line.size {
    light = (totals[i] + sums[i] - black_total).clamp(-@limit, @limit)
    line[i] = u16((@nearest(light) + black_level).clamp(0, max_value))
  }
}

inline fn Scaler.nearest(self, light: Int) -> Int {
  proved require -@limit <= light <= @limit
  claim result == unclipped(light, @weight)

  coarse = light >> @dropped_bits
  estimate = (Int(i32.wrap(coarse)) * @ratio) >> fraction_bits
  proof estimate_is_close(@weight, @limit, 1 << @dropped_bits, @ratio, light, coarse, estimate)

  // The products may wrap, but their difference is small.
  remainder = light *% @weight.brightest -% estimate *% @weight.total
  prove remainder == light * @weight.brightest - estimate * @weight.total
  estimate + Int(remainder >= @weight.total.ceil_div(2))
}

proof fn estimate_is_close(
  weight: Weight,
  limit: Int,
  step: Int,
  ratio: Int,
  light: Int,
  coarse: Int,
  estimate: Int,
) {
  spec (total, brightest) = (weight.total, weight.brightest)

  require is_estimate_close(weight, limit, step, ratio)
  require 0 <= light - coarse * step < step, coarse.abs() <= 1 << 19
  require 0 <= coarse * ratio - estimate * (1 << fraction_bits) < 1 << fraction_bits

  claim -total <= 2 * (light * brightest - estimate * total) < 3 * total

  // One error comes from the dropped bits, one from the ratio and one from rounding down.
  dropped = light - coarse * step
  short = brightest * step * (1 << fraction_bits) - ratio * total
  fraction = coarse * ratio - estimate * (1 << fraction_bits)
  prove (light * brightest - estimate * total) * (1 << fraction_bits)
    == dropped * brightest * (1 << fraction_bits) + coarse * short + fraction * total
  prove 0 <= 4 * dropped * brightest <= total
  prove (coarse * short).abs() <= total * (1 << 19)
}
