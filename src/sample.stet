// The values of one measure in one version, summed exactly. With at most a million visitors and
// values of at most 10^15 millionths, no sum or product here is above 10^37, so all fit an i128.
import ./plan { Number, Value }

pub type Sample { pub readonly size: Size = 0, total: i128 = 0, squares: i128 = 0 }

pub fn Sample.new() -> Sample { Sample {} }

pub fn Sample.add(edit self, value: Value) {
  units = i128(value.units)
  @size += 1
  @total += units
  @squares += units * units
}

// Rounded toward zero.
pub fn Sample.mean(self) -> Number? {
  if @size == 0 { none } else { Number.units(Int(@total / @size)) }
}
