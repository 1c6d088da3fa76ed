// The values of one measure in one version, summed exactly. With at most a million visitors and
// values of at most 10^15 millionths, no sum or product here is above 10^37, so all fit an i128.
import ./plan { Kind, Number, Value }
import ./probability {
  PValue, Successes, fisher_tails, normal_critical, p_value, student_critical, student_tails,
}

pub type Sample { pub readonly size: Size = 0, total: i128 = 0, squares: i128 = 0 }

pub fn Sample.new() -> Sample { Sample {} }

pub spec fn Sample.is_of(self, values: [Value]) -> Bool {
  @size == values.size
    and @total == values.sum(value => value.units)
    and @squares == values.sum(value => value.units * value.units)
}

pub spec fn Sample.is_one_more(self, earlier: Sample, value: Value) -> Bool {
  @size == earlier.size + 1
    and @total == earlier.total + value.units
    and @squares == earlier.squares + value.units * value.units
}

pub fn Sample.add(edit self, value: Value) {
  units = i128(value.units)
  @size += 1
  @total += units
  @squares += units * units
}

// Rounded toward zero.
pub fn Sample.mean(self) -> Number? {
  if @size == 0 { none } else { Number.units(Int(@total / @size)) }
}

// How far the first mean is above the second, in millionths, rounded toward zero.
pub spec fn mean_gap(first: [Value], second: [Value]) -> Int {
  if first.is_empty() or second.is_empty() { return 0 }
  (first.sum(it => it.units) * second.size - second.sum(it => it.units) * first.size)
    / (first.size * second.size)
}

// How far this sample's mean is above the other's, rounded toward zero.
pub fn Sample.mean_above(self, other: Sample) -> Number {
  require @size > 0 and other.size > 0

  Number.units(Int(@scaled_difference(other) / (@size * other.size)))
}

// Whether the first mean is above the second, by however little.
pub spec fn is_mean_above(first: [Value], second: [Value]) -> Bool {
  first.sum(it => it.units) * second.size > second.sum(it => it.units) * first.size
}

pub fn Sample.is_above(self, other: Sample) -> Bool { @scaled_difference(other) > 0 }

// The difference of the means, in millionths, times both sizes.
fn Sample.scaled_difference(self, other: Sample) -> i128 {
  @total * other.size - other.total * @size
}

// The two-sided p-value for a difference between the samples' means.
pub fn Sample.test_against(self, other: Sample, kind: Kind) -> PValue {
  require @size >= 2 and other.size >= 2

  p_value(match kind {
    :rate => fisher_tails(@successes(), other.successes())
    :amount => @t_tails(other)
  })
}

fn Sample.successes(self) -> Successes { Successes { count: Int(@total / 1_000_000), of: @size } }

// Each t-test can be fooled where the samples' sizes differ: Welch's by a small sample that missed
// the rare large values, and the pooled one by a small sample that varies more. So a difference has
// to pass both.
fn Sample.t_tails(self, other: Sample) -> F64 {
  difference = F64(@scaled_difference(other)) / F64(@size * other.size)
  if difference == 0 { return 1 }

  // If neither sample varies, t is infinite even for two visitors each. But then there are only two
  // values, so the exact test for a rate applies.
  if not @varies() and not other.varies() {
    return fisher_tails(
      Successes { count: @size, of: @size },
      Successes { count: 0, of: other.size },
    )
  }

  max(@welch_error(other).tails(difference), @pooled_error(other).tails(difference))
}

// A t-test's standard error for the difference of two means, in millionths.
data StandardError { size: F64, freedom: F64 }

fn StandardError.tails(self, difference: F64) -> F64 { student_tails(difference / @size, @freedom) }
fn StandardError.margin(self, tails: F64) -> F64 { @size * student_critical(tails, @freedom) }

fn Sample.welch_error(self, other: Sample) -> StandardError {
  (own, others) = (@variance_of_mean(), other.variance_of_mean())
  freedom =
    (own + others).powi(2) / (own * own / F64(@size - 1) + others * others / F64(other.size - 1))
  StandardError { size: (own + others).sqrt(), freedom }
}

fn Sample.pooled_error(self, other: Sample) -> StandardError {
  freedom = F64(@size + other.size - 2)
  variance = (@deviations() + other.deviations()) / freedom
  StandardError { size: (variance / F64(@size) + variance / F64(other.size)).sqrt(), freedom }
}

fn Sample.varies(self) -> Bool { @deviations() > 0 }

fn Sample.variance_of_mean(self) -> F64 { @deviations() / F64(@size * (@size - 1)) }

// The sum of the squared deviations from the mean. They're first taken around the rounded mean, in
// integers, so that large values with a small spread don't cancel each other out in a float.
fn Sample.deviations(self) -> F64 {
  (rounded_mean, remainder) = (@total / @size, @total % @size)
  around_rounded = @squares - rounded_mean * (@total + remainder)
  F64(around_rounded) - F64(remainder * remainder) / F64(@size)
}

pub data Interval { low: Number, high: Number }

// How far apart two means can be.
table widest_gap(kind: Kind) -> Number {
  :rate   => 1
  :amount => 2_000_000_000
}

// A two-sided interval for how far this sample's mean is above the other's, at a confidence of
// 1 - `tails`. An amount has none if neither sample varies.
pub fn Sample.interval_above(self, other: Sample, kind: Kind, tails: F64) -> Interval? {
  require @size >= 2 and other.size >= 2
  claim if result is some(found) { found.low <= @mean_above(other) <= found.high }

  margins = match kind {
    :rate => @newcombe_margins(other, tails)
    :amount => try @t_margins(other, tails)
  }

  // The ends are measured from the gap in integers, since a float would lose a large one's last
  // places. `cut_off` is the fraction of a millionth that the gap was rounded by.
  (gap, sizes) = (@mean_above(other), @size * other.size)
  cut_off = F64(@scaled_difference(other) % sizes) / F64(sizes)
  Interval {
    low: gap - rounded_up(margins.below - cut_off, at_most: widest_gap(kind) + gap),
    high: gap + rounded_up(margins.above + cut_off, at_most: widest_gap(kind) - gap),
  }
}

fn rounded_up(millionths: F64, at_most: Number) -> Number {
  require millionths > -1

  Number.units(millionths.ceil().to_int_clamped(0, at_most.units))
}

// How far an interval reaches on each side of its estimate, in millionths.
data Margins { below: F64, above: F64 }

// It's the wider of the two, just as a difference has to pass both t-tests.
fn Sample.t_margins(self, other: Sample, tails: F64) -> Margins? {
  if not @varies() and not other.varies() { return none }
  margin = max(@welch_error(other).margin(tails), @pooled_error(other).margin(tails))
  Margins { below: margin, above: margin }
}

// Newcombe's method. The difference is lowest where this rate is low and the other is high.
fn Sample.newcombe_margins(self, other: Sample, tails: F64) -> Margins {
  z = normal_critical(tails)
  (own, others) = (@wilson_margins(z), other.wilson_margins(z))
  Margins { below: own.below.hypot(others.above), above: own.above.hypot(others.below) }
}

// Wilson's score interval for a rate, with no continuity correction.
fn Sample.wilson_margins(self, z: F64) -> Margins {
  (count, size) = (F64(@successes().count), F64(@size))
  center = (count + z * z / 2) / (size + z * z)
  reach = z * (count * (size - count) / size + z * z / 4).sqrt() / (size + z * z)
  shift = center - count / size
  Margins { below: (reach - shift) * 1e6, above: (reach + shift) * 1e6 }
}
