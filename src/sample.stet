// The values of one measure in one version, summed exactly. With at most a million visitors and
// values of at most 10^15 millionths, no sum or product here is above 10^37, so all fit an i128.
import ./plan { Kind, Number, Value }
import ./probability { PValue, Successes, fisher_tails, p_value, student_tails }

pub type Sample { pub readonly size: Size = 0, total: i128 = 0, squares: i128 = 0 }

pub fn Sample.new() -> Sample { Sample {} }

pub spec fn Sample.is_of(self, values: [Value]) -> Bool {
  @size == values.size
    and @total == values.sum(value => value.units)
    and @squares == values.sum(value => value.units * value.units)
}

pub spec fn Sample.is_one_more(self, earlier: Sample, value: Value) -> Bool {
  @size == earlier.size + 1
    and @total == earlier.total + value.units
    and @squares == earlier.squares + value.units * value.units
}

pub fn Sample.add(edit self, value: Value) {
  units = i128(value.units)
  @size += 1
  @total += units
  @squares += units * units
}

// Rounded toward zero.
pub fn Sample.mean(self) -> Number? {
  if @size == 0 { none } else { Number.units(Int(@total / @size)) }
}

// How far the first mean is above the second, in millionths, rounded toward zero.
pub spec fn mean_gap(first: [Value], second: [Value]) -> Int {
  if first.is_empty() or second.is_empty() { return 0 }
  (first.sum(it => it.units) * second.size - second.sum(it => it.units) * first.size)
    / (first.size * second.size)
}

// How far this sample's mean is above the other's, rounded toward zero.
pub fn Sample.mean_above(self, other: Sample) -> Number {
  require @size > 0 and other.size > 0

  Number.units(Int(@scaled_difference(other) / (@size * other.size)))
}

// Whether the first mean is above the second, by however little.
pub spec fn is_mean_above(first: [Value], second: [Value]) -> Bool {
  first.sum(it => it.units) * second.size > second.sum(it => it.units) * first.size
}

pub fn Sample.is_above(self, other: Sample) -> Bool { @scaled_difference(other) > 0 }

// The difference of the means, in millionths, times both sizes.
fn Sample.scaled_difference(self, other: Sample) -> i128 {
  @total * other.size - other.total * @size
}

// The two-sided p-value for a difference between the samples' means.
pub fn Sample.test_against(self, other: Sample, kind: Kind) -> PValue {
  require @size >= 2 and other.size >= 2

  p_value(match kind {
    :rate => fisher_tails(@successes(), other.successes())
    :amount => @t_tails(other)
  })
}

fn Sample.successes(self) -> Successes { Successes { count: Int(@total / 1_000_000), of: @size } }

// Each t-test can be fooled where the samples' sizes differ: Welch's by a small sample that missed
// the rare large values, and the pooled one by a small sample that varies more. So a difference has
// to pass both.
fn Sample.t_tails(self, other: Sample) -> F64 {
  difference = F64(@scaled_difference(other)) / F64(@size * other.size)
  if difference == 0 { return 1 }

  // If neither sample varies, t is infinite even for two visitors each. But then there are only two
  // values, so the exact test for a rate applies.
  if @deviations() + other.deviations() == 0 {
    return fisher_tails(
      Successes { count: @size, of: @size },
      Successes { count: 0, of: other.size },
    )
  }

  max(@welch_tails(other, difference), @pooled_tails(other, difference))
}

fn Sample.welch_tails(self, other: Sample, difference: F64) -> F64 {
  (own, others) = (@variance_of_mean(), other.variance_of_mean())
  freedom =
    (own + others).powi(2) / (own * own / F64(@size - 1) + others * others / F64(other.size - 1))
  student_tails(difference / (own + others).sqrt(), freedom)
}

fn Sample.pooled_tails(self, other: Sample, difference: F64) -> F64 {
  freedom = F64(@size + other.size - 2)
  variance = (@deviations() + other.deviations()) / freedom
  student_tails(difference / (variance / F64(@size) + variance / F64(other.size)).sqrt(), freedom)
}

fn Sample.variance_of_mean(self) -> F64 { @deviations() / F64(@size * (@size - 1)) }

// The sum of the squared deviations from the mean. They're first taken around the rounded mean, in
// integers, so that large values with a small spread don't cancel each other out in a float.
fn Sample.deviations(self) -> F64 {
  (rounded_mean, remainder) = (@total / @size, @total % @size)
  around_rounded = @squares - rounded_mean * (@total + remainder)
  F64(around_rounded) - F64(remainder * remainder) / F64(@size)
}
