import ./plan { Alpha }

fn sample_of(values: [Value], times: Int = 1) -> Sample {
  var sample = Sample()
  for _ in 0..times {
    for value in values { sample.add(value) }
  }

  sample
}

// The expected p-values were worked out to 40 digits with mpmath.
test "an amount gets Welch's test where the smaller sample varies more" {
  steady = sample_of([19.8, 20.4, 19.6, 17.8, 18.5, 18.9, 18.3, 18.9, 19.5, 22])
  varied = sample_of([28.2, 26.6, 20.1, 23.3, 25.2, 22.1, 17.7, 27.6])
  expect steady.test_against(varied, :amount) == 0.011199717
  expect varied.test_against(steady, :amount) == 0.011199717
  expect varied.mean_above(steady) == 4.48 and steady.mean_above(varied) == -4.48
}

test "an amount gets the pooled test where the smaller sample varies less" {
  // Welch's test would give 0.016212465.
  (steady, varied) = (sample_of([10, 11, 12]), sample_of([1, 30, 25, 18, 40, 9, 22, 35, 14, 28]))
  expect steady.test_against(varied, :amount) == 0.144963269
}

test "a tiny spread is found, however large the values are" {
  base: Number = each(0, 999_999_999, -999_999_999)
  low = sample_of([1, 2, 4].map(units => Value(base + Number.units(units))))
  high = sample_of([5, 7, 8, 8].map(units => Value(base + Number.units(units))))
  expect low.test_against(high, :amount) == 0.012917307
}

test "samples that don't vary differ significantly only if they're large enough" {
  expect sample_of([0.1], 3).test_against(sample_of([0.1], 7), :amount) == 1
  expect sample_of([5], 2).test_against(sample_of([6], 2), :amount) == 0.333333334
  expect sample_of([5], 100).test_against(sample_of([6], 100), :amount) == 0.000000001
}

test "a rate gets Fisher's test, and its gain is exact" {
  expect sample_of([1, 1]).test_against(sample_of([0, 0]), :rate) == 0.333333334

  // In floats, 0.3 - 0.1 is less than 0.2.
  three_in_ten = sample_of([1, 1, 1, 0, 0, 0, 0, 0, 0, 0])
  expect three_in_ten.mean_above(sample_of([1, 0, 0, 0, 0, 0, 0, 0, 0, 0])) == 0.2
}

test "a million of the largest values fit" {
  highest = sample_of([1_000_000_000, 999_999_998], 250_000)
  lowest = sample_of([-1_000_000_000], 500_000)
  expect highest.mean_above(lowest) == 1_999_999_999
  expect highest.test_against(lowest, :amount) == 0.000000001
}

test "any two samples can be tested, in either order" (first: List<Value>, second: List<Value>) {
  if first.size < 2 or second.size < 2 { return }
  (one, other) = (sample_of(first), sample_of(second))
  expect one.test_against(other, :amount) == other.test_against(one, :amount)
}

// Each sample that `size` visitors are at all likely to give, with its chance, if each has the
// value 1 at this rate and 0 otherwise.
fn likely_samples(size: Size, rate: F64) -> List<(Sample, F64)> {
  var samples = List<(Sample, F64)>(), ln_chance = F64(size) * (1 - rate).ln()
  for ones in 0..=size {
    if ln_chance > -20 {
      sample = sample_of(List.filled_by(size, at => if at < ones { 1 } else { 0 }))
      samples.push((sample, ln_chance.exp()))
    }

    ln_chance += (F64(size - ones) / F64(ones + 1) * rate / (1 - rate)).ln()
  }

  samples
}

// This adds up the chance of every outcome that would be called significant. A t-test is only
// approximate where the values aren't normal, so an amount gets some slack, and needs ten visitors.
test "versions that are alike differ significantly about as seldom as alpha, in any split" {
  (kind, slack) = each((Kind.rate, 1.0), (Kind.amount, 1.25))
  (small, large) = each((2, 100), (10, 90), (100, 100), (100, 200), (100, 900), (300, 2_700))
  (rate, alpha) = (each(0.002, 0.01, 0.04, 0.1, 0.3, 0.5, 0.99), each(0.05, 0.001))
  if kind is :amount and small < 10 { return }
  others = likely_samples(large, rate)
  var risk = 0.0
  for (one, chance) in likely_samples(small, rate) {
    for (other, other_chance) in others {
      p = F64(one.test_against(other, kind).units) / 1e9
      if p <= alpha { risk += chance * other_chance }
    }
  }

  expect risk <= alpha * slack
}

fn rate_of(count: Size, visitors: Size) -> Sample {
  sample_of(List.filled_by(visitors, at => if at < count { 1 } else { 0 }))
}

fn between(low: Number, high: Number) -> Interval? { Interval { low, high } }

// All but the last are examples from Newcombe's paper of 1998, worked out further with mpmath.
test "a rate gets Newcombe's interval" {
  for (one, other, expected) in [
    (rate_of(56, 70), rate_of(48, 80), between(0.052431, 0.333873)),
    (rate_of(9, 10), rate_of(3, 10), between(0.170522, 0.809018)),
    (rate_of(5, 56), rate_of(0, 29), between(-0.038138, 0.192561)),
    (rate_of(0, 10), rate_of(0, 20), between(-0.161126, 0.277533)),
    (rate_of(10, 10), rate_of(0, 20), between(0.679086, 1)),
    (rate_of(1, 3), rate_of(2, 7), between(-0.399788, 0.549713)),
  ] {
    expect one.interval_above(other, :rate, 0.05) == expected
  }
}

test "an amount gets the wider of Welch's interval and the pooled one" {
  steady = sample_of([19.8, 20.4, 19.6, 17.8, 18.5, 18.9, 18.3, 18.9, 19.5, 22])
  varied = sample_of([28.2, 26.6, 20.1, 23.3, 25.2, 22.1, 17.7, 27.6])
  expect varied.interval_above(steady, :amount, 0.05) == between(1.32267, 7.63733)

  (few, many) = (sample_of([10, 11, 12]), sample_of([1, 30, 25, 18, 40, 9, 22, 35, 14, 28]))
  expect few.interval_above(many, :amount, 0.05) == between(-26.912013, 4.512013)
}

test "an amount has an interval just if one of the samples varies" {
  fives = sample_of([5], 3)
  expect fives.interval_above(sample_of([each(5, 6)], 100), :amount, 0.05) is none
  expect fives.interval_above(sample_of([1, 2, 4]), :amount, 0.05) == between(-1.127917, 6.46125)
}

test "an interval keeps its last places, however large the gap is" {
  base: Number = each(0, 999_999_999)
  low = sample_of([1, 2, 4].map(units => Value(Number.units(units) - base)))
  high = sample_of([5, 7, 8, 8].map(units => Value(Number.units(units) + base)))
  expect high.interval_above(low, :amount, 0.05)
    == between(base * 2 + 0.000001, base * 2 + 0.000008)
}

test "an interval goes no further than two means can be apart" {
  wild = sample_of([1_000_000_000, -1_000_000_000])
  expect wild.interval_above(sample_of([0, 0]), :amount, 0.000001 / 380)
    == between(-2_000_000_000, 2_000_000_000)
}

test "any two samples' interval is mirrored in the other order" (
  first: List<Value>,
  second: List<Value>,
  alpha: Alpha,
) {
  if first.size < 2 or second.size < 2 { return }
  kind = each(Kind.all)
  [one, other] = [first, second].map(values => match kind {
    :rate => rate_of(values.count(value => value > 0), values.size)
    :amount => sample_of(values)
  }) else panic("there are two")

  mirrored = other.interval_above(one, kind, F64(alpha))
  expect one.interval_above(other, kind, F64(alpha))
    == mirrored.map(it => Interval { low: -it.high, high: -it.low })
}

// This adds up the chance of every outcome whose interval misses the true difference.
test "an interval misses the true gap about as seldom as it should, in any split" {
  (kind, (small, large)) = (each(Kind.all), each((100, 100), (100, 900), (500, 500)))
  (rate, other_rate) = each((0.1, 0.1), (0.1, 0.14), (0.5, 0.3), (0.04, 0.1))
  others = likely_samples(large, other_rate)
  var risk = 0.0
  for (one, chance) in likely_samples(small, rate) {
    for (other, other_chance) in others {
      has_gap = one.interval_above(other, kind, 0.05) is some(found)
        and F64(found.low) <= rate - other_rate <= F64(found.high)
      if not has_gap { risk += chance * other_chance }
    }
  }

  expect risk <= 0.05 * 1.25
}
