// The expected tails were worked out to 40 digits with mpmath.
test "chi-square tails match a reference" {
  for (statistic, freedom, expected) in [
    (3.841458820694124, 1, 0.05),
    (0.001, 1, 0.97477287937),
    (40.0, 1, 2.53962858947e-10),
    (5.991464547107979, 2, 0.05),
    (7.5, 3, 0.0575584519726),
    (1.0, 4, 0.909795989569),
    (12.0, 7, 0.100558868508),
    (30.0, 18, 0.0374464934797),
    (43.8, 19, 0.00100644178613),
    (0.5, 19, 0.999999999999),
  ] {
    expect (chi_square_tail(statistic, freedom) / expected).is_near(1, 1e-10)
  }

  expect chi_square_tail(0, 3) == 1 and chi_square_tail(1e12, 19) == 0
}

test "a p-value is rounded up, and stays a probability" {
  expect p_value(0.0500000001) == 0.050000001 and p_value(0.25) == 0.25
  expect p_value(0) == 0.000000001 and p_value(1.0000001) == 1
  expect is_at_most(0.05, 0.05) and not is_at_most(0.050000001, 0.05)
}

test "Student's t tails match a reference" {
  for (t, freedom, expected) in [
    (1.0, 1.0, 0.5),
    (0.001, 1.0, 0.99936338044),
    (-2.228, 10.0, 0.0500117718171),
    (0.5, 2.7, 0.654947061996),
    (4.0, 3.5, 0.0209206163654),
    (9.0, 30.0, 5.01483191615e-10),
    (1.7, 999.0, 0.0894421982199),
    (1.74, 999998.0, 0.0818593255967),
    (1.73, 999998.0, 0.08363058377),
    (1.96, 500000.0, 0.0499963448743),
    (6.0, 999998.0, 1.9738498137e-09),
  ] {
    expect (student_tails(t, freedom) / expected).is_near(1, 1e-8)
  }
}

type Hundredths = u16 where it <= 1_000
type Freedom = Int where 1 <= it <= 1_000_000

test "a larger t is never more likely" (t: Hundredths, freedom: Freedom) {
  (near, far) = (F64(t) / 100, F64(t + 1) / 100)
  expect 0 <= student_tails(far, F64(freedom)) <= student_tails(near, F64(freedom)) <= 1
}

// The smallest tails are about those of the smallest alpha, shared among the most comparisons.
test "critical values match a reference" {
  for (tails, expected) in [
    (0.999999, 1.25331413731583e-6),
    (0.2, 1.2815515655446),
    (0.05, 1.95996398454005),
    (0.000001, 4.89163847569859),
    (2.6e-9, 5.95504517608582),
  ] {
    expect (normal_critical(tails) / expected).is_near(1, 1e-9)
  }

  for (tails, freedom, expected) in [
    (0.05, 1.0, 12.7062047361747),
    (0.05, 10.0, 2.22813885198627),
    (0.025, 2.7, 4.54070054409512),
    (0.999999, 3.0, 1.36034952317622e-6),
    (2.6e-9, 1.0, 244853758.602916),
    (2.6e-9, 3.5, 407.757188839521),
    (0.0125, 1998.0, 2.4999696416161),
    (0.05, 999998.0, 1.95996635681885),
    (0.085, 999998.0, 1.72238559826248),
    (2.6e-9, 999998.0, 5.95509946067238),
  ] {
    expect (student_critical(tails, freedom) / expected).is_near(1, 1e-8)
  }
}

type FamilySize = Int where 1 <= it <= 380

test "a critical value is found for any alpha, and has the tails that were asked for" (
  alpha: Alpha,
  family: FamilySize,
  freedom: Freedom,
) {
  tails = F64(alpha) / F64(family)
  expect (student_tails(student_critical(tails, F64(freedom)), F64(freedom)) / tails).is_near(
    1,
    1e-8,
  )
}

test "Fisher's test matches a reference" {
  for (a, n, b, m, expected) in [
    (2, 2, 0, 2, 0.333333333333),
    (1, 10, 11, 14, 0.00275945618522),
    (0, 5, 0, 7, 1.0),
    (5, 5, 7, 7, 1.0),
    (100, 1_000, 130, 1_000, 0.0419045483837),
    (3, 3, 10, 5_000, 2.74230802362e-08),
    (50_000, 500_000, 50_700, 500_000, 0.0201900124129),
    (250_000, 500_000, 251_000, 500_000, 0.0457161728888),
  ] {
    tails = fisher_tails(Successes { count: a, of: n }, Successes { count: b, of: m })
    expect (tails / expected).is_near(1, 1e-8)
  }
}

// This adds up the chance of every outcome that would be called significant.
test "where two rates are equal, Fisher's test says otherwise at most 5% of the time" {
  (n, m, rate) = (each(2, 7, 40), each(3, 40), each(0.02, 0.3, 0.5))
  var risk = 0.0
  for a in 0..=n {
    for b in 0..=m {
      if fisher_tails(Successes { count: a, of: n }, Successes { count: b, of: m }) > 0.05 {
        continue
      }

      ways = (ln_choose(n, a) + ln_choose(m, b)).exp()
      risk += ways * rate.powi(a + b) * (1 - rate).powi(n + m - a - b)
    }
  }

  expect risk <= 0.05
}
