// The expected tails were worked out to 40 digits with mpmath.
test "chi-square tails match a reference" {
  for (statistic, freedom, expected) in [
    (3.841458820694124, 1, 0.05),
    (0.001, 1, 0.97477287937),
    (40.0, 1, 2.53962858947e-10),
    (5.991464547107979, 2, 0.05),
    (7.5, 3, 0.0575584519726),
    (1.0, 4, 0.909795989569),
    (12.0, 7, 0.100558868508),
    (30.0, 18, 0.0374464934797),
    (43.8, 19, 0.00100644178613),
    (0.5, 19, 0.999999999999),
  ] {
    expect (chi_square_tail(statistic, freedom) / expected).is_near(1, 1e-10)
  }

  expect chi_square_tail(0, 3) == 1 and chi_square_tail(1e12, 19) == 0
}

test "a p-value is rounded up, and stays a probability" {
  expect p_value(0.0500000001) == 0.050000001 and p_value(0.25) == 0.25
  expect p_value(0) == 0.000000001 and p_value(1.0000001) == 1
  expect is_at_most(0.05, 0.05) and not is_at_most(0.050000001, 0.05)
}
